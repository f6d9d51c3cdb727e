import random
import test_tabs { css }

import ./playing {
  click_month, go_to_fair, open_fair, open_game, penciled, play, play_to, start, text_of,
}

with test_tabs

test "pencil marks add up, and can be rubbed out" {
  tab = open_game()
  click_month(tab, 3)
  expect text_of(tab, "#pencil-sum") == "5, 13 short"
  click_month(tab, 0)
  click_month(tab, 1)
  expect text_of(tab, "#pencil-sum") == "21 + 13 + 5 = 39, 21 too many"
  click_month(tab, 0)
  expect text_of(tab, "#pencil-sum") == "13 + 5 = 18, exactly right" and penciled(tab) == "Apr Jun"
}

test "a pencil sum ends with its distance from the order, unless it has a blot in it" {
  tab = open_fair(2)
  for month in [1, 6] { click_month(tab, month) }
  expect penciled(tab) == "Dec May" and text_of(tab, "#pencil-sum") == "89 + 8 = 97, 3 short"
  click_month(tab, 7)
  expect text_of(tab, "#pencil-sum") == "89 + 8 + 5 = 102, 2 too many"
  go_to_fair(tab, 3)
  click_month(tab, 0)
  expect text_of(tab, "#pencil-sum") == "?"
  click_month(tab, 1)
  expect text_of(tab, "#pencil-sum") == "? + 233 = ?"
  click_month(tab, 0)
  expect text_of(tab, "#pencil-sum") == "233, 247 short"
}

test "pencil marks release nobody, and last until the order changes" {
  tab = open_game()
  click_month(tab, 1)
  play(tab, [])
  expect tab.is_visible("18 pairs short")
  tab.click("Try again")
  expect penciled(tab) == "Apr"
  go_to_fair(tab, 2)
  expect penciled(tab) == ""
}

test "while the calendar runs, only this month can be clicked, and that's a press" {
  tab = open_game()
  start(tab)
  expect tab.is_disabled("Month 2, April, worth 13")
  tab.click("Month 1, March, worth 21")
  expect text_of(tab, "#promised") == "21" and penciled(tab) == ""
}

test "a blot hides a worth until its month is pressed or has gone" {
  tab = open_fair(5)
  click_month(tab, 1)
  click_month(tab, 7)
  expect text_of(tab, "#pencil-sum") == "? + 2 = ?"
  start(tab)
  expect text_of(tab, ".month .worth") == "? | ? | ? | ? | ? | ? | 4 | 2 | 1"
  play_to(tab, 1, [1], by: :buttons)
  expect text_of(tab, ".month .worth") == "256 | 128 | ? | ? | ? | ? | 4 | 2 | 1"
}

test "after a greedy game, Show me par pencils in a plan that wins the blue ribbon" {
  tab = open_fair(9)
  play(tab, [0, 5, 9])
  expect tab.is_visible("Red ribbon!")
  tab.click("Show me par")
  expect text_of(tab, "#pencil-sum") == "58 + 42 = 100, exactly right"
  play(tab, [1, 2])
  expect tab.is_visible("Blue ribbon!") and not tab.is_visible("Show me par")
}

test "Show me par puts the blots back, so its pencil sum gives none of them away" {
  tab = open_fair(5)
  play(tab, [])
  expect text_of(tab, ".result h2") == "214 pairs short"
  tab.click("Show me par")
  expect penciled(tab) == "Mar Apr Jun Aug Sep"
  expect text_of(tab, "#pencil-sum") == "? + ? + ? + 4 + 2 = ?"
}

test "a long calendar can be followed by a short one" {
  tab = open_fair(12)
  play(tab, [8, 15])
  go_to_fair(tab, 1)
  expect text_of(tab, ".month .worth") == "21 | 13 | 8 | 5 | 3 | 2 | 1 | 1"
}

test "a blot hides its worth from a screen reader" {
  tab = open_fair(5)
  expect tab.name_of(css(".calendar li:first-child .month")) == "Month 1, February, worth ?"
}

test "choosing the fair that's already open keeps the pencil marks" {
  tab = open_game()
  click_month(tab, 1)
  go_to_fair(tab, 1)
  expect penciled(tab) == "Apr"
}

type Step = pencil | choose | close_picker | read_help | start_over | try_again

test "a plan changes only by penciling, or with the order" {
  set_time_limit(120s)
  tab = open_game()
  tab.set_frame_rate(4)
  var fair = 1, marks = Set<Int>()
  var rng = random.new(u64(each(0..6)))
  for _ in 0..30 {
    match Step.all[rng.below(Step.all.size)] {
      :pencil => {
        month: Int = rng.below(8)
        click_month(tab, month)
        if not marks.swap_remove(month) { marks.add(month) }
      }
      :choose => {
        chosen: Int = 1 + rng.below(2)
        go_to_fair(tab, chosen)
        if chosen != fair { marks.clear() }
        fair = chosen
      }
      :close_picker => {
        tab.click(css("#place"))
        tab.click("Close")
      }
      :read_help => {
        tab.click("How to play")
        tab.click("Got it")
      }
      :start_over => {
        tab.click("Start the calendar")
        tab.press("r")
      }
      :try_again => {
        play(tab, [7])
        tab.click("Try again")
      }
    }

    names = tab.texts(css(".month .name"))
    expect penciled(tab) == marks.keys().sorted().map(month => copy names[month]).join(" ")
  }
}
