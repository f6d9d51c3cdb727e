import test_tabs { css, wait }

import ./playing { click_month, go_to_fair, open_game, penciled, play, play_to, start, text_of }

with test_tabs

test "a miss says by how much, and can be tried again" {
  tab = open_game()
  play(tab, [0])
  expect tab.is_visible("3 pairs too many")
  expect text_of(tab, "#summary")
    == "You brought 21 pairs for an order of 18, with 1 press. Par is 2."
  tab.click("Try again")
  expect text_of(tab, "#promised") == "0" and tab.count(css(".month.pressed")) == 0
  play(tab, [1, 4, 7])
  expect tab.is_visible("1 pair short")
}

test "on a small phone, a press that just misses the last month keeps the parade and the plan" {
  set_time_limit(120s)
  tab = open_game()
  tab.resize(320, 568)
  go_to_fair(tab, 3)
  click_month(tab, 13)
  start(tab)
  play_to(tab, 13, [0, 3, 7])
  tab.hover("Release a pair")
  wait(3200ms)
  expect text_of(tab, ".result h2") == "1 pair short"
  tab.pointer_down()
  tab.pointer_up()
  expect penciled(tab) == "Oct"
  expect text_of(tab, ".result h2") == "1 pair short"
}

// Which button lands under a finger depends on the window and the families, so this tries them all.
test "as the parade begins, no press on the game changes it, wherever that lands" {
  set_time_limit(120s)
  missed_red_and_blue: List<List<Int>> = [[1, 4], [1, 4, 5], [1, 3]]
  presses = missed_red_and_blue[each(0..3)]
  tab = open_game()
  start(tab)
  play_to(tab, 8, presses)
  wait(600ms)
  (before, page) = (tab.screen(), tab.bounding_box(css(".page")))
  for button in tab.bounding_boxes(css("main button")) {
    (x, y) = (button.x + button.width / 2.0, button.y + button.height / 2.0)
    tab.point_at(css(".page"), x - page.x, y - page.y)
    tab.pointer_down()
    tab.pointer_up()
    expect tab.screen() == before
    expect tab.is_disabled("Zoom out") and tab.count(css(".dim")) == 0
  }

  wait(500ms)
  tab.click("Try again")
  expect tab.is_visible("Start the calendar")
}
