// Double orders, as they're played on the page.
import test_tabs { BrowserTab, css, wait }

import ./playing {
  every_month, go_to_fair, go_to_market, medals, open_fair, open_game, penciled, play, play_to,
  released, rule_picture, start, text_of, worth_button,
}

with test_tabs

test "each double order shows both counts, both rules and par" {
  (number, title, counts, breeds, par) = each(
    (13, "Twin Oaks", "21 | 9", "Pisan Classic. | Sleepy Lop.", "3"),
    (14, "Apple Day", "76 | 35", "Pisan Classic. | Harlequin.", "4"),
    (15, "Hare and Tortoise", "324 | 16", "Quicksilver. | Sleepy Lop.", "6"),
    (16, "Goose Fair", "265 | 30", "Dandy Dutch. | Grand Angora.", "5"),
    (17, "Harvest Home", "135 | 43", "Harlequin. | Sleepy Lop.", "6"),
    (18, "The Jubilee", "395 | 212", "Dandy Dutch. | Pisan Classic.", "7"),
  )
  tab = open_fair(number)
  expect text_of(tab, "#place") == "{number}. {title}" and text_of(tab, "#par") == par
  expect text_of(tab, ".wanted strong") == counts and text_of(tab, ".rule b") == breeds
  expect text_of(tab, ".promised") == "0 | 0"
}

test "each month shows both worths, and says whose each is" {
  tab = open_fair(13)
  expect text_of(tab, ".month .name") == "Mar | Apr | May | Jun | Jul | Aug | Sep | Oct"
  expect text_of(tab, "li:nth-child(1) .half > *") == "P | 21 | L | 9"
  expect text_of(tab, "li:nth-child(2) .half > *") == "P | 13 | L | 6"
  expect text_of(tab, ".wanted .initial") == "P | L"
  expect tab.name_of(worth_button(1, 2)) == "Month 2, April, Sleepy Lop, worth 6"
}

test "picking a worth pencils its breed in for the other, and picking it again rubs it out" {
  tab = open_fair(14)
  tab.click(worth_button(0, 1))
  expect text_of(tab, ".breed-sum") == "Pisans: 55, 21 short | Harlequins: 0, 35 short"
  tab.click(worth_button(0, 2))
  expect penciled(tab) == "Jan H"
  expect text_of(tab, ".breed-sum") == "Pisans: 0, 76 short | Harlequins: 35, exactly right"
  for month in [1, 2] { tab.click(worth_button(month, 1)) }
  expect text_of(tab, ".breed-sum b") == "34 + 21 = 55, 21 short | 35, exactly right"
  tab.click(worth_button(9, 2))
  expect text_of(tab, ".breed-sum b") == "34 + 21 = 55, 21 short | 35 + 1 = 36, 1 too many"
  tab.click(worth_button(9, 2))
  expect penciled(tab) == "Jan H Feb P Mar P"
}

test "each breed is released by its big button, its key and its worth, and the first press stands" {
  (way, side) = (each("button", "enter", "key", "worth"), each(1, 2))
  tab = open_fair(13)
  start(tab)
  for pressed in [side, 3 - side] {
    button = ["Pisan Classic", "Sleepy Lop"][pressed - 1]
    match way {
      "button" => tab.click(button)
      "enter" => tab.press_in(button, "enter")
      "key" => tab.press("{pressed}")
      else => tab.click(worth_button(0, pressed))
    }
  }

  expect text_of(tab, "#presses") == "1" and tab.count(css(".pair")) == 1
  expect (released(tab), text_of(tab, ".promised"), text_of(tab, ".big small"))
    == if side == 1 {
      ("Mar P", "21 | 0", "Released! | Month taken")
    } else {
      ("Mar L", "0 | 9", "Month taken | Released!")
    }

  expect tab.is_disabled(worth_button(1, side)) and penciled(tab) == ""
}

test "Space releases the breed that's penciled in, or nothing, whichever button has the focus" {
  tab = open_fair(13)
  tab.click(worth_button(0, 2))
  tab.click(worth_button(2, 1))
  start(tab)
  expect text_of(tab, ".big small") == "Key 1 | Penciled: 2 or Space"
  focused = each("Pisan Classic", "Sleepy Lop", "Next month")
  for _ in 0..3 {
    tab.press_in(focused, "space")
    tab.press("right")
  }

  expect released(tab) == "Mar L May P"
}

test "1 and 2 release nothing before the first month, when held down, or with one breed" {
  tab = open_fair(13)
  tab.press("1")
  tab.click("Start the calendar")
  expect text_of(tab, ".big small") == "Get ready… | Get ready…"
  tab.press("2")
  wait(1600ms)
  expect released(tab) == ""
  tab.key_down("2")
  wait(3s)
  tab.key_repeat("2")
  tab.key_up("2")
  expect released(tab) == "Mar L"

  go_to_fair(tab, 1)
  start(tab)
  for key in ["1", "2"] { tab.press(key) }
  expect text_of(tab, "#presses") == "0" and tab.count(css(".big")) == 1
}

test "Space starts a double order's calendar again, after its second button had the focus" {
  tab = open_fair(13)
  tab.press("space")
  wait(1600ms)
  tab.press_in("Sleepy Lop", "enter")
  tab.press("r")
  expect tab.is_focused("Start the calendar")
}

const too_late = "It's too late to fill this order. Start over to try again."

test "the advice says what each breed needs, and names any that's over" {
  tab = open_fair(13)
  start(tab)
  expect text_of(tab, ".advice") == "The Pisans need 21 more. The Lops need 9 more."
  play_to(tab, 0, [0], [0])
  expect text_of(tab, "#presses") == "1" and text_of(tab, ".promised") == "21 | 0"
  expect text_of(tab, ".advice") == "The Pisans are exactly right. The Lops need 9 more."
  play_to(tab, 2, [2])
  expect text_of(tab, ".advice") == "The Pisans are 8 too many. Start over, or stay for the parade."
  tab.press("r")
  start(tab)
  play_to(tab, 3, [0], [1, 3])
  expect text_of(tab, ".advice") == "That's exactly right. Hands off until the fair!"
  play_to(tab, 4, second: [4])
  expect text_of(tab, ".advice") == "The Lops are 2 too many. Start over, or stay for the parade."
  play_to(tab, 6, [6])
  expect text_of(tab, ".advice")
    == "The Pisans are 1 too many, and the Lops 2 too many. Start over, or stay for the parade."
}

// Each part of a breed's bar, as its classes, where it starts and how wide it is.
fn bar(tab: BrowserTab, side: Int) -> List<Text> {
  parts = ".gauge:nth-of-type({side}) rect"
  List.filled_by(tab.count(css(parts)), i => {
    part = css("{parts}:nth-child({i + 1})")
    ["class", "x", "width"].map(name => tab.attribute(part, name) else "none").join(" ")
  })
}

test "each breed's bar has its own families' shares, in their colors, and its own surplus" {
  tab = open_fair(13)
  start(tab)
  play_to(tab, 2, [0], [1, 2])
  expect bar(tab, 1) == ["share family-0 0 21", "surplus 21 0"]
  expect bar(tab, 2) == ["share family-1 0 6", "share family-2 6 4", "surplus 9 1"]
  expect text_of(tab, ".advice") == "The Lops are 1 too many. Start over, or stay for the parade."
}

test "it's too late as soon as both counts can't be filled, though either could alone" {
  tab = open_fair(13)
  start(tab)
  play_to(tab, 1)
  expect text_of(tab, ".advice") == too_late

  go_to_fair(tab, 17)
  start(tab)
  play_to(tab, 1, [0])
  expect text_of(tab, ".advice") == "The Harlequins need 59 more. The Lops need 43 more."
  play_to(tab, 2)
  expect text_of(tab, ".advice") == too_late

  go_to_fair(tab, 15)
  start(tab)
  play_to(tab, 0, second: [0])
  expect released(tab) == "Feb L" and text_of(tab, ".advice") == too_late
}

test "Twin Oaks has two ways to a blue ribbon, and the roll names each family's breed" {
  tab = open_fair(13)
  play(tab, [0], [1, 3], by: :keys)
  expect text_of(tab, ".result h2") == "Blue ribbon!"
  expect text_of(tab, "#summary")
    == "You brought 21 pairs of Pisans and 9 pairs of Lops for an order of 21 and 9, with 3 presses. Par is 3."
  expect text_of(tab, ".family .breed") == "Pisan Classic | Sleepy Lop | Sleepy Lop"
  expect text_of(tab, ".family small:last-child")
    == "21 pairs, since March | 6 pairs, since April | 3 pairs, since June"
  tab.click("Try again")
  play(tab, [1, 2], [0], by: :keys)
  expect text_of(tab, ".result h2") == "Blue ribbon!"
  expect text_of(tab, ".family .breed") == "Sleepy Lop | Pisan Classic | Pisan Classic"
}

test "the right total with the wrong split wins nothing, and the miss gives each breed's distance" {
  tab = open_fair(13)
  start(tab)
  play_to(tab, 8, [0, 2], [0, 5])
  expect tab.count(css(".pair")) == 30 and text_of(tab, ".rosette") == "30"
  expect text_of(tab, ".result h2") == "The Pisans are 8 too many, and the Lops 8 short"
  expect text_of(tab, "#summary")
    == "You brought 29 pairs of Pisans and 1 pair of Lops for an order of 21 and 9, with 3 presses. Par is 3."
  expect not tab.is_visible("Next fair") and medals(tab)[12] == ""
  tab.press("r")
  play(tab, [0], by: :keys)
  expect text_of(tab, ".result h2") == "The Pisans are exactly right, and the Lops 9 short"
}

test "a double order's result gives its first breed first, even with no presses" {
  tab = open_game("/?order=28-lop-89-pisan")
  play(tab, [], by: :keys)
  expect text_of(tab, ".result h2") == "The Lops are 28 short, and the Pisans 89 short"
  expect text_of(tab, "#summary")
    == "You brought 0 pairs of Lops and 0 pairs of Pisans for an order of 28 and 89, with 0 presses. Par is 3."
}

test "Space in every month plays a penciled plan, and one press over par is a red ribbon" {
  tab = open_fair(14)
  tab.click(worth_button(0, 2))
  for month in 1..=4 { tab.click(worth_button(month, 1)) }
  start(tab)
  play_to(tab, 10, every_month(10), by: :space)
  expect released(tab) == "Jan H Feb P Mar P Apr P May P"
  expect text_of(tab, ".result h2") == "Red ribbon!" and medals(tab)[13] == "Red ribbon"
}

test "after a miss at The Jubilee, Show me par pencils in both breeds, and wins" {
  set_time_limit(120s)
  tab = open_fair(18)
  play(tab, [], by: :keys)
  tab.click("Show me par")
  expect penciled(tab) == "Nov P Dec D Jan D Feb P Mar P Apr P May D"
  start(tab)
  play_to(tab, 3, every_month(12), by: :space)
  expect text_of(tab, "#head-count") == "10 pairs here"
  expect tab.count(css(".pair [href='#pair-dandy']")) == 6
  expect tab.count(css(".pair [href='#pair-pisan']")) == 4
  expect tab.count(css("#pair-dandy, #pair-pisan")) == 2
  play_to(tab, 12, every_month(12), by: :space)
  expect tab.count(css(".pair")) == 607 and tab.count(css(".crown")) == 7
  expect text_of(tab, ".result h2") == "Blue ribbon!"
}

test "the six double orders can be won, and their ribbons last through a reload" {
  set_time_limit(120s)
  tab = open_fair(13)
  plans: List<(List<Int>, List<Int>)> = [
    ([0], [1, 3]),
    ([0, 2], [1, 3]),
    ([0, 2, 6], [1, 3, 4]),
    ([0, 4], [1, 2, 6]),
    ([0, 2, 3], [1, 4, 5]),
    ([1, 2, 6], [0, 3, 4, 5]),
  ]
  for i, (first, second) in plans {
    if i > 0 { tab.click("Next fair") }
    play(tab, first, second, by: :keys)
    expect tab.is_visible("Blue ribbon!")
  }

  tab.reload()
  expect medals(tab) == List<Text>.filled(12, "") + List<Text>.filled(6, "Blue ribbon")
}

test "before the start, the meadow shows both breeds' rules" {
  tab = open_fair(18)
  expect text_of(tab, ".life .breed") == "Dandy Dutch | Pisan Classic"
  expect text_of(tab, "{rule_picture(0)} .stage") == "young | +1 pair | +1 pair | retired"
  expect text_of(tab, "{rule_picture(1)} .stage") == "young | young | +1 pair | +1 pair | and so on"
  expect tab.count(css("{rule_picture(0)} [href='#pair-dandy']")) == 6
  expect tab.count(css("{rule_picture(1)} [href='#pair-pisan']")) == 8
}

test "both rule pictures have the same color, which is that of a single breed's" {
  tab = open_fair(18)
  expect tab.attribute(css(rule_picture(0)), "class")
    == tab.attribute(css(rule_picture(1)), "class")
  expect tab.count(css(".life.family-0")) == 2
  go_to_fair(tab, 1)
  expect tab.count(css(".life.family-0")) == 1
}

test "Surprise order gives another double order, after The Jubilee and after the market's own" {
  set_time_limit(120s)
  tab = open_fair(18)
  if each(false, true) { go_to_market(tab, "Two breeds") }

  counts = ".wanted strong, .rule b"
  (before, is_at_market) = (text_of(tab, counts), text_of(tab, "#place") == "Open market")
  play(tab, [], by: :keys)
  tab.click("Show me par")
  play(tab, every_month(Size(tab.count(css(".month")))), by: :space)
  expect tab.is_visible("Blue ribbon!") and (tab.stored(:local, "progress") is none) == is_at_market
  tab.click("Surprise order")
  expect text_of(tab, "#place") == "Open market" and text_of(tab, counts) != before
  expect tab.count(css(".wanted")) == 2 and tab.count(css(".half[aria-pressed=true]")) == 0
  tab.press("space")
  expect text_of(tab, ".big small") == "Get ready… | Get ready…"
}

test "the help explains double orders, and lists their keys" {
  tab = open_game()
  tab.click("How to play")
  expect tab.is_visible("Double orders")
    and tab.has_text(css(".help"), "both counts have to be exact")
  expect tab.is_visible("Release the first of two breeds") and tab.is_visible("Release the second")
}
