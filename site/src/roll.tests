import test_tabs { BrowserTab, css }

import ./fairs { Fair }
import ./playing { every_month, go_to_fair, open_fair, open_game, open_window, play, text_of }

with test_tabs

test "the parade names and counts each founding family" {
  tab = open_game()
  play(tab, [1, 4, 7])
  expect text_of(tab, ".family b") == "The Marigolds | The Bluebells | The Clovers"
  expect text_of(tab, ".family small")
    == "13 pairs, since April | 3 pairs, since July | 1 pair, since October"
  expect text_of(tab, ".flag") == "13 | 3 | 1" and text_of(tab, ".rosette") == "17"
  expect tab.count(css(".pair")) == 17 and tab.count(css(".pair.family-1")) == 3
}

test "each family's oldest pair has a crown in the parade, and the help says why" {
  tab = open_game()
  play(tab, [1, 3])
  expect tab.count(css(".pair")) == 18 and tab.count(css(".crown")) == 2

  // Pairs are drawn in the order that they arrived, and June's came after the first Marigold young.
  expect tab.count(css(".pair.family-0:nth-child(1) .crown")) == 1
  expect tab.count(css(".pair.family-1:nth-child(3) .crown")) == 1
  tab.click("How to play")
  expect tab.has_text(
    css(".help"),
    "a crown marks each family's founders: the pair that you released",
  )
}

// How far across the picture a pair is drawn. The first pair is 0.
fn pair_x(tab: BrowserTab, pair: Int) -> F64 {
  style = tab.attribute(css(".pair:nth-child({pair + 1})"), "style") else panic("it has no style")
  (_, some(rest)) = style.cut_text("--x:") else panic("it has no place")
  rest.cut_text("px").0.trim().to_float() else panic("its place isn't a number")
}

test "the families march from left to right, and aren't mixed" {
  tab = open_game()
  play(tab, [1, 3])
  var first = List<F64>(), second = List<F64>()
  for pair in 0..18 {
    is_first = tab.count(css(".pair.family-0:nth-child({pair + 1})")) == 1
    if is_first { first.push(pair_x(tab, pair)) } else { second.push(pair_x(tab, pair)) }
  }

  expect first.size == 13 and first.all(left => second.all(right => left < right))
}

test "choosing a family dims the others, until it's chosen again or the game starts over" {
  tab = open_game()
  play(tab, [1, 3])
  tab.click(css(".family.family-1"))
  expect tab.count(css(".dim")) == 13 and tab.count(css(".dim.family-1")) == 0
  tab.click(css(".family.family-1"))
  expect tab.count(css(".dim")) == 0
  tab.click(css(".family.family-1"))
  tab.click("Try again")
  play(tab, [0])
  expect tab.count(css(".pair")) == 21 and tab.count(css(".dim")) == 0
}

test "the parade can be zoomed, and the next game isn't" {
  tab = open_game()
  expect not tab.is_visible("Zoom in")
  play(tab, [0])
  tab.click("Zoom in")
  expect not tab.is_disabled("Zoom out")
  tab.click("Try again")
  play(tab, [0])
  expect tab.is_disabled("Zoom out")
}

test "on a phone, the roll's cards all have one width" {
  set_time_limit(120s)
  (width, height) = each((320, 568), (390, 844), (667, 331), (932, 430))
  tab = open_window(width, height, frame_rate: 5)
  go_to_fair(tab, 12)
  play(tab, [6, 8, 14, 15])
  cards = tab.bounding_boxes(css(".family"))
  expect cards.size == 4 and cards.all(card => (card.width - cards[0].width).abs() < 0.1)
  expect not tab.overflows_horizontally(css("html, .family"))
}

test "an empty parade says why" {
  tab = open_game()
  play(tab, [])
  expect tab.is_visible("No pairs were released, so there's nobody to march.")
  expect tab.is_visible("18 pairs short")
}

const styles: [u8] = embed "../style.css"

test "with a press in every month of the longest calendar, no two families share a name or a coat" {
  set_time_limit(120s)
  longest = Fair.all.max_by(fair => fair.months) else panic("there are no fairs")
  tab = open_fair(longest.number())
  play(tab, every_month(longest.months))
  expect Set.of(tab.texts(css(".family b"))).size == longest.months

  var coats = Set<Text>()
  for family in 0..longest.months {
    expect tab.count(css(".family.family-{family}")) == 1
    (_, some(rest)) = styles.utf8_lossy().cut_text(".family-{family} \{ --fur: ")
      else panic("family {family} has no coat")
    coats.add(rest.cut(' ').0)
  }

  expect coats.size == longest.months
}
