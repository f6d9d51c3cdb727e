import test_tabs { BrowserTab, css }

import ./fairs { Fair }
import ./playing { every_month, open_fair, play_to, start, text_of }

test "the largest crowd is 1,103 on the way and on the rosette, as it is in a sentence"
    with test_tabs {
  set_time_limit(120s)
  tab = open_fair(12)
  start(tab)
  play_to(tab, 15, every_month(16))
  expect text_of(tab, "#promised") == "1,103"
  tab.press("right")
  expect text_of(tab, ".rosette") == "1,103" and text_of(tab, ".result h2") == "459 pairs too many"
  expect tab.count(css(".crown")) == 16
}

// What the page says that has four digits in a row.
fn texts_lacking_commas(tab: BrowserTab) -> List<Text> {
  tab.texts(css("main :is(p, h2, :not(:has(*), use, path))")).filter(text => has_long_run(text))
}

fn has_long_run(text: Str) -> Bool {
  var run = 0
  for byte in text.bytes {
    run = if byte.is_digit() { run + 1 } else { 0 }
    if run == 4 { return true }
  }

  false
}

test "in the fullest game at each fair, no number anywhere lacks its comma" with test_tabs {
  set_time_limit(120s)
  fair = Fair.all[each(0..Fair.all.size)]
  tab = open_fair(fair.number())
  expect texts_lacking_commas(tab) == []
  start(tab)
  play_to(tab, fair.months - 1, every_month(fair.months))
  expect texts_lacking_commas(tab) == []
  tab.press("right")
  expect texts_lacking_commas(tab) == []
}
