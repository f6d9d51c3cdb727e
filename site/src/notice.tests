import test_tabs { becomes_true, css, wait }

import ./playing { medals, open_game, open_window, play, start, text_of, this_month }

with test_tabs

const styles: [u8] = embed "../style.css"

// The selectors of the rules in style.css that set one of these.
fn selectors_setting(properties: [Text]) -> List<Text> {
  var found = List<Text>()
  for rule in styles.utf8_lossy().split('}') {
    (head, some(body)) = rule.cut_last('{') else continue
    selector = head.lines().last() else panic("a rule has no selector")
    if not selector.starts_with("@") and properties.any(name => body.contains(name)) {
      found.push(selector.trim())
    }
  }

  found
}

// A test can't read an element's colors, so this asks which of our rules reach it.
test "a ribbon that can't be saved gets a notice, which keeps its own colors" {
  tab = open_game()
  tab.set_storage_full(true)
  play(tab, [1, 3])
  expect tab.has_text(css(".toast"), "couldn't be saved")
  tab.hover("Dismiss")
  notice = ":is(.toast, .toast *)"
  ours = selectors_setting(["background", "color", "opacity"])
  expect ours.any(selector => tab.count(css("main button:is({selector})")) > 0)
  expect ours.filter(selector => tab.count(css("{notice}:is({selector})")) > 0) == []
  tab.click("Dismiss")
  expect medals(tab)[0] == "Blue ribbon"
}

test "the notice that changes couldn't be saved hangs over the meadow, clear of the big button" {
  set_time_limit(120s)
  (width, height) = each((390, 844), (1280, 800))
  tab = open_window(width, height)
  tab.store(:local, "settings", `{"has_sound": true}`)
  tab.set_storage_full(true)
  start(tab)
  tab.click("Sound")
  (notice, meadow) = (tab.bounding_box(css(".toast")), tab.bounding_box(css(".scene")))
  expect notice.y >= meadow.y and notice.y + notice.height <= meadow.y + meadow.height
  tab.press("right")
  tab.tap("Release a pair")
  expect text_of(tab, "#promised") == "13"
  expect tab.is_visible("Your changes couldn't be saved on this device.")
}

test "a failed save's notice stays until it's dismissed or a save works, and each failure brings it back" {
  tab = open_game()
  tab.set_storage_full(true)
  for pace in ["Steady", "Brisk"] { tab.click("Pace: {pace}") }
  wait(1m)
  expect tab.has_text(css(".toast"), "couldn't be saved")
  tab.click("Dismiss")
  expect tab.count(css(".toast")) == 0
  tab.click("Pace: Slow")
  expect tab.has_text(css(".toast"), "couldn't be saved")
  tab.set_storage_full(false)
  tab.click("Pace: Steady")
  expect tab.count(css(".toast")) == 0
}

test "only the newest notice shows, and an older one comes back for the time that it has left" {
  tab = open_game("/?order=610-pisan")
  start(tab)
  expect becomes_true(4s, () => this_month(tab) == "Apr")
  tab.press("space")
  expect text_of(tab, ".toast span") == "The month was turning, so nothing was released."
  wait(3500ms)
  expect text_of(tab, ".toast span") == "No plan can fill that link's order."
  wait(3s)
  expect tab.count(css(".toast")) == 0
}
