// These play games on the page, and compare it with the model at every step.
import random
import test_tabs { BrowserTab, css }

import ./breed { Breed }
import ./fairs { double_fairs, single_fairs }
import ./model { expect_meadow, expect_opening, expect_parade, model_of }
import ./playing { go_to_market, open_fair, open_game, start, text_of, worth_button }

with test_tabs

test "each fair's calendar, par and picture follow the rule that it displays" {
  fair = single_fairs[each(0..single_fairs.size)]
  tab = open_fair(fair.number())
  expect text_of(tab, ".wanted strong") == "{fair.counts[0].wanted}"
  expect_opening(tab, model_of(tab))
}

test "the market's calendar, par and picture follow the rule that it displays" {
  breed = Breed.all[each(0..Breed.all.size)]
  tab = open_game()
  go_to_market(tab, breed.title)
  expect text_of(tab, ".rule b") == "{breed.title}."
  expect_opening(tab, model_of(tab))
}

type Step = press | next_month | pause | change_pace | start_over

// With one breed, this takes the steps as far as the last month, and then goes on to the fair.
fn take_steps(tab: BrowserTab, steps: [Step]) {
  fresh = model_of(tab)
  var model = copy fresh
  start(tab)
  for step in steps {
    match step {
      :press => {
        tab.press("space")
        model.press(0)
      }
      :next_month if model.month == model.months - 1 => break
      :next_month => {
        tab.press("right")
        model.month += 1
      }
      :pause => tab.press("p")
      :change_pace => tab.click(css(".before button:first-child"))
      :start_over => {
        tab.press("r")
        start(tab)
        model = copy fresh
      }
    }

    expect_meadow(tab, model)
  }

  while model.month < model.months {
    expect_meadow(tab, model)
    tab.press("right")
    model.month += 1
  }

  expect_parade(tab, model)
}

// These are weighted so that most games reach the later months.
const likely_steps: List<Step> = List<Step>.filled(10, :next_month)

fn random_steps(seed: Int) -> List<Step> {
  var rng = random.new(u64(seed))
  List.filled_by(40, _ => likely_steps[rng.below(likely_steps.size)])
}

test "random games at every fair go as the displayed rule says" {
  set_time_limit(120s)
  (fair, game) = (single_fairs[each(0..single_fairs.size)], each(0..4))
  tab = open_fair(fair.number())
  take_steps(tab, random_steps(10 * fair.number() + game))
}

test "a random game with each breed at the market goes as the displayed rule says" {
  set_time_limit(120s)
  breed = Breed.all[each(0..Breed.all.size)]
  tab = open_game()
  go_to_market(tab, breed.title)
  take_steps(tab, random_steps(Int(breed)))
}

// Random steps seldom fill an order.
test "a game that's paused and paced on its way to par still gets the blue ribbon" {
  steps: List<Step> = [
    :pause, :next_month, :press, :press, :change_pace, :next_month, :next_month, :press,
  ]
  take_steps(open_game(), steps)
}

test "a random game with a very small or large linked order goes as the displayed rule says" {
  set_time_limit(120s)
  link = each("1-quicksilver", "2-angora", "7-lop", "609-pisan")
  tab = open_game("/?order={link}")
  expect_opening(tab, model_of(tab))
  take_steps(tab, random_steps(link.size))
}

// With two breeds, random presses lose at once. So until a month that's drawn, this player keeps
// the game winnable.
fn play_carefully(tab: BrowserTab, seed: Int) {
  var model = model_of(tab), rng = random.new(seed)
  expect tab.count(css(".wanted strong")) == 2
  expect_opening(tab, model)

  // Side 2 is neither breed.
  pencil = List.filled_by(model.months, _ => rng.below(3))
  for month, side in pencil {
    if side < 2 { tab.click(worth_button(month, side + 1)) }
  }

  careful_until = if seed % 3 == 0 { model.months } else { rng.below(model.months) }
  start(tab)
  for month in 0..model.months {
    model.month = month
    expect_meadow(tab, model)
    var keys: List<(Text, Int)> = [("1", 0), ("2", 1), ("space", pencil[month]), ("p", 2)]
    rng.shuffle(edit keys)
    for (key, side) in keys {
      var ahead = copy model
      if side < 2 { ahead.press(side) }
      ahead.month += 1
      if month < careful_until and not ahead.can_win() { continue }
      tab.press(key)
      if side < 2 { model.press(side) }
      expect_meadow(tab, model)
      if rng.below(2) == 0 { break }
    }

    tab.press("right")
  }

  expect_parade(tab, model)
  if careful_until == model.months { expect tab.has_text(css(".result h2"), "ribbon!") }
}

test "random games at every double order go as the two displayed rules say" {
  set_time_limit(120s)
  (fair, game) = (double_fairs[each(0..double_fairs.size)], each(0..6))
  tab = open_fair(fair.number())
  play_carefully(tab, 10 * fair.number() + game)
}

test "random games with two breeds at the market go as the two displayed rules say" {
  set_time_limit(120s)
  game = each(0..12)
  tab = open_game()

  // A test's luck is the same on every run, so each game takes a later order.
  for _ in 0..=game { go_to_market(tab, "Two breeds") }

  play_carefully(tab, game)
}

test "random games with linked double orders that the market would never draw go as the rules say" {
  set_time_limit(120s)
  link = each("1-quicksilver-13-dandy", "13-pisan-6-lop", "200-dandy-45-angora")
  play_carefully(open_game("/?order={link}"), each(0, 1))
}
