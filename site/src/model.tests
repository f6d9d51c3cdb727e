// These compare the page with a plain model, which knows only the rule and the order on display.
import random
import test_tabs { BrowserTab, css }

import ./breed { Breed }
import ./fairs { single_fairs }
import ./playing { go_to_market, open_fair, open_game, start, text_of }
import ./reading { numbers_in }
import ./totals { fewest_presses }

with test_tabs

// The ages at which a pair has young.
pub type Rule { first: Int, last: Int }

pub fn read_rule(sentence: Str) -> Rule {
  said = sentence.replace("months old", "month old")
  opening = "A pair has its first new pair at # month old"
  if numbers_in(said, "{opening}, and then another every month") is some([first]) {
    return Rule { first, last: Int.max_value() }
  }

  [first, last] = numbers_in(said, "{opening}, and one a month until its last at #")
    else panic("this isn't a breeding rule: {said}")
  Rule { first, last }
}

// The pairs there are in a month, found by following each of them from the start.
pub fn Rule.head_count(self, presses: [Int], month: Int) -> Int {
  var ages = List<Int>()
  for now in 0..=month {
    ages = ages.map(age => age + 1)
    for _ in 0..ages.count(age => @first <= age <= @last) { ages.push(0) }
    if presses.has(now) { ages.push(0) }
  }

  ages.size
}

fn figure(tab: BrowserTab, selector: Str) -> Int {
  shown = text_of(tab, selector)
  number = shown.replace(",", "").to_int() else panic("{selector} doesn't show a number")
  expect shown == number.with_commas()
  number
}

type Model { rule: Rule, wanted: Int, months: Int, month: Int = 0, presses: List<Int> = [] }

fn model_of(tab: BrowserTab) -> Model {
  Model {
    rule: read_rule(text_of(tab, ".rule")),
    wanted: figure(tab, ".wanted strong"),
    months: tab.count(css(".month")),
  }
}

fn Model.at_the_fair(self, presses: [Int]) -> Int { @rule.head_count(presses, @months - 1) }

// The fewest more presses that would fill the order.
fn Model.presses_to_go(self) -> Int? {
  free = List
    .filled_by(Size(@months), month => month)
    .filter(month => month >= @month and not @presses.has(month))
  fewest_presses([free.map(month => @at_the_fair([month]))], [@wanted - @at_the_fair(@presses)])
}

fn Model.par(self) -> Int {
  Model { ..self, month: 0, presses: [] }.presses_to_go() else panic("the order can't be met")
}

fn Model.advice(self) -> Text {
  surplus = @at_the_fair(@presses) - @wanted
  if surplus > 0 {
    return "That's {surplus} too many. Start over, or stay for the parade."
  }

  if surplus == 0 { return "That's exactly right. Hands off until the fair!" }
  if @presses_to_go() is none {
    return "It's too late to fill this order. Start over to try again."
  }

  "You need {-surplus} more."
}

fn Model.headline(self) -> Text {
  surplus = @at_the_fair(@presses) - @wanted
  if surplus > 0 { return "{surplus.with_noun("pair", "pairs")} too many" }
  if surplus < 0 { return "{(-surplus).with_noun("pair", "pairs")} short" }
  match @presses.size - @par() {
    0 => "Blue ribbon!"
    1 => "Red ribbon!"
    else => "Yellow ribbon!"
  }
}

fn expect_opening(tab: BrowserTab) {
  model = model_of(tab)
  expect figure(tab, "#par") == model.par()
  for month, shown in tab.texts(css(".month .worth")) {
    expect shown == "?" or shown == "{model.at_the_fair([month])}"
  }

  expect_pictured(tab, model.rule, ".life")
}

// The picture of a rule runs past the last change in a pair's life.
pub fn expect_pictured(tab: BrowserTab, rule: Rule, picture: Str) {
  stages = tab.texts(css("{picture} .stage"))
  retires = rule.last < Int.max_value()
  expect stages.size > if retires { rule.last + 1 } else { rule.first }
  for age, label in tab.texts(css("{picture} .age")) {
    expect label.starts_with("{age} mo") or (age == 0 and label == "Newborn")
    expect stages[age] == match age {
      _ if age < rule.first => "young"
      _ if age > rule.last => "retired"
      _ if age == stages.size - 1 => "and so on"
      else => "+1 pair"
    }
  }
}

test "each fair's calendar, par and picture follow the rule that it displays" {
  fair = single_fairs[each(0..single_fairs.size)]
  tab = open_fair(fair.number())
  expect figure(tab, ".wanted strong") == fair.counts[0].wanted
  expect_opening(tab)
}

test "the market's calendar, par and picture follow the rule that it displays" {
  breed = Breed.all[each(0..Breed.all.size)]
  tab = open_game()
  go_to_market(tab, breed.title)
  expect text_of(tab, ".rule b") == "{breed.title}."
  expect_opening(tab)
}

type Step = press | next_month | pause | change_pace | start_over

fn expect_meadow(tab: BrowserTab, model: Model) {
  here = model.rule.head_count(model.presses, model.month)
  expect tab.count(css(".pair")) == here and tab.count(css(".crown")) == 0
  expect text_of(tab, "#head-count") == "{here.with_noun("pair", "pairs")} here"
  expect figure(tab, "#promised") == model.at_the_fair(model.presses)
  expect figure(tab, "#presses") == model.presses.size
  expect text_of(tab, ".advice") == model.advice()
}

fn expect_parade(tab: BrowserTab, model: Model) {
  expect text_of(tab, ".result h2") == model.headline()
  expect tab.count(css(".pair")) == model.at_the_fair(model.presses)
  expect tab.count(css(".family")) == model.presses.size
  expect tab.count(css(".crown")) == model.presses.size
  for family, month in model.presses {
    // Pairs are drawn in the order that they arrived, and a released one was the last of its month.
    arrival = model.rule.head_count(model.presses, month)
    expect tab.count(css(".pair.family-{family}:nth-child({arrival}) .crown")) == 1
    expect tab.count(css(".pair.family-{family}")) == model.at_the_fair([month])
    expect figure(tab, ".flag.family-{family}") == model.at_the_fair([month])
  }
}

// Takes the steps as far as the last month, and then goes on to the fair.
fn play_beside_model(tab: BrowserTab, steps: [Step]) {
  var model = model_of(tab)
  start(tab)
  for step in steps {
    match step {
      :press => {
        tab.press("space")
        if not model.presses.has(model.month) { model.presses.push(model.month) }
      }
      :next_month if model.month == model.months - 1 => break
      :next_month => {
        tab.press("right")
        model.month += 1
      }
      :pause => tab.press("p")
      :change_pace => tab.click(css(".before button:first-child"))
      :start_over => {
        tab.press("r")
        start(tab)
        model = Model { ..model, month: 0, presses: [] }
      }
    }

    expect_meadow(tab, model)
  }

  for month in model.month..model.months {
    expect_meadow(tab, Model { ..model, month })
    tab.press("right")
  }

  expect_parade(tab, model)
}

// These are weighted so that most games reach the later months.
const likely_steps: List<Step> = List<Step>.filled(10, :next_month)
  + List<Step>.filled(6, :press)
  + [:pause, :pause, :change_pace, :start_over]

fn random_steps(seed: Int) -> List<Step> {
  var rng = random.new(u64(seed))
  List.filled_by(40, _ => likely_steps[rng.below(likely_steps.size)])
}

test "random games at every fair go as the displayed rule says" {
  set_time_limit(120s)
  (fair, game) = (single_fairs[each(0..single_fairs.size)], each(0..4))
  tab = open_fair(fair.number())
  play_beside_model(tab, random_steps(10 * fair.number() + game))
}

test "a random game with each breed at the market goes as the displayed rule says" {
  set_time_limit(120s)
  breed = Breed.all[each(0..Breed.all.size)]
  tab = open_game()
  go_to_market(tab, breed.title)
  play_beside_model(tab, random_steps(Int(breed)))
}

// Random steps seldom fill an order.
test "a game that's paused and paced on its way to par still gets the blue ribbon" {
  steps: List<Step> = [
    :pause, :next_month, :press, :press, :change_pace, :next_month, :next_month, :press,
  ]
  play_beside_model(open_game(), steps)
}

test "a random game with a very small or large linked order goes as the displayed rule says" {
  set_time_limit(120s)
  link = each("1-quicksilver", "2-angora", "7-lop", "609-pisan")
  tab = open_game("/?order={link}")
  expect_opening(tab)
  play_beside_model(tab, random_steps(link.size))
}
