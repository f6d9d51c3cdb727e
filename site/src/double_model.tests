// These compare a double order with a plain model, which knows only the two rules and the two
// counts on display.
import random
import test_tabs { BrowserTab, css }

import ./breed { Breed }
import ./fairs { double_fairs }
import ./model { Rule, expect_pictured, read_rule }
import ./playing { go_to_market, open_fair, open_game, picture, start, text_of, worth_button }
import ./totals { fewest_presses }

with test_tabs

type Side { breed: Breed, rule: Rule, wanted: Int, presses: List<Int> = [] }
type Model { sides: List<Side>, months: Int, month: Int = 0 }

fn model_of(tab: BrowserTab) -> Model {
  (rules, counts) = (tab.texts(css(".rule")), tab.texts(css(".wanted strong")))
  sides = List.filled_by(2, side => Side {
    breed: Breed.all.first_where(breed => rules[side].starts_with("{breed.title}."))
      else panic("the rule names no breed"),
    rule: read_rule(rules[side]),
    wanted: counts[side].to_int() else panic("the count isn't a number"),
  })

  Model { sides, months: tab.count(css(".month")) }
}

fn Model.worth(self, side: Side, month: Int) -> Int { side.rule.head_count([month], @months - 1) }

fn Model.coming(self, side: Side) -> Int { side.rule.head_count(side.presses, @months - 1) }

fn Model.needs(self, side: Side) -> Int { side.wanted - @coming(side) }

fn Model.is_taken(self, month: Int) -> Bool { @sides.any(side => side.presses.has(month)) }

fn Model.press_count(self) -> Int { @sides.sum(side => side.presses.size) }

// The fewest more presses that would bring just these.
fn Model.presses_for(self, first: Int, second: Int) -> Int? {
  free = List
    .filled_by(Size(@months), month => month)
    .filter(month => month >= @month and not @is_taken(month))
  fewest_presses(@sides.map(side => free.map(month => @worth(side, month))), [first, second])
}

fn Model.can_win(self) -> Bool {
  @presses_for(@needs(@sides[0]), @needs(@sides[1])) is not none
}

fn Model.after(self, side: Int) -> Model {
  var next = self
  if not @is_taken(@month) { next.sides[side].presses.push(@month) }
  next
}

fn Model.standing(self, side: Side) -> Text {
  needs = @needs(side)
  if needs == 0 { return "exactly right" }
  if needs > 0 { "{needs} short" } else { "{-needs} too many" }
}

fn Model.standings(self, sides: [Side]) -> Text {
  first = "The {sides[0].breed.plural} are {@standing(sides[0])}"
  if sides.size == 1 {
    first
  } else {
    "{first}, and the {sides[1].breed.plural} {@standing(sides[1])}"
  }
}

fn Model.advice(self) -> Text {
  over = @sides.filter(side => @needs(side) < 0)
  if not over.is_empty() {
    return "{@standings(over)}. Start over, or stay for the parade."
  }

  if not @can_win() {
    return "It's too late to fill this order. Start over to try again."
  }

  if @sides.all(side => @needs(side) == 0) {
    return "That's exactly right. Hands off until the fair!"
  }

  @sides
    .map(side => match @needs(side) {
      0 => "The {side.breed.plural} are exactly right."
      more => "The {side.breed.plural} need {more} more."
    })
    .join(" ")
}

// Returns par.
fn expect_opening(tab: BrowserTab, model: Model) -> Int {
  [first, second] = model.sides else panic("there aren't two breeds")
  par = model.presses_for(first.wanted, second.wanted) else panic("the order can't be met")
  alone = [model.presses_for(first.wanted, 0), model.presses_for(0, second.wanted)]
  expect text_of(tab, "#par") == "{par}" and par > alone.sum(it => it else panic("it can't be met"))
  for i, side in model.sides {
    expect_pictured(tab, side.rule, picture(i))
    expect tab.texts(css(".half:nth-of-type({i + 1}) .worth"))
      == List.filled_by(Size(model.months), month => "{model.worth(side, month)}")
  }

  par
}

fn expect_meadow(tab: BrowserTab, model: Model) {
  here = model.sides.map(side => side.rule.head_count(side.presses, model.month))
  expect tab.count(css(".pair")) == here.sum()
  expect model.sides.map(side => tab.count(css(".pair [href='#pair-{side.breed.name}']"))) == here
  expect tab.texts(css(".promised")) == model.sides.map(side => "{model.coming(side)}")
  expect text_of(tab, "#presses") == "{model.press_count()}"
  expect text_of(tab, ".advice") == model.advice()
}

fn expect_parade(tab: BrowserTab, model: Model, par: Int) {
  expect text_of(tab, ".result h2") == match model.press_count() - par {
    _ if model.sides.any(side => model.needs(side) != 0) => model.standings(model.sides)
    0 => "Blue ribbon!"
    1 => "Red ribbon!"
    else => "Yellow ribbon!"
  }

  expect tab.count(css(".pair")) == model.sides.sum(side => model.coming(side))
  expect tab.count(css(".crown")) == model.press_count()
  var family = 0
  for month in 0..model.months {
    side = model.sides.first_where(it => it.presses.has(month)) else continue
    expect text_of(tab, ".family.family-{family} .breed") == side.breed.title
    expect tab.count(css(".pair.family-{family} [href='#pair-{side.breed.name}']"))
      == model.worth(side, month)
    family += 1
  }
}

// Random presses lose at once, so until a month that's drawn, the player keeps the game winnable.
fn play_beside_model(tab: BrowserTab, seed: Int) {
  var model = model_of(tab), rng = random.new(seed)
  par = expect_opening(tab, model)
  pencil = List.filled_by(Size(model.months), _ => rng.below(3))
  for month, side in pencil {
    if side < 2 { tab.click(worth_button(month, side + 1)) }
  }

  careful_until = if seed % 3 == 0 { model.months } else { rng.below(model.months) }
  start(tab)
  for month in 0..model.months {
    model.month = month
    expect_meadow(tab, model)
    var keys: List<(Text, Int)> = [("1", 0), ("2", 1), ("space", pencil[month]), ("p", 2)]
    rng.shuffle(edit keys)
    for (key, side) in keys {
      next = if side < 2 { model.after(side) } else { model }
      if month < careful_until and not (Model { ..next, month: month + 1 }).can_win() { continue }
      tab.press(key)
      model = next
      expect_meadow(tab, model)
      if rng.below(2) == 0 { break }
    }

    tab.press("right")
  }

  expect_parade(tab, model, par)
  if careful_until == model.months { expect tab.has_text(css(".result h2"), "ribbon!") }
}

test "random games at every double order go as the two displayed rules say" {
  set_time_limit(120s)
  (fair, game) = (double_fairs[each(0..double_fairs.size)], each(0..6))
  tab = open_fair(fair.number())
  play_beside_model(tab, 10 * fair.number() + game)
}

test "so do random games with two breeds at the market" {
  set_time_limit(120s)
  game = each(0..12)
  tab = open_game()

  // A test's luck is the same on every run, so each game takes a later order.
  for _ in 0..=game { go_to_market(tab, "Two breeds") }

  play_beside_model(tab, game)
}

test "so do random games with linked orders that the market would never draw" {
  set_time_limit(120s)
  link = each("1-quicksilver-13-dandy", "13-pisan-6-lop", "200-dandy-45-angora")
  play_beside_model(open_game("/?order={link}"), each(0, 1))
}
