// A plain model of a game, which knows only the rules and the counts on display. It shares nothing
// with the code that it's compared with, apart from the breeds' names.
import test_tabs { BrowserTab, css }

import ./breed { Breed }
import ./playing { every_month, rule_picture, text_of }
import ./reading { numbers_in }
import ./totals { fewest_presses }

// The ages at which a pair has young.
type Rule { first: Int, last: Int }

fn read_rule(sentence: Str) -> Rule {
  said = sentence.replace("months old", "month old")
  opening = "A pair has its first new pair at # month old"
  if numbers_in(said, "{opening}, and then another every month") is some([first]) {
    return Rule { first, last: Int.max_value() }
  }

  [first, last] = numbers_in(said, "{opening}, and one a month until its last at #")
    else panic("this isn't a breeding rule: {said}")
  Rule { first, last }
}

// The pairs there are in a month, found by following each of them from the start.
fn Rule.head_count(self, presses: [Int], month: Int) -> Int {
  var ages = List<Int>()
  for now in 0..=month {
    ages = ages.map(age => age + 1)
    for _ in 0..ages.count(age => @first <= age <= @last) { ages.push(0) }
    if presses.has(now) { ages.push(0) }
  }

  ages.size
}

// There's a side for each breed that's ordered.
type Side { breed: Breed, rule: Rule, wanted: Int, presses: List<Int> = [] }

pub type Model { sides: List<Side>, pub readonly months: Size, pub month: Int = 0 }

// The model of a game that hasn't begun.
pub fn model_of(tab: BrowserTab) -> Model {
  (rules, counts) = (tab.texts(css(".rule")), figures(tab, ".wanted strong"))
  expect rules.size == counts.size
  sides = List.filled_by(rules.size, side => Side {
    breed: Breed.all.first_where(breed => rules[side].starts_with("{breed.title}."))
      else panic("the rule names no breed"),
    rule: read_rule(rules[side]),
    wanted: counts[side],
  })

  Model { sides, months: Size(tab.count(css(".month"))) }
}

fn figures(tab: BrowserTab, selector: Str) -> List<Int> {
  shown = tab.texts(css(selector))
  numbers =
    shown.map(text => text.replace(",", "").to_int() else panic("{selector} doesn't show a number"))
  expect shown == numbers.map(number => number.with_commas())
  numbers
}

// The first breed's side is 0. A month's first press stands.
pub fn Model.press(edit self, side: Int) {
  if not @is_taken(@month) { @sides[side].presses.push(@month) }
}

fn Model.is_taken(self, month: Int) -> Bool { @sides.any(side => side.presses.has(month)) }

fn Model.press_count(self) -> Int { @sides.sum(side => side.presses.size) }

fn Model.worth(self, side: Side, month: Int) -> Int { side.rule.head_count([month], @months - 1) }

fn Side.here_in(self, month: Int) -> Int { @rule.head_count(@presses, month) }

fn Model.coming(self, side: Side) -> Int { side.here_in(@months - 1) }

fn Model.needs(self, side: Side) -> Int { side.wanted - @coming(side) }

// The fewest presses that fill these sides' counts, if they have the calendar to themselves.
fn Model.par_for(self, sides: [Side]) -> Int {
  worths = sides.map(side => every_month(@months).map(month => @worth(side, month)))
  fewest_presses(worths, sides.map(side => side.wanted)) else panic("the order can't be met")
}

pub fn Model.can_win(self) -> Bool {
  free = every_month(@months).filter(month => month >= @month and not @is_taken(month))
  worths = @sides.map(side => free.map(month => @worth(side, month)))
  fewest_presses(worths, @sides.map(side => @needs(side))) is not none
}

fn Model.standing(self, side: Side) -> Text {
  needs = @needs(side)
  if needs == 0 { return "exactly right" }
  if needs > 0 { "{needs} short" } else { "{-needs} too many" }
}

fn Model.standings(self, sides: [Side]) -> Text {
  first = "The {sides[0].breed.plural} are {@standing(sides[0])}"
  second = sides.get(1) else return first
  "{first}, and the {second.breed.plural} {@standing(second)}"
}

fn Model.advice(self) -> Text {
  over = @sides.filter(side => @needs(side) < 0)
  if not over.is_empty() {
    how = if @sides is [only] { "That's {@standing(only)}" } else { @standings(over) }
    return "{how}. Start over, or stay for the parade."
  }

  if @sides.all(side => @needs(side) == 0) {
    return "That's exactly right. Hands off until the fair!"
  }

  if not @can_win() {
    return "It's too late to fill this order. Start over to try again."
  }

  if @sides is [only] { return "You need {@needs(only)} more." }
  @sides
    .map(side => match @needs(side) {
      0 => "The {side.breed.plural} are exactly right."
      more => "The {side.breed.plural} need {more} more."
    })
    .join(" ")
}

fn Model.headline(self) -> Text {
  if @sides.all(side => @needs(side) == 0) {
    return match @press_count() - @par_for(@sides) {
      0 => "Blue ribbon!"
      1 => "Red ribbon!"
      else => "Yellow ribbon!"
    }
  }

  [only] = @sides else return @standings(@sides)
  needs = @needs(only)
  "{needs.abs().with_noun("pair", "pairs")} {if needs > 0 { "short" } else { "too many" }}"
}

pub fn expect_opening(tab: BrowserTab, model: Model) {
  (par, is_double) = (model.par_for(model.sides), model.sides.size == 2)
  expect figures(tab, "#par") == [par]
  if is_double { expect par > model.sides.sum(side => model.par_for([side])) }
  for i, side in model.sides {
    expect_pictured(tab, side.rule, if is_double { rule_picture(i) } else { ".life" })
    shown = tab.texts(css(".calendar button:nth-of-type({i + 1}) .worth"))
    expect shown.size == model.months
    for month, worth in shown {
      expect worth == "{model.worth(side, month)}" or (worth == "?" and not is_double)
    }
  }
}

// The picture of a rule runs past the last change in a pair's life.
fn expect_pictured(tab: BrowserTab, rule: Rule, picture: Str) {
  stages = tab.texts(css("{picture} .stage"))
  retires = rule.last < Int.max_value()
  expect stages.size > if retires { rule.last + 1 } else { rule.first }
  for age, label in tab.texts(css("{picture} .age")) {
    expect label.starts_with("{age} mo") or (age == 0 and label == "Newborn")
    expect stages[age] == match age {
      _ if age < rule.first => "young"
      _ if age > rule.last => "retired"
      _ if age == stages.size - 1 => "and so on"
      else => "+1 pair"
    }
  }
}

// The selector of the drawings of a side's breed.
fn Side.drawing(self) -> Text { "[href='#pair-{@breed.name}']" }

pub fn expect_meadow(tab: BrowserTab, model: Model) {
  here = model.sides.map(side => side.here_in(model.month))
  expect tab.count(css(".pair")) == here.sum() and tab.count(css(".crown")) == 0
  expect model.sides.map(side => tab.count(css(".pair {side.drawing()}"))) == here
  expect text_of(tab, "#head-count") == "{here.sum().with_noun("pair", "pairs")} here"
  expect figures(tab, "#promised, .promised") == model.sides.map(side => model.coming(side))
  expect figures(tab, "#presses") == [model.press_count()]
  expect text_of(tab, ".advice") == model.advice()
}

pub fn expect_parade(tab: BrowserTab, model: Model) {
  expect text_of(tab, ".result h2") == model.headline()
  expect tab.count(css(".pair")) == model.sides.sum(side => model.coming(side))
  expect tab.count(css(".family")) == model.press_count()
  expect tab.count(css(".crown")) == model.press_count()
  for family, month in every_month(model.months).filter(it => model.is_taken(it)) {
    side = model.sides.first_where(it => it.presses.has(month)) else panic("nobody has the month")
    (members, size) = (".pair.family-{family}", model.worth(side, month))
    expect tab.count(css(members)) == size and figures(tab, ".flag.family-{family}") == [size]
    expect tab.count(css("{members} {side.drawing()}")) == size
    if model.sides.size == 2 {
      expect text_of(tab, ".family.family-{family} .breed") == side.breed.title
    }

    // Pairs are drawn in the order that they arrived, and a released one was the last of its month.
    arrival = model.sides.sum(it => it.here_in(month))
    expect tab.count(css("{members}:nth-child({arrival}) .crown")) == 1
  }
}
