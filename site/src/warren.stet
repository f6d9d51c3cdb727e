// The rabbits of one game, pair by pair, and the calendar that they live by.
import ./breed { Breed, family_size, has_litter }
import ./order { Order }
import ./plan { brings }

// A pair's parent is a position in the warren's list, and a founding pair has none. A family is
// known by the month in which its founders were released.
pub data Pair { born: Size, parent: Size?, family: Size }

pub type Warren {
  pub readonly order: Order,
  pub readonly month: Size,
  pub readonly pressed: List<Bool>,
  pub readonly pairs: List<Pair>,
}
  claim @month < @order.months() and @pressed.size == @order.months()
  claim every later in (@month + 1)..@pressed.size { not @pressed[later] }
  // Every pair descends from the founders of its family, who came from a press.
  claim every pair in @pairs { pair.family <= pair.born <= @month and @pressed[pair.family] }
  claim every i, pair in @pairs {
    match pair.parent {
      some(parent) => parent < i and @pairs[parent].family == pair.family
      none => pair.born == pair.family
    }
  }
  // Nobody was born to a pair that was too young, or had retired.
  claim every pair in @pairs {
    if pair.parent is some(parent) { has_litter(@order.breed, pair.born - @pairs[parent].born) }
  }
  // Each press brought exactly one founding pair.
  claim every month, is_pressed in @pressed {
    @pairs.count(pair => pair.parent is none and pair.family == month)
      == if is_pressed { 1 } else { 0 }
  }
  // The pairs that are here will grow into just what the calendar promised for the presses.
  claim @pairs.sum(pair => at_the_fair(@order, @month, pair)) == brings(@pressed, @order.worths)
  // So will each family, for its own press.
  claim every month, is_pressed in @pressed {
    @pairs.sum(pair => share_of(month, @order, @month, pair))
      == if is_pressed { @order.worths[month] } else { 0 }
  }

// What a pair that's here in this month will have become by the fair.
spec fn at_the_fair(order: Order, month: Int, pair: Pair) -> Int {
  family_size(order.breed, month - pair.born, order.worths.size - 1 - month)
}

spec fn share_of(family: Int, order: Order, month: Int, pair: Pair) -> Int {
  if pair.family == family { at_the_fair(order, month, pair) } else { 0 }
}

pub fn Warren.new(order: Order) -> Warren {
  claim result.order == order and result.month == 0 and result.pairs.is_empty()

  pressed = List.filled(order.months(), false)
  Warren { order, month: 0, pressed, pairs: [] }
}

pub fn Warren.is_last_month(self) -> Bool { @month == @order.months() - 1 }

// Adds one newborn pair. A second press in the same month does nothing, and returns false.
pub fn Warren.release(edit self) -> Bool {
  claim result == not (old @pressed)[@month]
  claim @order == old @order and @month == old @month
  claim every month, is_pressed in @pressed {
    is_pressed == (month == @month or (old @pressed)[month])
  }

  claim if result {
    @pairs == old @pairs + [Pair { born: @month, parent: none, family: @month }]
  }

  claim if not result { identical(self, old self) }

  if @pressed[@month] { return false }
  spec before = @pressed
  @pressed[@month] = true
  @pairs.push(Pair { born: @month, parent: none, family: @month })
  proof a_press_adds_its_worth(before, @pressed, @order.worths, @month)
  true
}

// Turns the calendar. Every pair that's of an age to breed has one new pair, and nobody leaves.
pub fn Warren.flip(edit self) {
  require not @is_last_month()
  claim @order == old @order and @pressed == old @pressed and @month == old @month + 1
  claim @pairs == old @pairs + litters(@order, old @pairs, @month)

  born = litters(@order, @pairs, @month + 1)
  @pairs.append(born)
  @month += 1
}

fn litters(order: Order, pairs: [Pair], month: Size) -> List<Pair> {
  proved require month < order.months()
  claim every child in result {
    child.born == month
      and child.parent is some(parent)
      and parent < pairs.size
      and child.family == pairs[parent].family
      and has_litter(order.breed, month - pairs[parent].born)
  }

  claim every i, pair in pairs {
    result.count(child => child.parent == i)
      == if has_litter(order.breed, month - pair.born) { 1 } else { 0 }
  }

  claim pairs.sum(pair => at_the_fair(order, month - 1, pair))
    == (pairs + result).sum(pair => at_the_fair(order, month, pair))

  claim every family in 0..order.months() {
    pairs.sum(pair => share_of(family, order, month - 1, pair))
      == (pairs + result).sum(pair => share_of(family, order, month, pair))
  }

  var born = List<Pair>()
  for i, pair in pairs {
    invariant pairs[..i].sum(done => at_the_fair(order, month - 1, done))
      == pairs[..i].sum(done => at_the_fair(order, month, done))
        + born.sum(child => at_the_fair(order, month, child))
    invariant every family in 0..order.months() {
      pairs[..i].sum(done => share_of(family, order, month - 1, done))
        == pairs[..i].sum(done => share_of(family, order, month, done))
          + born.sum(child => share_of(family, order, month, child))
    }

    if order.breed.stage_at(month - pair.born) == :breeding {
      born.push(Pair { born: month, parent: i, family: pair.family })
    }
  }

  born
}

// How many pairs there will be at the fair if no more are released.
pub fn Warren.promised(self) -> Int {
  claim result == brings(@pressed, @order.worths)
  claim if @is_last_month() { result == @pairs.size }

  @order.total(@pressed)
}

pub proof fn family_is_as_promised(warren: Warren, founded: Int) {
  require 0 <= founded < warren.pressed.size and warren.pressed[founded]
  claim if warren.is_last_month() {
    warren.pairs.count(pair => pair.family == founded) == warren.order.worths[founded]
  }
}

proof fn a_press_adds_its_worth(before: [Bool], after: [Bool], worths: [Int], month: Int) {
  require before.size == after.size == worths.size and 0 <= month < worths.size
  require not before[month] and after[month]
  require every other in 0..worths.size { other == month or before[other] == after[other] }
  claim brings(after, worths) == brings(before, worths) + worths[month]

  if month > 0 {
    a_press_adds_its_worth(before[1..], after[1..], worths[1..], month - 1)
  }
}
