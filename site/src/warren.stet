// The rabbits of one game, pair by pair, and the calendar that they live by.
import ./breed { Breed, family_size, has_litter }
import ./order { Order }
import ./plan { Quota, brings, is_allowed }

// A pair's parent is a position in the warren's list, and a founding pair has none. A family is
// known by the month in which its founders were released.
pub data Pair { breed: Breed, born: Size, parent: Size?, family: Size }

pub type Warren {
  pub readonly order: Order,
  pub readonly month: Size,
  // The breed that was released in each month, if any was.
  pub readonly pressed: List<Breed?>,
  pub readonly pairs: List<Pair>,
}
  claim @month < @order.months() and @pressed.size == @order.months()
  claim every later in (@month + 1)..@pressed.size { @pressed[later] is none }
  claim every choice in @pressed { is_allowed(choice, @order.quotas) }
  // Every pair descends from the founders of its family, who came from a press for its breed.
  claim every pair in @pairs {
    pair.family <= pair.born <= @month and @pressed[pair.family] == pair.breed
  }
  claim every i, pair in @pairs {
    match pair.parent {
      some(parent) => parent < i and @pairs[parent].family == pair.family
      none => pair.born == pair.family
    }
  }
  // Nobody was born to a pair that was too young, or had retired.
  claim every pair in @pairs {
    if pair.parent is some(parent) { has_litter(pair.breed, pair.born - @pairs[parent].born) }
  }
  // Each press brought exactly one founding pair.
  claim every month, choice in @pressed {
    @pairs.count(pair => pair.parent is none and pair.family == month)
      == if choice is none { 0 } else { 1 }
  }
  // Each breed's pairs will grow into just what the calendar promised for its presses.
  claim every quota in @order.quotas {
    @pairs.sum(pair => breed_share(quota.breed, @order, @month, pair))
      == brings(@pressed, quota.breed, quota.worths)
  }
  // So will each family, for its own press.
  claim every month, choice in @pressed {
    @pairs.sum(pair => share_of(month, @order, @month, pair))
      == if choice is some(breed) { family_size(breed, 0, @pressed.size - 1 - month) } else { 0 }
  }

// What a pair that's here in this month will have become by the fair.
spec fn at_the_fair(order: Order, month: Int, pair: Pair) -> Int {
  family_size(pair.breed, month - pair.born, order.best.size - 1 - month)
}

spec fn breed_share(breed: Breed, order: Order, month: Int, pair: Pair) -> Int {
  if pair.breed == breed { at_the_fair(order, month, pair) } else { 0 }
}

spec fn share_of(family: Int, order: Order, month: Int, pair: Pair) -> Int {
  if pair.family == family { at_the_fair(order, month, pair) } else { 0 }
}

pub fn Warren.new(order: Order) -> Warren {
  claim result.order == order and result.month == 0 and result.pairs.is_empty()

  pressed = List<Breed?>.filled(order.months(), none)
  Warren { order, month: 0, pressed, pairs: [] }
}

pub fn Warren.is_last_month(self) -> Bool { @month == @order.months() - 1 }

// Adds one newborn pair. A second press in the same month does nothing, whichever breed it's for,
// and returns false.
pub fn Warren.release(edit self, breed: Breed) -> Bool {
  require @order.quotas.any(quota => quota.breed == breed)
  claim result == ((old @pressed)[@month] is none)
  claim @order == old @order and @month == old @month
  claim if result {
    @pressed == (old @pressed).with_item_at(@month, some(breed))
      and @pairs == old @pairs + [Pair { breed, born: @month, parent: none, family: @month }]
  }

  claim if not result { identical(self, old self) }

  if @pressed[@month] is not none { return false }
  spec before = @pressed
  @pressed[@month] = breed
  @pairs.push(Pair { breed, born: @month, parent: none, family: @month })
  prove every quota in @order.quotas {
    brings(@pressed, quota.breed, quota.worths)
      == brings(before, quota.breed, quota.worths)
        + if quota.breed == breed { quota.worths[@month] } else { 0 }
  } by {
    a_press_adds_its_worth(before, @pressed, quota.breed, quota.worths, @month)
  }

  true
}

// Turns the calendar. Every pair that's of an age to breed has one new pair, and nobody leaves.
pub fn Warren.flip(edit self) {
  require not @is_last_month()
  claim @order == old @order and @pressed == old @pressed and @month == old @month + 1
  claim @pairs == old @pairs + litters(@order, old @pairs, @month)

  born = litters(@order, @pairs, @month + 1)
  @pairs.append(born)
  @month += 1
}

fn litters(order: Order, pairs: [Pair], month: Size) -> List<Pair> {
  proved require month < order.months()
  claim every child in result {
    child.born == month
      and child.parent is some(parent)
      and parent < pairs.size
      and child.family == pairs[parent].family
      and child.breed == pairs[parent].breed
      and has_litter(child.breed, month - pairs[parent].born)
  }

  claim every i, pair in pairs {
    result.count(child => child.parent == i)
      == if has_litter(pair.breed, month - pair.born) { 1 } else { 0 }
  }

  claim every breed: Breed {
    pairs.sum(pair => breed_share(breed, order, month - 1, pair))
      == (pairs + result).sum(pair => breed_share(breed, order, month, pair))
  }

  claim every family in 0..order.months() {
    pairs.sum(pair => share_of(family, order, month - 1, pair))
      == (pairs + result).sum(pair => share_of(family, order, month, pair))
  }

  var born = List<Pair>()
  for i, pair in pairs {
    invariant every parent, other in pairs {
      born.count(child => child.parent == parent)
        == if parent < i and has_litter(other.breed, month - other.born) { 1 } else { 0 }
    }

    invariant every breed: Breed {
      pairs[..i].sum(done => breed_share(breed, order, month - 1, done))
        == pairs[..i].sum(done => breed_share(breed, order, month, done))
          + born.sum(child => breed_share(breed, order, month, child))
    }

    invariant every family in 0..order.months() {
      pairs[..i].sum(done => share_of(family, order, month - 1, done))
        == pairs[..i].sum(done => share_of(family, order, month, done))
          + born.sum(child => share_of(family, order, month, child))
    }

    if pair.breed.stage_at(month - pair.born) == :breeding {
      born.push(Pair { breed: pair.breed, born: month, parent: i, family: pair.family })
    }
  }

  born
}

// How many pairs of a breed there will be at the fair if no more are released.
pub fn Warren.promised(self, quota: Quota) -> Int {
  require @order.quotas.has(quota)
  claim result == brings(@pressed, quota.breed, quota.worths)
  claim if @is_last_month() { result == @pairs.count(pair => pair.breed == quota.breed) }

  quota.total(@pressed)
}

pub fn Warren.head_count(self, breed: Breed) -> Int { @pairs.count(pair => pair.breed == breed) }

pub proof fn family_is_as_promised(warren: Warren, founded: Int, breed: Breed) {
  require 0 <= founded < warren.pressed.size and warren.pressed[founded] == breed
  claim if warren.is_last_month() {
    warren.pairs.count(pair => pair.family == founded)
      == family_size(breed, 0, warren.pressed.size - 1 - founded)
  }
}

proof fn a_press_adds_its_worth(
  before: [Breed?],
  after: [Breed?],
  breed: Breed,
  worths: [Int],
  month: Int,
) {
  require before.size == after.size == worths.size and 0 <= month < worths.size
  require before[month] is none
  require every other in 0..worths.size { other == month or before[other] == after[other] }
  claim brings(after, breed, worths)
    == brings(before, breed, worths) + if after[month] == breed { worths[month] } else { 0 }

  if month > 0 {
    a_press_adds_its_worth(before[1..], after[1..], breed, worths[1..], month - 1)
  }
}
