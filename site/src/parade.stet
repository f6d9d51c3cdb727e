// The parade, in which everyone marches with their founding family.
import ./breed { Breed }
import ./warren { Warren, family_is_as_promised }

// The members are positions in the warren's list, oldest first.
pub data Family { key founded: Int, breed: Breed, members: List<Int> }

// There's a family for each press, in the order of the calendar.
pub fn families(warren: Warren) -> List<Family> {
  claim result.map(family => family.founded)
    == range_list(0, warren.pressed.size).filter(month => warren.pressed[month] is not none)

  // Every pair marches in exactly one family.
  claim every i in 0..warren.pairs.size { result.count(family => family.members.has(i)) == 1 }

  // That's the family of its own founders, which has nobody else, and nobody twice.
  claim every family in result { family.members == descended(warren, family.founded) }

  // Its first member is the pair that was released in its month, and no other member was released.
  claim every family in result { is_led_by_founders(warren, family.founded, family.members) }

  // Every member is of the breed that was released in its month.
  claim every family in result {
    warren.pressed[family.founded] == family.breed
      and every member in family.members { warren.pairs[member].breed == family.breed }
  }

  // At the fair, each family is as large as the calendar said that its press would become.
  claim every family in result {
    every quota in warren.order.quotas {
      if warren.is_last_month() and quota.breed == family.breed {
        family.members.size == quota.worths[family.founded]
      }
    }
  }

  var found = List<Family>()
  for month, choice in warren.pressed {
    invariant every i, pair in warren.pairs {
      found.count(family => family.members.has(i)) == if pair.family < month { 1 } else { 0 }
    }

    if choice is some(breed) {
      proof family_is_as_promised(warren, month, breed)
      found.push(Family { founded: month, breed, members: members_of(warren, month) })
    }
  }

  found
}

spec fn descended(warren: Warren, founded: Int) -> [Int] {
  range_list(0, warren.pairs.size).filter(i => warren.pairs[i].family == founded)
}

spec fn is_led_by_founders(warren: Warren, founded: Int, members: [Int]) -> Bool {
  members.size >= 1
    and warren.pairs[members[0]].born == founded
    and every rank, member in members { (warren.pairs[member].parent is none) == (rank == 0) }
}

fn members_of(warren: Warren, founded: Int) -> List<Int> {
  proved require 0 <= founded < warren.pressed.size and warren.pressed[founded] is not none
  claim is_led_by_founders(warren, founded, result)
  claim result == descended(warren, founded)
  claim every i, pair in warren.pairs { result.has(i) == (pair.family == founded) }
  claim result.size == warren.pairs.count(pair => pair.family == founded)

  var members = List<Int>()
  for i, pair in warren.pairs {
    invariant every earlier in 0..i {
      warren.pairs[earlier].family != founded or not members.is_empty()
    }

    invariant members.is_empty() or is_led_by_founders(warren, founded, members)
    invariant warren.pairs[..i].count(it => it.parent is none and it.family == founded)
      == if members.is_empty() { 0 } else { 1 }

    if pair.family == founded { members.push(i) }
  }

  members
}
