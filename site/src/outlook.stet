// How a game stands while its calendar is running. The player acts on this.
import ./breed { Breed }
import ./plan { Quota, best_plan, brings, fills, is_allowed, meets }
import ./warren { Warren }

pub type Outlook = exact | needs_more | too_many | out_of_reach

// The pairs of a breed that are still needed. It's negative if too many are on the way.
pub fn still_needed(warren: Warren, quota: Quota) -> Int {
  require warren.order.quotas.has(quota)
  claim brings(warren.pressed, quota.breed, quota.worths) + result == quota.wanted

  quota.wanted - warren.promised(quota)
}

pub fn outlook(warren: Warren) -> Outlook {
  spec quotas = warren.order.quotas
  claim (result == :exact) == meets(warren.pressed, quotas)
  claim (result == :too_many) == any quota in quotas {
    brings(warren.pressed, quota.breed, quota.worths) > quota.wanted
  }

  // Nobody is told to give up a game that they could still win.
  claim every plan: List<Breed?> {
    if result is :too_many | :out_of_reach { not could_win_by(warren, plan) }
  }

  // Nobody is urged on in a game that they can't win.
  claim if result is :needs_more | :exact {
    any plan: List<Breed?> { could_win_by(warren, plan) }
  }

  first_open = if warren.pressed[warren.month] is none { warren.month } else { warren.month + 1 }
  left = warren.order.quotas.map(quota => Quota {
    breed: quota.breed,
    wanted: still_needed(warren, quota),
    worths: quota.worths[first_open..],
  })

  proof open_months_decide(warren, first_open, left)
  if left.all(quota => quota.wanted == 0) { return :exact }
  if left.any(quota => quota.wanted < 0) { return :too_many }
  rest = best_plan(left) else return :out_of_reach

  // This is a plan that wins.
  proof finishing_wins(warren, first_open, left, rest)
  :needs_more
}

// Whether a game could still end with just these presses. The months that have gone can't be
// changed, and a press can't be taken back.
spec fn can_still_play(warren: Warren, plan: [Breed?]) -> Bool {
  plan.size == warren.pressed.size and every month in 0..plan.size {
    if month < warren.month or warren.pressed[month] is not none {
      plan[month] == warren.pressed[month]
    }
  }
}

spec fn could_win_by(warren: Warren, plan: [Breed?]) -> Bool {
  can_still_play(warren, plan) and meets(plan, warren.order.quotas)
}

// Whether `left` has what each breed still needs, and the worths of the months that are still open.
spec fn is_what_is_left(warren: Warren, first_open: Int, left: [Quota]) -> Bool {
  first_open == (if warren.pressed[warren.month] is none { warren.month } else { warren.month + 1 })
    and left.size == warren.order.quotas.size
    and every i, quota in warren.order.quotas {
      left[i].breed == quota.breed
        and left[i].worths == quota.worths[first_open..]
        and left[i].wanted == quota.wanted - brings(warren.pressed, quota.breed, quota.worths)
    }
}

// Any way to win fills what's left in the open months.
proof fn open_months_decide(warren: Warren, first_open: Int, left: [Quota]) {
  require is_what_is_left(warren, first_open, left)
  claim every plan: List<Breed?> {
    if could_win_by(warren, plan) { meets(plan[first_open..], left) }
  }

  prove every plan: List<Breed?> {
    if could_win_by(warren, plan) { meets(plan[first_open..], left) }
  } by {
    if can_still_play(warren, plan) { ending_decides(warren, first_open, left, plan) }
  }
}

// Any way to fill what's left in the open months wins.
proof fn finishing_wins(warren: Warren, first_open: Int, left: [Quota], rest: [Breed?]) {
  require is_what_is_left(warren, first_open, left) and meets(rest, left)
  claim any plan: List<Breed?> { could_win_by(warren, plan) }

  spec whole = warren.pressed[..first_open] + rest
  ending_decides(warren, first_open, left, whole)

  // The presses so far and then the rest are the plan that wins.
  prove could_win_by(warren, whole)
}

proof fn ending_decides(warren: Warren, first_open: Int, left: [Quota], plan: [Breed?]) {
  spec quotas = warren.order.quotas

  require is_what_is_left(warren, first_open, left) and can_still_play(warren, plan)

  claim meets(plan, quotas) == meets(plan[first_open..], left)

  prove every i, quota in quotas { fills(plan, quota) == fills(plan[first_open..], left[i]) } by {
    later_presses_add(warren.pressed, plan, quota.breed, quota.worths, first_open)
  }
}

// Presses in the open months add just what those months are worth.
proof fn later_presses_add(
  before: [Breed?],
  after: [Breed?],
  breed: Breed,
  worths: [Int],
  first_open: Int,
) {
  require before.size == after.size == worths.size and 0 <= first_open <= worths.size
  require every month in 0..first_open { after[month] == before[month] }
  require every month in first_open..before.size { before[month] is none }
  claim brings(after, breed, worths)
    == brings(before, breed, worths) + brings(after[first_open..], breed, worths[first_open..])

  if not worths.is_empty() {
    later_presses_add(before[1..], after[1..], breed, worths[1..], max(first_open - 1, 0))
  }
}
