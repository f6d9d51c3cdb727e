// How a game stands while its calendar is running. The player acts on this.
import ./breed { Breed }
import ./plan { Quota, best_plan, brings, meets }
import ./warren { Warren }

pub type Outlook = exact | needs_more | too_many | out_of_reach

// The pairs of a breed that are still needed. It's negative if too many are on the way.
pub fn still_needed(warren: Warren, quota: Quota) -> Int {
  require warren.order.quotas.has(quota)
  claim brings(warren.pressed, quota.breed, quota.worths) + result == quota.wanted

  quota.wanted - warren.promised(quota)
}

pub fn outlook(warren: Warren) -> Outlook {
  spec quotas = warren.order.quotas
  claim (result == :exact) == meets(warren.pressed, quotas)
  claim (result == :too_many) == any quota in quotas {
    brings(warren.pressed, quota.breed, quota.worths) > quota.wanted
  }

  // Nobody is told to give up a game that they could still win.
  claim every plan: List<Breed?> {
    if result is :too_many | :out_of_reach { not could_win_by(warren, plan) }
  }

  // Nobody is urged on in a game that they can't win.
  claim if result is :needs_more | :exact {
    any plan: List<Breed?> { could_win_by(warren, plan) }
  }

  first_open = if warren.pressed[warren.month] is none { warren.month } else { warren.month + 1 }
  left = warren.order.quotas.map(quota => Quota {
    breed: quota.breed,
    wanted: still_needed(warren, quota),
    worths: quota.worths[first_open..],
  })

  if left.all(quota => quota.wanted == 0) { return :exact }
  if left.any(quota => quota.wanted < 0) { return :too_many }
  if best_plan(left) is none { :out_of_reach } else { :needs_more }
}

// Whether a game could still end with just these presses. The months that have gone can't be
// changed, and a press can't be taken back.
spec fn can_still_play(warren: Warren, plan: [Breed?]) -> Bool {
  plan.size == warren.pressed.size and every month in 0..plan.size {
    if month < warren.month or warren.pressed[month] is not none {
      plan[month] == warren.pressed[month]
    }
  }
}

spec fn could_win_by(warren: Warren, plan: [Breed?]) -> Bool {
  can_still_play(warren, plan) and meets(plan, warren.order.quotas)
}
