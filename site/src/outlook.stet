// How a game stands while its calendar is running. The player acts on this.
import ./order { worths_have_no_gaps }
import ./plan { brings, has_no_gaps, meets }
import ./warren { Warren }

pub type Outlook = exact | needs(Int) | too_many(Int) | out_of_reach

pub fn outlook(warren: Warren) -> Outlook {
  spec wanted = warren.order.wanted
  spec coming = brings(warren.pressed, warren.order.worths)
  claim match result {
    :exact => coming == wanted
    :needs(more) => more > 0 and coming + more == wanted
    :too_many(by) => by > 0 and coming - by == wanted
    :out_of_reach => coming < wanted
  }

  // Nobody is told to give up a game that they could still win.
  claim every plan: List<Bool> {
    if result is :too_many(_) | :out_of_reach { not could_win_by(warren, plan) }
  }

  // Nobody is urged on in a game that they can't win.
  claim if result is :needs(_) {
    any plan: List<Bool> { could_win_by(warren, plan) }
  }

  needed = warren.order.wanted - warren.promised()
  first_open = if warren.pressed[warren.month] { warren.month + 1 } else { warren.month }
  proof open_months_decide(warren, first_open, needed)
  if needed == 0 { return :exact }
  if needed < 0 { return :too_many(-needed) }
  if needed <= warren.order.worths[first_open..].sum() { :needs(needed) } else { :out_of_reach }
}

// Whether a game could still end with just these presses. The months that have gone can't be
// changed, and a press can't be taken back.
spec fn can_still_play(warren: Warren, plan: [Bool]) -> Bool {
  plan.size == warren.pressed.size and every month in 0..plan.size {
    if month < warren.month or warren.pressed[month] { plan[month] == warren.pressed[month] }
  }
}

spec fn could_win_by(warren: Warren, plan: [Bool]) -> Bool {
  can_still_play(warren, plan) and meets(plan, warren.order.worths, warren.order.wanted)
}

// The months that are left can make any total up to their sum, and no other.
proof fn open_months_decide(warren: Warren, first_open: Int, needed: Int) {
  spec worths = warren.order.worths
  spec is_in_reach = 0 <= needed <= worths[first_open..].sum()

  require first_open == if warren.pressed[warren.month] { warren.month + 1 } else { warren.month }
  require needed == warren.order.wanted - brings(warren.pressed, worths)

  claim every plan: List<Bool> {
    if could_win_by(warren, plan) { is_in_reach }
  }

  claim if is_in_reach {
    any plan: List<Bool> { could_win_by(warren, plan) }
  }

  prove every plan: List<Bool> {
    if could_win_by(warren, plan) { is_in_reach }
  } by {
    if can_still_play(warren, plan) { later_presses_add(warren.pressed, plan, worths, first_open) }
  }

  if is_in_reach {
    worths_have_no_gaps(warren.order.breed, worths[first_open..])
    topping_up_is_exact(warren.pressed, worths, first_open, needed)

    // This is the plan that wins.
    prove could_win_by(warren, topped_up(warren.pressed, worths, first_open, needed))
  }
}

// Presses in the open months never lower the total, and add at most what those months are worth.
proof fn later_presses_add(before: [Bool], after: [Bool], worths: [Int], first_open: Int) {
  require before.size == after.size == worths.size and 0 <= first_open <= worths.size
  require every worth in worths { worth >= 0 }
  require every month in 0..first_open { after[month] == before[month] }
  require every month in first_open..before.size { not before[month] }
  claim 0 <= brings(after, worths) - brings(before, worths) <= worths[first_open..].sum()

  if not worths.is_empty() {
    later_presses_add(before[1..], after[1..], worths[1..], max(first_open - 1, 0))
  }
}

// Keeps the presses so far, and then presses in each open month that fits what's still needed.
spec fn topped_up(pressed: [Bool], worths: [Int], first_open: Int, needed: Int) -> [Bool] {
  if pressed.is_empty() or worths.is_empty() { return [] }
  fits = first_open == 0 and worths[0] <= needed
  left = if fits { needed - worths[0] } else { needed }
  [pressed[0] or fits] + topped_up(pressed[1..], worths[1..], max(first_open - 1, 0), left)
}

proof fn topping_up_is_exact(pressed: [Bool], worths: [Int], first_open: Int, needed: Int) {
  require pressed.size == worths.size and 0 <= first_open <= worths.size
  require every month in first_open..pressed.size { not pressed[month] }
  require has_no_gaps(worths[first_open..]) and 0 <= needed <= worths[first_open..].sum()

  spec plan = topped_up(pressed, worths, first_open, needed)
  claim meets(plan, worths, brings(pressed, worths) + needed)
  claim every month in 0..first_open { plan[month] == pressed[month] }

  if not worths.is_empty() {
    left = if first_open == 0 and worths[0] <= needed { needed - worths[0] } else { needed }
    topping_up_is_exact(pressed[1..], worths[1..], max(first_open - 1, 0), left)
  }
}
