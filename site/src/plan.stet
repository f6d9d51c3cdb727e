// Plans, and the search for the best one. A plan says for each month which breed to release, if
// any, so it can't have two presses in a month.
import ./breed { Breed }

// The pairs that are wanted of one breed, and what a press for it is worth in each month.
pub data Quota { key breed: Breed, wanted: Int, worths: List<Int> }

// The pairs of a breed that a plan brings to the fair, given that breed's worths.
pub spec fn brings(plan: [Breed?], breed: Breed, worths: [Int]) -> Int {
  if plan.is_empty() or worths.is_empty() { return 0 }
  (if plan[0] == breed { worths[0] } else { 0 }) + brings(plan[1..], breed, worths[1..])
}

pub fn Quota.total(self, plan: [Breed?]) -> Int {
  require plan.size == @worths.size
  claim result == brings(plan, @breed, @worths)

  var total = 0
  for month in reverse 0..plan.size {
    invariant total == brings(plan[month..], @breed, @worths[month..])

    if plan[month] == @breed { total += @worths[month] }
  }

  total
}

// The claims count presses with this, and the code with `presses`. Keep the two apart, so that a
// slip in either is caught.
pub spec fn times_pressed(plan: [Breed?]) -> Int {
  if plan.is_empty() { return 0 }
  (if plan[0] is none { 0 } else { 1 }) + times_pressed(plan[1..])
}

pub fn presses(plan: [Breed?]) -> Int {
  claim result == times_pressed(plan)

  plan.count(choice => choice is not none)
}

// A month can go by, or go to a breed that's wanted.
pub spec fn is_allowed(choice: Breed?, quotas: [Quota]) -> Bool {
  choice is none or any quota in quotas { choice == quota.breed }
}

pub spec fn fills(plan: [Breed?], quota: Quota) -> Bool {
  plan.size == quota.worths.size and brings(plan, quota.breed, quota.worths) == quota.wanted
}

pub spec fn meets(plan: [Breed?], quotas: [Quota]) -> Bool {
  (every choice in plan { is_allowed(choice, quotas) })
    and every quota in quotas { fills(plan, quota) }
}

// No month is worth more than one above all the later months together, so no total is skipped.
pub spec fn has_no_gaps(worths: [Int]) -> Bool {
  worths.is_empty() or (worths[0] <= 1 + worths[1..].sum() and has_no_gaps(worths[1..]))
}

// Returns a plan that fills every quota exactly in the fewest presses, if any plan does. Always
// taking the largest month that fits isn't enough, since some breeds punish that.
pub fn best_plan(quotas: [Quota]) -> List<Breed?>? {
  proved require quotas.size >= 1
  proved require every quota in quotas {
    quota.worths.size == quotas[0].worths.size and every worth in quota.worths { worth >= 0 }
  }

  claim if result is some(best) { meets(best, quotas) }
  claim every other: List<Breed?> {
    if meets(other, quotas) {
      result is some(best) and times_pressed(best) <= times_pressed(other)
    }
  }

  claim if quotas is [only] and has_no_gaps(only.worths) and 0 <= only.wanted <= only.worths.sum() {
    result is not none
  }

  if not quotas.all(quota => 0 <= quota.wanted <= quota.worths.sum()) { return none }
  if quotas[0].worths.is_empty() { return [] }

  choices = quotas.map(quota => some(quota.breed)) + [none]
  var best: List<Breed?>? = none
  for tried, choice in choices {
    // The plan that's held works, and none that begins with a choice that's been tried is better.
    invariant if best is some(held) { meets(held, quotas) }
    invariant every other: List<Breed?> {
      if meets(other, quotas) and choices[..tried].has(other[0]) {
        best is some(held) and times_pressed(held) <= times_pressed(other)
      }
    }

    // With one breed and no gaps, pressing works if this month fits, and otherwise waiting does.
    invariant if quotas is [only] and has_no_gaps(only.worths) {
      best is not none or tried <= if only.worths[0] <= only.wanted { 0 } else { 1 }
    }

    left = quotas.map(quota => quota.after(choice))
    prove every other: List<Breed?> {
      if meets(other, quotas) and other[0] == choice { meets(other[1..], left) }
    }

    rest = best_plan(left) else continue
    plan = [choice] + rest
    proof first_month_leaves(plan, quotas, left)
    if best is some(held) and presses(held) <= presses(plan) { continue }
    best = plan
  }

  best
}

// What's left of a quota once its first month has gone to this choice.
fn Quota.after(self, choice: Breed?) -> Quota {
  wanted = if choice == @breed { @wanted - @worths[0] } else { @wanted }
  Quota { breed: @breed, wanted, worths: @worths[1..] }
}

// A plan meets some quotas just when its later months meet what its first leaves of them.
proof fn first_month_leaves(plan: [Breed?], quotas: [Quota], left: [Quota]) {
  require plan.size >= 1 and left.size == quotas.size
  require every i, quota in quotas {
    quota.worths.size >= 1
      and left[i].breed == quota.breed
      and left[i].worths == quota.worths[1..]
      and left[i].wanted == quota.wanted - if plan[0] == quota.breed { quota.worths[0] } else { 0 }
  }

  claim meets(plan, quotas) == (is_allowed(plan[0], quotas) and meets(plan[1..], left))
}
