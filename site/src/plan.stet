// Plans, and the search for the best one. A plan says for each month whether to release a pair, so
// it can't have two presses in a month.

// The pairs that a plan brings to the fair, given what a press is worth in each month.
pub spec fn brings(plan: [Bool], worths: [Int]) -> Int {
  if plan.is_empty() or worths.is_empty() { return 0 }
  (if plan[0] { worths[0] } else { 0 }) + brings(plan[1..], worths[1..])
}

// The claims count presses with this, and the code with `presses`. Keep the two apart, so that a
// slip in either is caught.
pub spec fn times_pressed(plan: [Bool]) -> Int {
  if plan.is_empty() { return 0 }
  (if plan[0] { 1 } else { 0 }) + times_pressed(plan[1..])
}

pub fn presses(plan: [Bool]) -> Int {
  claim result == times_pressed(plan)

  plan.count(is_pressed => is_pressed)
}

pub spec fn meets(plan: [Bool], worths: [Int], wanted: Int) -> Bool {
  plan.size == worths.size and brings(plan, worths) == wanted
}

// No month is worth more than one above all the later months together, so no total is skipped.
pub spec fn has_no_gaps(worths: [Int]) -> Bool {
  worths.is_empty() or (worths[0] <= 1 + worths[1..].sum() and has_no_gaps(worths[1..]))
}

// Returns a plan that brings exactly the pairs wanted in the fewest presses, if any plan does.
// Always taking the largest month that fits isn't enough, since some breeds punish that.
pub fn best_plan(worths: [Int], wanted: Int) -> List<Bool>? {
  proved require every worth in worths { worth >= 0 }
  claim if result is some(best) { meets(best, worths, wanted) }
  claim every other: List<Bool> {
    if meets(other, worths, wanted) {
      result is some(best) and times_pressed(best) <= times_pressed(other)
    }
  }

  claim if has_no_gaps(worths) and 0 <= wanted <= worths.sum() { result is not none }

  if not (0 <= wanted <= worths.sum()) { return none }
  if worths.is_empty() { return [] }

  pressing = best_plan(worths[1..], wanted - worths[0])
  waiting = best_plan(worths[1..], wanted)
  match (pressing, waiting) {
    (some(after_press), some(after_wait)) if presses(after_wait) <= presses(after_press) =>
      [false] + after_wait
    (some(after_press), _) => [true] + after_press
    (none, some(after_wait)) => [false] + after_wait
    (none, none) => none
  }
}
