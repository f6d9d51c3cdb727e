// An order from the fair. One that can't be met can't be made.
import ./breed { Breed, family_size }
import ./plan { best_plan, brings, has_no_gaps, meets, presses, times_pressed }

pub type Order {
  pub readonly breed: Breed,
  pub readonly wanted: Int,
  // What a press is worth in each month. The fair is at the end of the last.
  pub readonly worths: List<Int>,
  pub readonly best: List<Bool>,
}
  claim @wanted >= 1 and @worths.size >= 1
  claim every month, worth in @worths { worth == family_size(@breed, 0, @worths.size - 1 - month) }
  // The order can be met, and no plan meets it in fewer presses than the best one.
  claim meets(@best, @worths, @wanted)
  claim every other: List<Bool> {
    if meets(other, @worths, @wanted) { times_pressed(@best) <= times_pressed(other) }
  }

// Any number can be ordered, from one pair up to what a press in every month would bring.
pub fn Order.of(breed: Breed, months: Size, wanted: Int) -> Order? {
  claim (result is not none)
    == (1 <= wanted <= range_list(0, months).sum(left => family_size(breed, 0, left)))
  claim if result is some(order) {
    order.breed == breed and order.months() == months and order.wanted == wanted
  }

  if wanted < 1 { return none }
  worths = breed.worths(months)
  proof worths_have_no_gaps(breed, worths)
  best = try best_plan(worths, wanted)
  Order { breed, wanted, worths, best }
}

pub fn Order.months(self) -> Size { @worths.size }

// Some plan fills the order in this many presses, and none in fewer.
pub fn Order.par(self) -> Int {
  claim meets(@best, @worths, @wanted) and times_pressed(@best) == result
  claim every plan: List<Bool> {
    if meets(plan, @worths, @wanted) { times_pressed(plan) >= result }
  }

  presses(@best)
}

// The pairs that a plan would bring to this fair.
pub fn Order.total(self, plan: [Bool]) -> Int {
  require plan.size == @worths.size
  claim result == brings(plan, @worths)

  var total = 0
  for month in reverse 0..plan.size {
    invariant total == brings(plan[month..], @worths[month..])

    if plan[month] { total += @worths[month] }
  }

  total
}

proof fn at_most_doubles(breed: Breed, age: Int, months: Int) {
  require months >= 0
  claim family_size(breed, age, months + 1) <= 2 * family_size(breed, age, months)
  decreases months

  if months > 0 {
    at_most_doubles(breed, age + 1, months - 1)
    at_most_doubles(breed, 0, months - 1)
  }
}

// A family at most doubles in a month, so the later months can always make up for an earlier one.
pub proof fn worths_have_no_gaps(breed: Breed, worths: [Int]) {
  require every month, worth in worths { worth == family_size(breed, 0, worths.size - 1 - month) }
  claim has_no_gaps(worths)
  claim family_size(breed, 0, worths.size) <= 1 + worths.sum()
  claim worths.sum() == range_list(0, worths.size).sum(left => family_size(breed, 0, left))

  if not worths.is_empty() {
    worths_have_no_gaps(breed, worths[1..])
    at_most_doubles(breed, 0, worths.size - 1)
  }
}
