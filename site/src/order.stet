// An order from the fair. One that can't be met can't be made.
import ./breed { Breed, family_size }
import ./plan { Quota, best_plan, has_no_gaps, meets, presses, times_pressed }

// There's a quota for each breed that's ordered. The fair is at the end of the last month.
pub type Order { pub readonly quotas: List<Quota>, pub readonly best: List<Breed?> }
  claim 1 <= @quotas.size <= 2 and @best.size >= 1
  claim every quota in @quotas { quota.wanted >= 1 and has_true_worths(quota, @best.size) }
  // The order can be met, and no plan meets it in fewer presses than the best one.
  claim meets(@best, @quotas)
  claim every other: List<Breed?> {
    if meets(other, @quotas) { times_pressed(@best) <= times_pressed(other) }
  }
  // A double order's two breeds compete for the months.
  claim if @quotas is [first, second] {
    first.breed != second.breed and take_fewer_alone(first, second, times_pressed(@best))
  }

// Whether the two, each with a calendar to itself, could be filled in fewer presses than this.
pub spec fn take_fewer_alone(first: Quota, second: Quota, count: Int) -> Bool {
  any one: List<Breed?> {
    any other: List<Breed?> {
      meets(one, [first])
        and meets(other, [second])
        and times_pressed(one) + times_pressed(other) < count
    }
  }
}

pub spec fn has_true_worths(quota: Quota, months: Int) -> Bool {
  quota.worths.size == months and every month, worth in quota.worths {
    worth == family_size(quota.breed, 0, months - 1 - month)
  }
}

// So many pairs of a breed.
pub data Count { breed: Breed, wanted: Int }

pub fn Count.new(wanted: Int, breed: Breed) -> Count { Count { breed, wanted } }

// Why some counts don't make an order.
pub type Refusal = miswritten | unfillable | uncontested

// An order is for one breed or two different ones, and for at least a pair of each.
pub spec fn are_well_formed(counts: [Count]) -> Bool {
  (every count in counts { count.wanted >= 1 })
    and (counts is [_] or (counts is [first, second] and first.breed != second.breed))
}

pub spec fn Refusal.is_true_of(self, counts: [Count], months: Size) -> Bool {
  quotas = counts.map(count => count.quota(months))
  match self {
    :miswritten => not are_well_formed(counts)
    :unfillable => are_well_formed(counts) and every plan: List<Breed?> { not meets(plan, quotas) }

    // Some plan fills both in as few presses as they'd take with a calendar each.
    :uncontested => are_well_formed(counts)
      and quotas is [first, second]
      and any plan: List<Breed?> {
        meets(plan, quotas) and not take_fewer_alone(first, second, times_pressed(plan))
      }
  }
}

// Fails unless the counts can be filled in one calendar. If there are two, sharing it has to cost
// a press.
pub fn Order.of(counts: [Count], months: Size) -> Order fails Refusal {
  claim if succeeds { result.asks_for(counts) and result.months() == months }
  claim if fails reason { reason.is_true_of(counts, months) }

  // Nothing else is refused.
  claim every order: Order {
    if order.asks_for(counts) and order.months() == months { succeeds }
  }

  // For one breed, that allows any number up to what a press in every month would bring.
  claim if counts is [only] {
    succeeds
      == (1 <= only.wanted <= range_list(0, months).sum(left => family_size(only.breed, 0, left)))
  }

  if counts.is_empty() or counts.size > 2 or counts.any(count => count.wanted < 1) {
    fail :miswritten
  }

  if counts is [first, second] and first.breed == second.breed { fail :miswritten }
  quotas = counts.map(count => count.quota(months))
  proof worths_have_no_gaps(quotas[0].breed, quotas[0].worths)
  best = best_plan(quotas) else fail :unfillable
  if quotas is [first, second] {
    (some(one), some(other)) = (best_plan([first]), best_plan([second]))
      else panic("a count that can be met beside another can't be met alone")
    if presses(best) <= presses(one) + presses(other) { fail :uncontested }
  }

  Order { quotas, best }
}

fn Count.quota(self, months: Size) -> Quota {
  claim result.breed == @breed and result.wanted == @wanted and has_true_worths(result, months)

  Quota { breed: @breed, wanted: @wanted, worths: @breed.worths(months) }
}

pub spec fn Order.asks_for(self, counts: [Count]) -> Bool {
  @quotas.size == counts.size and every i, count in counts {
    @quotas[i].breed == count.breed and @quotas[i].wanted == count.wanted
  }
}

pub fn Order.is_double(self) -> Bool { @quotas.size == 2 }

pub fn Order.months(self) -> Size { @best.size }

// Some plan fills the order in this many presses, and none in fewer.
pub fn Order.par(self) -> Int {
  claim meets(@best, @quotas) and times_pressed(@best) == result
  claim every plan: List<Breed?> {
    if meets(plan, @quotas) { times_pressed(plan) >= result }
  }

  presses(@best)
}

proof fn at_most_doubles(breed: Breed, age: Int, months: Int) {
  require months >= 0
  claim family_size(breed, age, months + 1) <= 2 * family_size(breed, age, months)
  decreases months

  if months > 0 {
    at_most_doubles(breed, age + 1, months - 1)
    at_most_doubles(breed, 0, months - 1)
  }
}

// A family at most doubles in a month, so the later months can always make up for an earlier one.
pub proof fn worths_have_no_gaps(breed: Breed, worths: [Int]) {
  require every month, worth in worths { worth == family_size(breed, 0, worths.size - 1 - month) }
  claim has_no_gaps(worths)
  claim family_size(breed, 0, worths.size) <= 1 + worths.sum()
  claim worths.sum() == range_list(0, worths.size).sum(left => family_size(breed, 0, left))

  if not worths.is_empty() {
    worths_have_no_gaps(breed, worths[1..])
    at_most_doubles(breed, 0, worths.size - 1)
  }
}
