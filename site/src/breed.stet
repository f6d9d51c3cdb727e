// The breeds, and how large a family each one raises.

// A pair has one new pair in each month that its age is from first_litter to last_litter. After
// that it retires. Nobody dies, so a retired pair still counts at the fair.
pub table Breed | title: Str      | plural: Str    | first_litter: Int | last_litter: Int? {
  pisan         | "Pisan Classic" | "Pisans"       | 2                 | none
  quicksilver   | "Quicksilver"   | "Quicksilvers" | 1                 | none
  lop           | "Sleepy Lop"    | "Lops"         | 3                 | none
  dandy         | "Dandy Dutch"   | "Dandies"      | 1                 | 2
  harlequin     | "Harlequin"     | "Harlequins"   | 2                 | 4
  angora        | "Grand Angora"  | "Angoras"      | 3                 | 6
}

pub type Stage = young | breeding | retired

// Ages are in months, and a newborn's is 0.
pub fn Breed.stage_at(self, age: Int) -> Stage {
  if age < @first_litter { return :young }
  if @last_litter is some(last) and age > last { :retired } else { :breeding }
}

// The breeding rule, as the claims state it.
pub spec fn has_litter(breed: Breed, age: Int) -> Bool {
  breed.first_litter <= age <= (breed.last_litter else age)
}

// What one pair of this age will have become after some more months, counting itself.
pub spec fn family_size(breed: Breed, age: Int, months: Int) -> Int {
  claim result >= 1
  decreases months

  if months <= 0 { return 1 }
  family_size(breed, age + 1, months - 1)
    + if has_litter(breed, age + 1) { family_size(breed, 0, months - 1) } else { 0 }
}

// For each month of a calendar, the pairs that a newborn pair released then becomes by the last.
pub fn Breed.worths(self, months: Size) -> List<Int> {
  claim result.size == months
  claim every month, worth in result { worth == family_size(self, 0, months - 1 - month) }

  var worths = List.filled(months, 0)

  // Going back from the last month, this has the worth of a pair of each age that it could be.
  var by_age = List.filled(months, 1)
  for month in reverse 0..months {
    invariant every age, worth in by_age { worth == family_size(self, age, months - month) }

    worths[month] = by_age[0]
    by_age = List.filled_by(month, age => {
      by_age[age + 1] + if @stage_at(age + 1) == :breeding { by_age[0] } else { 0 }
    })
  }

  worths
}

// The rule that the page displays.
pub fn Breed.rule(self) -> Text {
  start = "A pair has its first new pair at {@first_litter.with_noun("month", "months")} old"
  last = @last_litter else return "{start}, and then another every month."
  "{start}, and one a month until its last at {last}. Then it retires, but still counts."
}
