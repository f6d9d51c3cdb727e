// Names and phrases that several views share.
import ./breed { Breed }

const month_names: List<Text> = [
  "January", "February", "March", "April", "May", "June", "July", "August", "September", "October",
  "November", "December",
]

// Every calendar ends in October, so a longer one starts earlier. January is 0.
pub fn month_of_year(month: Int, months: Int) -> Int { (9 - (months - 1 - month)).floor_mod(12) }

// Only a calendar of more than twelve months has years. The first runs to its first December.
pub fn year(month: Int, months: Int) -> Int? {
  if months > 12 { (month_of_year(0, months) + month) / 12 + 1 } else { none }
}

// No two months of a calendar have the same name.
pub fn month_name(month: Int, months: Int) -> Text {
  name = month_names[month_of_year(month, months)]
  if year(month, months) is some(number) { "{name}, year {number}" } else { name }
}

// There's one for each month of the longest calendar.
const family_names: List<Text> = [
  "Marigolds", "Bluebells", "Clovers", "Buttercups", "Thistles", "Daisies", "Hazels", "Mints",
  "Poppies", "Willows", "Sorrels", "Foxgloves", "Snowdrops", "Barleys", "Irises", "Mosses",
]

pub fn family_name(number: Int) -> Text { family_names[number] }

pub fn pairs(count: Int) -> Text { count.with_noun("pair", "pairs") }

pub fn pair_noun(count: Int) -> Str {
  if count == 1 { "pair" } else { "pairs" }
}

pub fn presses(count: Int) -> Text { count.with_noun("press", "presses") }

// How far a number of pairs is from the number that was ordered.
pub fn distance(surplus: Int) -> Text {
  if surplus == 0 { return "exactly right" }
  "{surplus.abs().with_commas()} {if surplus < 0 { "short" } else { "too many" }}"
}

// The same for one breed or two, as a sentence without its full stop.
pub fn distances(surpluses: [(Breed, Int)]) -> Text {
  (breed, surplus) = surpluses[0]
  first = "The {breed.plural} are {distance(surplus)}"
  (rival, rival_surplus) = surpluses.get(1) else return first
  "{first}, and the {rival.plural} {distance(rival_surplus)}"
}

expect distance(-1) == "1 short" and distance(1000) == "1,000 too many"
expect month_name(7, 8) == "October" and month_name(0, 8) == "March"
expect month_name(0, 12) == "November" and month_name(0, 13) == "October, year 1"
expect month_name(5, 16) == "December, year 1" and month_name(6, 16) == "January, year 2"
