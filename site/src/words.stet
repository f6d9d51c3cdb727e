// Names and phrases that several views share.

const month_names: List<Text> = [
  "January", "February", "March", "April", "May", "June", "July", "August", "September", "October",
  "November", "December",
]

// Every calendar ends in October, so a longer one starts earlier. January is 0.
pub fn month_of_year(month: Int, months: Int) -> Int { (9 - (months - 1 - month)).floor_mod(12) }

pub fn month_name(month: Int, months: Int) -> Text { month_names[month_of_year(month, months)] }

// There's one for each month of the longest calendar.
const family_names: List<Text> = [
  "Marigolds", "Bluebells", "Clovers", "Buttercups", "Thistles", "Daisies", "Hazels", "Mints",
  "Poppies", "Willows", "Sorrels", "Foxgloves", "Snowdrops", "Barleys", "Irises", "Mosses",
]

pub fn family_name(number: Int) -> Text { family_names[number] }

pub fn pairs(count: Int) -> Text { count.with_noun("pair", "pairs") }

pub fn presses(count: Int) -> Text { count.with_noun("press", "presses") }

expect month_name(7, 8) == "October" and month_name(0, 8) == "March"
expect month_name(0, 16) == "July"
