// The fairs, with their orders, tips and blots.
import ./breed { Breed }
import ./order { Count, Order }

// A fair with a rival has a double order, for that many of the second breed too.
pub table Fair | title: Str          | breed: Breed | months: Size | wanted: Int | rival: (Breed, Int)? {
  green        | "Village Green"     | :pisan       | 8            | 18          | none
  market       | "Market Cross"      | :pisan       | 12           | 100         | none
  leonardo     | "Leonardo's Fair"   | :pisan       | 14           | 480         | none
  mill         | "Millrace Meet"     | :quicksilver | 9            | 329         | none
  tinkers      | "Tinkers' Day"      | :quicksilver | 9            | 214         | none
  haystack     | "Haystack Show"     | :lop         | 12           | 51          | none
  lantern      | "Lantern Night"     | :lop         | 15           | 167         | none
  tulip        | "Tulip Wharf"       | :dandy       | 11           | 204         | none
  wool         | "The Wool Fair"     | :angora      | 15           | 100         | none
  michaelmas   | "Michaelmas"        | :angora      | 16           | 263         | none
  mummers      | "Mummers' Revel"    | :harlequin   | 14           | 291         | none
  royal        | "The Royal Show"    | :harlequin   | 16           | 644         | none
  oaks         | "Twin Oaks"         | :pisan       | 8            | 21          | (:lop, 9)
  apple        | "Apple Day"         | :pisan       | 10           | 76          | (:harlequin, 35)
  hare         | "Hare and Tortoise" | :quicksilver | 9            | 324         | (:lop, 16)
  goose        | "Goose Fair"        | :dandy       | 11           | 265         | (:angora, 30)
  harvest      | "Harvest Home"      | :harlequin   | 12           | 135         | (:lop, 43)
  jubilee      | "The Jubilee"       | :dandy       | 12           | 395         | (:pisan, 212)
}

pub table tip(fair: Fair) -> Str {
  :green      => "Press once in a month to release a newborn pair. Which two months add up to 18?"
  :market     => "Early presses are worth a lot. Try the largest that fits, and then the next."
  :leonardo   => "Ink has spilled! Each month is worth the next two added together."
  :mill       => "These breed a month sooner, so the warren doubles at every flip."
  :tinkers    => "More ink! Each month is worth twice the next."
  :haystack   => "Lops take their time. There's more than one way to make par."
  :lantern    => "Careful: the largest month that fits isn't always the best."
  :tulip      => "These retire early, in straw hats. Each month is worth the next two, plus one."
  :wool       => "They start late and retire young. Two presses will do it."
  :michaelmas => "The first two months are right, but don't be greedy after that."
  :mummers    => "To read a blot, skip the next month, add the three after that, and add one."
  :royal      => "For a blot, skip a month, add the next three, and add one."
  :oaks       => "Both breeds want March, but only one can have it. Either can make par."
  :apple      => "The Harlequins' 35 is a trap. To make par, the breeds take turns."
  :hare       => "The Quicksilvers can't do without February. Fit the Lops around them."
  :goose      => "Two presses for the Dandies and three for the Angoras will do it."
  :harvest    => "Par uses the first six months, and gives each breed three."
  :jubilee    => "Don't be greedy! To make par, give November to the Pisans."
}

// The months whose worth is under an ink blot, for the player to work out.
pub table blots(fair: Fair) -> List<Int> {
  :leonardo => [0, 3, 4, 7]
  :tinkers  => [0, 1, 2, 3, 4, 5]
  :tulip    => [1, 3, 7]
  :mummers  => [2, 4]
  :royal    => [0, 2, 6]
  else      => []
}

pub fn Fair.counts(self) -> List<Count> {
  first = Count { breed: @breed, wanted: @wanted }
  if @rival is some((breed, wanted)) { [first, Count { breed, wanted }] } else { [first] }
}

pub fn Fair.order(self) -> Order {
  claim result.asks_for(@counts()) and result.months() == @months

  match @counts() {
    [first, second] => Order.double(first, second, @months) catch reason {
      panic("{@title}'s order is {reason.name}")
    }
    else => Order.of(@breed, @months, @wanted) else panic("{@title}'s order is unfillable")
  }
}

pub fn Fair.number(self) -> Int { Int(self) + 1 }

pub fn Fair.next(self) -> Fair? { Fair.all.get(Int(self) + 1) }
