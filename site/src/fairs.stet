// The fairs, with their orders, tips and blots.
import ./order { Count, Order }

pub table Fair | title: Str          | months: Size | counts: List<Count> {
  green        | "Village Green"     | 8            | [Count(18, :pisan)]
  market       | "Market Cross"      | 12           | [Count(100, :pisan)]
  leonardo     | "Leonardo's Fair"   | 14           | [Count(480, :pisan)]
  mill         | "Millrace Meet"     | 9            | [Count(329, :quicksilver)]
  tinkers      | "Tinkers' Day"      | 9            | [Count(214, :quicksilver)]
  haystack     | "Haystack Show"     | 12           | [Count(51, :lop)]
  lantern      | "Lantern Night"     | 15           | [Count(167, :lop)]
  tulip        | "Tulip Wharf"       | 11           | [Count(204, :dandy)]
  wool         | "The Wool Fair"     | 15           | [Count(100, :angora)]
  michaelmas   | "Michaelmas"        | 16           | [Count(263, :angora)]
  mummers      | "Mummers' Revel"    | 14           | [Count(291, :harlequin)]
  royal        | "The Royal Show"    | 16           | [Count(644, :harlequin)]
  oaks         | "Twin Oaks"         | 8            | [Count(21, :pisan), Count(9, :lop)]
  apple        | "Apple Day"         | 10           | [Count(76, :pisan), Count(35, :harlequin)]
  hare         | "Hare and Tortoise" | 9            | [Count(324, :quicksilver), Count(16, :lop)]
  goose        | "Goose Fair"        | 11           | [Count(265, :dandy), Count(30, :angora)]
  harvest      | "Harvest Home"      | 12           | [Count(135, :harlequin), Count(43, :lop)]
  jubilee      | "The Jubilee"       | 12           | [Count(395, :dandy), Count(212, :pisan)]
}

pub table tip(fair: Fair) -> Str {
  :green      => "Press once in a month to release a newborn pair. Which two months add up to 18?"
  :market     => "Early presses are worth a lot. Try the largest that fits, and then the next."
  :leonardo   => "Ink has spilled! Each month is worth the next two added together."
  :mill       => "These breed a month sooner, so the warren doubles at every flip."
  :tinkers    => "More ink! Each month is worth twice the next."
  :haystack   => "Lops take their time. There's more than one way to make par."
  :lantern    => "Careful: the largest month that fits isn't always the best."
  :tulip      => "These retire early, in straw hats. Each month is worth the next two, plus one."
  :wool       => "They start late and retire young. Two presses will do it."
  :michaelmas => "The first two months are right, but don't be greedy after that."
  :mummers    => "To read a blot, skip the next month, add the three after that, and add one."
  :royal      => "For a blot, skip a month, add the next three, and add one."
  :oaks       => "Both breeds want March, but only one can have it. Either can make par."
  :apple      => "The Harlequins' 35 is a trap. To make par, the breeds take turns."
  :hare       => "The Quicksilvers can't do without February. Fit the Lops around them."
  :goose      => "Two presses for the Dandies and three for the Angoras will do it."
  :harvest    => "Par uses the first six months, and gives each breed three."
  :jubilee    => "Don't be greedy! To make par, give November to the Pisans."
}

// The months whose worth is under an ink blot, for the player to work out.
pub table blots(fair: Fair) -> List<Int> {
  :leonardo => [0, 3, 4, 7]
  :tinkers  => [0, 1, 2, 3, 4, 5]
  :tulip    => [1, 3, 7]
  :mummers  => [2, 4]
  :royal    => [0, 2, 6]
  else      => []
}

pub fn Fair.order(self) -> Order {
  claim result.asks_for(@counts) and result.months() == @months

  Order.of(@counts, @months) catch reason { panic("{@title}'s order is {reason.name}") }
}

pub fn Fair.number(self) -> Int { Int(self) + 1 }

pub fn Fair.next(self) -> Fair? { Fair.all.get(Int(self) + 1) }
