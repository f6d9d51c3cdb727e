// The season's twelve fairs, and the open market.
import ./breed { Breed, family_size }
import ./order { Order, worths_have_no_gaps }

pub table Fair | title: Str        | breed: Breed | months: Size | wanted: Int {
  green        | "Village Green"   | :pisan       | 8            | 18
  market       | "Market Cross"    | :pisan       | 12           | 100
  leonardo     | "Leonardo's Fair" | :pisan       | 14           | 480
  mill         | "Millrace Meet"   | :quicksilver | 9            | 329
  tinkers      | "Tinkers' Day"    | :quicksilver | 9            | 214
  haystack     | "Haystack Show"   | :lop         | 12           | 51
  lantern      | "Lantern Night"   | :lop         | 15           | 167
  tulip        | "Tulip Wharf"     | :dandy       | 11           | 204
  wool         | "The Wool Fair"   | :angora      | 15           | 100
  michaelmas   | "Michaelmas"      | :angora      | 16           | 263
  mummers      | "Mummers' Revel"  | :harlequin   | 14           | 291
  royal        | "The Royal Show"  | :harlequin   | 16           | 644
}

pub table tip(fair: Fair) -> Str {
  :green      => "Press once in a month to release a newborn pair. Which two months add up to 18?"
  :market     => "Early presses are worth a lot. Try the largest that fits, and then the next."
  :leonardo   => "Ink has spilled! Each month is worth the next two added together."
  :mill       => "These breed a month sooner, so the warren doubles at every flip."
  :tinkers    => "More ink! Each month is worth twice the next."
  :haystack   => "Lops take their time. There's more than one way to make par."
  :lantern    => "Careful: the largest month that fits isn't always the best."
  :tulip      => "These retire early, in straw hats. Each month is worth the next two, plus one."
  :wool       => "They start late and retire young. Two presses will do it."
  :michaelmas => "The first two months are right, but don't be greedy after that."
  :mummers    => "To read a blot, skip the next month, add the three after that, and add one."
  :royal      => "The grand finale! For a blot, skip a month, add the next three, and add one."
}

// The months whose worth is under an ink blot, for the player to work out.
pub table blots(fair: Fair) -> List<Int> {
  :leonardo => [0, 3, 4, 7]
  :tinkers  => [0, 1, 2, 3, 4, 5]
  :tulip    => [1, 3, 7]
  :mummers  => [2, 4]
  :royal    => [0, 2, 6]
  else      => []
}

pub fn Fair.order(self) -> Order {
  claim result.quotas is [only] and only.breed == @breed and only.wanted == @wanted
  claim result.months() == @months

  Order.of(@breed, @months, @wanted)
    else panic("{@title} asks for more than its calendar can bring")
}

pub fn Fair.number(self) -> Int { Int(self) + 1 }

pub fn Fair.next(self) -> Fair? { Fair.all.get(Int(self) + 1) }

// These are long enough for a few hundred pairs.
table market_months(breed: Breed) -> Size {
  :pisan       => 13
  :quicksilver => 9
  :lop         => 15
  :dandy       => 11
  :harlequin   => 14
  :angora      => 16
}

pub fn market_order(breed: Breed, luck: Size) -> Order {
  claim result.quotas is [only] and only.breed == breed

  months = market_months(breed)
  Order.of(breed, months, market_size(breed, months, luck))
    else panic("the market asked for too many")
}

// Any luck gives an order from the middle half of what the breed can bring.
fn market_size(breed: Breed, months: Size, luck: Size) -> Int {
  proved require months >= 4

  // These are the numbers that `Order.of` accepts.
  claim 1 <= result <= range_list(0, months).sum(left => family_size(breed, 0, left))

  worths = breed.worths(months)
  proof worths_have_no_gaps(breed, worths)
  most = worths.sum()
  most / 4 + luck % (most / 2)
}
