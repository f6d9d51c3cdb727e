// The ways to choose the next order, at a fair or at the open market.
import ./breed { Breed }
import ./fairs { Fair }
import ./game
import ./market { double_market_order, market_order }
import ./order { Order }
import ./pencil

pub fn go_to(fair: Fair) { take_order(fair.order(), fair) }

pub fn go_to_market(breed: Breed) { take_order(market_order(breed, luck()), none) }

pub fn go_to_double_market() { take_order(double_market_order(luck()), none) }

// The market's next order is for the same breed as this one, or else for any two.
pub fn take_surprise_order() {
  if game.order.quotas is [only] { go_to_market(only.breed) } else { go_to_double_market() }
}

fn luck() -> Size { Size(Random.below(1_000_000)) }

fn take_order(next: Order, fair: Fair?) {
  if next != game.order { pencil.start_afresh(next.months()) }
  game.set_out(next, fair)
}
