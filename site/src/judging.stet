// How the judges mark a game.
import json { Json }

import ./plan { meets, presses, times_pressed }
import ./warren { Warren }

// The best comes first.
pub table Ribbon | title: Str {
  blue           | "Blue ribbon"
  red            | "Red ribbon"
  yellow         | "Yellow ribbon"
}

pub Ribbon is Json

pub type Verdict = won(Ribbon) | short(Int) | over(Int)

// The judges count the pairs that are really there.
pub fn judge(warren: Warren) -> Verdict {
  require warren.is_last_month()
  spec order = warren.order
  spec used = times_pressed(warren.pressed)
  claim (result is :won(_)) == (warren.pairs.size == order.wanted)
  claim if result is :short(by) { by > 0 and warren.pairs.size + by == order.wanted }
  claim if result is :over(by) { by > 0 and warren.pairs.size - by == order.wanted }

  // Nobody beats par, and everyone who matches it gets the blue ribbon. One press more gets the
  // red, and any more the yellow.
  claim if result is :won(ribbon) {
    used >= order.par()
      and (ribbon == :blue) == (used == order.par())
      and (ribbon == :red) == (used == order.par() + 1)
      and (ribbon == :yellow) == (used > order.par() + 1)
  }

  // No plan would have done better than one that gets the blue ribbon.
  claim every other: List<Bool> {
    if result == :won(:blue) and meets(other, order.worths, order.wanted) {
      used <= times_pressed(other)
    }
  }

  // Nobody gets a lesser ribbon unless they could have done better.
  claim if result is :won(:red | :yellow) {
    meets(order.best, order.worths, order.wanted) and times_pressed(order.best) < used
  }

  surplus = warren.pairs.size - warren.order.wanted
  if surplus < 0 { return :short(-surplus) }
  if surplus > 0 { return :over(surplus) }

  // The head count is what the presses promised, so they're a plan that meets the order.
  prove warren.promised() == warren.pairs.size
  prove meets(warren.pressed, order.worths, order.wanted)
  match presses(warren.pressed) - warren.order.par() {
    0 => :won(:blue)
    1 => :won(:red)
    else => :won(:yellow)
  }
}
