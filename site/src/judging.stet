// How the judges mark a game.
import json { Json }

import ./breed { Breed }
import ./plan { meets, presses, times_pressed }
import ./warren { Warren }

// The best comes first.
pub table Ribbon | title: Str {
  blue           | "Blue ribbon"
  red            | "Red ribbon"
  yellow         | "Yellow ribbon"
}

pub Ribbon is Json

// A miss has each quota's surplus, which is negative if it's short.
pub type Verdict = won(Ribbon) | missed(List<Int>)

// The judges count the pairs that are really there.
pub fn judge(warren: Warren) -> Verdict {
  require warren.is_last_month()
  spec order = warren.order
  spec used = times_pressed(warren.pressed)
  claim (result is :won(_)) == every quota in order.quotas {
    warren.pairs.count(pair => pair.breed == quota.breed) == quota.wanted
  }

  claim if result is :missed(surpluses) {
    surpluses.size == order.quotas.size and every i, quota in order.quotas {
      warren.pairs.count(pair => pair.breed == quota.breed) == quota.wanted + surpluses[i]
    }
  }

  // A winner brings no pair that wasn't ordered.
  claim if result is :won(_) { warren.pairs.size == order.quotas.sum(quota => quota.wanted) }

  // Nobody beats par, and everyone who matches it gets the blue ribbon. One press more gets the
  // red, and any more the yellow.
  claim if result is :won(ribbon) {
    used >= order.par()
      and (ribbon == :blue) == (used == order.par())
      and (ribbon == :red) == (used == order.par() + 1)
      and (ribbon == :yellow) == (used > order.par() + 1)
  }

  // No plan would have done better than one that gets the blue ribbon.
  claim every other: List<Breed?> {
    if result == :won(:blue) and meets(other, order.quotas) { used <= times_pressed(other) }
  }

  // Nobody gets a lesser ribbon unless they could have done better.
  claim if result is :won(:red | :yellow) {
    meets(order.best, order.quotas) and times_pressed(order.best) < used
  }

  surpluses = warren.order.quotas.map(quota => warren.head_count(quota.breed) - quota.wanted)
  if surpluses.any(surplus => surplus != 0) { return :missed(surpluses) }

  // The head counts are what the presses promised, so they're a plan that meets the order.
  prove every quota in order.quotas { warren.promised(quota) == warren.head_count(quota.breed) }
  prove meets(warren.pressed, order.quotas)
  match presses(warren.pressed) - warren.order.par() {
    0 => :won(:blue)
    1 => :won(:red)
    else => :won(:yellow)
  }
}
