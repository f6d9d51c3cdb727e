// The player's plan. It releases nobody by itself, and it lasts from one try to the next.
import ./breed { Breed }
import ./game

// The breed that's penciled in for each month, if any is.
pub var marks = List<Breed?>.filled(game.order.months(), none)

pub fn toggle(month: Int, breed: Breed) {
  @marks[month] = if @marks[month] == breed { none } else { some(breed) }
}

pub fn start_afresh(months: Size) { @marks = List.filled(months, none) }

pub fn show_par() {
  @marks = game.order.best
  game.start_over()
}
