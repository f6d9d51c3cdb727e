import ./breed { Breed }
import ./order { Order }
import ./plan
import ./warren { played }

// The months of this calendar are worth 21, 13, 8, 5, 3, 2, 1 and 1.
fn verdict_for(months: [Int]) -> Verdict { judge(played(:pisan, 8, 18, months)) }

test "an exact order gets a ribbon, by how near it is to par" {
  expect verdict_for([1, 3]) == :won(:blue)
  expect verdict_for([1, 4, 5]) == :won(:red)
  expect verdict_for([1, 4, 6, 7]) == :won(:yellow)
}

test "one pair out is a miss" {
  expect verdict_for([1, 4, 6]) == :short(1)
  expect verdict_for([1, 3, 7]) == :over(1)
  expect verdict_for([]) == :short(18)
}

test "an order is called out of reach just when no later presses could fill it" (
  breed: Breed,
  choices: [Bool; 8],
  wanted: u8,
) {
  var game = Warren(Order.of(breed, 8, wanted % 25 + 1) else return)
  for month, is_pressed in choices {
    if month > 0 { game.flip() }
    if is_pressed { _ = game.release() }
    left = game.order.worths[month + (if is_pressed { 1 } else { 0 })..]
    can_fill = plan.best_plan(left, game.order.wanted - game.promised()) is not none
    expect (outlook(game) is :exact | :needs(_)) == can_fill
  }
}
