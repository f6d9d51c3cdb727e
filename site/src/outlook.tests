import ./breed { Breed }
import ./order { Order }
import ./plan

test "an order is called out of reach just when no later presses could fill it" (
  breed: Breed,
  choices: [Bool; 8],
  wanted: u8,
) {
  var game = Warren(Order.of(breed, 8, wanted % 25 + 1) else return)
  for month, is_pressed in choices {
    if month > 0 { game.flip() }
    if is_pressed { _ = game.release() }
    left = game.order.worths[month + (if is_pressed { 1 } else { 0 })..]
    can_fill = plan.best_plan(left, game.order.wanted - game.promised()) is not none
    expect (outlook(game) is :exact | :needs(_)) == can_fill
  }
}

test "an order is in reach while it needs every month that's left, and not once one has gone" {
  // The months are worth 3, 2, 1 and 1.
  var game = Warren(Order.of(:pisan, 4, 7) else panic("the order was refused"))
  expect outlook(game) == :needs(7)
  _ = game.release()
  expect outlook(game) == :needs(4)
  game.flip()
  expect outlook(game) == :needs(4)
  game.flip()
  expect outlook(game) == :out_of_reach
}
