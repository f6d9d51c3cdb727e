import ./order { Count, Order }
import ./warren { played_double }

test "an order is called out of reach just when no later presses could fill it" (
  breed: Breed,
  choices: [Bool; 8],
  wanted: u8,
) {
  var game = Warren(Order.of([Count(wanted % 25 + 1, breed)], 8) catch :unfillable { return })
  for month, is_pressed in choices {
    if month > 0 { game.flip() }
    if is_pressed { _ = game.release(breed) }

    // One breed's months skip no total, so it's enough that the ones left are worth as much.
    quota = game.order.quotas[0]
    left = quota.worths[month + (if is_pressed { 1 } else { 0 })..]
    can_fill = 0 <= quota.wanted - game.promised(quota) <= left.sum()
    expect (outlook(game) is :exact | :needs_more) == can_fill
  }
}

test "an order is in reach while it needs every month that's left, and not once one has gone" {
  // The months are worth 3, 2, 1 and 1.
  var game = Warren(Order.of([Count(7, :pisan)], 4))
  quota = game.order.quotas[0]
  expect outlook(game) == :needs_more and still_needed(game, quota) == 7
  _ = game.release(:pisan)
  expect outlook(game) == :needs_more and still_needed(game, quota) == 4
  game.flip()
  expect outlook(game) == :needs_more and still_needed(game, quota) == 4
  game.flip()
  expect outlook(game) == :out_of_reach
}

test "a double order is out of reach once the months that are left can't fill both counts" {
  expect outlook(played_double([], [], until: 0)) == :needs_more
  expect outlook(played_double([], [], until: 1)) == :out_of_reach
  expect outlook(played_double([0], [], until: 2)) == :needs_more
  expect outlook(played_double([0], [1, 3], until: 3)) == :exact
}

test "a breed that's over its count is too many, even when it's too late for the other" {
  expect outlook(played_double([0, 7], [])) == :too_many
}
