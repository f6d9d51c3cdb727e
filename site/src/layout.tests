import ./parade
import ./warren { played }

fn is_in_field(place: Place, width: F64) -> Bool {
  place.x.abs() + pair_width * place.scale / 2.0 <= width / 2.0
    and place.y - pair_height * place.scale >= field_top - 0.01
    and place.y <= field_bottom + 0.01
}

fn overlap(a: Place, b: Place) -> Bool {
  (upper, lower) = if a.y < b.y { (a, b) } else { (b, a) }
  (a.x - b.x).abs() < pair_width * (a.scale + b.scale) / 2.0 - 0.01
    and lower.y - upper.y < pair_height * lower.scale - 0.01
}

fn all_can_be_seen(places: [Place], width: F64) -> Bool {
  for i, place in places {
    if not is_in_field(place, width) or places[..i].any(other => overlap(place, other)) {
      return false
    }
  }

  true
}

test "every pair in the meadow has room of its own" {
  (count, width) = (each(0, 1, 2, 18, 233, 1103), each(560.0, 900.0))
  places = meadow_places(Size(count), width)
  expect places.size == count and all_can_be_seen(places, width)
}

test "nobody changes spots when others arrive" {
  shape = each(1.8, 3.1)
  all = nearest_spots(1103, shape)
  for count in [1, 3, 8, 15, 99, 400] { expect nearest_spots(Size(count), shape) == all[..count] }
}

test "every pair in the parade has room of its own, under its own family's flag" {
  every_month = List.filled_by(16, month => month)
  presses: List<List<Int>> = [[], [15], [0], [0, 2, 4, 6, 8], every_month]
  warren = played(:harlequin, 16, 1, presses[each(0..5)])
  (families, width) = (parade.families(warren), each(560.0, 900.0))
  places = parade_places(families, width)
  expect places.size == warren.pairs.size and all_can_be_seen(places, width)
  for i, block in parade_blocks(families, width) {
    under = places.count(place => (place.x - block.x).abs() < block.width / 2.0)
    expect under == warren.order.quotas[0].worths[families[i].founded]
    expect families[i].members.all(member => (places[member].x - block.x).abs() < block.width / 2.0)
  }
}
