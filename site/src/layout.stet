// Where each pair stands. The picture's x is 0 in the middle, and its y is 0 at the top.
import ./parade { Family }

pub const picture_height = 480.0

// The rabbits keep between these heights, and this far from the sides.
const field_top = 186.0
const field_bottom = 468.0
const margin = 14.0

// The room that a pair takes at a scale of 1, from its shadow to the outline of its ears.
const pair_width = 66.0
const pair_height = 42.0
const shadow_depth = 3.0
const largest_scale = 2.2

// A pair's feet are at x and y.
pub data Place { x: F64, y: F64, scale: F64 }

// A spot on a grid whose rows are staggered like bricks, measured from the middle of the field.
type Spot { x: F64, y: F64 }

// The crowd spreads from the middle of the meadow. Each pair keeps its spot as more arrive, and the
// view draws back to fit them all.
pub fn meadow_places(count: Size, width: F64) -> List<Place> {
  (across, down) = (width - 2.0 * margin, field_bottom - field_top)
  spots = nearest_spots(count, across / down)
  var scale = largest_scale
  for spot in spots {
    scale = min(scale, across / (2.0 * spot.x.abs() + pair_width))
    scale = min(scale, down / (2.0 * spot.y.abs() + pair_height))
  }

  middle = (field_top + field_bottom) / 2.0
  spots.map(spot => Place {
    x: spot.x * scale,
    y: middle + (spot.y + pair_height / 2.0) * scale,
    scale,
  })
}

// The shape is the crowd's width divided by its height.
fn nearest_spots(count: Size, shape: F64) -> List<Spot> {
  // The grid reaches this far each way, which is more than enough for any shape that's used.
  reach = F64(count).sqrt().to_int_clamped(0, 1000) + 3
  var spots = List<(F64, Spot)>()
  for row in -reach..=reach {
    for column in -reach..=reach {
      spot = spot_at(row, column)

      // Fourth powers round the crowd's corners, and the wobble roughens its edge.
      (x, y) = (spot.x / shape, spot.y)
      distance = (x * x * x * x + y * y * y * y).sqrt().sqrt() + 14.0 * wobble(column, row)
      spots.push((distance, spot))
    }
  }

  spots.sort_with((a, b) => a.0 < b.0)
  spots[..count].map(((_, spot)) => spot)
}

fn spot_at(row: Int, column: Int) -> Spot {
  stagger = if row % 2 == 0 { 0.0 } else { 0.5 }
  Spot {
    x: (F64(column) + stagger) * (pair_width + 8.0) + 8.0 * wobble(row, column),
    y: F64(row) * (pair_height + 4.0) + 4.0 * wobble(column, row),
  }
}

// A number from 0 to 1 that looks random, but is always the same for a spot.
fn wobble(a: Int, b: Int) -> F64 {
  F64((a * a * 31 + a * 17 + b * b * 53 + a * b * 7).floor_mod(23)) / 23.0
}

// In the parade, each family marches in a block of its own, with a flag above the middle. Its
// founders have the first row to themselves, with room above them for a crown.
pub data Block { x: F64, top: F64, width: F64, columns: Int, scale: F64 }

const aisle = 8.0
const flag_room = 54.0

// The room that a crown takes at a scale of 1.
const crown_width = 36.0
const crown_height = 30.0

// However small the rest are, the founders keep to this scale if their block is wide enough.
const founders_scale = 0.8

pub fn Block.crown_scale(self) -> F64 { min(1.0, @width / crown_width) }

fn Block.lead_scale(self) -> F64 { max(@scale, min(founders_scale, @width / pair_width)) }

fn Block.lead_depth(self) -> F64 { crown_height * @crown_scale() + pair_height * @lead_scale() }

// The blocks go from left to right, and are drawn as large as will fit.
pub fn parade_blocks(families: [Family], width: F64) -> List<Block> {
  across = width - 2.0 * margin

  // If there are very many small families, their flags have to share the room.
  least_width = min(flag_room, 0.7 * across / F64(max(families.size, 1)) - aisle)
  var scale = largest_scale
  loop {
    blocks = families.map(family => block_for(family.members.size, scale, least_width))
    used = blocks.sum(block => block.width + aisle)
    if used <= across {
      return spread(blocks, min((across - used) / F64(blocks.size + 1), 50.0))
    }

    scale *= 0.97
  }
}

fn block_for(count: Int, scale: F64, least_width: F64) -> Block {
  height = field_bottom - field_top
  behind = height - crown_height - pair_height * max(scale, founders_scale)
  most_rows = (behind / (pair_height * scale)).floor().to_int_clamped(1, 1000)
  followers = count - 1
  columns = max(followers.ceil_div(most_rows), 1)
  width = max(F64(columns) * pair_width * scale, least_width)
  block = Block { x: 0.0, top: 0.0, width, columns, scale }
  depth = block.lead_depth() + F64(followers.ceil_div(columns)) * pair_height * scale
  Block { ..block, top: field_top + (height - depth) / 2.0 }
}

// Lines the blocks up in the middle of the picture, with some extra room between them.
fn spread(take blocks: List<Block>, extra: F64) -> List<Block> {
  var left = -blocks.sum(block => block.width + aisle + extra) / 2.0
  for edit block in blocks {
    room = block.width + aisle + extra
    block.x = left + room / 2.0
    left += room
  }

  blocks
}

// Gives each pair's place, in the warren's order. The oldest of a family are at its top.
pub fn parade_places(families: [Family], width: F64) -> List<Place> {
  var places = List<(Int, Place)>()
  for i, block in parade_blocks(families, width) {
    for rank, member in families[i].members { places.push((member, block.place(rank))) }
  }

  places.sort_by(((member, _)) => member)
  places.map(((_, place)) => place)
}

fn Block.place(self, rank: Int) -> Place {
  front = @top + @lead_depth()
  if rank == 0 {
    // Founders that are larger than the rest cast a deeper shadow.
    return Place { x: @x, y: front - shadow_depth * (@lead_scale() - @scale), scale: @lead_scale() }
  }

  column = F64((rank - 1) % @columns) - F64(@columns - 1) / 2.0
  row = F64((rank - 1) / @columns + 1)
  Place {
    x: @x + column * pair_width * @scale,
    y: front + row * pair_height * @scale,
    scale: @scale,
  }
}
