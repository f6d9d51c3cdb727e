// Every pair in the warren, in the meadow or on parade.
import ./game
import ./layout { Place, meadow_places, parade_blocks, parade_places }
import ./rabbit { Rabbits, growth }

// The same elements draw the meadow and the parade, so each pair is seen to go to its family.
pub view Crowd(width: F64) {
  live places = if game.phase == :parade {
    parade_places(game.families, width)
  } else {
    meadow_places(game.warren.pairs.size, width)
  }

  live blocks = parade_blocks(game.families, width)

  <g class.marching={game.phase == :parade} class.few={game.warren.pairs.size <= 60}>
    for i, pair in game.warren.pairs key i {
      place = @places[i]
      age = game.warren.month - pair.born
      size = place.scale * growth(pair.breed, age)
      family = game.family_number(pair.family)

      // A newborn hops out from its parents, and founders are lowered from above.
      start = if pair.parent is some(parent) { @places[parent] } else { Place { ..place, y: 60.0 } }
      <g
        class="pair family-{family}"
        class.dim={game.spotlit is some(founded) and founded != pair.family}
        style.--x="{place.x.round_to(1)}px"
        style.--y="{place.y.round_to(1)}px"
        style.--size={size}
        style.--from-left="{start.x.round_to(1)}px"
        style.--from-top="{start.y.round_to(1)}px"
      >
        <Rabbits breed={pair.breed} age={age}/>
        if game.phase == :parade and pair.parent is none {
          <Crown scale={@blocks[family].crown_scale() / size}/>
        }
      </g>
    }
  </g>
}

// It's above a pair's ears, and has a scale of its own so that it doesn't shrink with a crowd.
view Crown(scale: F64) {
  <g class="crown" transform="translate(0 -39) scale({scale})">
    <path d="M-12-1L-16-22L-7-13L0-26L7-13L16-22L12-1Z"/>
    <circle cy="-8" r="3.5"/>
  </g>
}

pub view Flags(width: F64) {
  for i, block in parade_blocks(game.families, width) key i {
    <g
      class="flag family-{i}"
      transform="translate({block.x} {block.top}) scale({min(1.0, (block.width + 6.0) / 54.0)})"
    >
      <path d="M-26-44h52v30L0-3L-26-14Z"/>
      <text y="-19">{game.families[i].members.size.with_commas()}</text>
    </g>
  }
}
