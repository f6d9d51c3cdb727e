// The picture, in which every pair in the warren is drawn.
import ./breed { Breed }
import ./game
import ./layout { Place, meadow_places, picture_height }
import ./plan { presses }
import ./rabbit { PairDrawing }
import ./words

// A phone gets a narrower picture, so that its rabbits aren't too small.
var width = fitting_width()

fn fitting_width() -> F64 {
  if Window.size().0 < 640 { 560.0 } else { 900.0 }
}

task follow_window {
  loop {
    await Window.wait_for(["resize"])
    @width = fitting_width()
  }
}

pub view Scene() {
  <div class="scene">
    <svg
      viewBox="{-@width / 2.0} 0 {@width} {picture_height}"
      role="img"
      aria-label="A meadow with {words.pairs(game.warren.pairs.size)} of rabbits"
    >
      <defs><PairDrawing breed={game.order.breed}/></defs>
      <Crowd/>
    </svg>
  </div>
}

view Crowd() {
  live places = meadow_places(game.warren.pairs.size, @width)

  <g class.few={game.warren.pairs.size <= 60}>
    for i, pair in game.warren.pairs key i {
      place = @places[i]
      age = game.warren.month - pair.born

      // A newborn hops out from its parents, and founders are lowered from above.
      start = if pair.parent is some(parent) { @places[parent] } else { Place { ..place, y: 60.0 } }
      <g
        class="pair family-{presses(game.warren.pressed[..pair.family])}"
        style.--x="{place.x.round_to(1)}px"
        style.--y="{place.y.round_to(1)}px"
        style.--size={place.scale * growth(game.order.breed, age)}
        style.--from-left="{start.x.round_to(1)}px"
        style.--from-top="{start.y.round_to(1)}px"
      >
        <Rabbits breed={game.order.breed} age={age}/>
      </g>
    }
  </g>
}

view Rabbits(breed: Breed, age: Int) {
  <use href="#pair"/>
  if breed.stage_at(age) == :retired { <use class="retired" href="#hats"/> }
}

// A pair's size, as a share of a grown one's.
fn growth(breed: Breed, age: Int) -> F64 {
  if age >= breed.first_litter { 1.0 } else { 0.62 + 0.38 * F64(age) / F64(breed.first_litter) }
}
