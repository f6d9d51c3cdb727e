// The picture, in which every pair in the warren is drawn.
import extra/zoomable { Zoomable }

import ./breed { Breed }
import ./game
import ./layout { Place, meadow_places, parade_blocks, parade_places, picture_height }
import ./rabbit { PairDrawing }
import ./scenery { Bunting, Scenery, season_of }
import ./words

// A phone gets a narrower picture, so that its rabbits aren't too small.
var width = fitting_width()

fn fitting_width() -> F64 {
  if Window.size().0 < 640 { 560.0 } else { 900.0 }
}

task follow_window {
  loop {
    await Window.wait_for(["resize"])
    @width = fitting_width()
  }
}

pub view Scene() {
  live season = season_of(words.month_of_year(game.warren.month, game.order.months()))
  live description = match game.phase {
    :planning => "A pair of rabbits at each age. {game.order.breed.rule()}"
    :parade => "A parade of {words.pairs(game.warren.pairs.size)} of rabbits"
    else => "A meadow with {words.pairs(game.warren.pairs.size)} of rabbits"
  }

  <div class="scene" class.parade={game.phase == :parade}>
    // The key takes the zoom back out for each new game.
    <Zoomable label="The meadow" fills={true} key={game.phase == :planning}>
      <svg
        viewBox="{-@width / 2.0} 0 {@width} {picture_height}"
        role="img"
        aria-label={@description}
      >
        <defs><PairDrawing breed={game.order.breed}/></defs>
        <Scenery season={@season} width={@width}/>
        if game.phase == :parade { <Bunting/> }
        if game.phase == :planning { <LifeStory breed={game.order.breed}/> } else { <Crowd/> }
        if game.phase == :parade { <Flags/> }
      </svg>
    </Zoomable>
    if game.is_under_way { <Today/> }
    if game.is_paused and game.is_under_way { <p class="paused">"Paused"</p> }
  </div>
}

view Today() {
  live months_left = game.order.months() - 1 - game.warren.month

  <div class="today">
    <strong>{words.month_name(game.warren.month, game.order.months())}</strong>
    <span id="head-count">"{words.pairs(game.warren.pairs.size)} here"</span>
    <span id="months-left">
      if @months_left == 0 {
        "Last month!"
      } else {
        "{@months_left.with_noun("month", "months")} to go"
      }
    </span>
  </div>
}

// The breeding rule as a picture: one pair at each age, with any young that it has then below it.
view LifeStory(breed: Breed) {
  live ages = (breed.last_litter else breed.first_litter + 1) + 2
  live step = min(170.0, (@width - 20.0) / F64(@ages))
  live scale = min(1.9, @step / 72.0)

  <g class="life family-0">
    for age in 0..@ages {
      stage = breed.stage_at(age)
      <g transform="translate({(F64(age) - F64(@ages - 1) / 2.0) * @step} 0)">
        <text class="age" y="222">{age_label(age, is_short: @step < 100.0)}</text>
        <g transform="translate(0 {248.0 + 36.0 * @scale}) scale({@scale * growth(breed, age)})">
          <Rabbits breed={breed} age={age}/>
        </g>
        if stage == :breeding {
          <path class="arrow" d="M0 336v22m-7-7l7 7l7-7"/>
          <use href="#pair" transform="translate(0 414) scale({@scale * growth(breed, 0)})"/>
          <text class="stage" y="444">
            if age == @ages - 1 { "and so on" } else { "+1 pair" }
          </text>
        } else {
          <text class="stage" y="350">{stage.name}</text>
        }
      </g>
    }
  </g>
}

fn age_label(age: Int, is_short: Bool) -> Text {
  if is_short { return "{age} mo" }
  if age == 0 { "Newborn" } else { age.with_noun("month", "months") }
}

view Flags() {
  for i, block in parade_blocks(game.families, @width) key i {
    <g
      class="flag family-{i}"
      transform="translate({block.x} {block.top}) scale({min(1.0, (block.width + 6.0) / 54.0)})"
    >
      <path d="M-26-44h52v30L0-3L-26-14Z"/>
      <text y="-19">{game.families[i].members.size}</text>
    </g>
  }
}

// The same elements draw the meadow and the parade, so each pair is seen to go to its family.
view Crowd() {
  live places = if game.phase == :parade {
    parade_places(game.families, @width)
  } else {
    meadow_places(game.warren.pairs.size, @width)
  }

  <g class.few={game.warren.pairs.size <= 60}>
    for i, pair in game.warren.pairs key i {
      place = @places[i]
      age = game.warren.month - pair.born

      // A newborn hops out from its parents, and founders are lowered from above.
      start = if pair.parent is some(parent) { @places[parent] } else { Place { ..place, y: 60.0 } }
      <g
        class="pair family-{game.family_number(pair.family)}"
        class.dim={game.spotlit is some(founded) and founded != pair.family}
        style.--x="{place.x.round_to(1)}px"
        style.--y="{place.y.round_to(1)}px"
        style.--size={place.scale * growth(game.order.breed, age)}
        style.--from-left="{start.x.round_to(1)}px"
        style.--from-top="{start.y.round_to(1)}px"
      >
        <Rabbits breed={game.order.breed} age={age}/>
      </g>
    }
  </g>
}

view Rabbits(breed: Breed, age: Int) {
  <use href="#pair"/>
  if breed.stage_at(age) == :retired { <use class="retired" href="#hats"/> }
}

// A pair's size, as a share of a grown one's.
fn growth(breed: Breed, age: Int) -> F64 {
  if age >= breed.first_litter { 1.0 } else { 0.62 + 0.38 * F64(age) / F64(breed.first_litter) }
}
