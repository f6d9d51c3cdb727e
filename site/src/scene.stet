// The picture, and the calendar's leaf that hangs on it.
import extra/zoomable { Zoomable }

import ./crowd { Crowd, Flags }
import ./game
import ./layout { picture_height }
import ./life_story { LifeStory }
import ./rabbit { Drawings }
import ./scenery { Bunting, Scenery, season_of }
import ./words

// A phone gets a narrower picture, so that its rabbits aren't too small.
var width = fitting_width()

fn fitting_width() -> F64 {
  if Window.size().0 < 640 { 560.0 } else { 900.0 }
}

task follow_window {
  loop {
    await Window.wait_for(["resize"])
    @width = fitting_width()
  }
}

pub view Scene() {
  live season = season_of(words.month_of_year(game.warren.month, game.order.months()))
  live breeds = game.order.quotas.map(quota => quota.breed)
  live rules = match @breeds {
    [only] => only.rule()
    else => @breeds.map(breed => "{breed.title}. {breed.rule()}").join(" ")
  }

  live description = match game.phase {
    :planning => "A pair of rabbits at each age. {@rules}"
    :parade => "A parade of {words.pairs(game.warren.pairs.size)} of rabbits"
    else => "A meadow with {words.pairs(game.warren.pairs.size)} of rabbits"
  }

  <div class="scene" class.parade={game.phase == :parade}>
    // The key takes the zoom back out for each new game. There's none during one, since a zoomed
    // meadow would take the right arrow for panning.
    <Zoomable
      label="The meadow"
      fills={true}
      most={if game.is_under_way { 1.0 } else { 8.0 }}
      key={game.phase == :planning}
    >
      <svg
        viewBox="{-@width / 2.0} 0 {@width} {picture_height}"
        role="img"
        aria-label={@description}
      >
        <Drawings breeds={@breeds}/>
        <Scenery season={@season} width={@width}/>
        if game.phase == :parade { <Bunting/> }
        if game.phase == :planning {
          for row, breed in @breeds key row {
            <LifeStory breed={breed} row={row} rows={@breeds.size} width={@width}/>
          }
        } else {
          <Crowd width={@width}/>
        }
        if game.phase == :parade { <Flags width={@width}/> }
      </svg>
    </Zoomable>
    if game.is_under_way { <Today/> }
    if game.is_paused and game.is_under_way { <p class="paused">"Paused"</p> }
  </div>
}

view Today() {
  live months_left = game.order.months() - 1 - game.warren.month

  <div class="today">
    <strong>{words.month_name(game.warren.month, game.order.months())}</strong>
    <span id="head-count">"{words.pairs(game.warren.pairs.size)} here"</span>
    <span id="months-left">
      if @months_left == 0 {
        "Last month!"
      } else {
        "{@months_left.with_noun("month", "months")} to go"
      }
    </span>
  </div>
}
