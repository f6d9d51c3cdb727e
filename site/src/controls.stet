// The big button, or one for each of two breeds, and those beside it.
import icons { Icon }

import ./breed { Breed }
import ./clock
import ./game
import ./initial { Initial }
import ./press { PressButton }
import ./settings

pub view Controls() {
  <div class="controls" class.double={game.order.is_double()}>
    <div class="row before">
      <button aria-label="Pace: {settings.pace.title}" on.click={settings.change_pace()}>
        <Icon name={icons.gauge}/>
        <span class="label">{settings.pace.title}</span>
      </button>
      <button disabled={game.phase == :planning} on.click={game.start_over()}>
        <Icon name={icons.rotate_ccw}/>
        <span class="label">"Start over"</span>
      </button>
    </div>
    <div class="big-buttons">
      <BigButton id="big-button" side={0}/>
      if game.order.is_double() and game.is_under_way { <BigButton side={1}/> }
    </div>
    <div class="row">
      <button disabled={not game.is_under_way} on.click={game.set_paused(not game.is_paused)}>
        <Icon name={if game.is_paused { icons.play } else { icons.pause }}/>
        <span class="label">
          if game.is_paused { "Resume" } else { "Pause" }
        </span>
      </button>
      <button disabled={game.phase != :running} on.click={clock.skip_month(event.time_stamp)}>
        <Icon name={icons.skip_forward}/>
        <span class="label">"Next month"</span>
      </button>
    </div>
  </div>
}

// The first is one button throughout, and is never really disabled, so it keeps the keyboard's
// focus.
view BigButton(side: Int, ...button) {
  live breed = game.order.quotas[side].breed
  live is_planning = game.phase == :planning
  live is_named = game.order.is_double() and not @is_planning
  live label = match game.phase {
    :planning => "Start the calendar"
    :ready => "Get ready…"
    :running if game.can_release => if @is_named {
      keys_for(@breed, side)
    } else {
      "Release a pair"
    }
    _ if game.warren.pressed[game.warren.month] == @breed => "Released!"
    else => "Month taken"
  }

  <PressButton
    ...
    class="primary big"
    class.named={@is_named}
    autofocus={@is_planning}
    aria-label={if @is_named { some(@breed.title) } else { none }}
    aria-disabled={not (@is_planning or game.can_release)}
    breed={@breed}
    is_in_play={game.is_under_way}
    on.choose={game.start()}
  >
    if @is_named {
      <span class="breed"><Initial breed={@breed}/>{@breed.title}</span><small>{@label}</small>
    } else {
      {@label}
    }
  </PressButton>
}

fn keys_for(breed: Breed, side: Int) -> Text {
  if press.breed_for_space == breed { "Penciled: {side + 1} or Space" } else { "Key {side + 1}" }
}
