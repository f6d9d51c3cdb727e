// The big button, and those beside it.
import icons { Icon }

import ./game
import ./press { PressButton }
import ./settings

pub view Controls() {
  <div class="controls">
    <div class="row before">
      <button aria-label="Pace: {settings.pace.title}" on.click={settings.change_pace()}>
        <Icon name={icons.gauge}/>
        <span class="label">{settings.pace.title}</span>
      </button>
      <button disabled={game.phase == :planning} on.click={game.start_over()}>
        <Icon name={icons.rotate_ccw}/>
        <span class="label">"Start over"</span>
      </button>
    </div>
    <BigButton/>
    <div class="row">
      <button disabled={not game.is_under_way} on.click={game.set_paused(not game.is_paused)}>
        <Icon name={if game.is_paused { icons.play } else { icons.pause }}/>
        <span class="label">
          if game.is_paused { "Resume" } else { "Pause" }
        </span>
      </button>
      <button disabled={game.phase != :running} on.click={game.end_month()}>
        <Icon name={icons.skip_forward}/>
        <span class="label">"Next month"</span>
      </button>
    </div>
  </div>
}

// It's one button throughout, and is never really disabled, so it keeps the keyboard's focus.
view BigButton() {
  live is_planning = game.phase == :planning
  live label = match game.phase {
    :planning => "Start the calendar"
    :ready => "Get ready…"
    :running if game.can_release => "Release a pair"
    else => "Released!"
  }

  <PressButton
    id="big-button"
    class="primary big"
    autofocus={@is_planning}
    aria-disabled={not (@is_planning or game.can_release)}
    breed={game.order.quotas[0].breed}
    is_in_play={game.is_under_way}
    on.choose={game.start()}
  >
    {@label}
  </PressButton>
}
