// Rabbits by the Fair: release pairs in just the right months to fill an order exactly.
import icons { Icon }
import widgets/shortcuts
import widgets/toasts

import ./address
import ./calendar { Calendar }
import ./clock
import ./controls { Controls }
import ./game
import ./help { Help }
import ./keys
import ./notice
import ./order_card { OrderCard }
import ./picker { Picker }
import ./press
import ./result_card { ResultCard }
import ./roll { Roll }
import ./scene { Scene }
import ./settings

type Popup = picker | help

var popup: Popup? = none
var listener = shortcuts.Listener()

// A game shouldn't run on behind a dialog.
fn open(chosen: Popup) {
  game.set_paused(true)
  @popup = chosen
}

fn obey(event: KeyEvent) {
  command = @listener.press(event, keys.active) else return press.hear_stray_key(event)
  match command {
    :release(aim) => press.hear_key(event, aim)
    :next_month => clock.skip_month(event.time_stamp)

    // The rest act just once when their key is held down.
    _ if event.repeat => {}
    :pause => game.set_paused(not game.is_paused)
    :start_over => game.start_over()
    :help => open(:help)
  }
}

view Page() {
  live place = if game.fair is some(fair) { "{fair.number()}. {fair.title}" } else { "Open market" }

  <div class="page" on.keydown={obey(event)} on.pointerdown={press.hear_stray_pointer(event)}>
    <header>
      <h1>"Rabbits by the Fair"</h1>
      <button id="place" aria-haspopup="dialog" on.click={open(:picker)}>
        {@place}
        <Icon name={icons.chevron_down}/>
      </button>
      <button
        class="icon"
        aria-label="Sound"
        aria-pressed={settings.has_sound}
        on.click={settings.toggle_sound()}
      >
        <Icon name={if settings.has_sound { icons.volume_2 } else { icons.volume_x }}/>
      </button>
      <button class="icon" aria-label="How to play" on.click={open(:help)}>
        <Icon name={icons.circle_question_mark}/>
      </button>
    </header>
    <main class.parade-beginning={clock.is_parade_beginning}>
      <Scene/>
      if game.verdict is some(verdict) { <ResultCard verdict={verdict}/> } else { <OrderCard/> }
      <Calendar/>
      if game.phase == :parade { <Roll/> } else { <Controls/> }
    </main>
    if @popup == :picker { <Picker on.close={@popup = none}/> }
    if @popup == :help { <Help on.close={@popup = none}/> }
    <toasts.ToastList class.behind-dialog={@popup is not none}/>
  </div>
}
