// Rabbits by the Fair: release pairs in just the right months to fill an order exactly.
import icons { Icon }

import ./calendar { Calendar }
import ./controls { Controls }
import ./game
import ./order_card { OrderCard }
import ./picker { Picker }
import ./result_card { ResultCard }
import ./roll { Roll }
import ./scene { Scene }

type Popup = picker

var popup: Popup? = none

// A game shouldn't run on behind a dialog.
fn open(chosen: Popup) {
  game.set_paused(true)
  @popup = chosen
}

view Page() {
  live place = if game.fair is some(fair) { "{fair.number()}. {fair.title}" } else { "Open market" }

  <div class="page">
    <header>
      <h1>"Rabbits by the Fair"</h1>
      <button id="place" aria-haspopup="dialog" on.click={open(:picker)}>
        {@place}
        <Icon name={icons.chevron_down}/>
      </button>
    </header>
    <main>
      <Scene/>
      if game.verdict is some(verdict) { <ResultCard verdict={verdict}/> } else { <OrderCard/> }
      <Calendar/>
      if game.phase == :parade { <Roll/> } else { <Controls/> }
    </main>
    if @popup == :picker { <Picker on.close={@popup = none}/> }
  </div>
}
