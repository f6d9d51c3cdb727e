// Rabbits by the Fair: release pairs in just the right months to fill an order exactly.
import ./calendar { Calendar }
import ./controls { Controls }
import ./game
import ./order_card { OrderCard }
import ./result_card { ResultCard }
import ./roll { Roll }
import ./scene { Scene }

view Page() {
  <div class="page">
    <header>
      <h1>"Rabbits by the Fair"</h1>
    </header>
    <main>
      <Scene/>
      if game.verdict is some(verdict) { <ResultCard verdict={verdict}/> } else { <OrderCard/> }
      <Calendar/>
      if game.phase == :parade { <Roll/> } else { <Controls/> }
    </main>
  </div>
}
