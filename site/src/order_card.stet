// The order, and how near the player has come to it.
import ./game

pub view OrderCard() {
  <section class="slip" aria-label="The order">
    <h2 class="wanted">"Wanted: exactly " <strong>{game.order.wanted}</strong> " pairs"</h2>
    <dl class="figures">
      <div><dt>"On the way"</dt><dd id="promised">{game.warren.promised()}</dd></div>
      <div><dt>"Presses"</dt><dd id="presses">{game.press_count}</dd></div>
      <div><dt>"Par"</dt><dd id="par">{game.order.par()}</dd></div>
    </dl>
    <p class="rule"><b>"{game.order.breed.title}. "</b>{game.order.breed.rule()}</p>
  </section>
}
