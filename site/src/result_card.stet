// What the judges said.
import ./game
import ./judging { Verdict }
import ./words

pub view ResultCard(verdict: Verdict) {
  live title = match verdict {
    :won(ribbon) => "{ribbon.title}!"
    :short(count) => "{words.pairs(count)} short"
    :over(count) => "{words.pairs(count)} too many"
  }

  <section class="slip result" aria-label="The result">
    // The focus comes here and not to a button, so a late press can't dismiss the parade.
    <h2 tabindex="-1" autofocus>{@title}</h2>
    <p id="summary">
      "You brought {words.pairs(game.warren.pairs.size)} for an order of {game.order.wanted}, "
      "with {words.presses(game.press_count)}. Par is {game.order.par()}."
    </p>
    <div class="actions">
      <button class="primary" on.click={game.start_over()}>"Try again"</button>
    </div>
  </section>
}
