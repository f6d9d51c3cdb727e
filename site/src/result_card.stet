// What the judges said.
import ./choosing
import ./game
import ./judging { Verdict }
import ./pencil
import ./words

pub view ResultCard(verdict: Verdict) {
  live quotas = game.order.quotas
  live title = match verdict {
    :won(ribbon) => "{ribbon.title}!"
    :missed([first, second]) =>
      words.distances([(@quotas[0].breed, first), (@quotas[1].breed, second)])
    :missed(surpluses) if surpluses[0] < 0 => "{words.pairs(-surpluses[0])} short"
    :missed(surpluses) => "{words.pairs(surpluses[0])} too many"
  }

  live wanted = @quotas.map(quota => quota.wanted.with_commas()).join(" and ")

  <section class="slip result" aria-label="The result">
    <Rosette verdict={verdict}/>
    // The focus comes here and not to a button, so a late press can't dismiss the parade.
    <h2 class.sentence={verdict is :missed([_, _])} tabindex="-1" autofocus>{@title}</h2>
    <p id="summary">
      "You brought {brought()} for an order of {@wanted}, "
      "with {words.presses(game.press_count)}. Par is {game.order.par()}."
    </p>
    <div class="actions">
      <button class.primary={verdict is not :won(_)} on.click={game.start_over()}>
        "Try again"
      </button>
      if verdict != :won(:blue) {
        <button on.click={pencil.show_par()}>"Show me par"</button>
      }
      if verdict is :won(_) { <Onward/> }
    </div>
  </section>
}

fn brought() -> Text {
  if not game.order.is_double() { return words.pairs(game.warren.pairs.size) }
  game.order.quotas
    .map(quota => "{words.pairs(game.warren.head_count(quota.breed))} of {quota.breed.plural}")
    .join(" and ")
}

// After the last fair, the open market always has another order.
view Onward() {
  if game.fair?.next() is some(next) {
    <button class="primary" on.click={choosing.go_to(next)}>"Next fair"</button>
  } else {
    <button class="primary" on.click={choosing.take_surprise_order()}>"Surprise order"</button>
  }
}

// A miss gets an empty rosette.
view Rosette(verdict: Verdict) {
  live color = if verdict is :won(ribbon) { ribbon.name } else { "missed" }

  <svg class="rosette" viewBox="-50 -46 100 126" aria-hidden="true">
    <g class="ribbon-{@color}">
      <path class="tails" d="M-20 20L-36 70l17-6l11 14L4 26ZM20 20L36 70l-17-6l-11 14L-4 26Z"/>
      for i in 0..14 {
        <circle cy="-33" r="10" transform="rotate({F64(i) * 360.0 / 14.0})"/>
      }
      <circle r="34"/>
      <circle class="middle" r="26"/>
      <text y="9" class.long={game.warren.pairs.size >= 1000}>
        {game.warren.pairs.size.with_commas()}
      </text>
    </g>
  </svg>
}
