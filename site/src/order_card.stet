// The order, and how near the player has come to it.
import ./fairs { tip }
import ./game
import ./outlook { outlook }

pub view OrderCard() {
  <section class="slip" aria-label="The order">
    <h2 class="wanted">
      <span class="lead">"The fair wants exactly "</span> <strong>
        {game.order.wanted.with_commas()}
      </strong>
      " pairs"
    </h2>
    <Gauge/>
    <dl class="figures">
      <div><dt>"On the way"</dt><dd id="promised">{game.warren.promised().with_commas()}</dd></div>
      <div><dt>"Presses"</dt><dd id="presses">{game.press_count}</dd></div>
      <div><dt>"Par"</dt><dd id="par">{game.order.par()}</dd></div>
    </dl>
    <Advice/>
    <p class="rule"><b>"{game.order.breed.title}. "</b>{game.order.breed.rule()}</p>
  </section>
}

// A bar that each family fills with what it will become. Its units are pairs.
view Gauge() {
  live worths = game.order.worths
  live full = max(game.order.wanted, game.warren.promised())

  <svg class="gauge" viewBox="0 0 {@full} 1" preserveAspectRatio="none" aria-hidden="true">
    for month, is_pressed in game.warren.pressed key month {
      if not is_pressed { continue }
      earlier = List.filled_by(@worths.size, other => other < month and game.warren.pressed[other])
      <rect
        class="share family-{game.family_number(month)}"
        x={game.order.total(earlier)}
        width={@worths[month]}
        height="1"
      />
    }
    <rect class="surplus" x={game.order.wanted} width={@full - game.order.wanted} height="1"/>
  </svg>
}

view Advice() {
  live standing = outlook(game.warren)
  live message = match @standing {
    _ if game.phase == :planning => opening_words()
    :needs(count) => "You need {count.with_commas()} more."
    :exact => "That's exactly right. Hands off until the fair!"
    :too_many(count) => "That's {count.with_commas()} too many. Start over, or stay for the parade."
    :out_of_reach => "It's too late to fill this order. Start over to try again."
  }

  <p
    class="advice"
    class.urgent={game.is_under_way and @standing is :needs(_)}
    class.good={@standing == :exact}
    class.bad={@standing is :too_many(_) | :out_of_reach}
    role="status"
  >
    {@message}
  </p>
}

fn opening_words() -> Text {
  if game.fair is some(fair) {
    tip(fair)
  } else {
    "A stranger's order. It can be met, like all the rest."
  }
}
