// The order, and how near the player has come to it.
import ./fairs { tip }
import ./game
import ./initial { Initial }
import ./outlook { outlook, still_needed }
import ./plan { Quota }
import ./words

pub view OrderCard() {
  <section class="slip" class.double={game.order.is_double()} aria-label="The order">
    if game.order.is_double() { <TwoCounts/> } else { <OneCount quota={game.order.quotas[0]}/> }
    <Advice/>
    for quota in game.order.quotas {
      <p class="rule"><b>"{quota.breed.title}. "</b>{quota.breed.rule()}</p>
    }
  </section>
}

view OneCount(quota: Quota) {
  <h2 class="wanted">
    <span class="lead">"The fair wants exactly "</span> <strong>
      {quota.wanted.with_commas()}
    </strong>
    " {words.pair_noun(quota.wanted)}"
  </h2>
  <Gauge quota={quota}/>
  <dl class="figures">
    <div>
      <dt>"On the way"</dt><dd id="promised">{game.warren.promised(quota).with_commas()}</dd>
    </div>
    <PressesAndPar/>
  </dl>
}

view TwoCounts() {
  <div class="counts">
    <h2 class="lead">"The fair wants exactly"</h2>
    <span class="heading" aria-hidden="true">"On the way"</span>
    for quota in game.order.quotas {
      <p class="wanted">
        <Initial breed={quota.breed}/>
        <strong>{quota.wanted.with_commas()}</strong>
        <span class="sr-only">" {words.pair_noun(quota.wanted)} of "</span>
        {quota.breed.title}
      </p>
      <p class="coming">
        <span class="promised">{game.warren.promised(quota).with_commas()}</span>
        <span class="sr-only">" on the way"</span>
      </p>
      <Gauge quota={quota}/>
    }
    <dl class="figures"><PressesAndPar/></dl>
  </div>
}

view PressesAndPar() {
  <div><dt>"Presses"</dt><dd id="presses">{game.press_count}</dd></div>
  <div><dt>"Par"</dt><dd id="par">{game.order.par()}</dd></div>
}

// A bar that each family fills with what it will become. Its units are pairs.
view Gauge(quota: Quota) {
  live full = max(quota.wanted, game.warren.promised(quota))

  <svg class="gauge" viewBox="0 0 {@full} 1" preserveAspectRatio="none" aria-hidden="true">
    for month, choice in game.warren.pressed key month {
      if choice != quota.breed { continue }
      earlier = List.filled_by(quota.worths.size, other => if other < month {
        game.warren.pressed[other]
      } else {
        none
      })
      <rect
        class="share family-{game.family_number(month)}"
        x={quota.total(earlier)}
        width={quota.worths[month]}
        height="1"
      />
    }
    <rect class="surplus" x={quota.wanted} width={@full - quota.wanted} height="1"/>
  </svg>
}

view Advice() {
  live standing = outlook(game.warren)
  live message = match @standing {
    _ if game.phase == :planning => opening_words()
    :needs_more => what_is_needed()
    :exact => "That's exactly right. Hands off until the fair!"
    :too_many => "{what_is_over()}. Start over, or stay for the parade."
    :out_of_reach => "It's too late to fill this order. Start over to try again."
  }

  <p
    class="advice"
    class.urgent={game.is_under_way and @standing == :needs_more}
    class.good={@standing == :exact}
    class.bad={@standing is :too_many | :out_of_reach}
    role="status"
  >
    {@message}
  </p>
}

fn needed(quota: Quota) -> Int { still_needed(game.warren, quota) }

fn what_is_needed() -> Text {
  if game.order.quotas is [only] { return "You need {needed(only).with_commas()} more." }
  game.order.quotas
    .map(quota => match needed(quota) {
      0 => "The {quota.breed.plural} are exactly right."
      more => "The {quota.breed.plural} need {more.with_commas()} more."
    })
    .join("\n")
}

fn what_is_over() -> Text {
  if game.order.quotas is [only] { return "That's {words.distance(-needed(only))}" }
  over = game.order.quotas.filter(quota => needed(quota) < 0)
  words.distances(over.map(quota => (quota.breed, -needed(quota))))
}

fn opening_words() -> Text {
  if game.fair is some(fair) {
    tip(fair)
  } else {
    "A stranger's order. It can be met, like all the rest."
  }
}
