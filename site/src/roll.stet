// The roll of the families in the parade. Choosing one picks it out in the picture.
import ./game
import ./words

pub view Roll() {
  <section class="roll" aria-label="The families">
    if game.families.is_empty() { <p>"No pairs were released, so there's nobody to march."</p> }
    for i, family in game.families {
      <button
        class="plain family family-{i}"
        aria-pressed={game.spotlit == family.founded}
        on.click={game.toggle_spotlight(family.founded)}
      >
        <b>"The {words.family_name(i)}"</b>
        if game.order.is_double() { <small class="breed">{family.breed.title}</small> }
        <small>
          "{words.pairs(family.members.size)}, since {words.month_name(family.founded, game.order.months())}"
        </small>
      </button>
    }
  </section>
}
