// The letter that marks a breed's numbers in a double order, so that nobody has to go by color.
import ./breed { Breed }
import ./game

pub view Initial(breed: Breed) {
  <span class="initial" class.first={breed == game.order.quotas[0].breed} aria-hidden="true">
    {breed.plural.first_bytes(1)}
  </span>
}

expect Set.of(Breed.all.map(breed => copy breed.plural.first_bytes(1))).size == Breed.all.size
