// The dialog in which to choose a fair, or an order from the open market.
import icons { Icon }
import widgets/dialog

import ./breed { Breed }
import ./choosing
import ./fairs { Fair }
import ./game
import ./ribbons

pub view Picker(on.close) {
  live blues = Fair.all.count(fair => ribbons.progress.ribbon(fair) == :blue)

  // The dialog would give the focus back to its own button, where Space would open it again.
  fn leave_for_the_game() {
    on.close()
    Window.focus("big-button")
  }

  <dialog.Dialog class="picker" aria-label="Choose a fair" on.close={on.close()}>
    <header>
      <h2>"Choose a fair"</h2>
      <p id="blues">"{@blues} of {Fair.all.size} blue ribbons"</p>
      <button class="ghost icon" aria-label="Close" on.click={on.close()}>
        <Icon name={icons.x}/>
      </button>
    </header>
    <div class="fairs">
      for fair in Fair.all {
        <FairButton
          fair={fair}
          on.choose={
            choosing.go_to(fair)
            leave_for_the_game()
          }
        />
      }
    </div>
    <h3>"Or take a surprise order at the open market"</h3>
    <div class="row">
      for breed in Breed.all {
        <button
          on.click={
            choosing.go_to_market(breed)
            leave_for_the_game()
          }
        >
          {breed.title}
        </button>
      }
      <button
        on.click={
          choosing.go_to_double_market()
          leave_for_the_game()
        }
      >
        "Two breeds"
      </button>
    </div>
  </dialog.Dialog>
}

view FairButton(fair: Fair, on.choose) {
  <button
    class="plain fair"
    aria-current={game.fair == fair}
    autofocus={game.fair == fair}
    on.click={on.choose()}
  >
    if ribbons.progress.ribbon(fair) is some(ribbon) {
      <span class="medal ribbon-{ribbon.name}" role="img" aria-label={ribbon.title}>
        <Icon name={icons.award}/>
      </span>
    } else {
      <span class="medal">{fair.number()}</span>
    }
    <span>
      <b>{fair.title}</b>
      for count in fair.counts key count.breed {
        <small>"{count.wanted.with_commas()} pairs · {count.breed.title}"</small>
      }
    </span>
  </button>
}
