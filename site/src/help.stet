// The dialog that explains the game.
import widgets/dialog
import widgets/shortcuts

import ./keys

pub view Help(on.close) {
  <dialog.Dialog class="help" aria-label="How to play" on.close={on.close()}>
    <h2>"How to play"</h2>
    <p>
      "In 1202, Leonardo of Pisa asked how many rabbits one pair becomes in a year. "
      "Here the fair names the number, and you have to breed it."
    </p>
    <ol>
      <li>"The calendar flips by itself. Once in each month, you may release one newborn pair."</li>
      <li>"Their young breed too, so an early press is worth far more than a late one."</li>
      <li>"At the end of the last month, everyone is counted. The order has to be exact."</li>
      <li>
        "Par is the fewest presses that can fill it. Par wins a blue ribbon, one more a red one, "
        "and any other exact order a yellow one."
      </li>
      <li>"In the parade, a crown marks each family's founders: the pair that you released."</li>
    </ol>
    <h3>"Double orders"</h3>
    <ul>
      <li>
        "A double order names two breeds, and both counts have to be exact. Each month allows one "
        "pair, of either breed but never both. Par counts all the presses together."
      </li>
      <li>
        "Each month shows both worths, each beside its breed's initial. Pick one to pencil that "
        "breed in, and pick it again to rub it out."
      </li>
      <li>
        "Release a breed with its big button, its worth on this month's leaf, or 1 or 2. The "
        "month's first press stands. Space releases the breed that's penciled in, if one is."
      </li>
    </ul>
    <h3>"Links"</h3>
    <p>
      "At the market, the page's address is a link to the order, which you can keep or send. "
      "You can write your own, such as " <code>"?order=200-pisan"</code> ", or "
      <code>"?order=89-pisan-28-lop"</code> " for two breeds that compete for the same months."
    </p>
    <h3>"Keys"</h3>
    <shortcuts.Sheet commands={keys.all}/>
    <footer><button class="primary" on.click={on.close()}>"Got it"</button></footer>
  </dialog.Dialog>
}
