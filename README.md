# Rabbits by the Fair

A game about Fibonacci's rabbits. The fair orders an exact number of pairs. The calendar flips by
itself, and once in each month you may release a newborn pair, whose descendants multiply until the
fair. Fill the order in as few presses as you can, and watch everyone parade by family.

There are eighteen fairs and six breeds, which mature and retire at different ages, and an open market
of random orders. The first twelve fairs order one breed, and at five of them, always taking the
largest month that fits misses par. The last six are double orders, where two breeds compete for the
months.

It's written in Stet, in HTML and SVG. Stet's pages are experimental, and this one has been tried
only in Chromium.

    stet run --watch    # serves it at http://127.0.0.1:8080
    stet test --scripts # runs the tests
    stet prove          # proves the claims
    stet release        # writes the site to site/dist

## Playing

Each month on the calendar shows what one press becomes by the fair, unless it's under an ink blot
for you to work out. Pick months to pencil in a plan, start the calendar, and press the big button
or Space in those months. → skips to the next month, P pauses, R starts over and ? explains.

A pencil sum ends with its distance from the order: "3 short", "3 too many" or "exactly right". A sum
with a blot in it gives no distance.

### Double orders

- A double order names two breeds, with an exact count for each. They share the calendar and the
  meadow. Each month allows one newborn pair, of either breed, and a family keeps its founders' breed.
- Par counts the presses of both breeds, and is always more than the two counts' own pars together.
- Each month shows both worths, each beside its breed's initial. Picking one pencils that breed in,
  in place of the other, and picking it again rubs it out. Each breed has its own pencil sum.
- There's a big button for each breed. Keys 1 and 2 work them, and so do the two worths on this
  month's leaf. Space releases the breed that's penciled for this month, and nothing if neither is.
  The month's first press stands.
- The advice names each breed that's over its count. Otherwise it says that it's too late, as soon as
  no choice of the months that are left fills both counts. Otherwise it says what each still needs.
- Both counts must be exact, and a miss says how far off each was. The roll names each family's breed.
- "Two breeds" at the market is a random double order, with at least 10 pairs of each breed and a par
  of at most 8. It lasts 9 months with Quicksilver, and otherwise 11. After a double order, "Surprise
  order" gives another.

### Links

- At the market, the address ends in the order: `?order=200-pisan`, or `?order=89-pisan-28-lop` for two
  breeds, first breed first. It follows each new order and has none at a fair, and neither change adds a
  step to the browser's history.
- Opening or reloading such an address gives that order at the open market, with nothing penciled, on
  the market's calendar for those breeds. The order, the calendar and par are the same whatever the
  browser has saved, and neither opening nor winning it changes a ribbon.
- You can write one by hand. The breeds are pisan, quicksilver, lop, dandy, harlequin and angora, in
  lowercase. A count is plain digits, from 1 up, and par may be over 8.
- A link is held to the rules of every order: it can be met, and two breeds have to compete. So
  `?order=610-pisan` is refused, since 13 months bring at most 609. So is `?order=89-pisan-19-lop`,
  where each breed takes the month that it would take alone.
- If the order can't be used, the page opens as on an ordinary visit, drops the order from the address,
  and says why. That notice hangs over the meadow for ten seconds, from when the tab is first seen.
  - Counts that are rightly written but can't be met, however large, get "No plan can fill that link's
    order."
  - Counts that can be met, for breeds that don't compete, get "That link's breeds don't compete. Try
    other counts."
  - Anything else gets "That link isn't an order that the market can take." That includes a count of 0,
    and one breed named twice.
- Anything else in the address is ignored, and is left there. Of several orders only the first is read,
  and the rest are dropped. So are a count's leading zeros.

## The rules that it keeps

**Proved**

- **Populations follow the breeding rule.** A press adds one newborn pair, and a second in the same
  month adds none, whichever breed it's for. Every pair is of its founders' breed. At each flip, every
  pair of that breed's breeding age has exactly one new pair, no other pair has any, and nobody leaves.
  At the fair, each family is as large as the worth of the press that founded it, and each breed's
  head count is its families added together.
- **Every order can be met** with at most one press a month. An order that can't be met can't be
  made. For one breed, any number from 1 up to what pressing every month would bring can be ordered,
  and the market picks only such numbers.
- **Par is the true minimum.** Some plan fills the order in that many presses, and none in fewer.
- **A double order's two breeds compete.** They're different breeds, and par is more than the two
  counts' own pars together. That's checked as each order is made, at a fair, at the market or from a link.
- **"Two breeds" keeps to the market's terms:** at least 10 pairs of each, a par of at most 8, and 9
  months with Quicksilver or else 11. The market checks each draw's par, and draws again until it has
  an order that will do. That it always finds one is only tested.
- **A link gives everyone the same order, calendar and par,** whatever ribbons they've saved. It opens
  the market with just the counts and breeds that it names, first breed first. The link that's written
  for a market order names that order.
- **A link is refused only if** it isn't written as "Links" says, its counts can't be met in the market's
  months, or its two breeds don't compete. A refused link gives an ordinary visit.
- **The reason for a refusal is true,** and every refused link has one. There's one exception to the proof:
  a rightly written count of 2⁶³ or more is taken to be unfillable with no search, which is only tested.
  So are the words that go with each reason.
- **Each pair in the parade is in exactly one family.** That's its parents' family, and each family
  has one founding pair, from one press. That pair is the first of its members, and was born in the
  month of the press.
- **The advice is right.** The number that a breed needs, or has too many of, is the true difference,
  and it's "too many" just when a breed is over. After "N more" or "exactly right", the game can still
  be won. After "too many" or "too late", it can't.
- **A ribbon** is won just when each breed's head count equals its order, and a miss gives how far off
  each one is. It's blue for par, red for one press more, and otherwise yellow. A fair keeps the better
  of its old and new ribbons, and a win there changes no other fair's.
- **An ordinary visit opens at a fair that you haven't won.** Once you've won them all, it opens at one
  that has no blue ribbon, if there is one.

**Where the proofs stop**

The proofs cover what the rules work out, from the ages in the table of breeds. The page around those
rules is only tested: what it shows and says, the clock, which month a press lands in, reading and
writing the address, and saving ribbons. So ribbons can still be lost, since one saved ribbon that can't
be read starts the season afresh. The proofs don't rule out a panic or a hang.

**Checked at run time**

Each of these panics if it's broken, so that no wrong number is shown.

- A count never overflows.
- The calendar isn't flipped past its last month, and a game isn't judged before it.
- Only a breed that was ordered is released.
- Two counts that can be met together can each be met alone.
- Each of the eighteen fairs asks for an order that can be made. Two tests also win them all.

**Only tested**

- That the page shows the right numbers and advice, and that the sentence and the picture of each
  breed's rule are true. A model reads the ages from that sentence, follows each pair, and is compared
  with the page in 112 random games: at every fair, with each breed and with two at the market, and
  from links. In a double order, it also checks which breed each pair is drawn as.
- That the market's orders vary, and the pencil sums and their distances.
- That the tips are right. The tests read their words, work out every blot as they say, and check
  what they say about par against every plan.
- That each pair is drawn once, apart from the rest and under its own family's flag. That's measured
  in Chromium with the rabbits at rest, in the last meadow and the parade of nine games that cover
  every breed, on a desktop or a phone. Rabbits can cross while they move.
- That the crown goes to the pair that was released, and to no other, in each one-breed random game.
  The measured games check that it leads its family, and is at least 10 pixels wide in the largest.
- That the order, par, the months and the buttons are in sight together, in 14 sizes of window. In
  the five upright ones, so is the whole of each tip and each kind of advice, and the meadow shrinks to
  make room. You may have to scroll to the breed's rule, and on a sideways phone to the advice.
  A double order has both counts, what's on the way and the whole advice in sight in all 14, and both
  rules in the eight largest.
- That each big button holds its breed's initial and whole name, for all six breeds, at every 50th width
  from 320 to 1,020 and on both sides of each change of layout. That's in the fonts of the test's machine.
- That the page records a win at the fair where it was won, and that ribbons last through a reload.
- That opening or winning a linked order changes no saved ribbon, even if a fair has the same order.
- That the address follows the order and adds nothing to the history, and the length of each breed's
  market calendar.
- That no notice covers a month or a button in 17 sizes of window: before the start, in play, with
  the page scrolled, with a dialog open and in the parade.
- That a press releases at most one pair, in the month when it went down. Twelve random runs in
  Chromium hold and mix the mouse, a finger, Space, Enter and a simulated screen reader's click.
  With two breeds, there are set cases for each way to press, and for two fingers at once. About a
  hundred random touches land on and around the edges of the buttons and leaves, and lift a month later.
- That a press at a turn is dropped, and whether it gets a notice, for each way to press at the first, a
  middle and the last turn. test/presses.mjs sends the built site presses and skips that are heard late.
- The clock, the keys and the rest of "Where the brief was silent".

The tests play a game with the sound on, but nobody has listened to it. No test sees the screen itself,
so when a month reaches it has only been measured by hand.

## Where the brief was silent

- A classic pair spends a month maturing and has its first young at two months old, so it grows as
  1, 1, 2, 3, 5. The fair is at the end of the last month, when a press is worth 1.
- In a calendar of more than twelve months, year 1 runs to the first December, and year 2 begins in
  January. The calendar has a heading for each, and the roll, the leaf on the meadow and each month's
  spoken name give the year, as in "July, year 1".
- A count over 999 has a comma, wherever it's shown.
- In the parade, each family's founders march at its head, under a crown. They're the pair that you
  released, and no other pair has one.
- A retired pair stops breeding, but is still counted. A press can't be taken back.
- A month lasts 5, 3 or 1.5 seconds, by the pace. Neither the pace nor pausing affects a ribbon, and
  you can press while paused. A dialog pauses the game, and no time passes in a hidden tab.
- A press counts when it goes down, whether it's Space, or the main mouse button or a finger on the big
  button or this month's leaf. It releases at most one pair, and only in that month, so one that goes
  down before the first month releases nothing. Holding it, sliding it and letting it go do nothing
  more, and the finger doesn't scroll the page. Enter and a screen reader's click release a pair too.
- When the calendar turns by itself, a press that goes down before the new month has been drawn releases
  nothing, and leaves that month free. So does one that a busy page hears of only after its month has
  ended. After → or "Next month", the next press counts for the new month at once.
- A press that's dropped at a turn gets the notice "The month was turning, so nothing was released." for
  three seconds. That includes one at the end of the last month, before the parade has been drawn.
  Presses before the first month has been drawn, and once the parade has, get no notice.
- **How exactly the page can tell.** It can't see the screen, so it takes a month as drawn once three more
  frames have begun. Against Chromium's own record of when each turn was shown, that was from 20 ms early
  to 40 ms late at full speed. With the processor slowed 4 or 6 times it was never early, and was up to
  360 ms late over a large meadow. When it's early, a press in that moment counts for the new month, and
  when it's late, one is dropped. Any delay in the display itself isn't allowed for.
- Wherever a touch lands, it releases a pair as it goes down, or not at all. The browser decides whether
  one that's just outside a button is on it.
- During a game, Space releases a pair whichever button has the focus. Enter works that button.
  With one breed, 1 and 2 do nothing.
- Keys go by their characters, and not by their places. So on a French keyboard 1 and 2 need Shift, and
  on a Russian one P and R do nothing.
- A double order's two rule pictures have the same color, since in the meadow a color means a family.
- In a double order, the breed that's named first has the upper worth, the left button and key 1. Once
  anything is penciled in, a breed with no marks has a sum of 0.
- "Surprise order" follows a win at the last fair or at the market. Other wins offer "Next fair".
- Starting the calendar and penciling take an ordinary click. The parade ignores clicks and taps for
  its first second, since they were meant for the last month.
- Space starts the calendar when the page opens, and after a fair or a market order is chosen.
- During a game the meadow doesn't zoom, and → always ends the month, even one that hasn't been drawn
  yet. The parade zooms.
- Pencil marks last until the order changes, "Show me par" replaces them, or the page is reloaded.
- Every fair is open from the start. The browser keeps each one's best ribbon, even one won after
  "Show me par" or while paused, along with the pace and the sound. A reload loses the plan and the
  game. If the browser can't save, a notice says so, until it's dismissed or the save works. If any
  saved ribbon can't be read, the season starts afresh, with no notice.
- The game's notices hang over the foot of the meadow, and scroll with it. Only the newest shows, and none
  does while a dialog is open. An older one comes back if it still has time left.

## The code, in site/src

| Files | What they have |
|-|-|
| breed, plan, order, warren, parade, outlook, judging, progress, link | The rules and their claims |
| fairs, words, layout | The levels, the names, and where each pair stands |
| game, address, settings, keys, press, notice, sound | The state, the clock, the address, the input and the notices |
| scene, scenery, crowd, rabbit, life_story | The picture |
| app, calendar, controls, order_card, initial, result_card, roll, picker, help | The rest of the page |
| address, model, double, double_model, tips, clock, touch, turn, windows and years (.tests) | Tests that span the page, which share playing.tests and reading.tests |

It uses Stet's look, icons, dialog, shortcuts, toasts and extra/zoomable. It leaves extra/data_table, since
the calendar, the fairs and the families are rows of buttons with nothing to sort or filter, and
tooltips, since the few icons that have no words beside them are familiar ones.
