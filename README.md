# Rabbits by the Fair

This is a puzzle game about Fibonacci's rabbits. A fair orders an exact number of pairs. The calendar
flips by itself, and once in each month you may press to release a newborn pair, whose descendants
multiply until the fair. So an early press is worth hundreds, and a late one only a few. Your job is to
fill the order in as few presses as you can, and then everyone parades by family.

## Running it

The game is a web page of HTML and SVG, written in Stet. It needs node, and its tests need Chromium.

    stet run --watch     # serves it at http://127.0.0.1:8080
    stet prove           # proves the claims
    stet test --scripts  # runs the tests, in about ten minutes
    stet release         # writes the site to site/dist

### A first game

1. Open the page. A first visit begins at Village Green, which wants 18 pairs. Par is 2 presses.
2. Each month shows what one press will become by the fair. Click April's 13 and June's 5 to pencil them
   in. The sum reads "13 + 5 = 18, exactly right".
3. Click "Start the calendar", and let March go by. Each month lasts three seconds.
4. In April, press Space or click "Release a pair". The card says "You need 5 more."
5. Let May go by, and press again in June. The card says "That's exactly right. Hands off until the fair!"
6. After October, 18 pairs parade in two families, and the card says "Blue ribbon!"

## What is proved, and what is only tested

These are proved for every input, given the ages in the table of breeds.

- **Populations follow the breeding rule,** and each family grows to the worth of its press.
- **Every order can be met, and par is the true minimum.** Counts are refused only if they break the rules
  under "Orders". That two breeds compete is checked as each order is made.
- **"Two breeds" keeps to the market's terms,** since it draws again until it does.
- **A link opens just the order that it names,** whatever has been saved, and a market order's link names
  that order. A link is refused only as "Links" says, and the reason is true.
- **Each pair in the parade is in exactly one family,** which is its parents' and has one founding pair.
- **The advice is right.** Its numbers are true, and it says "too many" or "too late" just when the game
  can't be won.
- **A game gets the right ribbon,** or the true distance of its miss. A fair keeps its better ribbon, a win
  changes no other fair's, and an ordinary visit opens where "What the browser keeps" says.

The proofs don't rule out a hang or a panic. The page panics, and so shows no wrong number, if a count
overflows, a fair's order can't be made, or the rules are misused, as by a flip past the last month.

Everything else is only tested. That includes what the page shows and says, the clock, the pencil, which
month a press lands in, the address and saving.

- The page is compared with a slow model in 112 random games. The model reads each breed's ages from the
  rule on display.
- The tips are read word for word, and checked against every blot and every plan.
- Presses of every kind are held and mixed at random, aimed at the buttons' edges, and made at a turn.
- Chromium measures that the pairs stand apart under their own flags in nine games, that the page fits
  14 sizes of window, that no notice covers a month or a button in 17, and that the breeds' names fit
  their buttons from 320 pixels wide.
- Tests alone check that "Two breeds" always finds an order, the length of each single breed's market
  calendar, and that a linked count of 2⁶³ or more can't be met.

## The rules

### Breeding

- There are six breeds, which mature and retire at different ages. At each flip, every pair of breeding
  age has one new pair, of its own breed and family.
- A classic pair spends a month maturing and has its first young at two months old, so it grows as
  1, 1, 2, 3, 5. A retired pair stops breeding, but nobody leaves, so it's still counted.
- The fair is at the end of the last month, when a press is worth 1.

### Orders

- An order can always be met with at most one press a month, and par is the fewest presses that fill it.
  For one breed, it can be any number from 1 up to what pressing in every month would bring.
- A double order has an exact count for each of two different breeds, which share the calendar and the
  meadow. Par counts the presses of both. The breeds must compete, which means that par is more than the
  two counts' own pars together.
- There are eighteen fairs, all open from the start. The first twelve order one breed, and at five of
  those, always taking the largest month that fits misses par. The last six are double orders.
- The open market has random orders for each breed. Its "Two breeds" is a random double order, with at
  least 10 pairs of each and a par of at most 8. A double order at the market lasts 9 months with
  Quicksilver, and otherwise 11.

### The calendar and its clock

- Each month shows its worth, unless that's under an ink blot for you to work out. In a double order it
  shows both worths, each beside its breed's initial.
- In a calendar of more than twelve months, year 1 runs to the first December, and year 2 begins in
  January. The calendar has a heading for each. The roll, the leaf on the meadow and each month's spoken
  name give the year, as in "July, year 1".
- Starting the calendar takes an ordinary click. Space starts it too when the page opens, and after a fair
  or a market order is chosen.
- A month lasts 5, 3 or 1.5 seconds, by the pace. A dialog pauses the game, and no time passes in a
  hidden tab.
- → and "Next month" always end the month, even one that has only just turned and hasn't been drawn.

### The pencil

- Before the start, an ordinary click on a worth pencils it in, in place of the other breed's if there
  are two. Another click rubs it out.
- Each breed's pencil sum ends with its distance from the order: "3 short", "3 too many" or "exactly
  right". A sum with a blot in it gives no distance. Once anything is penciled in, a breed with no marks
  has a sum of 0.
- Marks last until the order changes, "Show me par" replaces them, or the page is reloaded.

### Pressing

- A press releases one newborn pair, even while the game is paused, and can't be taken back. Each month
  allows one pair, of either breed, so its first press stands.
- You can press the big button or this month's leaf, with the main mouse button, a finger, Enter or a
  screen reader's click. During a game, Space is a press whichever button has the focus, while Enter works
  that button.
- In a double order, each breed has its own big button, worth and key. The breed that's named first has
  the left button, the upper worth and key 1, and the other has key 2. Space releases the breed that's
  penciled in for this month, and nothing if neither is. With one breed, 1 and 2 do nothing.
- A press counts as it goes down, or not at all. Holding it, sliding it and letting it go do nothing more,
  and the finger doesn't scroll the page. The browser decides whether a touch that's just outside a button
  is on it.
- A press counts only for the month that was showing when it went down. So when the calendar turns by
  itself, a press before the new month has been drawn is dropped, and leaves that month free. So is one
  that a busy page hears of only after its month has ended. After → or "Next month", the next press counts
  for the new month at once.
- A dropped press gets the notice "The month was turning, so nothing was released." for three seconds,
  even at the end of the last month. A press before the first month has been drawn, or once the parade
  has, releases nothing and gets no notice.

### The advice

The advice names each breed that's over its count. Otherwise it says that it's too late, as soon as no
choice of the months that are left fills the order. Otherwise it says what each breed still needs.

### The parade and the ribbons

- Each family's founders, the pair that you released, march at its head under a crown. No other pair has
  one. In a double order, the roll names each family's breed.
- The parade ignores clicks and taps for its first second, since they were meant for the last month.
- You win if every count is exact, and a miss says how far off each one was. The ribbon is blue for par,
  red for one press more, and otherwise yellow. The pace, pausing and "Show me par" make no difference.
- A win at the last fair or at the market offers "Surprise order", which is another double order if that
  one was. Any other win offers "Next fair".

### What the browser keeps

- The browser keeps each fair's best ribbon, the pace and the sound. A reload loses the game.
- An ordinary visit opens at a fair that you haven't won. Once you've won them all, it opens at one that
  has no blue ribbon, if there is one.
- If the browser can't save, a notice says so, until it's dismissed or a save works.

### Links

- At the market, the address ends in the order: `?order=200-pisan`, or `?order=89-pisan-28-lop` for two
  breeds, first breed first. It follows each new order and has none at a fair. Neither change adds a step
  to the browser's history.
- Opening or reloading such an address gives that order at the market, on the market's calendar for those
  breeds, with nothing penciled in. It's the same for everyone. Neither opening nor winning it changes a
  ribbon, even if a fair has the same order.
- You can write a link by hand. The breeds are pisan, quicksilver, lop, dandy, harlequin and angora, in
  lowercase. A count is plain digits, from 1 up, and par may be over 8.
- A link that isn't an order gives an ordinary visit, and is dropped from the address. A notice says why
  for ten seconds, from when the tab is first seen.
  - Counts that are rightly written but can't be met, however large, get "No plan can fill that link's
    order." That includes `?order=610-pisan`, since 13 months bring at most 609.
  - Counts that can be met, for breeds that don't compete, get "That link's breeds don't compete. Try
    other counts." That includes `?order=89-pisan-19-lop`, where each breed takes the month that it would
    take alone.
  - Anything else, such as a count of 0 or one breed named twice, gets "That link isn't an order that the
    market can take."
- The rest of the address is ignored, and is left there. Of several orders only the first is read, and the
  others are dropped. So are a count's leading zeros.

### The page

- P pauses, R starts over and ? opens the help.
- A count over 999 has a comma, wherever it's shown.
- In the meadow a color means a family, so a double order's two rule pictures have the same color.
- The meadow doesn't zoom during a game, but the parade does.
- Notices hang over the foot of the meadow, and scroll with it. Only the newest shows, and none does while
  a dialog is open. An older one comes back if it still has time left.
- The order, par, the months and the buttons are in sight together. In an upright window the tip or the
  advice is too, and the meadow shrinks to make room. A double order always shows both counts, what's on
  the way and the whole advice, and a large window shows both its rules.

## Known limits

- Stet's pages are experimental, and this one has been tried only in Chromium, with the test machine's
  fonts. Nobody has tried a real phone or screen reader, or listened to the sound.
- If one saved ribbon can't be read, the season starts afresh, with no notice.
- The page can't see the screen, so it takes a month as drawn once three more frames have begun. Measured
  by hand against Chromium's own record, that was from 20 ms early to 40 ms late. With the processor slowed
  4 or 6 times it was never early, and was up to 360 ms late over a large meadow. When it's early, a press
  in that moment counts for the new month, and when it's late, one is dropped. Any delay in the display
  itself isn't allowed for.
- Keys go by their characters, and not by their places. So on a French keyboard 1 and 2 need Shift, and on
  a Russian one P and R do nothing.
- You may have to scroll to a breed's rule, and on a sideways phone to a single breed's advice.
- Rabbits can cross each other while they move.

## The code

These are in site/src, unless a folder is given. A .stet file's styles and tests are beside it, under the
same name.

| Files | What they have |
|-|-|
| breed, plan, order, warren, outlook, judging, parade, progress | The rules, with their claims |
| fairs, market, link | Where orders come from, with their claims |
| game, pencil, choosing | The game that's being played, the player's plan, and choosing the next order |
| clock, shown, press, keys | The clock, when a month was first showing, whether a press counts, and the keys |
| visit, address, ribbons, settings | Where a visit begins, the address, and what the browser keeps |
| scene, scenery, crowd, layout, rabbit, life_story | The picture, and where each pair stands in it |
| app, calendar, controls, order_card, initial, result_card, roll, picker, help | The rest of the page |
| words, notice, sound | The names and phrases, the notices and the chimes |
| site/style.css, site/layouts.css | The page's own styles, and each layout's name, size and reason |
| double, random_games, tips, touch, turn, windows, years (.tests) | Tests that span the page |
| playing, reading, model, totals (.tests) | The tests' shared steps, reader of sentences, slow model and search for par |
| test/presses.mjs | Presses that only the built site can be sent |

The page uses Stet's look, icons, dialog, shortcuts, toasts and extra/zoomable, and Tailwind just to name
its layouts. It leaves extra/data_table, since the calendar, the fairs and the families are rows of buttons
with nothing to sort or filter. It leaves tooltips, since its few icons with no words are familiar ones.
