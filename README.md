# Rabbits by the Fair

A game about Fibonacci's rabbits. The fair orders an exact number of pairs. The calendar flips by
itself, and once in each month you may release a newborn pair, whose descendants multiply until the
fair. Fill the order in as few presses as you can, and watch everyone parade by family.

There are twelve fairs and six breeds, which mature and retire at different ages, and an open market
of random orders. At five of the fairs, always taking the largest month that fits misses par.

It's written in Stet, in HTML and SVG. Stet's pages are experimental, and this one has been tried
only in Chromium.

    stet run --watch    # serves it at http://127.0.0.1:8080
    stet test           # runs the tests
    stet prove          # proves the claims
    stet release        # writes the site to site/dist

## Playing

Each month on the calendar shows what one press becomes by the fair, unless it's under an ink blot
for you to work out. Pick months to pencil in a plan, start the calendar, and press the big button
or Space in those months. → skips to the next month, P pauses, R starts over and ? explains.

## The rules that it keeps

**Proved**

- **Populations follow the breeding rule.** A press adds one newborn pair, and a second in the same
  month adds none. At each flip, every pair of breeding age has exactly one new pair, no other pair
  has any, and nobody leaves. The head count at the fair is the sum of the pressed months' worths.
- **Every order can be met** with at most one press a month. An order that can't be met can't be
  made, and any number from 1 up to what pressing every month would bring can be ordered.
- **Par is the true minimum.** Some plan fills the order in that many presses, and none in fewer.
- **Each pair in the parade is in exactly one family.** That's its parents' family, and each family
  has one founding pair, from one press.
- A ribbon is won just when the head count equals the order, and it's blue just when that took par.
  Recording a ribbon never replaces a better one.

**Only tested**

- That the page shows those numbers, and draws each pair once, apart from the rest and with its own
  family. No proof covers a view, the clock, the keys or the browser's storage.
- That the sentence and the picture of each breed's rule match its ages, and that the tips for
  reading blots are right.
- That the twelve fairs and the market ask only for orders that can be made. One test wins them all.
- The red and yellow ribbons, and the advice that an order is out of reach.
- Counting a plan's presses, which is one line that the claims about par share with the code.

The tests play a game with the sound on, but nobody has listened to it.

## Where the brief was silent

- A classic pair spends a month maturing and has its first young at two months old, so it grows as
  1, 1, 2, 3, 5. The fair is at the end of the last month, when a press is worth 1.
- A retired pair stops breeding, but is still counted. A press can't be taken back.
- A month lasts 5, 3 or 1.5 seconds, by the pace. Neither the pace nor pausing affects a ribbon, and
  you can press while paused. A dialog pauses the game, and no time passes in a hidden tab.
- Every fair is open from the start. The browser keeps each one's best ribbon, even one won after
  "Show me par", along with the pace and the sound. It doesn't keep a game that's under way, or
  anything from the market.

## The code, in site/src

| Files | What they have |
|-|-|
| breed, plan, order, warren, parade, judging, progress | The rules and their claims |
| fairs, words, layout | The levels, the names, and where each pair stands |
| game, settings, keys, sound | The state, the clock and the input |
| scene, scenery, crowd, rabbit, life_story | The picture |
| app, calendar, controls, order_card, result_card, roll, picker, help | The rest of the page |

It uses Stet's look, icons, dialog, shortcuts and extra/zoomable. It leaves extra/data_table, since
the calendar, the fairs and the families are rows of buttons with nothing to sort or filter, and
tooltips, since the few icons that have no words beside them are familiar ones.
