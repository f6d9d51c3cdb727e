# Reviews

## 2027-01-09, at df6458a

I found one small bug, in the timing of a press, and none in the counts, par, the advice or links.

### The bug: a press can count for a month that isn't showing yet

- **Input.** Open `?order=434-pisan`, whose par is 4. Press in October and November of year 1, and in
  January. In August of year 2, let the calendar turn by itself, and press Space or tap the big button
  at the very end, while the screen still shows August and "You need 2 more."
- **Right answer.** August's pair, for "exactly right". At worst the press is dropped. The ticket at
  ff2265e says that a press releases a pair "only in the month that was showing when it went down", and
  README.md says the same.
- **What it did.** It released September's pair, worth 1, and said "You need 1 more." That press can't
  be taken back, and the blue ribbon is lost.
- **How it was seen.** In headless Chromium at 390 by 844, a script sent the press just after the page's
  text changed to September, and recorded the screen. In four runs of four, the screen had August when
  the press went down, and September came 50 to 90 ms later. The gap in which this happens was about
  75 ms at full speed, 180 ms with the processor slowed 4 times, as on a phone, and 280 ms at 6 times.
  A larger meadow takes longer to draw: at 4 times, The Royal Show's last two flips took over 300 ms.

### For the owner to decide

README.md names each of these, and I tried them.

- **Most double orders that you could write by hand are refused.** Of the 257,449 that can be met on
  the market's calendars, 65% have breeds that don't compete. So `?order=50-pisan-20-lop` and
  `?order=100-pisan-20-lop` get the same notice as a misspelling, while `?order=100-pisan-50-lop` opens.
  The help says that the breeds must compete, but nothing tells you which counts do. The links ticket
  asks for "counts of my own choosing", and the one before it says that par is always more than the two
  counts' own pars together. Which should give way?
- **One saved ribbon that can't be read loses them all, with no notice.** With two blue ribbons and one
  edited to "gold", the page opened at Village Green, and the next win saved that one ribbon alone. The
  old text stays under `progress.unread`, which the page never reads. You asked for the fresh start, but
  should the player be told?
- **A press that a busy page hears late is dropped, with no sign.** A Space that went down in March and
  was delivered in April released nothing, though the player was in time.

### What I tried

All of it was on the built site in Chromium, against a separate model that tries every plan.

- All eighteen fairs at par, 25 "Two breeds" draws, and 70 games from links, which included the smallest
  and largest orders. In those games I compared the worths, par, each month's advice and head count,
  the flags, the crowns and the verdict.
- About 60 addresses: huge counts, 5,000 leading zeros, broken escapes, repeated orders, other
  parameters and fragments. Also Back and Forward in mid-game, and the length of the history.
- Two tabs that each win a fair, a worse ribbon after a better one, and storage that's blocked.
- Double clicks and taps, held keys, keys behind a dialog, changing the order in mid-game, and a plan
  with all sixteen months, on a desktop and on upright and sideways phone sizes.

I didn't try another browser, a real phone, a screen reader or the sound.

## 2027-01-09, at 16d3c08

This review looked where the one above didn't. I found one bug that can lose a game, and one small
fault of layout. The code hasn't changed, so the bug and the questions above still stand.

### Bug 1: one tap on the edge of the big button can release two pairs

- **Input.** Village Green, on a touch screen of 390 by 844. Late in April, put a finger down with its
  middle 3 pixels below "Release a pair", so that the fingertip overlaps the button. Lift it about 120 ms
  later, when the calendar has turned to May by itself.
- **Right answer.** April's pair alone: 13 on the way, 1 press, and "You need 5 more." The same tap in
  the middle of the button gives that. The ticket at ff2265e says that "one press releases at most one
  pair", and that letting go does nothing more. README.md says the same.
- **What it did.** It released April's pair as the finger went down, and May's as it came up: 21 on the
  way, 2 presses, and "That's 3 too many." The game is lost.
- **Also wrong.** At Twin Oaks, one such tap under the left button released Pisans in both March and
  April. A touch of 300 ms on the edge that went down during "Get ready…" released March's pair, where
  it should release nothing.
- **How it was seen.** In headless Chromium 156 with touch emulation, by `Input.dispatchTouchEvent` with
  a radius of 12. It happened in four runs of four, and also 2 pixels above the button, 6 and 9 below it,
  with radii from 1 to 20, and at 768 by 1024. The tap has to span a flip, which can also be made by →
  while the finger is down. I didn't see it on this month's leaf.

### Bug 2, only in the look: the breeds' names spill out of their buttons

- **Input.** Start The Jubilee in a window of 650 by 660. It's the same from about 641 to 680 wide, at
  660 or 900 high. None of the 14 tested sizes is in that range.
- **Right answer.** Each big button has its breed's whole name on it.
- **What it did.** The names run over both ends, and read "Dandy Dutcl" and "Pisan Classi". The buttons
  still work.

### For the owner to decide

- **The notice that the browser can't save covers the big button,** and stays there after "Next fair",
  at both 1280 by 800 and 390 by 844. With full storage, I turned the sound off in March. The notice came
  up, a tap on the big button released nothing, and the calendar ran on. It can be dismissed. Should it
  hang over the meadow, as a refused link's does?
- **The keys go by their characters.** On a French keyboard, 1 and 2 release nothing without Shift. On a
  Russian one, P and R do nothing. Should they go by their places too?

### What I tried

All of it was on the built site in Chromium, and the rest of it held.

- Touches as wide as a fingertip on and around the buttons, across a flip, the start and the parade.
- A held Enter, Caps Lock, the number pad, and where the focus goes after "Start over", "Next fair", a
  press on a leaf, and the picker from a parade.
- Five fairs in 30 sizes of window: before the start, with par penciled in, and in play. At 740 by 280,
  which is shorter than any tested size, up to 9 pixels of the advice are cut off.
- Dark mode, high contrast, and the names that a screen reader gets, which give no blot away.
- Leaving in mid-game and coming Back, a win on a page that Back restored after another win, and storage
  that's full and then has room again. No ribbon was lost.
- The length of a month at each pace, and the notes that are played with the sound on and off.
- 2,750 random keys, clicks, taps and turns of the screen. After each, the counts, the crowns and the
  address agreed with the calendar, and nothing panicked.

I didn't try another browser, a real phone or a real screen reader, and I didn't hear the sound.
