# Reviews

## 2027-01-09, at df6458a

I found one small bug, in the timing of a press, and none in the counts, par, the advice or links.

### The bug: a press can count for a month that isn't showing yet

- **Input.** Open `?order=434-pisan`, whose par is 4. Press in October and November of year 1, and in
  January. In August of year 2, let the calendar turn by itself, and press Space or tap the big button
  at the very end, while the screen still shows August and "You need 2 more."
- **Right answer.** August's pair, for "exactly right". At worst the press is dropped. The ticket at
  ff2265e says that a press releases a pair "only in the month that was showing when it went down", and
  README.md says the same.
- **What it did.** It released September's pair, worth 1, and said "You need 1 more." That press can't
  be taken back, and the blue ribbon is lost.
- **How it was seen.** In headless Chromium at 390 by 844, a script sent the press just after the page's
  text changed to September, and recorded the screen. In four runs of four, the screen had August when
  the press went down, and September came 50 to 90 ms later. The gap in which this happens was about
  75 ms at full speed, 180 ms with the processor slowed 4 times, as on a phone, and 280 ms at 6 times.
  A larger meadow takes longer to draw: at 4 times, The Royal Show's last two flips took over 300 ms.

### For the owner to decide

README.md names each of these, and I tried them.

- **Most double orders that you could write by hand are refused.** Of the 257,449 that can be met on
  the market's calendars, 65% have breeds that don't compete. So `?order=50-pisan-20-lop` and
  `?order=100-pisan-20-lop` get the same notice as a misspelling, while `?order=100-pisan-50-lop` opens.
  The help says that the breeds must compete, but nothing tells you which counts do. The links ticket
  asks for "counts of my own choosing", and the one before it says that par is always more than the two
  counts' own pars together. Which should give way?
- **One saved ribbon that can't be read loses them all, with no notice.** With two blue ribbons and one
  edited to "gold", the page opened at Village Green, and the next win saved that one ribbon alone. The
  old text stays under `progress.unread`, which the page never reads. You asked for the fresh start, but
  should the player be told?
- **A press that a busy page hears late is dropped, with no sign.** A Space that went down in March and
  was delivered in April released nothing, though the player was in time.

### What I tried

All of it was on the built site in Chromium, against a separate model that tries every plan.

- All eighteen fairs at par, 25 "Two breeds" draws, and 70 games from links, which included the smallest
  and largest orders. In those games I compared the worths, par, each month's advice and head count,
  the flags, the crowns and the verdict.
- About 60 addresses: huge counts, 5,000 leading zeros, broken escapes, repeated orders, other
  parameters and fragments. Also Back and Forward in mid-game, and the length of the history.
- Two tabs that each win a fair, a worse ribbon after a better one, and storage that's blocked.
- Double clicks and taps, held keys, keys behind a dialog, changing the order in mid-game, and a plan
  with all sixteen months, on a desktop and on upright and sideways phone sizes.

I didn't try another browser, a real phone, a screen reader or the sound.
