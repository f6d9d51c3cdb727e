/* Every size of window at which the styles change. Any sheet can use one, as in `@variant upright { … }`.
   Browsers have no way to name a media query, so the build's Tailwind writes each out in full. That's
   all it's used for, so its own styles aren't imported, and its theme is emptied. */
@import "tailwindcss/theme";
@theme { --*: initial }

/* Each window has just one of these four layouts.

                   under 560 wide   560 to 640   641 to 900   over 900
   over 640 high   upright          upright      tablet       desktop
   up to 640       upright          sideways     sideways     sideways   */

/* The card is beside the meadow, and all is at full size. Any narrower, and the longest calendar's
   worths soon outgrow their leaves. Any lower, and the buttons run off the foot of the window. */
@custom-variant desktop (@media (width > 900px) and (height > 640px));

/* A tablet has one column, with its buttons in one row. It has no variant of its own, since it's just
   what `compact` gives, below. */

/* One column, where the calendar folds into two rows and the big button has a row of its own. At 640
   wide, the four small buttons begin to squeeze it out of theirs. */
@custom-variant upright (@media (width < 560px) or ((width <= 640px) and (height > 640px)));

/* A phone on its side, or any low window. There's no height for one column, so the card goes back
   beside the meadow. Under 560 wide that would leave too little meadow, and the window is upright. */
@custom-variant sideways (@media (width >= 560px) and (height <= 640px));

/* Layouts share these two. All but the desktop have smaller leaves and margins, and buttons that stick
   to the foot of the window. */
@custom-variant compact (@media (width <= 900px) or (height <= 640px));

/* Upright and sideways windows have a small meadow, so what hangs over it is smaller too. */
@custom-variant phone (@media (width <= 640px) or (height <= 640px));

/* The rest each adjust one part, from where that part runs out of room. */

/* The order, the result and the roll. They change at 540 high and not at 640, since in a wide window the
   sideways layout saves enough height to hold a full-size card until then. */
@custom-variant small-cards (@media (width <= 900px) or (height <= 540px));

/* Two counts and two rules at full size would push the buttons off the lowest desktops. */
@custom-variant low (@media (height <= 720px));

/* The calendar's two rows have to leave room for the advice. */
@custom-variant low-upright (@media (width < 560px) and (height <= 640px));

/* A double order's leaves and card have to fit between the header and the buttons. */
@custom-variant low-sideways (@media (width >= 560px) and (height <= 440px));

/* The title gives way to the header's three buttons. */
@custom-variant narrow (@media (width <= 640px));

/* The fair's name shrinks too, or the header would run off the side. */
@custom-variant narrower (@media (width <= 400px));

/* The four small buttons' words have to fit across the window. */
@custom-variant narrowest (@media (width <= 340px));

/* In these two, a double order's big buttons share a row with the four small ones, and the breeds'
   names wouldn't fit unless those gave way. */
@custom-variant narrow-tablet (@media (640px < width <= 840px) and (height > 640px));
@custom-variant narrow-sideways (@media (560px <= width < 600px) and (height <= 640px));

/* Two more changes aren't styles of the window. scene.stet draws a narrower picture under 640 wide, and
   scene.css lays the month's leaf flat once an upright meadow has shrunk to under 11rem. */
