# Fair Shares of Bread

Slice seven knobbly loaves by eye, and have every piece weighed in front of the customers.

Drag across a loaf, with one cut fewer than there are customers, and press **Weigh the pieces**. A
finger or the keyboard works too, and until you weigh, the arrows by a cut's number nudge it by 1 mm.
Every piece is handed out, so a share may be several. The page draws the nearest parallel cuts that
would have been fair, and tracks whether you overvalue long thin ends or round middles. The fewest
grams off in all wins.

There's a new basket each day, and any word in the letters a to z is the code of another. Under
**Friends**, pass the knife to someone beside you, or copy a link that has the same loaves and your
score to beat. There's no server, and progress is kept in the browser, even cuts not yet weighed.

It's written in Stet, whose pages are experimental. It has been tried only in Chromium.

    stet run --watch    # serves the page, and needs Node 22.15 or later
    stet test           # the page tests need Chromium
    stet prove
    stet release        # writes the site to site/dist

## The rules

**Proved of the weighing,** which also always ends, and can't panic unless it runs out of stack:

- The pieces' whole-gram weights add up to the loaf's weight, and none is negative.
- Each piece is less than a gram from its part of the loaf by area, and no larger piece is lighter
  than a smaller one. Areas are first rounded to a hundredth of a square unit.
- Every piece goes to exactly one customer, and everyone gets at least one. A share weighs the sum of
  its pieces, and the shares add up to the loaf's weight.
- No other such way of handing out the pieces has a smaller total error.
- A larger order never gets a lighter share than a smaller one.

These start from each piece's area. Finding the pieces and working out their areas is only tested.
The proofs take it on trust that some of Stet's library code works as its authors say.

**Proved of the rest,** for calls that return:

- A loaf's orders add up to its weight, and each is less than a gram from the fraction asked for.
- No loaf for N customers gets more than N − 1 cuts that add pieces, whether its strokes come from a
  hand, a saved game or a link. A stroke cuts just if a cut is left and the knife finds a stretch of
  bread to cut. It uses up a cut just if it adds pieces.
- A nudge moves both ends of the chosen stroke 1 mm the way of its arrow, and leaves the other strokes
  and their order alone. A stroke's arrows are left and right unless it's nearer level than upright.
- A nudge is refused just if the strokes can't then be replayed on the whole loaf. So every stroke
  still cuts, though a later one may now cut more or fewer pieces than it did.
- When the outlines that a cut leaves are sorted into pieces and their holes, none is lost or used
  twice, and each piece has one outer edge.
- The searches for fair cuts give only cuts that are parallel to those that they start from. Those
  that slide them all at once also keep to the allowance.
- A player who is 0 g off is never told that a cut was unfair, or should have been elsewhere. Nor is
  a corrected cut called unfair if the corrected loaf weighs 0 g off.
- The cuts that are drawn leave a piece for everyone, and weigh no further off than the player's own.
  They aren't all called fair unless they weigh 0 g off. This is checked on every call, and if the
  check fails, none is drawn. That the pieces weighed are those that the drawn cuts make is only tested.
- The cuts that are drawn for two slices that don't cross lie in the slices' order. They don't cross
  either, unless the loaf is then fair and both are within 6 mm. This too is checked on every call.
  Telling which cuts are such slices, and which side of one another they're on, is only tested.
- Serving records only a baker's next loaf, and leaves every other loaf and basket alone.
- Renaming a baker, passing the knife or opening a link changes no served loaf, and no other baker's
  name. A name of the right length is refused only if another baker has it. A link adds no rival but
  its own, and replaces only one who made the same strokes.
- Ranking keeps everyone that it's given, and orders them by loaves served and then by error. Just
  those who finished have a place, and ties share one.
- A habit is named only from three readings or more. If it's given as 7%, at least half of them lean
  7% or more that way. "Neither" is never said if most of them lean 2% or more one way.
- Turning any text into a link's strokes ends, and doesn't panic.

**Where those proofs stop.** These jobs are only tested:

- Finding the bread under a stroke, giving each hole to the right piece, and replaying strokes.
- Finding the fair cuts. It isn't proved that a cut that's called fair is so, or that it's the
  nearest, or that one is found. "What the search can miss" is below. Cuts that are slid all at once
  are checked on every call, and are given up unless they weigh 0 g off.
- Working out which loaf is next and whose turn it is, gathering the scores, and reading the eye.
- All that the page draws and says, and that each button does its own job.

**Checked as the page runs,** since the geometry isn't proved. No stroke is known to fail one:

- After each cut, no piece has a negative area, and the areas add up to the loaf's. A stroke that
  failed this would be a panic. It's proved that every board has passed the check, and that no
  pieces are weighed unless their areas are sound.
- Every hole has a piece round it, and every stretch that a fair cut crosses has a piece on each
  side. One that didn't would be a panic.

**Tested, but not proved:**

- Holes weigh nothing, and parts that a cut leaves disconnected are separate pieces. This is tried on
  shapes that were worked out by hand, and on generated loaves. Their random strokes lie on a grid or
  off it, graze the crust and earlier cuts, or reach as far as a link's 16 bits allow.
- Once the cuts are used up, there's a piece for everyone. No more cuts are free than there are holes.
- If all the corrected cuts are called fair, following them stays within the allowance and fills
  every order to the gram. Carefully sliced wheat ears get a fair cut close to each of their own.
- Making the drawn cuts in place of the player's is never further off, even after lucky strokes.
- Slices keep their order at any angle, however far off they are and whatever else is cut. If a loaf
  is just sliced upright, with every cut used and none that changed nothing, they all get fair cuts.
- Each cut of a nearly fair loaf gets a fair cut within 10 mm. This is tried on generated loaves that
  are sliced upright, crossed at any angle or cut partway, with the cuts in any order.
- For a single cut, a plain sweep right across the loaf finds no nearer fair cut that leaves two
  pieces. If the fair cut isn't beside the player's, a sweep of every stretch of a crescent or wheat
  ear finds none that's over 4 mm nearer. The search itself is a sampled one, so it could miss one.
- A cut is said to have changed nothing only if the same customer has the bread on both sides of it.
- The eye's reading is a miss that's on the receipt: what some of the shares were over or short.
- The pieces on a scale don't overlap.
- Cuts that haven't been weighed outlast a reload, a closed tab, and a visit to another loaf, basket
  or baker.
- Nudges outlast a reload, and a nudged loaf is weighed, corrected, saved and sent as if it had been
  drawn that way. The arrows work by mouse, finger and keyboard, and fit an upright phone.
- No cut's number covers another's.
- A loaf's orders are in view when it's opened, and so is the loaf if both fit. This is tried on a
  dozen ways of opening one, in windows from 320 pixels wide.
- No name pushes a score off the scoreboard.
- Links read back as they were written, and one whole link is pinned with its scores.
- What the page shows. Page tests read back the scales, the receipt, the stars, the fair cut with its
  color and its words, the cuts that are left and their numbers, the gauge and the scoreboard.

**Measured by hand:** a search for the slowest strokes found none that take over half a second to
weigh and correct, in Chromium. The limit is two seconds. No test times this. Of 100,000 generated
loaves that were nearly fair, the search for fair cuts missed 4. Those were wheat ears and country
loaves that were cut partway, and were 30 g or more off. The stars were looked at in high
contrast, and the orders after Back from another page, which no test can do.

## How it plays

- **A loaf opens for cutting with every order in view,** in any window and however it was opened.
  So is the whole loaf, if both fit. The page scrolls only if it has to.
- **Weight goes by area.** The shading, seeds and slashes are for show.
- **The knife** goes right through each stretch of bread that a stroke covers at least half of. So a
  stroke can cut just one piece, or open a ring from its hole, but it can't stop inside the bread.
- **A loaf for N customers allows N − 1 cuts that part bread,** however many pieces they make. Then
  the knife is put down. A cut that only opens a hole is free, and Undo gives a cut back. The pieces
  can be weighed as soon as there are N.
- **A nudge moves both ends of one stroke by 1 mm,** even once the cuts are used up. Until the loaf
  is weighed, each cut has its number on the board and a pair of arrows near Undo. They're left and
  right, unless the stroke is nearer level than upright. The other strokes and the order stay, and
  the loaf is then just as if it had been drawn that way. So Undo takes back the whole of the last cut.
- **A nudge does nothing if the strokes couldn't have been drawn that way,** and the page says why.
  That's when this cut or a later one would have no bread to cut, as when one lies right on another,
  or when the cuts would be used up before the last stroke, as when an opening would part the loaf.
  So an upright cut can't be nudged through another that's a whole number of millimeters away.
- **Every piece goes to exactly one customer,** even one of 0 g, and everyone gets at least one. The
  way with the smallest error is chosen. A larger order never gets a lighter share than a smaller
  one, and of two equal orders, the one on the left gets the heavier.
- **The error** is the grams by which each customer's share is over or short, added up.
- **Earned stars are solid and the rest are hollow,** so they're told apart without color.
- **Each customer has one scale,** and their pieces slide onto it together. All have settled after
  three seconds.
- **A cut is fair** if the scales would find it 0 g off. The one that's drawn is usually the most
  exact of its neighbors. The page says if it crosses another part of the loaf than the player's did.
- **A fair cut beside the player's is preferred** to a nearer one on another stretch of bread, such
  as the far side of a ring.
- **A loaf is nearly fair** if sliding each stroke sideways by 5 mm or less could make it 0 g off,
  with the same bread going to the same customers, clipped tips aside. Every cut that changed
  something then gets a fair cut within 10 mm, whichever came first.
- **Slices keep their order.** A slice is a cut through all the bread on its line. The cuts that are
  drawn for two that don't cross lie in the same order as they do, whichever came first, however far
  off the loaf is, and whatever else was cut. If no fair cuts in that order are found, the page says
  "No cut near yours was fair".
- **Nor are those slices told to cross,** except as a nearly fair loaf needs. So the ends of two that
  almost meet may cross, if that's fair within 6 mm. Their middles still keep their order.
- **The cuts are first slid all at once,** by up to 10 mm. The shares stay as they were handed out
  if 5 mm is then enough. Otherwise the nearest fair cuts that are found are drawn, whoever gets
  which piece. A lone cut is first swept right across the loaf.
- **A loaf that's just sliced then has its slices slid together,** as far as it takes. That needs
  every cut to be used, and to have changed something. The nearest fair cuts that are found are
  drawn, and they're the same whichever came first.
- **If that finds nothing,** each cut is slid in turn, on the loaf as the earlier fair cuts left it,
  until it sets some customers' bread apart from the rest.
- **Sometimes no cut at that angle is fair,** mostly when a cut was unused or changed nothing, so that
  one stroke has to get two shares right. The page then says so, and draws the fairest in red.
- **The cuts that are drawn are never further off than the player's own,** and are 0 g off if they're
  all called fair. If the search finds none as good, the page draws none, and says that it found
  nothing fairer. With no fair shares to go by, that loaf gives no reading of the eye.
- **A cut that only opens a hole** stays as it was drawn, unless moving it too is what brings the
  fair cuts within 10 mm. Then it gets a fair cut of its own. If cuts that were slid in turn have
  moved so that it would now part the loaf, they do without it, and the page says so.
- **A cut whose parts all went to one customer changed nothing.** So did one that parted several
  pieces, if each of those went to one customer. The page says so, and it gets no fair cut.
- **If a loaf is nearly fair only with such a cut's help,** the others are still kept within 10 mm,
  so they can't all be fair. Where that stopped the search, a far cut may be fair, so the page says
  "No cut near yours was fair", and not that none at that angle was.
- **A part is overvalued** if the share that has it comes out light. Each whole share is compared
  with the order that it went to, and a loaf whose shares are alike in shape gives no reading. Nor
  does one with more pieces than customers, unless each share is mostly the same bread as a fair one.
  The habit is the median of a baker's readings, once there are three. A reading stops at 100%, and
  is saved as it was when the loaf was served.
- **A saved loaf that no longer replays** is cut again, and the loaves after it then come back.
- **A link holds strokes and not a score,** and the friend's page weighs them again. Changing a recipe
  would change old links' scores. Saved loaves and old links are all weighed by today's rules.
- **The plain address opens today's basket,** even if yesterday's is unfinished. That one is kept.
- **Every score on the scoreboard shows in full,** in any window from 360 pixels wide. A long name
  wraps to make room.
- **Friends are trusted not to cheat.** They could practice under another name, or copy the strokes
  out of a link. A link with the same strokes as a known rival's renames that rival.

## Limits

- **A hairline of bread holds.** A part can look cut off, and yet hang on by under 0.2 mm. Until the
  loaf is weighed, only the count of pieces shows it.
- **A cut that changed nothing doesn't help the others to be fair.** It gets no fair cut, so the page
  may find none where sliding it too would have done.
- **Yesterday's basket is opened by its date,** typed as its code. Nothing on the page points to it.
- **A phone that's held sideways may hide the loaf during a nudge,** since the arrows are below it.

**What the search can miss:**

- It's a sampled one, so it can miss cuts that are fair only in a narrow band, as where a piece is
  about to split off. For slices, it can miss nearer ones that would give a tip to someone else.
- Cuts that are slid in turn can miss nearer fair cuts. Those that cross or stop partway may be sent
  a long way, or past each other, by amounts that depend on which came first. So may a cut that
  stops short of a tip on its line, which isn't a slice.
- A slice that's slid in turn can take the room that a later one needs. So on a loaf that has other
  cuts too, or a cut left over, fair cuts in the right order can be missed.
- Fair cuts within 10 mm can differ by a millimeter or two with the order of the cuts, where it
  takes the rounding to make them fair.
- "No cut at this angle was fair" and "nothing fairer" say only what the search found.

## The code

site/src/rules has the rules, with no vars or views. shop.stet has the state, links.stet the links,
and app.stet and views/ draw the page.

It uses Stet's look, icons, dialog, toasts and data_table. It leaves out widgets/shortcuts, which is
for named commands across a page: the only keys here steer the knife while the board has the focus.
