# Fair Shares of Bread

Slice seven knobbly loaves by eye, and have every piece weighed in front of the customers.

Drag across a loaf until there's a piece for everyone, and press **Weigh the pieces**. A finger or
the keyboard works too. The page draws the nearest parallel cuts that would have been fair, and
tracks whether you overvalue long thin ends or round middles. The fewest grams off in all wins.

There's a new basket each day, and any word is the code of another. Under **Friends**, pass the knife
to someone beside you, or copy a link that has the same loaves and your score to beat. There's no
server, and progress is kept in the browser.

It's written in Stet, whose pages are experimental. It has been tried only in Chromium.

    stet run --watch    # serves the page, and needs Node 22.15 or later
    stet test           # the page tests need Chromium
    stet prove
    stet release        # writes the site to site/dist

## The rules

**Proved,** of the function that weighs and hands out the pieces, for every call that returns:

- The pieces' whole-gram weights add up to the loaf's weight, and none is negative.
- Each customer gets one piece, and no piece is given twice.
- No other way to give each customer one piece has a smaller total error.

It's also proved that a loaf's orders add up to its weight, and that rounding moves no piece by as
much as a gram, or makes a larger piece lighter than a smaller one. Finding the pieces and measuring
their areas is only tested.

**Tested, but not proved:**

- Holes weigh nothing, and parts that a cut leaves disconnected are separate pieces. This is tried on
  shapes that were worked out by hand, and on generated loaves that are cut at random.
- Fair cuts are parallel to the player's, and if all of them are called fair, they fill every order
  to the gram. For a single cut, a plain sweep finds none nearer.
- The reading of the player's eye, the scoreboard, the links, and one go at each loaf for each baker.
- What the page shows. Page tests read back the scales, the receipt, the fair cut and the totals.

## Where the brief was silent

- **Weight goes by area.** The shading, seeds and slashes are for show.
- **The knife** goes right through each stretch of bread that a stroke covers at least half of. So a
  stroke can cut just one piece, or open a ring from its hole, but it can't stop inside the bread.
- **A customer gets exactly one piece.** Any others are weighed and left over. The knife is put down
  once there are enough, or dicing the loaf would let the assignment do the player's work.
- **The error** is the grams by which each customer is over or short, added up.
- **With several cuts,** each is slid in turn, on the loaf as the earlier fair cuts left it. The far
  side of a hole is tried only if nothing on the player's side is fair. Sometimes the search finds no
  fair cut at that angle, as when one stroke has to halve two pieces. The page then says so, and
  draws the fairest in red.
- **A part is overvalued** if the share that has it comes out light. A loaf whose shares are alike in
  shape gives no reading. The habit is the median of a baker's readings, once there are three.
- **A link holds strokes and not a score,** and the friend's page weighs them again. That doesn't stop
  anyone from practicing under another name. Changing a recipe would change old links' scores.

## The code

site/src/rules has the rules, with no vars or views. shop.stet has the state, links.stet the links,
and app.stet and views/ draw the page.

It uses Stet's look, icons, dialog, toasts and data_table. It leaves out widgets/shortcuts, which is
for named commands across a page: the only keys here steer the knife while the board has the focus.
