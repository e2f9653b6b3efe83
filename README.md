# Fair Shares of Bread

This is a game of cutting knobbly loaves into fair shares by eye. Every piece is weighed in front of
the customers, and the fewest grams off over a basket of seven loaves wins. The page shows where
your cuts would have been fair, and learns whether you overvalue long thin ends or round middles.

## Play a loaf

The page is written in Stet, has no server, and has been tried only in Chromium.

    stet run --watch    # serves the page, and needs Node 22.15 or later

You cut by dragging a mouse or a finger across the loaf. This example uses the keyboard, so that it
comes out exactly.

1. Open <http://127.0.0.1:8080/?basket=rye>. Cleo and Bruno each want half of an 879 g braid.
2. Press Tab until the board has the focus. Press ← four times, and then Enter to begin a cut.
3. Hold ↓ until the knife is below the loaf, and press Enter to end the cut.
4. Press the right arrow beside the number 1, under Undo, to nudge the cut by 1 mm.
5. Press **Weigh the pieces**. The scales read 443 g and 436 g, which is "6 g off", and the page
   says "The fair cut was 1 mm to the right."

## The rules

### Cutting

- The knife goes right through each stretch of bread that a stroke covers at least half of. So it
  can cut just one piece, or open a ring from its hole, but it can't stop inside the bread.
- A loaf for N customers allows N − 1 cuts that part bread, however many pieces they make. Then the
  knife is put down. Until then, a cut that only opens a hole is free. Undo gives back the last cut.
- A nudge moves both ends of one stroke by 1 mm, even once the cuts are used up, and the loaf is
  then as if it had been drawn that way. The arrows are left and right unless the stroke is nearer
  level than upright.
- A nudge is refused, with a reason, if the strokes couldn't have been drawn that way. That's when
  some cut would have no bread to cut, as when it lands on another, or the cuts would run out early.

### Weighing

- A loaf is weighed once, at any time after there's a piece for everyone.
- Weight goes by area, and the pieces' whole grams add up to the loaf's. Holes weigh nothing, and
  parts that don't touch are separate pieces. A hairline of under 0.2 mm still holds a part on, and
  until the weighing, only the count of pieces shows that.
- The error is the grams by which each customer's share is over or short, added up.
- Every piece goes to exactly one customer, even one of 0 g, and everyone gets at least one. The way
  with the smallest error is chosen. A larger order never gets a lighter share than a smaller one,
  and of two equal orders, the one on the left gets the heavier.

### Fair cuts

Cuts are *fair* if the scales would find them 0 g off. A *slice* is a cut through all the bread on
its line.

- The page draws the nearest parallel fair cuts that it finds. It prefers one beside yours to a
  nearer one on another stretch of bread, and says if the cut crosses another part of the loaf.
- If it finds no fair cut at your angle, it says so, and draws the fairest in red. If it had to pass
  over some cuts to keep the next two rules, it says only "No cut near yours was fair".
- A loaf is *nearly fair* if sliding each stroke by 5 mm or less could make it fair, with the same
  bread going to the same customers, clipped tips aside. Each cut then gets a fair cut within 10 mm,
  whichever came first.
- Slices that don't cross keep their order, whichever came first and whatever else was cut. Fair
  cuts that cross count as out of order, except that their ends may cross if that's fair within
  6 mm.
- The drawn cuts are never further off than your own, and are 0 g off if they're all called fair. If
  the search finds none as good, the page draws none, and says that it found nothing fairer.
- A cut changed nothing if each piece that it parted went to one customer all the same. It gets no
  fair cut, so if a loaf is nearly fair only with its help, the other cuts stay close but can't all
  be fair.
- A cut that only opens a hole stays put, unless moving it brings the fair cuts within 10 mm. If the
  fair cuts before it would make it part the loaf, they do without it, and the page says so.

### Your eye

- A part is overvalued if the share that has it comes out lighter than the order that it went to. A
  loaf's reading stops at 100%, and is saved as it was when the loaf was served.
- There's no reading if no cuts are drawn, or the shares are alike in shape. Nor is there one if
  there are more pieces than customers, unless each share is mostly the same bread as a fair one.
- Your habit is the median of your readings, once there are three. Under 2% counts as neither.

### Baskets and friends

- The plain address opens today's basket, and any word in the letters a to z is the code of another.
  An earlier day's is kept, and opens if you type its date as the code. The page doesn't point to
  it.
- Progress is kept in the browser, even cuts that haven't been weighed. A saved loaf that no longer
  replays is cut again, and the loaves after it then come back.
- Under **Friends**, you can pass the knife to someone beside you, or copy a link with the same
  loaves and your score to beat. Friends are trusted not to practice, or to copy the strokes out of
  a link.
- Links and saved loaves hold strokes, which are weighed again by today's rules. So changing a
  recipe would change old scores. A link with the same strokes as a known rival's renames that
  rival.
- The scoreboard goes by loaves served, and then by error. Only those who finished have a place, and
  ties share one.

### The screen

- A loaf opens for cutting with every order in view, and all of the loaf too if both fit. The page
  scrolls only if it has to. On a phone that's held sideways, reaching the arrows may hide the loaf.
- A customer's pieces slide onto one scale, and all have settled after three seconds.
- Each cut has its number on the board, and no number covers another.
- Earned stars are solid, and the rest are hollow.
- Every score on the scoreboard shows in full from 360 pixels wide, and a long name wraps.

## Known faults

- A weighed loaf that had a cut left over still shows the knife when it's dragged on.
- Escape in one tab's "Your name" field undoes a rename from another tab.

## What's proved, and what's only tested

The proofs are about calls that return, and trust that some of Stet's library works as it says.

- **Weighing.** Given the pieces' areas, to a hundredth of a square unit, it's proved that the
  weights and the shares add up, that each piece is within a gram of its part of the loaf, and that
  no larger piece is lighter. The handing out is proved too, apart from the tie between equal
  orders. Weighing always ends, and can't panic unless it runs out of stack. The orders add up to
  the loaf, each within a gram of its fraction.
- **Cutting.** It's proved that no loaf gets more cuts than it's allowed, even from a link or a
  saved game, and that a stroke cuts just if a cut is left and the knife finds bread. It's proved
  how a nudge moves, and that it's refused just if the strokes wouldn't replay. No outline is lost
  or used twice when a cut's outlines are sorted into pieces.
- **Fair cuts.** It's proved that a player who is 0 g off is never told to move a cut, and that
  drawn cuts that weigh 0 g off are all called fair. A cut that's swept or slid is proved to stay
  parallel, and cuts that are slid together keep to the allowance.
- **The rest.** It's proved that serving records only a baker's next loaf, and that renaming,
  passing the knife or opening a link changes no served loaf, and no other baker's name. A name of
  the right length is refused only if another baker has it, and a link replaces only a rival with
  the same strokes. The ranking is proved, and so is that at least half of the readings bear out a
  habit, and that "Neither" isn't said if most lean 2% or more one way. Reading a link's strokes
  ends, and doesn't panic.

**Some rules are checked on every call,** and the proof shows only that the check is made. No cuts
are drawn unless they keep the rule for slices, leave a piece for everyone, weigh no further off
than the player's, and are 0 g off if they're all called fair. After each cut, the areas have to be
sound and add up to the loaf's, each hole needs a piece round it, and a fair cut needs bread on both
sides. A stroke that failed one of those would panic, and none is known to.

**Everything else is only tested,** on shapes that were worked out by hand and on generated loaves:

- All the geometry is only tested. That includes finding the pieces, their holes and their areas,
  replaying strokes, and telling which cuts are slices and how they lie.
- So is finding the fair cuts: that one is found, that it's the nearest, that it's really fair, and
  that a nearly fair loaf gets them close by. So is pairing them with the player's cuts, and that
  the pieces that are checked are those that they make. Tests make the drawn cuts and weigh them
  again, and compare a lone cut's with a plain sweep.
- So are reading the eye, gathering the scores, working out whose turn and which loaf it is, and all
  that the page draws, says and saves. One old link is pinned with its scores.

A few things were measured by hand. The slowest strokes that were found take under half a second to
weigh and correct in Chromium, and the limit is two seconds. Of 100,000 nearly fair loaves, the
search missed 4, all cut partway and 30 g or more off. High contrast, and Back from another page,
were looked at.

## The code

    stet test           # the page tests need Chromium
    stet prove
    stet release        # writes the site to site/dist

| In site/src | What's there |
|-|-|
| app.stet, views/ | These draw the page. |
| shop.stet, links.stet | These have the state, and the links to friends. |
| rules/ | These have no vars or views. Start at outcome.stet, which turns strokes into a result. |
| rules/board.stet, knife.stet, weighing.stet | These cut and weigh a loaf. |
| rules/fair.stet, correction.stet, limits.stet | These have the promises about fair cuts, their checks, and the millimeters. |
| rules/search/ | These find the fair cuts. Start at choice.stet. |
| player.tests, screen.tests | Page tests act through the first, and read the page through the second. |
| rules/helpers/ | These have the shapes, strokes and games that the rules' tests share. |

On the board, which is 1000 by 480, two units are 1 mm.

The page uses Stet's look, icons, dialog, toasts and data_table. It leaves out widgets/shortcuts,
which is for commands across a page, since the only keys here steer the knife while the board has
the focus.

### Which search a loaf gets

A loaf that's 0 g off needs no search. For any other, search/choice.stet tries these in order.
Nearby and sliced give up unless their cuts are 0 g off.

| The loaf | Its searches |
|-|-|
| Just one cut divides it, and any others opened a hole or changed nothing. | in turn, nearby |
| Every cut was used on a slice that changed something, and no two cross. | nearby, sliced, in turn |
| It was cut in any other way. | nearby, in turn |

- **Nearby** slides all the cuts at once, by up to 10 mm. The shares stay as they were handed out if
  5 mm is enough, and otherwise the nearest fair cuts are taken, whoever gets which piece.
- **Sliced** slides the slices together as far as it takes, and gives the same cuts whichever came
  first.
- **In turn** sweeps each cut across what the earlier fair cuts left, until it sets some customers'
  bread apart from the rest, and usually takes the most exact place. Its answer is the last resort
  unless it's fair, beside the player's cuts and within 10 mm. If it would go further on a loaf
  that's nearly fair only with a cut that changed nothing, it's run again within 10 mm.

The searches take samples, so what the page says is only what they found. They can miss these:

- They can miss cuts that are fair only in a narrow band, as where a piece is about to split off, or
  nearer slices that would give a tip to someone else.
- Cuts that are slid in turn can miss nearer fair ones. Those that aren't slices, or that cross, may
  be sent a long way or past each other, by amounts that depend on which came first.
- A slice that's slid in turn can take the room that a later one needs.
- Where only the rounding makes cuts fair, they can differ by a millimeter or two with the cuts'
  order.
