# Reviews

## 2027-01-09, of commit 92fe832

Points are on the board of 1000 by 480, where 2 units are 1 mm. "At x" is a stroke from (x,10) to
(x,470), and cuts are made in the order given. Each case was played on the page.

### What was tried

- About 43,000 generated games on real baskets, through the rules alone. None panicked, and cuts
  that were all called fair were always 0 g off. Two thirds were cut as a player might, and where
  those were called unfair or sent far, a separate search looked for nearer fair cuts. It found no
  loaf that's "nearly fair", as README.md puts it, and had a cut sent over 10 mm.
- Baking 7,440 baskets, including every date to the end of 2036. None panicked or lost any dough.
- On the page: nudging with Undo, a nudge that changes what a later stroke cuts, Back and Forward
  between baskets, two tabs, full storage, odd names in links, 28 rivals, drags that end outside the
  picture, dark mode and a phone's width. Only Chromium and Stet's simulated browser were used.

No wrong weight or score was found, and no cut or served loaf was lost.

### Bugs, worst first

1. **Two plain slices are each told of the other's fair cut.** Basket r-6028, country loaf. Cut at
   289, 507, 389 and 659, and weigh, which is 78 g off.
   - Right: cut 3's fair cut was 10 mm to the right, and cut 4's was 6 mm to the right. SPEC.md asks
     for the nearest, and the page draws its green lines just there. It also says so if the same
     cuts are made from left to right.
   - Seen: "141 mm to the right" for cut 3, and "125 mm to the left" for cut 4.
   - README.md admits that "two may trade places", but the words contradict the page's own picture.
     Of 1,057 country loaves that were sliced upright, 39 had a cut sent over 60 mm.
2. **A weighed loaf still offers the knife, if a cut was left over.** Basket rye, wheat ear. Cut
   (10,280)-(990,290), weigh with 2 cuts left, and then drag down the board.
   - Right: nothing appears, as on any other weighed loaf, since a loaf is weighed only once.
   - Seen: the knife, the stroke and the white preview of a cut, over bread that's already on the
     scales. Letting go does nothing, and the page doesn't say why. The score is unharmed.
3. **Escape in one tab undoes a new name from another.** Open Friends in two tabs. In the second,
   change "Your name" to Kim, and close the dialog. In the first, click in "Your name", type nothing,
   and press Escape.
   - Right: the baker is still Kim, since nobody typed another name.
   - Seen: the old name is saved again, with no warning.

### Gaps that README.md names, for the owner to decide

- **A very good loaf can be told that its cuts were far out.** Basket r-3031, wheat ear. Cuts at 472,
  694 and 285 are 6 g off. The page says 12 mm left, 206 mm left and 175 mm right. Cuts at 468, 665
  and 284 are 0 g off, and those are 2 mm, 14.5 mm and 0.5 mm away. The loaf isn't "nearly fair",
  since one cut has to move over 5 mm.
- **"No cut at this angle was fair" can be said with fair cuts close by,** if a cut changed nothing.
  Basket r-3060, country loaf. Cut (751,10)-(399,470), (151,470)-(472,10), (156,10)-(245,470) and
  (991,383)-(9,39), which is 14 g off. The page says it of cut 4. Move the first three 3, 12 and 11
  units right and the last 3 units down, which is 6 mm at most, and the loaf is 0 g off.
- **"The fairest" cut can be worse than the player's,** again if a cut changed nothing. Basket
  r-5754, wheat ear. Cut (14,482)-(838,22), (9,86)-(990,397) and (291,328)-(358,471), which is 10 g
  off. The page sends cut 1 2 mm lower, and says that the fairest cut 2 was 7 mm lower. By the page's
  own rules, those two cuts are 30 g off.
- **An unfinished basket seems lost after midnight.** Serve two loaves at the plain address, and
  reload the next day. The new day's basket opens. The old one is kept, but nothing on the page says
  so, or that typing its date brings it back.

## 2027-01-09, a second look, of commit 0da9994

This looked where the review above didn't, and writes points and cuts in the same way. Each case was
played on the built page in Chromium, with its emulation for phones and high contrast. Sizes are of
the window, without the browser's bars. No real phone or other browser was tried.

### What was tried

- 8,750 generated games on real baskets, weighed again by a separate program that counts pixels. It
  agreed to about a gram, but for 37 games with a hairline of bread, as in the last item below.
  Where there were fewer than 9 pieces, a plain search found no better way to hand them out, and the
  green cuts were fair as drawn. Drawing the strokes backward changed no score.
- The eye, with simulated players who overvalue thin or round parts. Its typical reading leaned
  their way on every bread but the crescent, where they were small and mixed.
- On the page: touch and scrolling in a dozen window sizes, two fingers, cutting by keyboard, high
  contrast, other calendars and time zones, blocked storage, Back to a cached page, the scoreboard's
  second page, long names, and serving the site from a folder.

No wrong weight or score was found, nothing panicked, and no cut or served loaf was lost.

### Bugs, worst first

1. **On a phone, "Next loaf" can open a loaf with its orders off the screen.** Basket rye, at 390 by
   664. Cut the braid at 430, weigh, scroll to the foot of the page, and tap "Next loaf".
   - Right: the player sees that Greta wants a quarter and Ada three quarters, since that's the task.
   - Seen: both orders are just above the top of the screen, and nothing hints at them. What shows is
     "697 g, for 2 customers" and "Drag across the loaf to cut it into 2 pieces", just as for the
     braid's halves. A cut at 388, which about halves it, is 320 g off, and can't be taken back once
     it's weighed. Swiping down from the customers to scroll up cuts the loaf instead.
   - The orders were hidden or cut off at 360 by 640, 412 by 780, 844 by 390 and 768 by 1024 too, but
     not at 390 by 844. A shorter scroll sometimes leaves them in view.
2. **A friend's full name cuts their total off the scoreboard.** At 1280 by 800, open the link that's
   pinned in rival.tests, as `?basket=rye&from=Alexandra Richardson&cuts=…`, and serve the braid,
   cut at 500.
   - Right: her total reads "412 g". It's the score to beat, and her name is within the 20 letters.
   - Seen: "41" and a sliver of the 2, under "Bas". The rest shows only if the table is scrolled
     sideways. "Mohammed Abdullah" overflows it too, and both do on a phone.
3. **In high contrast, every loaf seems to earn three stars.** Turn on forced colors, as a Windows
   contrast theme does. Basket rye, braid. Cut at 500 and weigh, which is 182 g off.
   - Right: no stars, as the page shows otherwise, and as it tells a screen reader.
   - Seen: three solid stars, the same as for a perfect cut.

### For the owner to decide

- **A cut that was right can be told that it was 166 mm out.** Basket z-150, crescent. Cut
  (443,15)-(466,465) and (298,15)-(295,465), which is 32 g off. The page says 11 mm left and 166 mm
  right, and gives no reading of the eye. In the other order, the same cuts are 12 mm left and
  "within a hair", with a reading of 5%. README.md names this gap, but here it takes only two cuts
  that don't cross, and one of them alone needs to move.
- **On a phone held sideways, the loaf is out of view while it's nudged.** At 844 by 390, cut the
  braid of basket rye at 430, and scroll just far enough to reach its arrows. Only the loaf's bottom
  third shows. With the fourth cut's arrows on the country loaf, only its bottom edge does. README.md
  says that the arrows "fit a phone", and the ticket asked only for one that's 390 wide.
- **A part can look cut off, and yet hang on by a hairline that's too thin to see.** Basket z-142,
  wheat ear. Cut (294,15)-(444,465) and (796,15)-(773,465). The tip to the right of the number 1 looks
  severed, but 0.03 mm of bread holds it, and the loaf is 40 g off. One nudge of cut 1 to the right
  frees its 12 g, and the loaf is 18 g off. That's right by SPEC.md, but until the weighing, only the
  count of pieces shows it. In 37 of the 8,750 games, a gram or more hung on by under 0.2 mm.
