# Reviews

## 2027-01-09, of commit 92fe832

Points are on the board of 1000 by 480, where 2 units are 1 mm. "At x" is a stroke from (x,10) to
(x,470), and cuts are made in the order given. Each case was played on the page.

### What was tried

- About 43,000 generated games on real baskets, through the rules alone. None panicked, and cuts
  that were all called fair were always 0 g off. Two thirds were cut as a player might, and where
  those were called unfair or sent far, a separate search looked for nearer fair cuts. It found no
  loaf that's "nearly fair", as README.md puts it, and had a cut sent over 10 mm.
- Baking 7,440 baskets, including every date to the end of 2036. None panicked or lost any dough.
- On the page: nudging with Undo, a nudge that changes what a later stroke cuts, Back and Forward
  between baskets, two tabs, full storage, odd names in links, 28 rivals, drags that end outside the
  picture, dark mode and a phone's width. Only Chromium and Stet's simulated browser were used.

No wrong weight or score was found, and no cut or served loaf was lost.

### Bugs, worst first

1. **Two plain slices are each told of the other's fair cut.** Basket r-6028, country loaf. Cut at
   289, 507, 389 and 659, and weigh, which is 78 g off.
   - Right: cut 3's fair cut was 10 mm to the right, and cut 4's was 6 mm to the right. SPEC.md asks
     for the nearest, and the page draws its green lines just there. It also says so if the same
     cuts are made from left to right.
   - Seen: "141 mm to the right" for cut 3, and "125 mm to the left" for cut 4.
   - README.md admits that "two may trade places", but the words contradict the page's own picture.
     Of 1,057 country loaves that were sliced upright, 39 had a cut sent over 60 mm.
2. **A weighed loaf still offers the knife, if a cut was left over.** Basket rye, wheat ear. Cut
   (10,280)-(990,290), weigh with 2 cuts left, and then drag down the board.
   - Right: nothing appears, as on any other weighed loaf, since a loaf is weighed only once.
   - Seen: the knife, the stroke and the white preview of a cut, over bread that's already on the
     scales. Letting go does nothing, and the page doesn't say why. The score is unharmed.
3. **Escape in one tab undoes a new name from another.** Open Friends in two tabs. In the second,
   change "Your name" to Kim, and close the dialog. In the first, click in "Your name", type nothing,
   and press Escape.
   - Right: the baker is still Kim, since nobody typed another name.
   - Seen: the old name is saved again, with no warning.

### Gaps that README.md names, for the owner to decide

- **A very good loaf can be told that its cuts were far out.** Basket r-3031, wheat ear. Cuts at 472,
  694 and 285 are 6 g off. The page says 12 mm left, 206 mm left and 175 mm right. Cuts at 468, 665
  and 284 are 0 g off, and those are 2 mm, 14.5 mm and 0.5 mm away. The loaf isn't "nearly fair",
  since one cut has to move over 5 mm.
- **"No cut at this angle was fair" can be said with fair cuts close by,** if a cut changed nothing.
  Basket r-3060, country loaf. Cut (751,10)-(399,470), (151,470)-(472,10), (156,10)-(245,470) and
  (991,383)-(9,39), which is 14 g off. The page says it of cut 4. Move the first three 3, 12 and 11
  units right and the last 3 units down, which is 6 mm at most, and the loaf is 0 g off.
- **"The fairest" cut can be worse than the player's,** again if a cut changed nothing. Basket
  r-5754, wheat ear. Cut (14,482)-(838,22), (9,86)-(990,397) and (291,328)-(358,471), which is 10 g
  off. The page sends cut 1 2 mm lower, and says that the fairest cut 2 was 7 mm lower. By the page's
  own rules, those two cuts are 30 g off.
- **An unfinished basket seems lost after midnight.** Serve two loaves at the plain address, and
  reload the next day. The new day's basket opens. The old one is kept, but nothing on the page says
  so, or that typing its date brings it back.
