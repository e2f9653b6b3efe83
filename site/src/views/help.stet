// The rules, as a player needs them.

pub view Help() {
  <p>
    <b>"Cut. "</b>
    "Drag across the loaf. The knife goes right through each stretch of bread that your line "
    "covers at least half of, so you can cut one piece at a time, or start in a ring’s hole."
  </p>
  <p>
    <b>"Count. "</b>
    "You get one cut fewer than there are customers, however many pieces they make. A cut that "
    "only opens a hole is free, and Undo gives a cut back."
  </p>
  <p>
    <b>"Nudge. "</b>
    "Until you weigh, each cut has a number, and the arrows by that number nudge it by 1 mm. "
    "Nudging is free, and works even once your cuts are used up."
  </p>
  <p>
    <b>"Weigh. "</b>
    "Weight goes by the area that you see. Holes weigh nothing, and parts that don’t touch are "
    "separate pieces. You can weigh as soon as there’s a piece for everyone, but only once."
  </p>
  <p>
    <b>"Score. "</b>
    "Every piece is handed out, in whichever way is best for you, so a share may be several "
    "pieces. Every gram over or short counts, and the lowest total for the basket wins."
  </p>
  <p class="muted">
    "With a keyboard, tab to the board. The arrow keys move the knife, finely with Shift. "
    "Enter begins and ends a cut, and Escape drops it."
  </p>
}
