// What the page is told of where the cuts should have gone, and the checks that this has to pass.
// They judge the searches, and so use nothing from search/.
import ./board { Step }
import ./knife { Cut }
import ./limits { crossing_shift }
import ./piece { Piece }
import ./slices { are_side_by_side, bearing }
import ./weighing { Weighing }

// A cut that's drawn in place of the player's, `shift` aside of it. It's fair if the scales, which
// show only whole grams, would find no miss. It strays if it has a stretch that isn't beside any of
// the player's.
pub data SlidCut { cut: Cut, shift: F64, is_fair: Bool, strays: Bool }

// What became of one of the player's cuts. One that only opened a hole stays where it is, unless
// nearby fair cuts need it to move, and one that changed nothing is idle. An opening is left out
// if, after the fair cuts before it, it would part the loaf.
pub type Correction = slid(SlidCut) | opening | left_out | idle | hopeless

// There's a correction for each cut. The weighing is of the pieces that they leave together, if
// there are enough of those.
pub data Recut {
  corrections: List<Correction>,
  pieces: List<Piece>,
  weighing: Weighing?,

  // Whether the search had to pass over some parallel cuts, one of which may be fair. Those are the
  // ones that would put slices out of order or, if it was held within 10 mm, the ones further off.
  was_restricted: Bool = false,
}

pub fn Recut.draws_a_cut(self) -> Bool { @corrections.any(it => it is :slid(_)) }

// Cuts that are slid in turn each suit their own shares, and can spoil the others.
pub fn Recut.is_worth_following(self, own: Weighing) -> Bool {
  followed = @weighing else return false
  admits_a_miss = @corrections.any(it => it is :slid(slid) and not slid.is_fair)
  followed.error <= own.error and (followed.error == 0 or admits_a_miss)
}

// Slices that don't cross are never told to trade places. Nor are they told to cross, except that
// the ends of two may where that makes the loaf fair within 6 mm.
pub fn Recut.keeps_order(self, steps: [Step]) -> Bool {
  every later in 0..steps.size {
    every earlier in 0..later {
      if @corrections[earlier] is :slid(one)
          and @corrections[later] is :slid(other)
          and are_side_by_side(steps[earlier], steps[later]) {
        (own, drawn) = (bearing(steps[earlier].cut, steps[later].cut), bearing(one.cut, other.cut))
        is_close = max(one.shift.abs(), other.shift.abs()) <= crossing_shift
        drawn.sides == own.sides and (drawn.are_apart or (@weighing?.error == 0 and is_close))
      } else {
        true
      }
    }
  }
}
