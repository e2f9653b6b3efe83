// Sweeps one cut sideways across the loaf, to find where it would have been fair.
import math
import ./lineup { Lineup }
import ../correction { SlidCut }
import ../geometry { Segment }
import ../grams { apportion }
import ../knife { Cut, cut_across }
import ../piece { Piece }
import ../sharing { best_handout }
import ../sizes { size_of }

// The cut is first tried at this spacing, and then more finely near each promising place.
const stride = 4.0

// Many pieces make many promising places, so a sweep looks closely at no more than this many.
const closer_looks = 12

// `cut` should leave `pieces` in parts that can be put in heaps that weigh `targets`, which are
// sorted from heavy to light. It may be slid as far as `limit`, and has to keep its place in the
// lineup. `before` has the cut that's drawn for each earlier step.
pub data Sweep {
  pieces: [Piece],
  cut: Cut,
  targets: [Int],
  grams_per_area: F64,
  limit: F64,
  lineup: read Lineup,
  before: [Cut?],
}

// A place that has been tried, and the grams by which it misses before any rounding.
type Attempt { slid: SlidCut, misfit: F64 }

// The lower, the better. With several pieces to round, the most exact cut may not be a fair one.
// And a fair cut shouldn't stray just to be more exact by a crumb.
fn Attempt.rank(self) -> (Bool, Bool, F64) {
  (not @slid.is_fair, @slid.is_fair and @slid.strays, @misfit)
}

spec fn Sweep.is_parallel(self, other: Cut) -> Bool {
  identical(other.line.direction, @cut.line.direction)
}

// The nearest fair cut that's parallel to the player's, or else the fairest. It's none if no
// parallel cut makes enough pieces.
pub fn Sweep.nearest_fair(self) -> SlidCut? {
  claim if result is some(best) { @is_parallel(best.cut) }

  var found = List<Attempt>()

  // Most cuts are nearly right, so look close by first. A fair cut that's beside the player's is
  // preferred to one on another stretch of the line, such as the far side of a ring.
  for (strides, roams) in [(10, false), (40, false), (260, false), (260, true)] {
    found.append(@local_bests(strides, roams))
    best = nearest_of_the_fair(found) else continue
    if roams or @is_abreast(best.cut) { return best }

    // This one is on another stretch itself, so it has no claim to beat a nearer one.
    found.append(@local_bests(strides, roams: true))
    return nearest_of_the_fair(found)
  }

  found.min_by(attempt => attempt.misfit)?.slid
}

fn nearest_of_the_fair(attempts: [Attempt]) -> SlidCut? {
  attempts.filter(it => it.slid.is_fair).min_by(it => it.slid.shift.abs())?.slid
}

// The places within some strides of the cut at which it's fairer than it is to either side.
fn Sweep.local_bests(self, strides: Int, roams: Bool) -> List<Attempt> {
  claim every best in result { @is_parallel(best.slid.cut) }

  tried = List.filled_by(2 * strides + 1, index => @attempt(F64(index - strides) * stride, roams))
  var bests = List<Attempt>()
  for index, outcome in tried {
    invariant every best in bests { @is_parallel(best.slid.cut) }

    attempt = outcome else continue
    neighbors = tried[max(index - 1, 0)..min(index + 2, tried.size)]
    if neighbors.any(other => other is some(rival) and rival.misfit < attempt.misfit) { continue }
    bests.push(attempt)
  }

  // The nearest come first, unless a closer look couldn't make them the fairest.
  least = bests.map(best => best.misfit).min() else return []
  bests.sort_by(best => (best.misfit - @most_mended(best.slid.cut) > least, best.slid.shift.abs()))
  bests.truncate(closer_looks)
  bests.map(best => @refined(best, roams))
}

// The best place is within half a stride. The bread between leaves one heap and joins another, and
// so counts twice.
fn Sweep.most_mended(self, cut: Cut) -> F64 {
  length = math.sum_of(cut.chords, chord => chord.exit.along - chord.entry.along)
  stride * length * @grams_per_area
}

fn Sweep.refined(self, rough: Attempt, roams: Bool) -> Attempt {
  claim if @is_parallel(rough.slid.cut) { @is_parallel(result.slid.cut) }

  var best = copy rough, gap = stride / 2.0
  while gap > 0.001 {
    for shift in [best.slid.shift - gap, best.slid.shift + gap] {
      if @attempt(shift, roams) is some(tried) and tried.rank() < best.rank() { best = tried }
    }

    gap /= 2.0
  }

  best
}

// The fairest stroke along the shifted line. No stroke is fairer than one right across, since parts
// can be put together again. So just that is tried, and the one over the player's own stretches.
fn Sweep.attempt(self, shift: F64, roams: Bool) -> Attempt? {
  claim if result is some(best) { @is_parallel(best.slid.cut) }

  if shift.abs() > @limit { return none }
  across = cut_across(@pieces, @cut.line.shifted(shift))
  own = across.stroke_over(chord => @cut.is_beside(chord)) else return @judged(across, shift)
  if own == across { return @judged(own, shift) }
  tried = [own, across].filter_map(cut => @judged(cut, shift))
  tried.filter(it => roams or @is_abreast(it.slid.cut)).min_by(it => it.rank())
}

// Whether some of a parallel cut lies side by side with the player's.
fn Sweep.is_abreast(self, other: Cut) -> Bool { other.chords.any(chord => @cut.is_beside(chord)) }

// Judges as much of a cut as it takes to divide the heaps. It's none if that makes too few pieces,
// or is out of order.
fn Sweep.judged(self, cut: Cut, shift: F64) -> Attempt? {
  claim if result is some(attempt) { identical(attempt.slid.cut.line, cut.line) }

  parts = cut.apply(@pieces)
  if cut.chords.is_empty() or parts.size < @targets.size { return none }
  handout = best_handout(@targets, apportion(@targets.sum(), parts.map(size_of)))
  if cut.chords.size > 1 and needed_part(cut, parts, handout.owners) is some(needed) {
    if needed.chords.size < cut.chords.size { return @judged(needed, shift) }
  }

  if @lineup.fit_of_next(@before, cut) != :apart { return none }
  slid = SlidCut { cut, shift, is_fair: handout.error == 0, strays: cut.strays_from(@cut) }
  Attempt { slid, misfit: @misfit(parts, handout.owners) }
}

// Leaves off the ends of a cut, as far as the parts on both sides of it have the same owner.
fn needed_part(cut: Cut, parts: [Piece], owners: [Int]) -> Cut? {
  edges = parts.map(part => part.edges(of_crust: false))
  cut.stroke_over(chord => {
    (from, to) = (cut.line.at(chord.entry.along), cut.line.at(chord.exit.along))
    sides = [Segment { from, to }, Segment { from: to, to: from }].map(edge => {
      edges.find_where(all => all.has(edge)) else panic("a chord has bread on both sides")
    })

    owners[sides[0]] != owners[sides[1]]
  })
}

// The total error, before any rounding. A little is added for the worst miss, so that of several
// places with the same total, the most even one is best.
fn Sweep.misfit(self, parts: [Piece], owners: [Int]) -> F64 {
  var weights = List.filled(@targets.size, 0.0)
  for index, part in parts { weights[owners[index]] += part.area() * @grams_per_area }
  weights.sort_by(grams => -grams)

  var total = 0.0, worst = 0.0
  for index, target in @targets {
    miss = (weights[index] - F64(target)).abs()
    (total, worst) = (total + miss, max(worst, miss))
  }

  total + 0.01 * worst
}
