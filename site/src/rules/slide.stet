// Slides one cut sideways, to find where it would have been fair.
import ./grams { apportion }
import ./knife { Chord, Cut, cut_across }
import ./piece { Piece }
import ./sizes { size_of }

// The cut is first tried at this spacing, and then more finely near each promising place.
const stride = 4.0

// `cut` should leave `pieces` in parts that weigh `targets`, which are sorted from heavy to light.
pub data Search { pieces: List<Piece>, cut: Cut, targets: List<Int>, grams_per_area: F64 }

// A cut that has been moved aside by `shift`, and the grams by which it misses. It's fair if the
// scales, which show only whole grams, would find no miss. It strays if it has a stretch that isn't
// beside any of the player's.
pub data Attempt { cut: Cut, shift: F64, misfit: F64, is_fair: Bool, strays: Bool }

spec fn Search.is_parallel(self, other: Cut) -> Bool {
  identical(other.line.direction, @cut.line.direction)
}

// The nearest fair cut that's parallel to the player's, or else the fairest. It's none if no
// parallel cut makes enough pieces.
pub fn Search.nearest_fair(self) -> Attempt? {
  claim if result is some(best) { @is_parallel(best.cut) }

  var found = List<Attempt>()

  // Most cuts are nearly right, so look close by first. A fair cut that's beside the player's is
  // preferred to one on another stretch of the line, such as the far side of a ring.
  for (strides, roams) in [(10, false), (40, false), (260, false), (260, true)] {
    found.append(@local_bests(strides, roams))
    best = nearest_of_the_fair(found) else continue
    if roams or @is_abreast(best.cut) { return best }

    // This one is on another stretch itself, so it has no claim to beat a nearer one.
    found.append(@local_bests(strides, roams: true))
    return nearest_of_the_fair(found)
  }

  found.min_by(attempt => attempt.misfit)
}

fn nearest_of_the_fair(attempts: [Attempt]) -> Attempt? {
  attempts.filter(attempt => attempt.is_fair).min_by(attempt => attempt.shift.abs())
}

// The places within some strides of the cut at which it's fairer than it is to either side.
fn Search.local_bests(self, strides: Int, roams: Bool) -> List<Attempt> {
  claim every best in result { @is_parallel(best.cut) }

  tried = List.filled_by(2 * strides + 1, index => @attempt(F64(index - strides) * stride, roams))
  var bests = List<Attempt>()
  for index, outcome in tried {
    attempt = outcome else continue
    neighbors = tried[max(index - 1, 0)..min(index + 2, tried.size)]
    if neighbors.any(other => other is some(rival) and rival.misfit < attempt.misfit) { continue }
    bests.push(@refined(attempt, roams))
  }

  bests
}

fn Search.refined(self, rough: Attempt, roams: Bool) -> Attempt {
  claim if @is_parallel(rough.cut) { @is_parallel(result.cut) }

  var best = copy rough, nudge = stride / 2.0
  while nudge > 0.001 {
    for shift in [best.shift - nudge, best.shift + nudge] {
      if @attempt(shift, roams) is some(tried) and tried.misfit < best.misfit { best = tried }
    }

    nudge /= 2.0
  }

  best
}

// The fairest stroke along the shifted line.
fn Search.attempt(self, shift: F64, roams: Bool) -> Attempt? {
  claim if result is some(best) { @is_parallel(best.cut) }

  var strokes = strokes_along(cut_across(@pieces, @cut.line.shifted(shift)))
  if not roams and strokes.any(cut => @is_abreast(cut)) { strokes.retain(cut => @is_abreast(cut)) }
  strokes.filter_map(cut => @judged(cut, shift)).min_by(attempt => attempt.misfit)
}

// One stroke can cut any run of neighboring chords.
pub fn strokes_along(across: Cut) -> List<Cut> {
  claim every cut in result { identical(cut.line, across.line) }

  var cuts = List<Cut>()
  for first in 0..across.chords.size {
    for last in first..across.chords.size {
      cuts.push(Cut { line: across.line, chords: across.chords[first..last + 1] })
    }
  }

  cuts
}

// Whether some of a parallel cut lies side by side with the player's.
fn Search.is_abreast(self, other: Cut) -> Bool { other.chords.any(chord => @is_beside(chord)) }

fn Search.is_beside(self, chord: Chord) -> Bool {
  @cut.chords.any(own => chord.overlap(own.entry.along, own.exit.along) > 0.0)
}

// It's none if the cut makes too few pieces.
fn Search.judged(self, cut: Cut, shift: F64) -> Attempt? {
  parts = cut.apply(@pieces)
  if parts.size < @targets.size { return none }
  weights = apportion(@targets.sum(), parts.map(size_of)).sorted_by(grams => -grams)
  is_fair = weights[..@targets.size] == @targets
  strays = not cut.chords.all(chord => @is_beside(chord))
  Attempt { cut, shift, misfit: @misfit(parts), is_fair, strays }
}

// The total error, before any rounding. A little is added for the worst miss, so that of several
// places with the same total, the most even one is best.
fn Search.misfit(self, parts: [Piece]) -> F64 {
  weights = parts.map(part => part.area() * @grams_per_area).sorted_by(grams => -grams)
  var total = 0.0, worst = 0.0
  for index, target in @targets {
    miss = (weights[index] - F64(target)).abs()
    (total, worst) = (total + miss, max(worst, miss))
  }

  total + 0.01 * worst
}
