// Cuts a loaf over again, with each of the player's cuts slid to where it would have been fair.
import ./basket { Job }
import ./board { Board, Step }
import ./knife { Cut }
import ./piece { Piece }
import ./sizes { add_up_to }
import ./slide { Attempt, Search, strokes_along }
import ./weighing { Weighing, weigh }

// What became of one of the player's cuts. One that only opened a hole stays where it is, and one
// that only made an offcut is wasted. One that did both is trimmed to its opening. An opening is
// left out if, after the fair cuts before it, it would part the loaf.
pub type Correction = slid(Attempt) | opening | trimmed(Cut) | left_out | wasted | hopeless

// There's a correction for each cut. The weighing is of the pieces that they leave together, if
// there are enough of those.
pub data Recut { corrections: List<Correction>, pieces: List<Piece>, weighing: Weighing? }

spec fn finds_fault(correction: Correction) -> Bool {
  match correction {
    :slid(attempt) => not attempt.is_fair or attempt.shift != 0.0
    :opening | :trimmed(_) | :wasted => false
    :left_out | :hopeless => true
  }
}

pub fn recut(job: Job, board: Board, weighing: Weighing) -> Recut {
  claim result.corrections.size == board.steps.size

  // A player who is 0 g off is never told that a cut was unfair, or should have been elsewhere.
  claim if weighing.error == 0 { not result.corrections.any(finds_fault) }

  // Nor is a corrected cut called unfair if following them all would be 0 g off.
  claim if result.weighing is some(ideal) and ideal.error == 0 {
    every correction in result.corrections {
      if correction is :slid(attempt) { attempt.is_fair }
    }
  }

  targets = targets_at_each_step(job, board, weighing)
  if weighing.error == 0 {
    corrections = List.filled_by(board.steps.size, index => {
      as_drawn(board.steps[index], parts_customers: targets[index + 1].size > targets[index].size)
    })

    return Recut { corrections, pieces: board.pieces, weighing }
  }

  grams_per_area = F64(job.loaf.grams) / job.loaf.whole.area()
  var pieces: List<Piece> = [job.loaf.whole], corrections = List<Correction>()
  for index, step in board.steps {
    search = Search {
      pieces: copy pieces,
      cut: step.cut,
      targets: targets[index + 1],
      grams_per_area,
    }

    (correction, cut) =
      correct(step, search, parts_customers: search.targets.size > targets[index].size)
    if cut is some(made) { pieces = made.apply(pieces) }
    corrections.push(correction)
  }

  if not add_up_to(pieces, board.loaf_size) { panic("a cut loses no bread, and makes none") }
  if pieces.size < job.orders.size { return Recut { corrections, pieces, weighing: none } }

  // An early cut can be a gram off that the rounding at the end gives back.
  followed = weigh(job, pieces)
  if followed.error == 0 { corrections = corrections.map(called_fair) }
  Recut { corrections, pieces, weighing: followed }
}

fn called_fair(correction: Correction) -> Correction {
  if correction is :slid(attempt) {
    :slid(Attempt { ..attempt, is_fair: true })
  } else {
    correction
  }
}

// What to say of a cut that needs no correction.
fn as_drawn(step: Step, parts_customers: Bool) -> Correction {
  if parts_customers {
    return :slid(Attempt { cut: step.cut, shift: 0.0, misfit: 0.0, is_fair: true, strays: false })
  }

  opening = opening_of(step) else return :wasted
  if opening == step.cut { :opening } else { :trimmed(opening) }
}

// The correction for a step, and the cut to make in its place.
fn correct(step: Step, search: Search, parts_customers: Bool) -> (Correction, Cut?) {
  if parts_customers {
    attempt = search.nearest_fair() else return (:hopeless, none)
    return (:slid(attempt), attempt.cut)
  }

  opening = opening_of(step) else return (:wasted, none)
  same = opening.repeated_in(search.pieces) else return (:left_out, none)
  if adds_pieces(same, search.pieces) { return (:left_out, none) }
  if opening == step.cut { (:opening, same) } else { (:trimmed(same), same) }
}

// As much of a cut as one stroke could make without parting anything, which only opens holes.
fn opening_of(step: Step) -> Cut? {
  openings = strokes_along(step.cut).filter(cut => not adds_pieces(cut, step.before))
  openings.max_by(cut => cut.chords.size)
}

fn adds_pieces(cut: Cut, pieces: [Piece]) -> Bool { cut.apply(pieces).size > pieces.size }

// What the pieces should have weighed at the start and after each cut, from heavy to light. Each is
// owed the orders of all the customers whose heaviest piece came from it.
fn targets_at_each_step(job: Job, board: Board, weighing: Weighing) -> List<List<Int>> {
  var owed = List.filled(board.pieces.size, 0)
  for customer, order in job.orders { owed[weighing.pieces_of(customer)[0]] = order.grams }

  var history = List<List<Int>>()
  for step in reverse board.steps {
    earlier = owed_before(step, owed)
    history.push(replace(edit owed, earlier))
  }

  history.push(owed)
  history.reversed().map(all => all.filter(grams => grams > 0).sorted_by(grams => -grams))
}

fn owed_before(step: Step, owed_after: [Int]) -> List<Int> {
  var owed = List<Int>(), first = 0
  for index, piece in step.before {
    parts = step.cut.parts_of(piece, index).size
    owed.push(owed_after[first..first + parts].sum())
    first += parts
  }

  owed
}
