// Cuts a loaf over again, with each of the player's cuts slid to where it would have been fair.
import ./basket { Job }
import ./board { Board, Step }
import ./correction { Correction, Recut, SlidCut }
import ./knife { Cut }
import ./limits { furthest_shift }
import ./piece { Piece }
import ./roles { Role, roles_of }
import ./search/lineup { Lineup }
import ./search/nearby { could_be_fair_nearby, slide_nearby }
import ./search/sliced { is_just_sliced, slide_slices }
import ./search/sweep { Sweep }
import ./sizes { add_up_to }
import ./weighing { Weighing, weigh }

spec fn finds_fault(correction: Correction) -> Bool {
  match correction {
    :slid(slid) => not slid.is_fair or slid.shift != 0.0
    :opening | :idle => false
    :left_out | :hopeless => true
  }
}

pub fn recut(job: Job, board: Board, weighing: Weighing) -> Recut {
  claim result.corrections.size == board.steps.size

  // A player who is 0 g off is never told that a cut was unfair, or should have been elsewhere.
  claim if weighing.error == 0 { not result.corrections.any(finds_fault) }

  // Nor is a corrected cut called unfair if following them all would be 0 g off.
  claim if result.weighing is some(ideal) and ideal.error == 0 {
    every correction in result.corrections {
      if correction is :slid(slid) { slid.is_fair }
    }
  }

  // The cuts that are drawn are never further off than the player's own.
  claim if result.draws_a_cut() {
    result.weighing is some(ideal) and ideal.error <= weighing.error
  }

  // Unless they're 0 g off, they aren't all called fair.
  claim if result.draws_a_cut() and result.weighing?.error != 0 {
    result.corrections.any(it => it is :slid(slid) and not slid.is_fair)
  }

  // The cuts that are drawn for slices lie in the same order as the slices.
  claim if result.keeps_order(board.steps) returns is_kept { is_kept }

  roles = roles_of(job, board, weighing)
  if weighing.error == 0 {
    corrections =
      List.filled_by(board.steps.size, index => as_drawn(board.steps[index], roles[index]))
    return Recut { corrections, pieces: board.pieces, weighing }
  }

  found = searched(job, board, roles)
  if found.is_worth_following(weighing) and found.keeps_order(board.steps) { return found }
  Recut { ..found, corrections: roles.map(uncorrected), pieces: [], weighing: none }
}

// The fairest cuts that can be found.
fn searched(job: Job, board: Board, roles: [Role]) -> Recut {
  // A lone cut is first swept right across the loaf, which is the surest way to its nearest place.
  is_lone = roles.count(role => role is :divides(_)) == 1
  if not is_lone and slide_nearby(job, board, roles) is some(nearby) { return nearby }
  is_sliced = not is_lone and is_just_sliced(job, board, roles)
  if is_sliced and slide_slices(job, board) is some(sliced) { return sliced }
  swept = one_by_one(job, board, roles, F64.infinity())
  if swept.weighing?.error == 0 and not goes_far(swept) and not strays(swept) { return swept }
  if is_lone and slide_nearby(job, board, roles) is some(nearby) { return nearby }

  // The loaf may be nearly fair only with the help of a cut that changed nothing. That one gets no
  // fair cut, so the others can't all be fair close by, but they mustn't be sent far away.
  if goes_far(swept) and roles.has(:idles) and could_be_fair_nearby(job, board.steps) {
    return one_by_one(job, board, roles, furthest_shift)
  }

  swept
}

fn goes_far(found: Recut) -> Bool {
  found.corrections.any(it => it is :slid(slid) and slid.shift.abs() > furthest_shift)
}

fn strays(found: Recut) -> Bool {
  found.corrections.any(it => it is :slid(slid) and slid.strays)
}

// Each cut goes to its nearest fair place within the limit, on what the earlier ones left. Slices
// keep their order.
fn one_by_one(job: Job, board: Board, roles: [Role], limit: F64) -> Recut {
  lineup = Lineup(board.steps)
  var pieces: List<Piece> = [job.loaf.whole], corrections = List<Correction>()
  for index, step in board.steps {
    before = corrections.map(it => if it is :slid(slid) { slid.cut } else { none })
    (correction, cut) = correct(job, step, roles[index], pieces, limit, lineup, before)
    if cut is some(made) { pieces = made.apply(pieces) }
    corrections.push(correction)
  }

  if not add_up_to(pieces, board.loaf_size) { panic("a cut loses no bread, and makes none") }
  was_restricted = limit < F64.infinity() or lineup.pair_count() > 0
  if pieces.size < job.orders.size {
    return Recut { corrections, pieces, weighing: none, was_restricted }
  }

  // An early cut can be a gram off that the rounding at the end gives back.
  followed = weigh(job, pieces)
  if followed.error == 0 { corrections = corrections.map(called_fair) }
  Recut { corrections, pieces, weighing: followed, was_restricted }
}

fn called_fair(correction: Correction) -> Correction {
  if correction is :slid(slid) { :slid(SlidCut { ..slid, is_fair: true }) } else { correction }
}

// What to say of a cut that needs no correction.
fn as_drawn(step: Step, role: Role) -> Correction {
  match role {
    :divides(_) => :slid(SlidCut { cut: step.cut, shift: 0.0, is_fair: true, strays: false })
    :opens => :opening
    :idles => :idle
  }
}

// What to say of a cut when none is drawn.
table uncorrected(role: Role) -> Correction {
  :divides(_) => :hopeless
  :opens      => :opening
  :idles      => :idle
}

// The correction for a step, and the cut to make in its place.
fn correct(
  job: Job,
  step: Step,
  role: Role,
  pieces: [Piece],
  limit: F64,
  lineup: Lineup,
  before: [Cut?],
) -> (Correction, Cut?) {
  match role {
    :divides(targets) => {
      grams_per_area = F64(job.loaf.grams) / job.loaf.whole.area()
      sweep = Sweep { pieces, cut: step.cut, targets, grams_per_area, limit, lineup, before }
      slid = sweep.nearest_fair() else return (:hopeless, none)
      (:slid(slid), slid.cut)
    }
    :opens => {
      same = step.cut.repeated_in(pieces) else return (:left_out, none)
      if same.apply(pieces).size > pieces.size { (:left_out, none) } else { (:opening, same) }
    }
    :idles => (:idle, none)
  }
}
