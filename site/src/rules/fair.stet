// Says where each of the player's cuts would have been fair, and what's promised of that. The
// searches aren't trusted, so what they find is checked here before any of it is drawn.
import ./basket { Job }
import ./board { Board, Step }
import ./correction { Correction, Recut, SlidCut }
import ./roles { Role, roles_of }
import ./search/choice { fairest_cuts }
import ./weighing { Weighing }

spec fn finds_fault(correction: Correction) -> Bool {
  match correction {
    :slid(slid) => not slid.is_fair or slid.shift != 0.0
    :opening | :idle => false
    :left_out | :hopeless => true
  }
}

pub fn recut(job: Job, board: Board, weighing: Weighing) -> Recut {
  claim result.corrections.size == board.steps.size

  // A player who is 0 g off is never told that a cut was unfair, or should have been elsewhere.
  claim if weighing.error == 0 { not result.corrections.any(finds_fault) }

  // Nor is a corrected cut called unfair if following them all would be 0 g off.
  claim if result.weighing is some(ideal) and ideal.error == 0 {
    every correction in result.corrections {
      if correction is :slid(slid) { slid.is_fair }
    }
  }

  // The cuts that are drawn are never further off than the player's own.
  claim if result.draws_a_cut() {
    result.weighing is some(ideal) and ideal.error <= weighing.error
  }

  // Unless they're 0 g off, they aren't all called fair.
  claim if result.draws_a_cut() and result.weighing?.error != 0 {
    result.corrections.any(it => it is :slid(slid) and not slid.is_fair)
  }

  // The cuts that are drawn for slices lie in the same order as the slices.
  claim if result.keeps_order(board.steps) returns is_kept { is_kept }

  roles = roles_of(job, board, weighing)
  if weighing.error == 0 {
    corrections =
      List.filled_by(board.steps.size, index => as_drawn(board.steps[index], roles[index]))
    return Recut { corrections, pieces: board.pieces, weighing }
  }

  found = fairest_cuts(job, board, roles)
  if found.is_worth_following(weighing) and found.keeps_order(board.steps) { return found }
  Recut { ..found, corrections: roles.map(uncorrected), pieces: [], weighing: none }
}

// What to say of a cut that needs no correction.
fn as_drawn(step: Step, role: Role) -> Correction {
  match role {
    :divides(_) => :slid(SlidCut { cut: step.cut, shift: 0.0, is_fair: true, strays: false })
    :opens => :opening
    :idles => :idle
  }
}

// What to say of a cut when none is drawn.
table uncorrected(role: Role) -> Correction {
  :divides(_) => :hopeless
  :opens      => :opening
  :idles      => :idle
}
