// Cuts a loaf over again, with each of the player's strokes slid aside, and weighs it.
import ./basket { Job }
import ./board { Board, Step }
import ./piece { Piece }
import ./slices { Pair }
import ./weighing { Weighing, weigh }

// The pieces that are weighed are the board's, from left to right, so that no tie between them is
// settled by the order of the cuts.
pub data Trial { shifts: List<F64>, board: Board, pieces: List<Piece>, weighing: Weighing }

// There's a parallel cut for each step, and they were made on a board with the job's allowance.
pub spec fn Trial.follows(self, job: Job, steps: [Step]) -> Bool {
  @board.customers == job.orders.size
    and @board.steps.size == steps.size
    and every index, step in steps {
      identical(@board.steps[index].cut.line.direction, step.cut.line.direction)
    }
}

pub spec fn Trial.is_fair(self, job: Job, steps: [Step]) -> Bool {
  @follows(job, steps) and @weighing.error == 0
}

// Whether these slices are still in the same order, and still don't cross.
pub fn Trial.keeps_apart(self, pairs: [Pair]) -> Bool {
  pairs.all(pair => pair.bearing_in(@board.steps) == pair.bearing)
}

// It's none if the knife would refuse a slid stroke, or they'd leave too few pieces. Unless it
// `roams`, a stroke stops at the last bread that's beside the player's cut, and clips nothing
// beyond.
pub fn trial_of(job: Job, steps: [Step], shifts: [F64], roams: Bool = false) -> Trial? {
  claim if result is some(trial) { trial.follows(job, steps) }

  var board = Board(job)
  for index, step in steps {
    invariant board.customers == job.orders.size and board.steps.size == index
    invariant every made in 0..index {
      identical(board.steps[made].cut.line.direction, steps[made].cut.line.direction)
    }

    if not board.can_cut() { return none }
    whole = try step.cut.slid_in(board.pieces, step.stroke, shifts[index])
    cut = if roams { whole } else { try whole.stroke_over(chord => step.cut.is_beside(chord)) }
    board.make(step.stroke, cut)
  }

  if not board.is_ready() { return none }
  pieces = board.pieces.sorted_by(piece => piece.center().x)
  Trial { shifts, board, weighing: weigh(job, pieces), pieces }
}
