// Cuts a loaf over again, with each of the player's strokes slid aside, and weighs it.
import math
import ../basket { Job }
import ../board { Board, Step }
import ../correction { Correction, Recut, SlidCut }
import ../knife { Cut, cut_across }
import ../piece { Piece }
import ../weighing { Weighing, weigh }

// The pieces that are weighed are the board's, from left to right, so that no tie between them is
// settled by the order of the cuts.
pub data Trial { shifts: List<F64>, board: Board, pieces: List<Piece>, weighing: Weighing }

// There's a parallel cut for each step, and they were made on a board with the job's allowance.
pub spec fn Trial.follows(self, job: Job, steps: [Step]) -> Bool {
  @board.customers == job.orders.size
    and @board.steps.size == steps.size
    and every index, step in steps {
      identical(@board.steps[index].cut.line.direction, step.cut.line.direction)
    }
}

pub spec fn Trial.is_fair(self, job: Job, steps: [Step]) -> Bool {
  @follows(job, steps) and @weighing.error == 0
}

// How far the cuts have been slid in all, as a sum of squares.
pub fn Trial.distance(self) -> F64 { math.dot(@shifts, @shifts) }

pub fn Trial.is_within(self, limit: F64) -> Bool { @shifts.all(shift => shift.abs() <= limit) }

// How much a slid stroke cuts. It may stop at the last bread that's beside the player's cut, and
// clip nothing beyond. Or it may go as far as the player's stroke did, or right across the loaf.
pub type Reach = beside | whole_stroke | right_across

// It's none if the knife would refuse a slid stroke, or they'd leave too few pieces.
pub fn trial_of(job: Job, steps: [Step], shifts: [F64], reach: Reach = :beside) -> Trial? {
  claim if result is some(trial) { trial.follows(job, steps) }

  var board = Board(job)
  for index, step in steps {
    invariant board.customers == job.orders.size and board.steps.size == index
    invariant every made in 0..index {
      identical(board.steps[made].cut.line.direction, steps[made].cut.line.direction)
    }

    if not board.can_cut() { return none }
    board.make(step.stroke, try slid_cut(step, board.pieces, shifts[index], reach))
  }

  if not board.is_ready() { return none }
  pieces = board.pieces.sorted_by(piece => piece.center().x)
  Trial { shifts, board, weighing: weigh(job, pieces), pieces }
}

fn slid_cut(step: Step, pieces: [Piece], shift: F64, reach: Reach) -> Cut? {
  match reach {
    :beside => {
      whole = try step.cut.slid_in(pieces, step.stroke, shift)
      whole.stroke_over(chord => step.cut.is_beside(chord))
    }
    :whole_stroke => step.cut.slid_in(pieces, step.stroke, shift)
    :right_across => cut_across(pieces, step.cut.line.shifted(shift)).stroke_over(_ => true)
  }
}

// What the page is told of a fair trial. `used` has the position on the player's board of each of
// the trial's steps, and the rest are idle.
pub fn Trial.as_recut(self, own: Board, used: [Int]) -> Recut {
  corrections = List.filled_by(own.steps.size, index => {
    position = used.find(index) else return Correction.idle
    as_slid(own.steps[index], @board.steps[position], @shifts[position])
  })

  Recut { corrections, pieces: @pieces, weighing: @weighing }
}

fn as_slid(own: Step, slid: Step, shift: F64) -> Correction {
  if not own.parts_bread and not slid.parts_bread and shift.abs() < 0.001 { return :opening }
  :slid(SlidCut { cut: slid.cut, shift, is_fair: true, strays: slid.cut.strays_from(own.cut) })
}
