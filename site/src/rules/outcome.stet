// Works out what came of some strokes. Scores are always found this way, and never stored or sent.
import ./basket { Job }
import ./board { Board, replay }
import ./correction { Recut }
import ./eye { Lean, lean_of }
import ./fair { recut }
import ./knife { Stroke }
import ./weighing { Weighing, weigh }

pub data Outcome { board: Board, weighing: Weighing, fair: Recut, lean: Lean? }

// It's none unless the strokes make a piece for everyone.
fn finished_board(job: Job, strokes: [Stroke]) -> Board? {
  board = try replay(job, strokes)
  if board.is_ready() { board } else { none }
}

pub fn outcome_of(job: Job, strokes: [Stroke]) -> Outcome? {
  board = try finished_board(job, strokes)
  weighing = weigh(job, board.pieces)
  fair = recut(job, board, weighing)
  Outcome { lean: lean_of(job, board.pieces, weighing, fair), board, weighing, fair }
}

// The error on each of a basket's loaves, up to the first whose strokes are missing or don't fit
// it.
pub fn errors_of(jobs: [Job], loaves: [List<Stroke>]) -> List<Int> {
  claim result.size <= min(jobs.size, loaves.size)

  var errors = List<Int>()
  for index in 0..min(jobs.size, loaves.size) {
    board = finished_board(jobs[index], loaves[index]) else break
    errors.push(weigh(jobs[index], board.pieces).error)
  }

  errors
}
