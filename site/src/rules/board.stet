// A loaf that's being cut.
import ./basket { Job }
import ./knife { Cut, Stroke, plan_cut }
import ./piece { Piece }

// A cut that was made, and the pieces that it was made in.
pub data Step { cut: Cut, before: List<Piece> }

pub type Board {
  pub readonly customers: Int,
  pub readonly pieces: List<Piece>,
  pub readonly steps: List<Step> = [],
}

pub fn Board.new(job: Job) -> Board {
  Board { customers: job.orders.size, pieces: [job.loaf.whole] }
}

// The board after these strokes, or none if one of them can't be made.
pub fn replay(job: Job, strokes: [Stroke]) -> Board? {
  var board = Board(job)
  for stroke in strokes {
    if not board.cut(stroke) { return none }
  }

  board
}

// Whether there's a piece for everyone. The knife is then put down, or a player could dice the loaf
// and leave it to the assignment to find pieces that fit.
pub fn Board.is_ready(self) -> Bool { @pieces.size >= @customers }

// Returns false if the stroke cuts nothing, or the knife has been put down.
pub fn Board.cut(edit self, stroke: Stroke) -> Bool {
  claim result or identical(self, old self)

  if @is_ready() { return false }
  cut = plan_cut(@pieces, stroke) else return false
  parts = cut.apply(@pieces)
  @steps.push(Step { cut, before: replace(edit @pieces, parts) })
  true
}
