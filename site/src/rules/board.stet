// A loaf that's being cut.
import ./basket { Job }
import ./knife { Cut, Stroke, plan_cut }
import ./piece { Piece }
import ./sizes { add_up_to, is_all_the_bread, size_of }

// A cut that was made, and the pieces that it was made in.
pub data Step { cut: Cut, before: List<Piece> }

pub type Board {
  pub readonly customers: Int,
  pub readonly loaf_size: Int,
  pub readonly pieces: List<Piece>,
  pub readonly steps: List<Step> = [],
}
  claim is_all_the_bread(@pieces, @loaf_size)
  // No cut was made once there was a piece for everyone.
  claim every step in @steps { step.before.size < @customers }

pub fn Board.new(job: Job) -> Board {
  (pieces, loaf_size) = (List.filled(1, job.loaf.whole), size_of(job.loaf.whole))
  if not add_up_to(pieces, loaf_size) { panic("a loaf has bread in it, and fits on the board") }
  Board { customers: job.orders.size, loaf_size, pieces }
}

// The board after these strokes, or none if one of them can't be made.
pub fn replay(job: Job, strokes: [Stroke]) -> Board? {
  claim if result is some(board) {
    board.customers == job.orders.size
      and board.loaf_size == size_of(job.loaf.whole)
      and board.steps.size == strokes.size
  }

  var board = Board(job)
  for stroke in strokes {
    if not board.cut(stroke) { return none }
  }

  board
}

// Whether there's a piece for everyone. The knife is then put down, or a player could dice the loaf
// and leave it to the assignment to find pieces that fit.
pub fn Board.is_ready(self) -> Bool { @pieces.size >= @customers }

// Returns false if the stroke cuts nothing, or the knife has been put down.
pub fn Board.cut(edit self, stroke: Stroke) -> Bool {
  claim result == (old @pieces.size < @customers and plan_cut(old @pieces, stroke) is not none)
  claim result or identical(self, old self)
  claim @customers == old @customers and @loaf_size == old @loaf_size
  claim if result { @steps.size == old @steps.size + 1 }

  if @is_ready() { return false }
  cut = plan_cut(@pieces, stroke) else return false
  parts = cut.apply(@pieces)
  if not add_up_to(parts, @loaf_size) { panic("a cut loses no bread, and makes none") }
  @steps.push(Step { cut, before: replace(edit @pieces, parts) })
  true
}
