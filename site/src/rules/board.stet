// A loaf that's being cut.
import ./basket { Job }
import ./knife { Cut, Stroke, plan_cut }
import ./piece { Piece }
import ./sizes { add_up_to, is_all_the_bread, size_of }

// A stroke, the cut that was made for it, and the pieces that it was made in. If it parts no bread,
// it opens a hole.
pub data Step { stroke: Stroke, cut: Cut, before: List<Piece>, parts_bread: Bool }

pub type Board {
  pub readonly customers: Int,
  pub readonly loaf_size: Int,
  pub readonly pieces: List<Piece>,
  pub readonly steps: List<Step> = [],
}
  claim is_all_the_bread(@pieces, @loaf_size)
  // A cut counts just if there were more pieces after it.
  claim every index, step in @steps {
    after = @steps.get(index + 1)?.before.size else @pieces.size
    step.parts_bread == (after > step.before.size)
  }
  // Nobody gets more than the allowance.
  claim @steps.count(step => step.parts_bread) <= @customers - 1

pub fn Board.new(job: Job) -> Board {
  (pieces, loaf_size) = (List.filled(1, job.loaf.whole), size_of(job.loaf.whole))
  if not add_up_to(pieces, loaf_size) { panic("a loaf has bread in it, and fits on the board") }
  Board { customers: job.orders.size, loaf_size, pieces }
}

// The board after these strokes, or none if one of them can't be made.
pub fn replay(job: Job, strokes: [Stroke]) -> Board? {
  claim if result is some(board) {
    board.customers == job.orders.size
      and board.loaf_size == size_of(job.loaf.whole)
      and board.steps.size == strokes.size
  }

  board = replay_until_refused(job, strokes)
  if board.steps.size == strokes.size { board } else { none }
}

// The board as it is when the knife first refuses one of these strokes, or else after them all.
pub fn replay_until_refused(job: Job, strokes: [Stroke]) -> Board {
  var board = Board(job)
  for stroke in strokes {
    if not board.cut(stroke) { break }
  }

  board
}

// Whether there's a piece for everyone, so that they can be weighed.
pub fn Board.is_ready(self) -> Bool { @pieces.size >= @customers }

pub fn Board.cuts_left(self) -> Int { @customers - 1 - @steps.count(step => step.parts_bread) }

// The knife is put down once the cuts are used up, or a player could dice the loaf and leave it to
// the handing out to find pieces that fit.
pub fn Board.can_cut(self) -> Bool { @cuts_left() > 0 }

// Returns false if the stroke cuts nothing, or the knife has been put down.
pub fn Board.cut(edit self, stroke: Stroke) -> Bool {
  claim result == (old @cuts_left() > 0 and plan_cut(old @pieces, stroke) is not none)
  claim result or identical(self, old self)
  claim @customers == old @customers and @loaf_size == old @loaf_size
  claim if result { @steps.size == old @steps.size + 1 }

  // It uses up one cut however many pieces it makes, and none if it makes none.
  claim @cuts_left() == old @cuts_left() - if @pieces.size > old @pieces.size { 1 } else { 0 }

  if not @can_cut() { return false }
  cut = plan_cut(@pieces, stroke) else return false
  @make(stroke, cut)
  true
}

// The cut has to have been planned for the pieces that are on the board.
pub fn Board.make(edit self, stroke: Stroke, cut: Cut) {
  proved require @can_cut()

  parts = cut.apply(@pieces)
  if not add_up_to(parts, @loaf_size) { panic("a cut loses no bread, and makes none") }
  parts_bread = parts.size > @pieces.size
  @steps.push(Step { stroke, cut, before: replace(edit @pieces, parts), parts_bread })
}
