// Sets up jobs for tests, and plays them through the rules.
import fnv
import random { Rng }
import ../basket { BasketCode, Job, Regular, job_for, job_of }
import ../board { Board, replay }
import ../knife { Stroke }
import ../loaf { Loaf }
import ../piece { Piece }
import ../recipes { Bread, Dough }
import ./strokes { Hand, random_stroke }

pub fn job_with(whole: Piece, grams: Int, shares: [Int]) -> Job {
  job_of(Loaf { bread: :club, dough: Dough { rolls: [] }, whole, grams }, shares, Regular.all)
}

pub fn job_in(basket: BasketCode, bread: Bread) -> Job { job_for(bread, fnv.hash_64(basket)) }

pub fn cut_up(job: Job, strokes: [Stroke]) -> Board {
  replay(job, strokes) else panic("a stroke was refused")
}

// Slashes at the loaf until there's a piece for everyone, and usually until the cuts are used up.
pub fn cut_at_random(job: Job, hand: Hand, edit rng: Rng) -> Board {
  var board = Board(job)
  while not board.is_ready() or (board.can_cut() and rng.chance(0.9)) {
    _ = board.cut(random_stroke(board.pieces, hand, edit rng))
  }

  board
}
