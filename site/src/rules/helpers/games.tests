// Sets up jobs for tests, and plays them through the rules.
import fnv
import random { Rng }
import ./strokes { Hand, random_stroke }
import ../basket { BasketCode, Job, Regular, job_for, job_of }
import ../board { Board, replay }
import ../knife { Stroke }
import ../loaf { Loaf }
import ../outcome { Outcome, outcome_of }
import ../piece { Piece }
import ../recipes { Bread, Dough }

pub fn job_with(whole: Piece, grams: Int, shares: [Int]) -> Job {
  job_of(Loaf { bread: :club, dough: Dough { rolls: [] }, whole, grams }, shares, Regular.all)
}

pub fn job_in(basket: BasketCode, bread: Bread) -> Job { job_for(bread, fnv.hash_64(basket)) }

pub fn cut_up(job: Job, strokes: [Stroke]) -> Board {
  replay(job, strokes) else panic("a stroke was refused")
}

pub fn played(job: Job, strokes: [Stroke]) -> Outcome {
  outcome_of(job, strokes) else panic("a stroke was refused, or there isn't a piece for everyone")
}

// Slashes at the loaf until there's a piece for everyone, and usually until the cuts are used up.
pub fn cut_at_random(job: Job, hand: Hand, edit rng: Rng) -> Board {
  var board = Board(job)
  while not board.is_ready() or (board.can_cut() and rng.chance(0.9)) {
    _ = board.cut(random_stroke(board.pieces, hand, edit rng))
  }

  board
}

pub fn played_at_random(job: Job, hand: Hand, edit rng: Rng) -> Outcome {
  played(job, cut_at_random(job, hand, edit rng).steps.map(step => step.stroke))
}
