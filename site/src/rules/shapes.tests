// Square-cornered loaves for tests, whose areas are easy to work out by hand.
import random { Rng }
import ./basket { Job, Regular, job_of }
import ./board { Board, replay }
import ./geometry { point }
import ./knife { Stroke }
import ./loaf { Loaf }
import ./piece { Corner, Piece, Rim }
import ./recipes { Dough }

pub fn rim(corners: [(Int, Int)]) -> Rim {
  Rim { corners: corners.map(((x, y)) => Corner { at: point(F64(x), F64(y)) }) }
}

pub fn box(left: Int, top: Int, right: Int, bottom: Int) -> Rim {
  rim([(left, top), (right, top), (right, bottom), (left, bottom)])
}

pub fn hole(left: Int, top: Int, right: Int, bottom: Int) -> Rim {
  Rim { corners: box(left, top, right, bottom).corners.reversed() }
}

// It's 600 by 100.
pub fn tin_loaf() -> Piece { Piece { rims: [box(100, 100, 700, 200)] } }

// It's 300 square, with a hole of 100 square in the middle.
pub fn square_ring() -> Piece {
  Piece { rims: [box(100, 100, 400, 400), hole(200, 200, 300, 300)] }
}

// It's 300 square, less a notch from the top that's 100 wide and 200 deep.
pub fn horseshoe() -> Piece {
  left_arm = [(100, 400), (100, 100), (200, 100), (200, 300)]
  right_arm = [(300, 300), (300, 100), (400, 100), (400, 400)]
  Piece { rims: [rim(left_arm[..] + right_arm)] }
}

pub fn stroke(x1: i16, y1: i16, x2: i16, y2: i16) -> Stroke { Stroke { x1, y1, x2, y2 } }

// Strokes from one side of the board to the other.
pub fn down_at(x: i16) -> Stroke { stroke(x, 0, x, 480) }
pub fn across_at(y: i16) -> Stroke { stroke(0, y, 1000, y) }

pub fn job_with(whole: Piece, grams: Int, shares: [Int]) -> Job {
  job_of(Loaf { bread: :club, dough: Dough { rolls: [] }, whole, grams }, shares, Regular.all)
}

pub fn cut_up(job: Job, strokes: [Stroke]) -> Board {
  replay(job, strokes) else panic("a stroke was refused")
}

// The ways to draw a random stroke. On a coarse grid, strokes often repeat a line or meet at a point.
pub type Hand = coarse | free

fn random_stroke(hand: Hand, edit rng: Rng) -> Stroke {
  ends = match hand {
    :coarse => [(11, 100), (7, 80), (11, 100), (7, 80)].map(((lines, gap)) => rng.below(lines) * gap)
    :free => [1001, 481, 1001, 481].map(count => rng.below(count))
  }

  stroke(i16(ends[0]), i16(ends[1]), i16(ends[2]), i16(ends[3]))
}

// Slashes at the loaf until there's a piece for everyone.
pub fn cut_at_random(job: Job, hand: Hand, edit rng: Rng) -> Board {
  var board = Board(job)
  while not board.is_ready() { _ = board.cut(random_stroke(hand, edit rng)) }
  board
}
