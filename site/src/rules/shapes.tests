// Square-cornered loaves for tests, whose areas are easy to work out by hand.
import fnv
import math { tau }
import random { Rng }
import ./basket { BasketCode, Job, Regular, job_for, job_of }
import ./board { Board, replay }
import ./geometry { Point, Segment, heading, line_through, point }
import ./knife { Cut, Stroke, cut_across }
import ./loaf { Loaf }
import ./piece { Corner, Piece, Rim }
import ./recipes { Bread, Dough }

pub fn rim(corners: [(Int, Int)]) -> Rim {
  Rim { corners: corners.map(((x, y)) => Corner { at: point(F64(x), F64(y)) }) }
}

pub fn box(left: Int, top: Int, right: Int, bottom: Int) -> Rim {
  rim([(left, top), (right, top), (right, bottom), (left, bottom)])
}

pub fn hole(left: Int, top: Int, right: Int, bottom: Int) -> Rim {
  Rim { corners: box(left, top, right, bottom).corners.reversed() }
}

// It's 600 by 100.
pub fn tin_loaf() -> Piece { Piece { rims: [box(100, 100, 700, 200)] } }

// It's 300 square, with a hole of 100 square in the middle.
pub fn square_ring() -> Piece {
  Piece { rims: [box(100, 100, 400, 400), hole(200, 200, 300, 300)] }
}

// It's 300 square, less a notch from the top that's 100 wide and 200 deep.
pub fn horseshoe() -> Piece {
  left_arm = [(100, 400), (100, 100), (200, 100), (200, 300)]
  right_arm = [(300, 300), (300, 100), (400, 100), (400, 400)]
  Piece { rims: [rim(left_arm[..] + right_arm)] }
}

// A head that's 200 square and a handle of 400 by 100, so that it's halved at x = 300.
pub fn mallet() -> Piece {
  top = [(100, 100), (300, 100), (300, 150), (700, 150)]
  bottom = [(700, 250), (300, 250), (300, 300), (100, 300)]
  Piece { rims: [rim(top[..] + bottom)] }
}

// The square ring, with a hook that's 20 thick over its top, as far left as x = 210.
pub fn hooked_ring() -> Piece {
  hook = [(380, 100), (380, 60), (210, 60), (210, 40), (400, 40)]
  Piece { rims: [rim(hook[..] + [(400, 400), (100, 400), (100, 100)]), hole(200, 200, 300, 300)] }
}

pub fn stroke(x1: i16, y1: i16, x2: i16, y2: i16) -> Stroke { Stroke { x1, y1, x2, y2 } }

// Strokes from one side of the board to the other.
pub fn down_at(x: i16) -> Stroke { stroke(x, 0, x, 480) }
pub fn across_at(y: i16) -> Stroke { stroke(0, y, 1000, y) }

// These leave the wheat ear of the basket "rye" in over a dozen pieces.
pub fn diced_wheat_ear() -> List<Stroke> {
  [stroke(10, 280, 990, 290), stroke(10, 460, 990, 240), stroke(10, 110, 990, 330)]
}

pub fn job_with(whole: Piece, grams: Int, shares: [Int]) -> Job {
  job_of(Loaf { bread: :club, dough: Dough { rolls: [] }, whole, grams }, shares, Regular.all)
}

pub fn job_in(basket: BasketCode, bread: Bread) -> Job { job_for(bread, fnv.hash_64(basket)) }

pub fn cut_up(job: Job, strokes: [Stroke]) -> Board {
  replay(job, strokes) else panic("a stroke was refused")
}

// Cuts along the stretches that the page draws for a cut.
pub fn traced(drawn: Cut, pieces: [Piece]) -> List<Piece> {
  var cut = cut_across(pieces, drawn.line)
  cut.chords.retain(chord => {
    covered =
      math.sum_of(drawn.chords, own => max(chord.overlap(own.entry.along, own.exit.along), 0.0))
    2.0 * covered >= chord.exit.along - chord.entry.along
  })

  cut.apply(pieces)
}

// The ways to draw a random stroke. On a coarse grid, strokes often repeat a line or meet at a
// point. One that grazes runs along an edge or through a corner, and a wild one begins and ends
// anywhere that a link can hold.
pub type Hand = coarse | free | grazing | wild

pub fn random_stroke(pieces: [Piece], hand: Hand, edit rng: Rng) -> Stroke {
  match hand {
    :coarse => stroke_between(on_grid(100, 80, edit rng), on_grid(100, 80, edit rng))
    :free => stroke_between(on_grid(1, 1, edit rng), on_grid(1, 1, edit rng))
    :grazing => graze(pieces, [8.0, 40.0, 200.0, 900.0][rng.below(4)], edit rng)
    :wild => graze(pieces, 32_000.0, edit rng)
  }
}

fn on_grid(across: Int, down: Int, edit rng: Rng) -> Point {
  point(F64(across * rng.between(0, 1000 / across)), F64(down * rng.between(0, 480 / down)))
}

pub fn stroke_between(from: Point, to: Point) -> Stroke {
  ends = [from.x, from.y, to.x, to.y].map(it => i16(it.round().to_int_clamped(-32_768, 32_767)))
  stroke(ends[0], ends[1], ends[2], ends[3])
}

// A stroke's ends are whole numbers, so this tries many, and keeps the one that's nearest its aim.
fn graze(pieces: [Piece], reach: F64, edit rng: Rng) -> Stroke {
  piece = pieces[rng.below(pieces.size)]
  edges = piece.edges(of_crust: rng.chance(0.6))
  edge = rng.choice(edges) else Segment { from: piece.center(), to: point(0.0, 0.0) }
  aim = edge.from.toward(edge.to, 0.5 * F64(rng.below(3)))
  aside = if rng.chance(0.6) { edge.to.minus(edge.from) } else { heading(tau * rng.float()) }
  along = aside.times(reach / aside.length())

  tries = List.filled_by([1, 20, 400][rng.below(3)], _ => {
    (back, on) = (0.5 + 0.6 * rng.float(), 0.5 + 0.6 * rng.float())
    stroke_between(aim.minus(along.times(back)), aim.plus(along.times(on)))
  })

  nearest = tries.min_by(it => line_through(it.from(), it.to())?.aside(aim).abs() else reach)
  nearest else panic("there's always one try")
}

// Slashes at the loaf until there's a piece for everyone, and usually until the cuts are used up.
pub fn cut_at_random(job: Job, hand: Hand, edit rng: Rng) -> Board {
  var board = Board(job)
  while not board.is_ready() or (board.can_cut() and rng.chance(0.9)) {
    _ = board.cut(random_stroke(board.pieces, hand, edit rng))
  }

  board
}
