// Strokes for tests, both plain and random.
import math { tau }
import random { Rng }
import ../geometry { Point, Segment, heading, line_through, point }
import ../knife { Stroke }
import ../piece { Piece }

pub fn stroke(x1: i16, y1: i16, x2: i16, y2: i16) -> Stroke { Stroke { x1, y1, x2, y2 } }

// Strokes right across any loaf.
pub fn down_at(x: Int) -> Stroke { stroke(i16(x), 10, i16(x), 470) }
pub fn across_at(y: Int) -> Stroke { stroke(0, i16(y), 1000, i16(y)) }

// These leave the wheat ear of the basket "rye" in over a dozen pieces.
pub fn diced_wheat_ear() -> List<Stroke> {
  [stroke(10, 280, 990, 290), stroke(10, 460, 990, 240), stroke(10, 110, 990, 330)]
}

// The ways to draw a random stroke. On a coarse grid, strokes often repeat a line or meet at a
// point. One that grazes runs along an edge or through a corner, and a wild one begins and ends
// anywhere that a link can hold.
pub type Hand = coarse | free | grazing | wild

pub fn random_stroke(pieces: [Piece], hand: Hand, edit rng: Rng) -> Stroke {
  match hand {
    :coarse => stroke_between(on_grid(100, 80, edit rng), on_grid(100, 80, edit rng))
    :free => stroke_between(on_grid(1, 1, edit rng), on_grid(1, 1, edit rng))
    :grazing => graze(pieces, [8.0, 40.0, 200.0, 900.0][rng.below(4)], edit rng)
    :wild => graze(pieces, 32_000.0, edit rng)
  }
}

fn on_grid(across: Int, down: Int, edit rng: Rng) -> Point {
  point(F64(across * rng.between(0, 1000 / across)), F64(down * rng.between(0, 480 / down)))
}

pub fn stroke_between(from: Point, to: Point) -> Stroke {
  ends = [from.x, from.y, to.x, to.y].map(it => i16(it.round().to_int_clamped(-32_768, 32_767)))
  stroke(ends[0], ends[1], ends[2], ends[3])
}

// A stroke's ends are whole numbers, so this tries many, and keeps the one that's nearest its aim.
fn graze(pieces: [Piece], reach: F64, edit rng: Rng) -> Stroke {
  piece = pieces[rng.below(pieces.size)]
  edges = piece.edges(of_crust: rng.chance(0.6))
  edge = rng.choice(edges) else Segment { from: piece.center(), to: point(0.0, 0.0) }
  aim = edge.from.toward(edge.to, 0.5 * F64(rng.below(3)))
  aside = if rng.chance(0.6) { edge.to.minus(edge.from) } else { heading(tau * rng.float()) }
  along = aside.times(reach / aside.length())

  tries = List.filled_by([1, 20, 400][rng.below(3)], _ => {
    (back, on) = (0.5 + 0.6 * rng.float(), 0.5 + 0.6 * rng.float())
    stroke_between(aim.minus(along.times(back)), aim.plus(along.times(on)))
  })

  nearest = tries.min_by(it => line_through(it.from(), it.to())?.aside(aim).abs() else reach)
  nearest else panic("there's always one try")
}
