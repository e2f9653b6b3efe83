// A loaf as it lies on the board.
import random { Rng }
import ./chance { between }
import ./dough { Lump, Roll, bake }
import ./geometry { Point, Segment, board_height, board_width, bounds_of, heading, point }
import ./grams { most_grams }
import ./piece { Piece }
import ./recipes { Bread, Dough, shape }

// The room that's left round a loaf, for a stroke to begin and end in.
const margin = 38.0

pub data Loaf { bread: Bread, dough: Dough, whole: Piece, grams: Int } where 0 < grams <= most_grams

pub fn bake_loaf(bread: Bread, edit rng: Rng) -> Loaf {
  shaped = shape(bread, edit rng)
  dough = fit_to_board(toss(shaped, edit rng))
  grams = rng.between(bread.usual_grams * 9 / 10, bread.usual_grams * 11 / 10)
  Loaf { bread, whole: bake(dough.rolls), dough, grams }
}

// Flips and tilts the dough, so that its heavy end could be anywhere.
fn toss(dough: Dough, edit rng: Rng) -> Dough {
  tilt = heading(between(edit rng, -0.22, 0.22))
  right = tilt.times(if rng.chance(0.5) { 1.0 } else { -1.0 })
  down = point(-tilt.y, tilt.x).times(if rng.chance(0.5) { 1.0 } else { -1.0 })
  moved(dough, 1.0, spot => right.times(spot.x).plus(down.times(spot.y)))
}

fn fit_to_board(dough: Dough) -> Dough {
  bounds = bounds_of(dough.rolls.flat_map(roll => roll.extremes()))
  (width, height) = (F64(board_width), F64(board_height))
  scale = min((width - 3.0 * margin) / bounds.width(), (height - 2.0 * margin) / bounds.height())
  middle = point(width / 2.0, height / 2.0)
  moved(dough, scale, spot => spot.minus(bounds.middle()).times(scale).plus(middle))
}

fn moved(dough: Dough, scale: F64, move: fn(Point) -> Point) -> Dough {
  rolls = dough.rolls.map(roll => {
    Roll { lumps: roll.lumps.map(lump => Lump { at: move(lump.at), radius: lump.radius * scale }) }
  })

  slashes = dough.slashes.map(slash => Segment { from: move(slash.from), to: move(slash.to) })
  Dough { rolls, slashes }
}
