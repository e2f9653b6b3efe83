// Turns rolls of dough into the outline of a loaf. Rolls that touch swell into each other.
import ./geometry { Point, Segment, board_height, board_width, bounds_of, point }
import ./piece { Corner, Piece, Rim, pieces_from }

// The dough is sampled on a grid with this spacing.
const spacing = 5
const columns = board_width / spacing + 1
const rows = board_height / spacing + 1

// Rolls that come this near each other fill in the crease between them.
const blending = 9.0

// A hole that's smaller than this closes in the oven.
const smallest_hole = 150.0

pub data Lump { at: Point, radius: F64 }

pub fn Lump.toward(self, other: Lump, fraction: F64) -> Lump {
  Lump { at: @at.toward(other.at, fraction), radius: @radius + (other.radius - @radius) * fraction }
}

// A rope of dough through some lumps. A single lump is a bun.
pub data Roll { lumps: List<Lump> }

// Any dough that isn't joined to the largest part is left in the oven, so a loaf is one piece.
pub fn bake(rolls: [Roll]) -> Piece {
  var depths = List.filled(columns * rows, -100.0)
  for roll in rolls { add_roll(edit depths, roll) }
  rims = outlines(depths).filter(rim => rim.area().abs() >= smallest_hole)
  pieces_from(rims).max_by(piece => piece.area()) else panic("there's no dough on the board")
}

// How far inside the roll a spot is. It's negative outside.
fn Roll.depth_at(self, spot: Point) -> F64 {
  var depth = @lumps[0].radius - @lumps[0].at.distance(spot)
  for index in 1..@lumps.size {
    (from, to) = (@lumps[index - 1], @lumps[index])
    nearest = Segment { from: from.at, to: to.at }.nearest_to(spot)
    fraction = from.at.distance(nearest) / from.at.distance(to.at)
    depth = max(depth, from.toward(to, fraction).radius - nearest.distance(spot))
  }

  depth
}

// The corners of a square round each lump.
pub fn Roll.extremes(self) -> List<Point> {
  @lumps.flat_map(
    lump => [-lump.radius, lump.radius].map(reach => lump.at.plus(point(reach, reach)))
  )
}

// The grid's border is left empty, so that every outline closes.
fn add_roll(edit depths: [F64], roll: Roll) {
  bounds = bounds_of(roll.extremes())
  margin = 2.0 * blending
  for row in grid_line(bounds.low.y - margin, rows)..=grid_line(bounds.high.y + margin, rows) {
    for column in grid_line(bounds.low.x - margin, columns)..=grid_line(
      bounds.high.x + margin,
      columns,
    ) {
      sample = row * columns + column
      depths[sample] = blend(depths[sample], roll.depth_at(place_of(sample)))
    }
  }
}

fn grid_line(position: F64, lines: Int) -> Int {
  (position / F64(spacing)).to_int_clamped(1, lines - 2)
}

fn place_of(sample: Int) -> Point {
  point(F64(sample % columns * spacing), F64(sample / columns * spacing))
}

// The greater of two depths, and a little more if they're close.
fn blend(a: F64, b: F64) -> F64 {
  closeness = max(blending - (a - b).abs(), 0.0)
  max(a, b) + closeness * closeness / (4.0 * blending)
}

// Two neighboring samples that the crust passes between.
data Gap { inside: Int, outside: Int }

// Traces the lines on which the depth is zero, by marching squares.
fn outlines(depths: [F64]) -> List<Rim> {
  var next_gap = Map<Gap, Gap>()
  for row in 0..rows - 1 {
    for column in 0..columns - 1 { link_gaps(edit next_gap, depths, row * columns + column) }
  }

  var rims = List<Rim>()
  for start in next_gap.keys() {
    var corners = List<Corner>(), gap = start
    while next_gap.swap_remove(gap) is some(next) {
      fraction = depths[gap.inside] / (depths[gap.inside] - depths[gap.outside])
      corners.push(Corner { at: place_of(gap.inside).toward(place_of(gap.outside), fraction) })
      gap = next
    }

    if not corners.is_empty() { rims.push(Rim { corners }) }
  }

  rims
}

// Goes clockwise round a square, and links each gap that leaves the dough to the next that enters
// it.
fn link_gaps(edit next_gap: Map<Gap, Gap>, depths: [F64], top_left: Int) {
  samples = [top_left, top_left + 1, top_left + columns + 1, top_left + columns]
  for side in 0..4 {
    leaving = Gap { inside: samples[side], outside: samples[(side + 1) % 4] }
    if depths[leaving.inside] <= 0.0 or depths[leaving.outside] > 0.0 { continue }
    var back = side + 2
    while depths[samples[back % 4]] <= 0.0 { back += 1 }
    next_gap[leaving] = Gap { inside: samples[back % 4], outside: samples[(back - 1) % 4] }
  }
}
