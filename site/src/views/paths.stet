// Writes shapes as SVG path data.
import ../rules/dough { Lump }
import ../rules/geometry { Point, Segment, line_through, point }
import ../rules/piece { Piece }

fn pair(spot: Point) -> Text { "{spot.x.to_fixed(1)},{spot.y.to_fixed(1)}" }

fn polygon(corners: [Point]) -> Text { "M{corners.map(pair).join("L")}Z" }

pub fn outline(piece: Piece) -> Text {
  piece.rims.map(rim => polygon(rim.corners.map(corner => corner.at))).join("")
}

pub fn lines(segments: [Segment]) -> Text {
  segments.map(segment => "M{pair(segment.from)}L{pair(segment.to)}").join("")
}

// A disc for each lump, and a band from each to the next. They all run clockwise, so they fill as
// one.
pub fn rope(lumps: [Lump]) -> Text {
  var path = lumps.map(disc).join("")
  for index in 1..lumps.size {
    (from, to) = (lumps[index - 1], lumps[index])
    line = line_through(from.at, to.at) else continue
    length = from.at.distance(to.at)
    corners = [(-from.radius, 0.0), (-to.radius, length), (to.radius, length), (from.radius, 0.0)]
    path += polygon(corners.map(((aside, along)) => line.shifted(aside).at(along)))
  }

  path
}

fn disc(lump: Lump) -> Text {
  reach = point(lump.radius, 0.0)
  (left, right) = (pair(lump.at.minus(reach)), pair(lump.at.plus(reach)))
  "M{left}A1,1 0 0 1 {right}A1,1 0 0 1 {left}Z"
}

// A leaf shape round a segment. `bulge` is its width as a fraction of its length.
pub fn leaf(spine: Segment, bulge: F64) -> Text {
  along = spine.to.minus(spine.from)
  aside = point(-along.y, along.x).times(bulge)
  middle = spine.from.toward(spine.to, 0.5)
  (from, to) = (pair(spine.from), pair(spine.to))
  "M{from}Q{pair(middle.plus(aside))} {to}Q{pair(middle.minus(aside))} {from}Z"
}
