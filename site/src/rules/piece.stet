// A piece of bread is one connected shape, which may have holes. A whole loaf is a piece too.
import ./geometry { Bounds, Point, Segment, bounds_of, point }

// `is_crust` describes the edge that begins here, which is otherwise one that a knife made.
pub data Corner { at: Point, is_crust: Bool = true }

// A closed edge of the bread. It runs clockwise round the outside, and the other way round a hole.
pub data Rim { corners: List<Corner> }

// The first rim is the outside, and the rest are holes.
pub data Piece { rims: List<Rim> }

// Where the edge that begins at this corner ends.
pub fn Rim.after(self, index: Int) -> Point { @corners[(index + 1) % @corners.size].at }

// The area is negative for a hole.
pub fn Rim.area(self) -> F64 {
  var twice = 0.0
  for index, corner in @corners { twice += corner.at.cross(@after(index)) }
  twice / 2.0
}

fn Rim.surrounds(self, spot: Point) -> Bool {
  var is_inside = false
  for index, corner in @corners {
    (from, to) = (corner.at, @after(index))
    if (from.y > spot.y) == (to.y > spot.y) { continue }
    crossing = from.toward(to, (spot.y - from.y) / (to.y - from.y))
    if crossing.x > spot.x { is_inside = not is_inside }
  }

  is_inside
}

// Makes a piece of each outside rim, with the holes that lie in it.
pub fn pieces_from(take rims: List<Rim>) -> List<Piece> {
  // No rim is lost or used twice, and no hole is taken for bread.
  claim is_permutation(result.flat_map(piece => piece.rims), old rims)
  claim every piece in result { is_one_part(piece) }

  var pieces = List<Piece>(), holes = List<Rim>()
  for at, rim in take rims {
    invariant is_permutation(pieces.flat_map(piece => piece.rims) + holes, (old rims)[..at])
    invariant every hole in holes { not (hole.area() > 0.0) }

    if rim.area() > 0.0 { pieces.push(Piece { rims: [rim] }) } else { holes.push(rim) }
  }

  for at, hole in holes {
    invariant is_permutation(pieces.flat_map(piece => piece.rims) + holes[at..], old rims)

    owner = owner_of(hole, pieces) else panic("a hole has bread round it")
    spec before = pieces
    pieces[owner].rims.push(hole)
    proof adds_one_rim(before, pieces, owner, hole)
    prove identical(holes[at..], [hole] + holes[at + 1..])
  }

  pieces
}

// Giving one piece a hole adds just that rim to those of all the pieces.
proof fn adds_one_rim(before: [Piece], after: [Piece], owner: Int, hole: Rim) {
  require 0 <= owner < before.size and after.size == before.size
  require identical(after[..owner], before[..owner])
    and identical(after[owner + 1..], before[owner + 1..])
  require identical(after[owner].rims, before[owner].rims + [hole])
  claim is_permutation(
    after.flat_map(piece => piece.rims),
    before.flat_map(piece => piece.rims) + [hole],
  )

  prove identical(after, before[..owner] + [after[owner]] + before[owner + 1..])
}

// The piece has just one outside, which is its first rim.
spec fn is_one_part(piece: Piece) -> Bool {
  piece.rims.size > 0 and every at, rim in piece.rims { (rim.area() > 0.0) == (at == 0) }
}

// The smallest piece that's round the hole. One that lies in the hole may touch its edge, but is
// too small to hold it.
fn owner_of(hole: Rim, pieces: [Piece]) -> Int? {
  holders = List.filled_by(pieces.size, index => index).filter(index => {
    outside = pieces[index].rims[0]
    outside.surrounds(hole.corners[0].at) and outside.area() > -hole.area()
  })

  holders.min_by(index => pieces[index].rims[0].area())
}

pub fn Piece.holes(self) -> [Rim] { @rims[1..] }

pub fn Piece.area(self) -> F64 {
  var area = 0.0
  for rim in @rims { area += rim.area() }
  area
}

pub fn Piece.has_bread_at(self, spot: Point) -> Bool {
  @rims[0].surrounds(spot) and not @holes().any(hole => hole.surrounds(spot))
}

pub fn Piece.distance_to_edge(self, spot: Point) -> F64 {
  var nearest = F64.infinity()
  for rim in @rims {
    for index, corner in rim.corners {
      edge = Segment { from: corner.at, to: rim.after(index) }
      nearest = min(nearest, edge.nearest_to(spot).distance(spot))
    }
  }

  nearest
}

// The edges that are crust, or else those that were cut.
pub fn Piece.edges(self, of_crust: Bool) -> List<Segment> {
  var edges = List<Segment>()
  for rim in @rims {
    for index, corner in rim.corners {
      if corner.is_crust == of_crust {
        edges.push(Segment { from: corner.at, to: rim.after(index) })
      }
    }
  }

  edges
}

pub fn Piece.bounds(self) -> Bounds { bounds_of(@rims[0].corners.map(corner => corner.at)) }

// The point on which the piece would balance.
pub fn Piece.center(self) -> Point {
  var moment = point(0.0, 0.0)
  for rim in @rims {
    for index, corner in rim.corners {
      next = rim.after(index)
      moment = moment.plus(corner.at.plus(next).times(corner.at.cross(next)))
    }
  }

  moment.times(1.0 / (6.0 * @area()))
}
