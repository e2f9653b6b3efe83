import math
import random
import ./basket { job_for }
import ./geometry { Point, Segment, line_through, point }
import ./helpers/games { cut_at_random, job_with }
import ./helpers/shapes { horseshoe, square_ring, tin_loaf }
import ./helpers/strokes { Hand, across_at, down_at, random_stroke, stroke }
import ./recipes { Bread }

test "the knife is put down after one cut fewer than there are customers" {
  job = job_with(tin_loaf(), 600, [1, 1, 1])
  expect replay(job, [down_at(300)])?.is_ready() == false
  expect replay(job, [down_at(300), down_at(500)])?.is_ready() == true
  expect replay(job, [down_at(300), down_at(500), down_at(600)]) is none
  expect replay(job, [down_at(50)]) is none
}

test "a cut counts once, however many pieces it makes" {
  job = job_with(horseshoe(), 700, [1, 1, 1])
  board = replay(job, [across_at(200)]) else panic("the cut was refused")
  expect board.is_ready() and board.cuts_left() == 1
  expect replay(job, [across_at(200), across_at(150)])?.pieces.size == 5
  expect replay(job, [across_at(200), across_at(150), across_at(350)]) is none
}

test "a cut that only opens a hole is free, but can't be made once the knife is down" {
  (job, opening) = (job_with(square_ring(), 800, [1, 1]), stroke(250, 0, 250, 250))
  expect replay(job, [opening])?.cuts_left() == 1
  expect replay(job, [opening, down_at(150)])?.cuts_left() == 0
  expect replay(job, [down_at(150), opening]) is none
}

test "once the cuts are used up there's a piece for everyone, and only holes were free" (
  bread: Bread,
  hand: Hand,
  seed: u64,
) {
  var rng = random.new(seed)
  job = job_for(bread, seed)
  var board = Board(job)
  while board.can_cut() { _ = board.cut(random_stroke(board.pieces, hand, edit rng)) }
  expect board.is_ready() and board.steps.size < job.orders.size + job.loaf.whole.holes().size
}

test "however a loaf is cut, each crumb of it is in just one piece" (
  bread: Bread,
  hand: Hand,
  seed: u64,
) {
  var rng = random.new(seed)
  whole = job_for(bread, seed).loaf.whole
  pieces = cut_at_random(job_with(whole, 800, [1; 8]), hand, edit rng).pieces

  var area = 0.0
  for piece in pieces { area += piece.area() }
  expect pieces.all(piece => piece.area() > 0.0)
  expect (area - whole.area()).abs() < 0.001

  for _ in 0..300 {
    spot = point(1000.0 * rng.float(), 480.0 * rng.float())
    holders = pieces.count(piece => piece.has_bread_at(spot))
    expect holders == if whole.has_bread_at(spot) { 1 } else { 0 }
  }
}

fn do_cross(a: Segment, b: Segment) -> Bool { straddles(a, b) and straddles(b, a) }

fn straddles(a: Segment, b: Segment) -> Bool {
  along = b.to.minus(b.from)
  along.cross(a.from.minus(b.from)) * along.cross(a.to.minus(b.from)) <= 0.0
}

fn holder(pieces: [Piece], spot: Point) -> Int? {
  pieces.find_where(piece => piece.has_bread_at(spot))
}

test "two spots with no crust or cut between them are in the same piece" (
  bread: Bread,
  hand: Hand,
  seed: u64,
) {
  var rng = random.new(seed)
  whole = job_for(bread, seed).loaf.whole
  board = cut_at_random(job_with(whole, 800, [1; 8]), hand, edit rng)
  var walls = board.steps.flat_map(step => step.cut.segments())
  for rim in whole.rims {
    for at, corner in rim.corners { walls.push(Segment { from: corner.at, to: rim.after(at) }) }
  }

  for _ in 0..300 {
    from = point(1000.0 * rng.float(), 480.0 * rng.float())
    to = from.plus(point(rng.normal(), rng.normal()).times(40.0))
    if walls.any(wall => do_cross(wall, Segment { from, to })) { continue }
    expect holder(board.pieces, from) == holder(board.pieces, to)
  }
}

// This is Euler's formula. It would fail if two parts that don't touch were taken for one piece.
test "each stretch that's cut either adds a piece or opens a hole" (
  bread: Bread,
  hand: Hand,
  seed: u64,
) {
  var rng = random.new(seed)
  whole = job_for(bread, seed).loaf.whole
  board = cut_at_random(job_with(whole, 800, [1; 8]), hand, edit rng)
  opened = whole.holes().size - board.pieces.sum(piece => piece.holes().size)
  expect board.steps.sum(step => step.cut.chords.size) == board.pieces.size - 1 + opened
}

test "any 16-bit strokes are either refused or leave the whole loaf" (
  bread: Bread,
  strokes: List<Stroke>,
) {
  whole = job_for(bread, 1).loaf.whole
  var board = Board(job_with(whole, 800, [1; 8]))
  for drawn in strokes { _ = board.cut(drawn) }
  expect (math.sum_of(board.pieces, piece => piece.area()) - whole.area()).abs() < 0.001
}

test "a stroke cuts all the bread that it passes well inside" (
  bread: Bread,
  hand: Hand,
  seed: u64,
) {
  var rng = random.new(seed)
  whole = job_for(bread, seed).loaf.whole
  for _ in 0..10 {
    drawn = random_stroke([whole], hand, edit rng)
    if [drawn.from(), drawn.to()].any(end => whole.has_bread_at(end)) { continue }
    made = plan_cut([whole], drawn)?.segments() else []
    line = line_through(drawn.from(), drawn.to()) else continue
    for step in -50..=50 {
      along = line.along(whole.center()) + 10.0 * F64(step)
      spot = line.at(along)
      if not 0.0 < along < drawn.from().distance(drawn.to()) { continue }
      if not whole.has_bread_at(spot) or whole.distance_to_edge(spot) < 0.1 { continue }
      expect made.any(stretch => stretch.nearest_to(spot).distance(spot) < 0.001)
    }
  }
}
