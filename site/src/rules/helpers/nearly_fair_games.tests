// Makes up games that are nearly fair: sliding each stroke sideways by 5 mm or less could make them
// 0 g off, with the same bread going to the same customers, clipped tips aside.
import math { tau }
import random { Rng }
import ./games { cut_up, job_with }
import ./strokes { down_at, stroke_between }
import ../basket { Job, job_for }
import ../board { Board, replay }
import ../chance { between }
import ../geometry { Line, heading, line_through, point }
import ../grams { apportion }
import ../knife { Stroke, cut_across }
import ../piece { Piece }
import ../recipes { Bread }
import ../roles { roles_of }
import ../sizes { size_of }
import ../weighing { weigh }

// 5 mm.
const furthest_slide = 10.0

// Slices are upright, and fill a basket's own orders. The other strokes come first, and get orders
// to suit. They go right across at any angle, or stop partway, at a hole or an earlier cut.
pub type Style = slices | right_across | partway

// The loaf is meant to be 0 g off once each stroke has been slid by its shift.
pub data NearlyFairGame { job: Job, strokes: List<Stroke>, shifts: List<F64> }

pub fn nearly_fair_game(bread: Bread, style: Style, edit rng: Rng) -> NearlyFairGame {
  loop {
    job = job_for(bread, rng.next())
    for _ in 0..20 {
      drawn = if style == :slices { sliced(job, edit rng) } else { slashed(job, style, edit rng) }
      if drawn is some(game) and game.is_nearly_fair() { return game }
    }
  }
}

// The shares lie in any order along the loaf, and the cuts are made in any order.
fn sliced(job: Job, edit rng: Rng) -> NearlyFairGame? {
  wanted = rng.sample(job.wanted(), job.orders.size)
  var places = List.filled_by(wanted.size - 1, last => x_with(job, wanted[..last + 1].sum()))
  rng.shuffle(edit places)
  drawn = places.map(x => (x + between(edit rng, -9.5, 9.5)).round())

  // Aside is to the left of a stroke that runs down the board.
  shifts = List.filled_by(places.size, index => drawn[index] - places[index])
  NearlyFairGame { job, strokes: drawn.map(x => down_at(x.to_int_clamped(0, 1000))), shifts }
}

// The x that has this many grams to its left.
fn x_with(job: Job, grams: Int) -> F64 {
  whole: List<Piece> = [job.loaf.whole]
  var x = 500.0
  for halvings in 2..18 {
    line = Line { origin: point(x, 0.0), direction: point(0.0, 1.0) }
    parts = cut_across(whole, line).apply(whole)
    left = math.sum_of(parts.filter(part => part.center().x < x), part => part.area())
    is_light = left * F64(job.loaf.grams) < F64(grams) * whole[0].area()
    x += (if is_light { 1000.0 } else { -1000.0 }) / F64(1 << halvings)
  }

  x
}

fn slashed(job: Job, style: Style, edit rng: Rng) -> NearlyFairGame? {
  var board = Board(job), strokes = List<Stroke>()
  while not board.is_ready() or (board.can_cut() and rng.chance(0.8)) {
    aim = point(between(edit rng, 250.0, 750.0), between(edit rng, 120.0, 360.0))
    along = heading(tau * rng.float()).times(700.0)
    from = if style == :partway and rng.chance(0.8) { aim } else { aim.minus(along) }
    stroke = stroke_between(from, aim.plus(along))
    if board.cut(stroke) { strokes.push(stroke) }
  }

  shifts = strokes.map(_ => between(edit rng, -furthest_slide, furthest_slide))
  pieces = try NearlyFairGame { job, strokes, shifts }.slid_pieces()
  weights = apportion(job.loaf.grams, pieces.map(size_of)).sorted().reversed()
  var wanted = weights[..job.orders.size].map(grams => grams)
  for grams in weights[wanted.size..] { wanted[rng.below(wanted.size)] += grams }

  // No basket has an order for less than a sixth.
  if wanted.any(grams => 12 * grams < job.loaf.grams) { return none }
  NearlyFairGame { job: job_with(job.loaf.whole, job.loaf.grams, wanted), strokes, shifts }
}

// It's none if the knife would refuse a slid stroke, or they leave too few pieces.
fn NearlyFairGame.slid_pieces(self) -> List<Piece>? {
  var pieces: List<Piece> = [@job.loaf.whole], cuts_left = @job.orders.size - 1
  for index, stroke in @strokes {
    length = stroke.from().distance(stroke.to())
    var cut =
      cut_across(pieces, (try line_through(stroke.from(), stroke.to())).shifted(@shifts[index]))
    cut.chords.retain(it => 2.0 * it.overlap(0.0, length) >= it.exit.along - it.entry.along)
    if cut.chords.is_empty() or cuts_left == 0 { return none }
    parts = cut.apply(pieces)
    if parts.size > pieces.size { cuts_left -= 1 }
    pieces = parts
  }

  if pieces.size < @job.orders.size { none } else { pieces }
}

// Whether the slid strokes are fair only with one whose cut, as it was drawn, changed nothing.
pub fn NearlyFairGame.needs_an_idle_cut(self) -> Bool {
  own = cut_up(@job, @strokes)
  roles = roles_of(@job, own, weigh(@job, own.pieces))
  used = List.filled_by(roles.size, index => index).filter(index => roles[index] != :idles)
  rest = NearlyFairGame {
    job: @job,
    strokes: used.map(it => @strokes[it]),
    shifts: used.map(it => @shifts[it]),
  }

  pieces = rest.slid_pieces() else return true
  weigh(@job, pieces).error > 0
}

fn NearlyFairGame.is_nearly_fair(self) -> Bool {
  own = replay(@job, @strokes) else return false
  slid = @slid_pieces() else return false
  if not own.is_ready() or weigh(@job, slid).error > 0 { return false }
  @keeps_its_owners(own.pieces, slid) and @keeps_its_owners(slid, own.pieces)
}

// Whether most of each piece has the same owner among the others. A tip needn't, which is any piece
// under a twentieth of the loaf. Orders that are only a gram apart count as the same.
fn NearlyFairGame.keeps_its_owners(self, pieces: [Piece], others: [Piece]) -> Bool {
  (before, after) = (weigh(@job, pieces), weigh(@job, others))
  for index, piece in pieces {
    if 20 * before.weights[index] < @job.loaf.grams { continue }
    order = @job.orders[before.owners[index]].grams
    bounds = piece.bounds()
    var kept = 0, moved = 0
    for step in 0..144 {
      across = point(bounds.width() * F64(step % 12), bounds.height() * F64(step / 12))
      spot = bounds.low.plus(across.times(1.0 / 12.0))
      if not piece.has_bread_at(spot) { continue }
      other = others.find_where(it => it.has_bread_at(spot)) else continue
      if (@job.orders[after.owners[other]].grams - order).abs() <= 1 {
        kept += 1
      } else {
        moved += 1
      }
    }

    if kept <= moved { return false }
  }

  true
}
