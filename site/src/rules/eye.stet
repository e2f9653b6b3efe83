// Tells whether a player's eye overvalues long thin ends or round middles. A part that's overvalued
// looks like more than it is, so the share that has it comes out light.
import math
import ./basket { Job }
import ./correction { Recut }
import ./geometry { Point, board_height, board_width, point }
import ./piece { Piece }
import ./weighing { Weighing }

// Shares count as different in shape if the round ones are this many times as plump as the thin.
const least_contrast = 1.08

// Plumpness is sampled on a grid with this spacing.
const spacing = 10

// The percentage by which a loaf's thin shares came out light. It's negative if they were heavy.
pub type Lean = Int where -100 <= it <= 100

// Shares can be heavier than this, but read no lower.
pub const lowest_lean = -100

// The shape that a share would have if it were fair, the order that it went to, and what it
// weighed.
type Share { plumpness: F64, ordered: Int, served: Int }

fn has_bread_at(share: [Piece], spot: Point) -> Bool {
  share.any(piece => piece.has_bread_at(spot))
}

// The spots on the grid at which a share has bread.
fn samples_of(share: [Piece]) -> List<Point> {
  var samples = List<Point>()
  for y in 0..board_height by spacing {
    for x in 0..board_width by spacing {
      spot = point(F64(x), F64(y))
      if has_bread_at(share, spot) { samples.push(spot) }
    }
  }

  samples
}

// How far some bread is from the loaf's crust, on average. Its cut edges don't count.
fn plumpness_of(samples: [Point], whole: Piece) -> F64? {
  if samples.is_empty() { return none }
  math.sum_of(samples, spot => whole.distance_to_edge(spot)) / F64(samples.size)
}

// Whether at least half of each is in the other.
fn is_mostly_the_same(samples: [Point], share: [Piece]) -> Bool {
  common = samples.count(spot => has_bread_at(share, spot))
  2 * common >= max(samples.size, samples_of(share).size)
}

fn mean_plumpness(shares: [Share]) -> F64 {
  weighted = math.sum_of(shares, share => share.plumpness * F64(share.ordered))
  weighted / F64(shares.sum(share => share.ordered))
}

// The point on which a share's pieces would balance together, which a crumb hardly moves.
fn center_of(share: [Piece]) -> Point {
  var moment = point(0.0, 0.0)
  for piece in share { moment = moment.plus(piece.center().times(piece.area())) }
  moment.times(1.0 / math.sum_of(share, piece => piece.area()))
}

fn share_of(customer: Int, pieces: [Piece], weighing: Weighing) -> List<Piece> {
  weighing.pieces_of(customer).map(piece => pieces[piece])
}

// Pairs each fair share with the nearest one that was served. It's none if two have the same.
//
// Shapes are judged on the fair shares. A piece that's cut too small is thinner for that reason
// alone, so judging the player's own would find that everyone overvalues thin ends.
fn shares_of(job: Job, pieces: [Piece], weighing: Weighing, fair: Recut) -> List<Share>? {
  customers = List.filled_by(job.orders.size, customer => customer)
  handed_out = customers.map(customer => share_of(customer, pieces, weighing))
  centers = handed_out.map(center_of)
  is_scattered = max(pieces.size, fair.pieces.size) > customers.size

  var shares = List<Share>(), paired = List<Int>()
  for customer in customers {
    ideal = share_of(customer, fair.pieces, try fair.weighing)
    actual = try customers.min_by(other => centers[other].distance(center_of(ideal)))
    if paired.has(actual) { return none }
    paired.push(actual)

    // Scattered pieces can balance on the same point and yet be quite different bread.
    samples = samples_of(ideal)
    if is_scattered and not is_mostly_the_same(samples, handed_out[actual]) { return none }

    // The fair share in this place may be another customer's, so its order says nothing of a miss.
    (ordered, served) = (job.orders[actual].grams, weighing.shares[actual])
    shares.push(Share { plumpness: try plumpness_of(samples, job.loaf.whole), ordered, served })
  }

  shares
}

// It's none if the loaf says nothing: its shares are too far from the fair ones, or alike in shape.
pub fn lean_of(job: Job, pieces: [Piece], weighing: Weighing, fair: Recut) -> Lean? {
  shares = try shares_of(job, pieces, weighing, fair)
  thin = shares.filter(share => share.plumpness < mean_plumpness(shares))
  round = shares.filter(share => share.plumpness >= mean_plumpness(shares))
  if thin.is_empty() or round.is_empty() { return none }
  if mean_plumpness(round) < least_contrast * mean_plumpness(thin) { return none }

  (ordered, served) = (thin.sum(share => share.ordered), thin.sum(share => share.served))
  (100.0 * F64(ordered - served) / F64(ordered)).round().to_int_clamped(lowest_lean, 100)
}

// A habit takes this many loaves to tell, and a typical lean of at least this much.
pub const leans_needed = 3
pub const least_lean = 2

// The two cases that lean have the percentage by which the thin shares are off.
pub type Habit = too_soon | even | thin_ends(Int) | round_middles(Int)

// The median, so that one slip of the knife doesn't pass for a habit.
pub fn typical(leans: [Lean]) -> Int? {
  claim if result is some(middle) {
    2 * leans.count(it => it <= middle) >= leans.size
      and 2 * leans.count(it => it >= middle) >= leans.size
  }

  if leans.size < leans_needed { return none }
  sorted = leans.sorted()
  (sorted[(leans.size - 1) / 2] + sorted[leans.size / 2]) / 2
}

pub fn habit_of(leans: [Lean]) -> Habit {
  claim (result == :too_soon) == (leans.size < leans_needed)

  // A player is never told of a habit unless at least half of their loaves lean that way.
  claim if result is :thin_ends(percent) {
    percent > 0 and 2 * leans.count(it => it >= percent) >= leans.size
  }

  claim if result is :round_middles(percent) {
    percent > 0 and 2 * leans.count(it => it <= -percent) >= leans.size
  }

  // Nor is a player told that they have none if most of their loaves lean one way.
  claim if result == :even {
    2 * leans.count(it => it >= least_lean) <= leans.size
      and 2 * leans.count(it => it <= -least_lean) <= leans.size
  }

  lean = typical(leans) else return :too_soon
  if lean.abs() < least_lean { return :even }
  if lean > 0 { :thin_ends(lean) } else { :round_middles(-lean) }
}
