// Tells whether a player's eye overvalues long thin ends or round middles. A part that's overvalued
// looks like more than it is, so the share that has it comes out light.
import ./basket { Job }
import ./fair { Recut }
import ./piece { Piece }
import ./weighing { Weighing }

// Thin bread has more crust for its weight. Shares count as different in shape if the thin ones
// have this many times as much as the round ones.
const least_contrast = 1.15

// The percentage by which a loaf's thin shares came out light. It's negative if they were heavy.
pub type Lean = Int where -100 <= it <= 100

// Some shares added up: the shape that they'd have if fair, and what they should and did weigh.
type Shares { crust: F64 = 0.0, area: F64 = 0.0, ordered: Int = 0, served: Int = 0 }

fn crust_of(piece: Piece) -> F64 {
  var length = 0.0
  for edge in piece.edges(of_crust: true) { length += edge.from.distance(edge.to) }
  length
}

// It's none if the loaf says nothing: its shares are alike in shape, much of it was left over, or
// the pieces are too far from the fair ones to pair them up.
//
// Shapes are judged on the fair pieces. A piece that's cut too small is crustier for that reason
// alone, so judging the player's own would find that everyone overvalues thin ends.
pub fn lean_of(job: Job, pieces: [Piece], weighing: Weighing, fair: Recut) -> Lean? {
  left_over = weighing.offcuts().sum(piece => weighing.weights[piece])
  if left_over * 100 > job.loaf.grams { return none }

  usual_crust = crust_of(job.loaf.whole) / job.loaf.whole.area()
  var thin = Shares {}, round = Shares {}, paired = List<Int>()
  for customer, pick in (try fair.weighing).picks {
    ideal = fair.pieces[pick]
    actual = try weighing.picks.min_by(piece => pieces[piece].center().distance(ideal.center()))
    if paired.has(actual) { return none }
    paired.push(actual)

    edit group = if crust_of(ideal) > usual_crust * ideal.area() { thin } else { round }
    group.crust += crust_of(ideal)
    group.area += ideal.area()
    group.ordered += job.orders[customer].grams
    group.served += weighing.weights[actual]
  }

  if thin.crust * round.area <= least_contrast * round.crust * thin.area { return none }
  percent = 100.0 * F64(thin.ordered - thin.served) / F64(thin.ordered)
  percent.round().to_int_clamped(-100, 100)
}

pub const leans_needed = 3

// The two cases that lean have the percentage by which the thin shares are off.
pub type Habit = too_soon | even | thin_ends(Int) | round_middles(Int)

// The median, so that one slip of the knife doesn't pass for a habit.
pub fn typical(leans: [Lean]) -> Int? {
  if leans.size < leans_needed { return none }
  sorted = leans.sorted()
  (sorted[(leans.size - 1) / 2] + sorted[leans.size / 2]) / 2
}

pub fn habit_of(leans: [Lean]) -> Habit {
  lean = typical(leans) else return :too_soon
  if lean >= 2 { :thin_ends(lean) } else if lean <= -2 { :round_middles(-lean) } else { :even }
}
