// Foretells what the pieces would weigh if the cuts were slid a little, without cutting them again.
import math
import ./basket { Job }
import ./geometry { Segment }
import ./knife { Cut }
import ./trial { Trial }

// Sliding a cut by a unit counts as missing by this many grams. That's too little to spoil a fair
// cut, and picks the shortest slides where many would do.
const reluctance = 0.01

// What a piece or a share weighs before any rounding, and the grams that it gains for each unit
// that each cut is slid.
data Trend { grams: F64, gains: List<F64> }

// The cuts have already been slid by `shifts`.
pub type Forecast { shifts: List<F64>, wanted: List<Int>, owners: List<Int>, pieces: List<Trend> }

pub fn Forecast.new(job: Job, trial: Trial) -> Forecast {
  grams_per_area = F64(job.loaf.grams) / job.loaf.whole.area()
  pieces = trial.pieces.map(piece => {
    edges = piece.edges(of_crust: false)
    gains =
      trial.board.steps.map(step => grams_per_area * math.sum_of(edges, it => swept(it, step.cut)))
    Trend { grams: piece.area() * grams_per_area, gains }
  })

  Forecast { shifts: trial.shifts, wanted: job.wanted(), owners: trial.weighing.owners, pieces }
}

// The area that an edge adds to its piece as a cut slides by a unit, if that cut made the edge.
fn swept(edge: Segment, cut: Cut) -> F64 {
  if [edge.from, edge.to].any(end => cut.line.aside(end).abs() > 0.000_000_01) { return 0.0 }

  // Two cuts may share a line, as on the two sides of a ring.
  (from, to) = (cut.line.along(edge.from), cut.line.along(edge.to))
  is_its_own = cut.chords.any(chord => chord.entry.along < (from + to) / 2.0 < chord.exit.along)
  if is_its_own { from - to } else { 0.0 }
}

fn Forecast.pieces_of(self, customer: Int) -> List<Trend> {
  positions = List.filled_by(@pieces.size, piece => piece)
  positions.filter(piece => @owners[piece] == customer).map(piece => @pieces[piece])
}

// The shifts that bring the shares nearest to their orders, by least squares. None is over its
// limit.
pub fn Forecast.best_shifts(self, limits: [F64]) -> List<F64> {
  count = @shifts.size
  var equations = List.filled_by(count, cut => only(cut, count, reluctance * reluctance, 0.0))
  for customer, order in @wanted {
    pieces = @pieces_of(customer)
    gains = List.filled_by(count, cut => math.sum_of(pieces, piece => piece.gains[cut]))
    owed = F64(order) - math.sum_of(pieces, piece => piece.grams) + math.dot(gains, @shifts)
    filled = Equation { factors: gains, total: owed }
    for cut, gain in filled.factors { equations[cut].add(filled, gain) }
  }

  for cut, limit in limits {
    if limit == 0.0 { equations[cut] = only(cut, count, 1.0, 0.0) }
  }

  // The cut that's furthest over its limit is held there, and the others make up for it.
  var shifts = solved(equations)
  for _ in 0..count {
    cut = List.filled_by(count, it => it).max_by(it => shifts[it].abs() - limits[it]) else break
    if shifts[cut].abs() <= limits[cut] { break }
    equations[cut] = only(cut, count, 1.0, shifts[cut].clamp(-limits[cut], limits[cut]))
    shifts = solved(equations)
  }

  shifts
}

// Each factor times its unknown, added up, should come to the total.
data Equation { factors: List<F64>, total: F64 }

// An equation about just one of the unknowns.
fn only(unknown: Int, count: Int, factor: F64, total: F64) -> Equation {
  Equation { factors: List.filled_by(count, it => if it == unknown { factor } else { 0.0 }), total }
}

fn Equation.add(edit self, other: Equation, times: F64) {
  for index, factor in other.factors { @factors[index] += times * factor }
  @total += times * other.total
}

// By Gauss and Jordan's elimination. Least squares never leave a zero on the diagonal.
fn solved(take equations: List<Equation>) -> List<F64> {
  for unknown in 0..equations.size {
    pivot = copy equations[unknown]
    for row in 0..equations.size {
      if row == unknown { continue }
      equations[row].add(pivot, -equations[row].factors[unknown] / pivot.factors[unknown])
    }
  }

  List.filled_by(equations.size, row => equations[row].total / equations[row].factors[row])
}
