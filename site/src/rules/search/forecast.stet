// Foretells what the pieces would weigh if the cuts were slid a little, without cutting them again.
import math
import random
import ./trial { Trial }
import ../basket { Job }
import ../geometry { Segment }
import ../knife { Cut }

// Sliding a cut by a unit counts as missing by this many grams. That's too little to spoil a fair
// cut, and picks the shortest slides where many would do.
const reluctance = 0.01

// The search for a fair rounding tries this many guesses, and stops once it has this much to spare.
// It doesn't begin if it would have to make up more grams than any rounding could.
const guesses = 600
const enough_slack = 0.2
const most_rounded = 2.0

// A forecast that misses by under the first of these, in grams, may well come true. A miss of over
// the second can't be put down to a crumb, or to the curve of the crust.
const promising_miss = 0.5
const hopeless_miss = 20.0

// What a piece weighs before any rounding, and the grams that it gains for each unit that each cut
// is slid.
data Trend { grams: F64, gains: List<F64> }

// The cuts have already been slid by `shifts`. Each customer has a list of pieces in `shares`.
pub type Forecast { shifts: List<F64>, wanted: List<Int>, shares: List<List<Trend>> }

pub fn Forecast.new(job: Job, trial: Trial) -> Forecast {
  grams_per_area = F64(job.loaf.grams) / job.loaf.whole.area()
  pieces = trial.pieces.map(piece => {
    edges = piece.edges(of_crust: false)
    gains =
      trial.board.steps.map(step => grams_per_area * math.sum_of(edges, it => swept(it, step.cut)))
    Trend { grams: piece.area() * grams_per_area, gains }
  })

  shares = List.filled_by(job.orders.size, customer => {
    trial.weighing.pieces_of(customer).map(piece => pieces[piece])
  })

  Forecast { shifts: trial.shifts, wanted: job.wanted(), shares }
}

// The area that an edge adds to its piece as a cut slides by a unit, if that cut made the edge.
fn swept(edge: Segment, cut: Cut) -> F64 {
  if [edge.from, edge.to].any(end => cut.line.aside(end).abs() > 0.000_000_01) { return 0.0 }

  // Two cuts may share a line, as on the two sides of a ring.
  (from, to) = (cut.line.along(edge.from), cut.line.along(edge.to))
  is_its_own = cut.chords.any(chord => chord.entry.along < (from + to) / 2.0 < chord.exit.along)
  if is_its_own { from - to } else { 0.0 }
}

// Whether they differ by too little to matter.
pub fn are_alike(shifts: [F64], others: [F64]) -> Bool {
  every cut in 0..shifts.size { (shifts[cut] - others[cut]).abs() < 0.01 }
}

pub fn Forecast.is_promising(self, shifts: [F64]) -> Bool { @slack(shifts) > -promising_miss }

pub fn Forecast.is_hopeless(self, shifts: [F64]) -> Bool { @slack(shifts) < -hopeless_miss }

// The shifts to try next. None is over its limit.
pub fn Forecast.next_shifts(self, limits: [F64]) -> List<F64> {
  exact = @most_exact(limits)
  if not are_alike(exact, @shifts) { return exact }
  var best = @best_rounded(limits), most = @slack(best)
  if most > 0.0 { return best }

  // The scales hand a small piece to whoever it suits here, but it may suit another after a slide.
  for giver, pieces in @shares {
    for piece in 1..pieces.size {
      for taker in 0..@shares.size {
        if taker == giver { continue }
        var other = copy self
        moved = other.shares[giver].remove(piece)
        other.shares[taker].push(moved)
        shifts = other.most_exact(limits)
        slack = other.slack(shifts)
        if slack > most { (best, most) = (shifts, slack) }
      }
    }
  }

  best
}

// The shifts that bring the shares nearest to their orders, by least squares.
fn Forecast.most_exact(self, limits: [F64]) -> List<F64> {
  count = @shifts.size
  var equations = List.filled_by(count, cut => fixing(cut, count, @shifts[cut], reluctance.powi(2)))
  for customer, order in @wanted {
    pieces = @shares[customer]
    gains = List.filled_by(count, cut => math.sum_of(pieces, piece => piece.gains[cut]))
    owed = F64(order) - math.sum_of(pieces, piece => piece.grams) + math.dot(gains, @shifts)
    filled = Equation { factors: gains, total: owed }
    for cut, gain in filled.factors { equations[cut].add(filled, gain) }
  }

  for cut, limit in limits {
    if limit == 0.0 { equations[cut] = fixing(cut, count, 0.0, 1.0) }
  }

  // The cut that's furthest over its limit is held there, and the others make up for it.
  var shifts = solved(equations)
  for _ in 0..count {
    cut = List.filled_by(count, it => it).max_by(it => shifts[it].abs() - limits[it]) else break
    if shifts[cut].abs() <= limits[cut] { break }
    equations[cut] = fixing(cut, count, shifts[cut].clamp(-limits[cut], limits[cut]), 1.0)
    shifts = solved(equations)
  }

  shifts
}

// Shifts close to the present ones at which rounding is likeliest to fill every order. The scales
// round each piece by itself, so an exact share of several pieces can still be a gram off. And
// where there are too few cuts to make every share exact, rounding may do the rest.
fn Forecast.best_rounded(self, limits: [F64]) -> List<F64> {
  var best = copy @shifts, most = @slack(best), rng = random.new(0)
  if most < -most_rounded { return best }
  for _ in 0..guesses {
    if most >= enough_slack { break }
    size = 4.0 / F64(1 << rng.below(8))
    guess = List.filled_by(best.size, cut => {
      (best[cut] + size * rng.normal()).clamp(-limits[cut], limits[cut])
    })

    slack = @slack(guess)
    if slack > most { (best, most) = (guess, slack) }
  }

  best
}

// The scales, in effect, add the same amount to every piece and round it down. So every order is
// filled if some amount suits them all, and this is the room that there is for one, in grams.
fn Forecast.slack(self, shifts: [F64]) -> F64 {
  slides = List.filled_by(shifts.size, cut => shifts[cut] - @shifts[cut])
  weights = @shares.map(pieces => pieces.map(piece => piece.grams + math.dot(piece.gains, slides)))
  var slack = F64.infinity()
  for one, order in @wanted {
    too_much = added_to_reach(order + 1, weights[one])
    for other, its_order in @wanted {
      if other != one {
        slack = min(slack, too_much - added_to_reach(its_order, weights[other]))
      }
    }
  }

  slack
}

// The least amount to add to each weight for them to come to `grams` once they're rounded down.
fn added_to_reach(grams: Int, weights: [F64]) -> F64 {
  steps = weights.map(weight => weight.floor() + 1.0 - weight).sorted_by(it => it)
  last = grams - 1 - weights.sum(weight => weight.floor().to_int_clamped())
  steps[last.floor_mod(steps.size)] + F64(last.floor_div(steps.size))
}

// Each factor times its unknown, added up, should come to the total.
data Equation { factors: List<F64>, total: F64 }

// The equation that gives one unknown a value, with both of its sides multiplied by `weight`.
fn fixing(unknown: Int, count: Int, value: F64, weight: F64) -> Equation {
  factors = List.filled_by(count, it => if it == unknown { weight } else { 0.0 })
  Equation { factors, total: weight * value }
}

fn Equation.add(edit self, other: Equation, times: F64) {
  for index, factor in other.factors { @factors[index] += times * factor }
  @total += times * other.total
}

// By Gauss and Jordan's elimination. Least squares never leave a zero on the diagonal.
fn solved(take equations: List<Equation>) -> List<F64> {
  for unknown in 0..equations.size {
    pivot = copy equations[unknown]
    for row in 0..equations.size {
      if row == unknown { continue }
      equations[row].add(pivot, -equations[row].factors[unknown] / pivot.factors[unknown])
    }
  }

  List.filled_by(equations.size, row => equations[row].total / equations[row].factors[row])
}
