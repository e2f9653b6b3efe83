import random
import ./trial { trial_of }
import ../grams { apportion }
import ../helpers/games { cut_up, job_with }
import ../helpers/shapes { box, square_ring, tin_loaf }
import ../helpers/strokes { across_at, down_at, stroke }
import ../knife { Stroke }
import ../piece { Piece }

fn forecast_for(job: Job, strokes: [Stroke]) -> Forecast {
  trial = trial_of(job, cut_up(job, strokes).steps, strokes.map(_ => 0.0))
  Forecast(job, trial else panic("the strokes were refused"))
}

fn Forecast.lightest_first(self) -> List<Trend> {
  @shares.flat_map(pieces => pieces).sorted_by(piece => piece.grams)
}

fn rounded(numbers: [F64]) -> List<Int> { numbers.map(it => it.round().to_int_clamped()) }

test "a piece gains the length of its edge as a cut slides away from it" {
  // A gram is a square unit here. Aside is to the left of the first cut, and below the second.
  job = job_with(Piece { rims: [box(100, 100, 200, 150)] }, 5000, [1, 1, 1])
  pieces = forecast_for(job, [down_at(130), across_at(110)]).lightest_first()
  expect rounded(pieces.map(piece => piece.grams)) == [300, 700, 1200, 2800]
  expect pieces.map(piece => rounded(piece.gains)) == [[-10, 30], [10, 70], [-40, -30], [40, -70]]
}

test "two cuts on one line each move their own edges" {
  strokes = [stroke(220, 250, 220, 0), stroke(220, 250, 220, 480)]
  pieces = forecast_for(job_with(square_ring(), 800, [1, 1]), strokes).lightest_first()
  expect pieces.map(piece => rounded(piece.gains)) == [[1, -1], [-1, 1]]
}

test "a cut that's held at its limit leaves the others to do what they can" {
  // The fair cuts are at 300 and 500. With the first held at 306, the other two shares are 197 g.
  forecast = forecast_for(job_with(tin_loaf(), 600, [1, 1, 1]), [down_at(310), down_at(496)])
  expect rounded(forecast.most_exact([20.0, 20.0])) == [10, -4]
  expect rounded(forecast.most_exact([4.0, 20.0])) == [4, -7]
  expect rounded(forecast.most_exact([0.0, 20.0])) == [0, -9]
}

test "there's slack just if the scales would fill every order" (seed: u64) {
  var rng = random.new(seed)
  sizes = List.filled_by(6, _ => rng.between(1, 1_000_000))
  grams = apportion(30, sizes)
  trends = sizes.map(size => Trend { grams: 30.0 * F64(size) / F64(sizes.sum()), gains: [] })

  // The first share is three pieces, the second two and the third one.
  shares: List<List<Trend>> = [trends[..3], trends[3..5], trends[5..]]
  var wanted: List<Int> = [grams[..3].sum(), grams[3..5].sum(), grams[5]]
  (giver, taker) = (rng.below(3), rng.below(3))
  wanted[giver] -= 1
  wanted[taker] += 1
  expect (Forecast { shifts: [], wanted, shares }.slack([]) > 0.0) == (giver == taker)
}
