import random
import ./basket { job_for }
import ./helpers/games { cut_up, job_in, job_with, played, played_at_random }
import ./helpers/shapes { mallet, rim, tin_loaf }
import ./helpers/strokes { Hand, across_at, down_at, stroke }
import ./knife { Stroke }
import ./recipes { Bread }
import ./weighing { weigh }

fn lean_from_halving(whole: Piece, stroke: Stroke) -> Lean? { lean_from(whole, [1, 1], [stroke]) }

fn lean_from(whole: Piece, shares: [Int], strokes: [Stroke]) -> Lean? {
  played(job_with(whole, 800, shares), strokes).lean
}

test "a light handle means that thin ends were overvalued, and a light head that middles were" {
  expect lean_from_halving(mallet(), down_at(340)) == 10
  expect lean_from_halving(mallet(), down_at(300)) == 0
  expect lean_from_halving(mallet(), down_at(270)) == -15
}

test "a thin share is judged against its own order, whoever ordered it" {
  // A quarter is the handle's last 200, and each unit of the handle weighs a gram.
  shares = each([3, 1], [1, 3])
  expect lean_from(mallet(), shares, [down_at(540)]) == 20
  expect lean_from(mallet(), shares, [down_at(500)]) == 0
  expect lean_from(mallet(), shares, [down_at(490)]) == -5
}

test "several thin shares are judged together" {
  // The handle's two shares come to 360 g, where 400 g were ordered.
  shares = each([4, 3, 1], [1, 4, 3], [3, 1, 4])
  expect lean_from(mallet(), shares, [down_at(340), down_at(590)]) == 10
}

test "a share is the piece that lies in its place, even if another customer got that" {
  // The handle's shares should be 250 g and 150 g. At 160 g and 200 g, they go to each other's
  // customers, but still come to 360 g.
  expect lean_from(mallet(), [8, 5, 3], [down_at(340), down_at(500)]) == 10
}

test "a miss says nothing about shapes if the halves are alike" {
  expect lean_from_halving(tin_loaf(), down_at(150)) is none
}

test "a crumb counts toward its share, even if it lies right where the share should" {
  job = job_with(mallet(), 800, [1, 1])
  fair = played(job, [down_at(340)]).fair

  // The handle's share is 155 g, 10 g and 195 g, and the fair one balances in the middle of those.
  strokes = [down_at(340), down_at(495), down_at(505)]
  pieces = cut_up(job_with(mallet(), 800, [1; 4]), strokes).pieces
  expect lean_of(job, pieces, weigh(job, pieces), fair) == 10
}

test "two arms on one scale are read as one thin share" {
  // The arms come to 288 g of the 320 g that were ordered, though each is only half of that.
  thin_arms = [(100, 100), (150, 100), (150, 300), (250, 300), (250, 100), (300, 100)]
  fork = Piece { rims: [rim(thin_arms[..] + [(300, 400), (100, 400)])] }
  expect lean_from(fork, [2, 3], [across_at(244)]) == 10
}

test "there's no reading if scattered shares aren't mostly the bread of the fair ones" {
  // Going by where the shares balance, a thin one would be 80% light.
  strokes = [stroke(767, 452, 879, 68), stroke(188, 21, 45, 389)]
  expect played(job_for(:wheat_ear, 6), strokes).lean is none
}

test "scattered shares that are nearly fair are read against the fair ones beside them" {
  // This is 8 g off.
  strokes = [stroke(532, 311, 103, 66), stroke(942, 158, 164, 381)]
  expect played(job_for(:wheat_ear, 309), strokes).lean == 0
}

test "a wheat ear with no share over 3 g off isn't read as far off" {
  strokes = each([down_at(367), across_at(229)], [across_at(229), down_at(367)])
  lean = played(job_in("t-6", :wheat_ear), strokes).lean
  expect lean is none or (lean is some(percent) and percent.abs() <= 5)
}

test "a reading is the miss of some of the customers, as their receipt shows it" (
  bread: Bread,
  hand: Hand,
  seed: u64,
) {
  set_time_limit(120s)
  var rng = random.new(seed)
  job = job_for(bread, seed)
  outcome = played_at_random(job, hand, edit rng)
  (weighing, lean) = (outcome.weighing, outcome.lean else return)

  // What each group of customers ordered, and was served.
  var groups: List<(Int, Int)> = [(0, 0)]
  for customer, order in job.orders {
    groups.append(groups.map(it => (it.0 + order.grams, it.1 + weighing.shares[customer])))
  }

  expect groups[1..].any(((ordered, served)) => {
    light = max(100.0 * F64(ordered - served) / F64(ordered), F64(lowest_lean))
    (light - F64(lean)).abs() <= 0.5
  })
}

test "there's no reading if one piece lies where two shares should" {
  expect lean_from(mallet(), [2, 1, 1], [down_at(110), down_at(130)]) is none
}

test "a typical lean of 2% is a habit, and one of 1% isn't" {
  expect [-2, -1, 1, 2].map(lean => habit_of(List.filled(3, lean)))
    == [:round_middles(2), :even, :even, :thin_ends(2)]
}

test "a habit takes three loaves, and isn't swayed by one slip" {
  expect habit_of([]) == :too_soon and habit_of([9, 9]) == :too_soon
  expect habit_of([4, -90, 6]) == :thin_ends(4)
  expect habit_of([-3, -7, 50, -9]) == :round_middles(5)
  expect habit_of([-8, 1, 30]) == :even
}
