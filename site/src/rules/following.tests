// What comes of following the cuts that the page draws.
import random { Rng }
import ./basket { Job, job_for }
import ./helpers/drawn_cuts { expect_worth_following }
import ./helpers/games { cut_at_random, job_in, job_with, played, played_at_random }
import ./helpers/strokes { Hand, stroke }
import ./knife { Stroke }
import ./recipes { Bread }
import ./weighing { weigh }

test "a wheat ear that's 10 g off isn't shown cuts that are further off" {
  job = job_in("r-5754", :wheat_ear)
  strokes = [stroke(14, 482, 838, 22), stroke(9, 86, 990, 397), stroke(291, 328, 358, 471)]
  outcome = played(job, strokes)
  expect job.wanted() == [106, 105, 105, 105] and outcome.weighing.error == 10
  expect outcome.fair.corrections[2] == :idle
  expect_worth_following(job, outcome)
}

// A careless player is easy to beat. So these strokes get orders that leave them only a few grams
// off, though there are too few of them to set every share right.
fn lucky_game(bread: Bread, edit rng: Rng) -> (Job, List<Stroke>) {
  loop {
    loaf = job_for(bread, rng.next()).loaf
    few = job_with(loaf.whole, loaf.grams, [1; 4])
    board = cut_at_random(few, :free, edit rng)
    if board.pieces.size < 5 { continue }
    shares = weigh(job_with(loaf.whole, loaf.grams, [1; 5]), board.pieces).shares
    job = job_with(loaf.whole, loaf.grams, shares.map(it => it + rng.between(1, 8)))
    return (job, board.steps.map(step => step.stroke))
  }
}

test "following the drawn cuts is never further off, and is 0 g off if all are called fair" (
  bread: Bread,
  hand: Hand,
  seed: u64,
) {
  set_time_limit(120s)
  var rng = random.new(seed)

  // The second game is on a bread with holes to open or tips to clip.
  for kind in [bread, [Bread.ring, :pretzel, :wheat_ear][rng.below(3)]] {
    job = job_for(kind, seed)
    expect_worth_following(job, played_at_random(job, hand, edit rng))
  }

  if rng.chance(0.5) {
    (job, strokes) = lucky_game(bread, edit rng)
    expect_worth_following(job, played(job, strokes))
  }
}
