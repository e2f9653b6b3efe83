// What comes of following the cuts that the page draws.
import math
import random { Rng }
import ./basket { Job, job_for }
import ./board { Board }
import ./helpers/games { cut_at_random, job_in, job_with, played }
import ./helpers/strokes { Hand, stroke }
import ./knife { Cut, cut_across }
import ./outcome { Outcome }
import ./piece { Piece }
import ./recipes { Bread }
import ./weighing { weigh }

// Cuts along the stretches that the page draws for a cut.
pub fn traced(drawn: Cut, pieces: [Piece]) -> List<Piece> {
  var cut = cut_across(pieces, drawn.line)
  cut.chords.retain(chord => {
    covered =
      math.sum_of(drawn.chords, own => max(chord.overlap(own.entry.along, own.exit.along), 0.0))
    2.0 * covered >= chord.exit.along - chord.entry.along
  })

  cut.apply(pieces)
}

// The grams that a player would be off who kept their openings, and made the drawn cuts in place of
// their own. It's none if those are over the allowance, or leave someone without a piece.
pub fn error_of_following(job: Job, outcome: Outcome) -> Int? {
  var pieces: List<Piece> = [job.loaf.whole], cuts_left = job.orders.size - 1
  for index, correction in outcome.fair.corrections {
    cut = match correction {
      :slid(slid) => slid.cut
      :opening => outcome.board.steps[index].cut
      else => continue
    }

    if cuts_left == 0 { return none }
    before = pieces.size
    pieces = traced(cut, pieces)
    if pieces.size > before { cuts_left -= 1 }
  }

  if pieces.size < job.orders.size { none } else { weigh(job, pieces).error }
}

test "a wheat ear that's 10 g off isn't shown cuts that are further off" {
  job = job_in("r-5754", :wheat_ear)
  strokes = [stroke(14, 482, 838, 22), stroke(9, 86, 990, 397), stroke(291, 328, 358, 471)]
  outcome = played(job, strokes)
  expect job.wanted() == [106, 105, 105, 105] and outcome.weighing.error == 10
  expect outcome.fair.corrections[2] == :idle
  expect not outcome.fair.draws_a_cut()
    or (error_of_following(job, outcome) is some(error) and error <= 10)
}

// Checks the drawn cuts against the player's own, by making them.
pub fn expect_worth_following(job: Job, outcome: Outcome) {
  drawn = outcome.fair.corrections.filter_map(it => if it is :slid(slid) { slid } else { none })
  if drawn.is_empty() { return }
  error = error_of_following(job, outcome)
  expect error is some(grams) and grams <= outcome.weighing.error
  expect error == outcome.fair.weighing?.error
  if drawn.all(slid => slid.is_fair) { expect error == 0 }
}

// A careless player is easy to beat. So these strokes get orders that leave them only a few grams
// off, though there are too few of them to set every share right.
fn lucky_game(bread: Bread, edit rng: Rng) -> (Job, Board) {
  loop {
    loaf = job_for(bread, rng.next()).loaf
    few = job_with(loaf.whole, loaf.grams, [1; 4])
    board = cut_at_random(few, :free, edit rng)
    if board.pieces.size < 5 { continue }
    shares = weigh(job_with(loaf.whole, loaf.grams, [1; 5]), board.pieces).shares
    return (job_with(loaf.whole, loaf.grams, shares.map(it => it + rng.between(1, 8))), board)
  }
}

test "following the drawn cuts is never further off, and is 0 g off if all are called fair" (
  bread: Bread,
  hand: Hand,
  seed: u64,
) {
  set_time_limit(120s)
  var rng = random.new(seed)
  usual = job_for(bread, seed)
  (job, board) = if rng.chance(0.5) {
    lucky_game(bread, edit rng)
  } else {
    (usual, cut_at_random(usual, hand, edit rng))
  }

  expect_worth_following(job, played(job, board.steps.map(step => step.stroke)))
}
