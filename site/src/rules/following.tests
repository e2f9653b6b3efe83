// What comes of following the cuts that the page draws.
import ./basket { Job }
import ./outcome { Outcome, outcome_of }
import ./piece { Piece }
import ./shapes { job_in, stroke, traced }
import ./weighing { weigh }

// The grams that a player would be off who kept their openings, and made the drawn cuts in place of
// their own. It's none if those are over the allowance, or leave someone without a piece.
pub fn error_of_following(job: Job, outcome: Outcome) -> Int? {
  var pieces: List<Piece> = [job.loaf.whole], cuts_left = job.orders.size - 1
  for index, correction in outcome.fair.corrections {
    cut = match correction {
      :slid(attempt) => attempt.cut
      :opening => outcome.board.steps[index].cut
      else => continue
    }

    if cuts_left == 0 { return none }
    before = pieces.size
    pieces = traced(cut, pieces)
    if pieces.size > before { cuts_left -= 1 }
  }

  if pieces.size < job.orders.size { none } else { weigh(job, pieces).error }
}

test "a wheat ear that's 10 g off isn't shown cuts that are further off" {
  job = job_in("r-5754", :wheat_ear)
  strokes = [stroke(14, 482, 838, 22), stroke(9, 86, 990, 397), stroke(291, 328, 358, 471)]
  outcome = outcome_of(job, strokes) else panic("there isn't a piece for everyone")
  expect job.wanted() == [106, 105, 105, 105] and outcome.weighing.error == 10
  expect outcome.fair.corrections[2] == :idle
  if outcome.fair.corrections.any(it => it is :slid(_)) {
    expect error_of_following(job, outcome) is some(error) and error <= 10
  }
}
