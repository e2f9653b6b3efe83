// Judges the cuts that the page draws by making them, as a player who followed them would.
import math
import ../basket { Job }
import ../correction { Correction }
import ../knife { Cut, cut_across }
import ../outcome { Outcome }
import ../piece { Piece }
import ../weighing { weigh }

pub fn is_called_fair(correction: Correction) -> Bool { correction is :slid(slid) and slid.is_fair }

// Cuts along the stretches that the page draws for a cut.
fn traced(drawn: Cut, pieces: [Piece]) -> List<Piece> {
  var cut = cut_across(pieces, drawn.line)
  cut.chords.retain(chord => {
    covered =
      math.sum_of(drawn.chords, own => max(chord.overlap(own.entry.along, own.exit.along), 0.0))
    2.0 * covered >= chord.exit.along - chord.entry.along
  })

  cut.apply(pieces)
}

// The grams that a player would be off who kept their openings, and made the drawn cuts in place of
// their own. It's none if those are over the allowance, or leave someone without a piece.
fn error_of_following(job: Job, outcome: Outcome) -> Int? {
  var pieces: List<Piece> = [job.loaf.whole], cuts_left = job.orders.size - 1
  for index, correction in outcome.fair.corrections {
    cut = match correction {
      :slid(slid) => slid.cut
      :opening => outcome.board.steps[index].cut
      else => continue
    }

    if cuts_left == 0 { return none }
    before = pieces.size
    pieces = traced(cut, pieces)
    if pieces.size > before { cuts_left -= 1 }
  }

  if pieces.size < job.orders.size { none } else { weigh(job, pieces).error }
}

// The drawn cuts are parallel to the player's, keep to the allowance, and are no further off. If
// they're all called fair, they're 0 g off. If there are none, the page says that none was fair.
pub fn expect_worth_following(job: Job, outcome: Outcome) {
  corrections = outcome.fair.corrections
  drawn = corrections.filter(it => it is :slid(_))
  if drawn.is_empty() {
    expect corrections.has(:hopeless)
    return
  }

  for index, correction in corrections {
    :slid(slid) = correction else continue
    expect slid.cut.line.direction == outcome.board.steps[index].cut.line.direction
  }

  error = error_of_following(job, outcome)
  expect error is some(grams) and grams <= outcome.weighing.error
  expect error == outcome.fair.weighing?.error
  if drawn.all(is_called_fair) { expect error == 0 }
}
