// Finds fair cuts within 10 mm of the player's. Cuts that are nearly fair may only be so together,
// so they're all slid at once.
import fnv
import json
import random
import ../basket { Job }
import ../board { Board, Step }
import ../chance { between }
import ../correction { Recut }
import ../limits { furthest_shift, short_shift }
import ../roles { Role }
import ./slider { Leeway, Slider }
import ./trial { Reach, Trial }

// A slide can clip a tip or change who's best given a piece, and no forecast sees that coming. So
// the search starts over from this many other places for each cut, and from more if it has
// found nothing but come within this many grams.
const fresh_starts = 12
const close_error = 6

// So that no strokes take long, a search makes no fresh start after this many trials.
const most_trials = 200

// It's none unless the cuts are 0 g off. Those that changed nothing take no part.
pub fn slide_nearby(job: Job, board: Board, roles: [Role]) -> Recut? {
  used = List.filled_by(roles.size, index => index).filter(index => roles[index] != :idles)
  fair_nearby(job, used.map(index => board.steps[index]))?.as_recut(board, used)
}

// Whether the loaf could be fair close by if every cut took part, even one that changed nothing.
pub fn could_be_fair_nearby(job: Job, steps: [Step]) -> Bool {
  nearest_fair(job, steps, :whole_stroke, moves_openings: true) is not none
}

// A trial of these steps that's 0 g off, if one is found with no cut slid over 10 mm.
fn fair_nearby(job: Job, steps: [Step]) -> Trial? {
  claim if result is some(trial) { trial.is_fair(job, steps) }

  // The less that has to change, the better.
  for moves_openings in [false, true] {
    if moves_openings and steps.all(step => step.parts_bread) { break }
    for reach in [Reach.beside, :whole_stroke] {
      if nearest_fair(job, steps, reach, moves_openings) is some(trial) { return trial }
    }
  }

  none
}

fn nearest_fair(job: Job, steps: [Step], reach: Reach, moves_openings: Bool) -> Trial? {
  claim if result is some(trial) { trial.is_fair(job, steps) }

  leeway = Leeway { limit: furthest_shift, reach, moves_openings, may_cross: true }
  var slider = Slider(job, steps, leeway)

  // The player's own cuts keep closest to the shares that they were after.
  slider.search_from(steps.map(_ => 0.0))
  if slider.nearest is some(find) and find.fit == :apart and find.trial.is_within(short_shift) {
    return find.trial
  }

  for turn in 1..most_trials {
    if slider.trials_made() >= most_trials { break }
    is_worth_more = slider.nearest is none and slider.has_come_within(close_error)
    if turn > fresh_starts * steps.size and not is_worth_more { break }
    slider.search_from(steps.map(step => starting_shift(step, turn, leeway)))
  }

  slider.nearest?.trial
}

// The starts are scattered by the stroke alone, so that it doesn't matter which came first.
fn starting_shift(step: Step, turn: Int, leeway: Leeway) -> F64 {
  if leeway.limit_for(step) == 0.0 { return 0.0 }
  var rng = random.stream(fnv.hash_64(json.encode(step.stroke)), turn)
  between(edit rng, -short_shift, short_shift)
}
