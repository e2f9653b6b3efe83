// Slides all of a player's cuts at once, to find fair ones close by.
import fnv
import json
import math
import random
import ./basket { Job }
import ./board { Step }
import ./forecast { Forecast }
import ./recipes { between }
import ./trial { Trial, trial_of }

// Just under 10 mm, so that a cut is within that even as it's drawn.
pub const furthest_shift = 19.9

// A loaf is nearly fair if slides of 5 mm would do.
const short_shift = 10.0

// A slide can clip a tip or change who's best given a piece, and no forecast sees that coming. So
// the search starts over from this many other places for each cut.
const fresh_starts = 12

// Forecasts are only good for short slides, so each is tried and then made afresh, this many times.
const most_rounds = 8

// `tried` has the shifts of every trial so far.
data Slider { job: Job, steps: List<Step>, moves_openings: Bool, roams: Bool, tried: List<List<F64>> = [] }

// A trial of these steps that's 0 g off, if one is found with no cut slid over 10 mm.
pub fn fair_nearby(job: Job, steps: [Step]) -> Trial? {
  // The less that has to change, the better.
  for (moves_openings, roams) in [(false, false), (false, true), (true, false), (true, true)] {
    if moves_openings and steps.all(step => step.parts_bread) { break }
    var slider = Slider { job, steps, moves_openings, roams }
    if slider.nearest_fair() is some(trial) { return trial }
  }

  none
}

fn Slider.may_move(self, step: Step) -> Bool { step.parts_bread or @moves_openings }

fn Slider.nearest_fair(edit self) -> Trial? {
  var found = List<Trial>()
  for turn in 0..=fresh_starts * @steps.size {
    trial = @settled(@steps.map(step => @starting_shift(step, turn))) else continue

    // The first turn keeps closest to the shares that the player was after.
    if turn == 0 and trial.shifts.all(shift => shift.abs() <= short_shift) { return trial }
    found.push(trial)
  }

  found.min_by(trial => math.dot(trial.shifts, trial.shifts))
}

// The first turn starts from the player's own cut. The rest are scattered by the stroke alone, so
// that it doesn't matter which came first.
fn Slider.starting_shift(self, step: Step, turn: Int) -> F64 {
  if turn == 0 or not @may_move(step) { return 0.0 }
  var rng = random.stream(fnv.hash_64(json.encode(step.stroke)), turn)
  between(edit rng, -short_shift, short_shift)
}

// Follows the forecasts until they lead somewhere that's been tried, and keeps the last trial
// that's fair.
fn Slider.settled(edit self, start: [F64]) -> Trial? {
  limits = @steps.map(step => if @may_move(step) { furthest_shift } else { 0.0 })
  var shifts: List<F64> = start, fair: Trial? = none
  for _ in 0..most_rounds {
    if @tried.any(earlier => are_alike(earlier, shifts)) { break }
    @tried.push(shifts)
    trial = trial_of(@job, @steps, shifts, roams: @roams) else break
    forecast = Forecast(@job, trial)
    next = forecast.best_shifts(limits)
    shifts = if are_alike(next, shifts) { forecast.best_rounded(limits) } else { next }
    if trial.weighing.error == 0 { fair = trial }
  }

  fair
}

fn are_alike(shifts: [F64], others: [F64]) -> Bool {
  every cut in 0..shifts.size { (shifts[cut] - others[cut]).abs() < 0.01 }
}
