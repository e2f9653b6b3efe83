// Slides all of a player's cuts at once, to find fair ones close by.
import ./basket { Job }
import ./board { Step }
import ./forecast { Forecast }
import ./trial { Trial, trial_of }

// Just under 10 mm, so that a cut is within that even as it's drawn.
pub const furthest_shift = 19.9

// Forecasts are only good for short slides, so each is tried and then made afresh, this many times.
const most_rounds = 8

data Slider { job: Job, steps: List<Step> }

// A trial of these steps that's 0 g off, if one is found with no cut slid over 10 mm.
pub fn fair_nearby(job: Job, steps: [Step]) -> Trial? {
  Slider { job, steps }.settled(List.filled(steps.size, 0.0))
}

// Follows the forecasts until they come to rest, and keeps the last trial that's fair.
fn Slider.settled(self, start: [F64]) -> Trial? {
  limits = @steps.map(step => if step.parts_bread { furthest_shift } else { 0.0 })
  var shifts: List<F64> = start, fair: Trial? = none
  for _ in 0..most_rounds {
    trial = trial_of(@job, @steps, shifts) else break
    next = Forecast(@job, trial).best_shifts(limits)
    if trial.weighing.error == 0 { fair = trial }
    if are_within(0.01, next, shifts) { break }
    shifts = next
  }

  fair
}

fn are_within(distance: F64, shifts: [F64], others: [F64]) -> Bool {
  every cut in 0..shifts.size { (shifts[cut] - others[cut]).abs() < distance }
}
