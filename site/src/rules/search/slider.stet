// Slides several cuts at once, from one start after another, and keeps the nearest fair trial.
import ../basket { Job }
import ../board { Step }
import ../limits { crossing_shift }
import ./forecast { Forecast, are_alike }
import ./lineup { Fit, Lineup }
import ./trial { Reach, Trial, trial_of }

// Forecasts are only good for short slides, so each is tried and then made afresh, this many times.
const most_rounds = 8

// The way to a jump in the shares is halved this many times.
const halvings = 6

// What a slider may do. If slices may cross, it's only their ends, and only if no cut goes far.
pub data Leeway { limit: F64, reach: Reach, moves_openings: Bool, may_cross: Bool }

// How far this step's cut may be slid.
pub fn Leeway.limit_for(self, step: Step) -> F64 {
  if step.parts_bread or @moves_openings { @limit } else { 0.0 }
}

// A trial that's 0 g off, and how it keeps the slices' order.
pub data Find { trial: Trial, fit: Fit }

// The lower, the better. So slices cross only if nothing is found that keeps them apart.
fn Find.rank(self) -> (Bool, F64) { (@fit != :apart, @trial.distance()) }

fn Leeway.allows(self, find: Find) -> Bool {
  match find.fit {
    :apart => true
    :crossing => @may_cross and find.trial.is_within(crossing_shift)
    :out_of_order => false
  }
}

// Shifts that have been tried, and the grams that they were off.
data Visit { shifts: List<F64>, error: Int }

pub type Slider {
  pub readonly job: Job,
  pub readonly steps: List<Step>,
  pub readonly nearest: Find? = none,
  leeway: Leeway,
  lineup: Lineup,
  visits: List<Visit> = [],
}
  claim if @nearest is some(find) { find.trial.is_fair(@job, @steps) }

pub fn Slider.new(job: Job, steps: [Step], leeway: Leeway) -> Slider {
  Slider { job, steps, leeway, lineup: Lineup(steps) }
}

pub fn Slider.trials_made(self) -> Int { @visits.size }

pub fn Slider.has_come_within(self, grams: Int) -> Bool { @visits.any(it => it.error <= grams) }

// Searches from these shifts, and keeps what it finds if that's the nearest so far.
pub fn Slider.search_from(edit self, start: [F64]) {
  claim identical(self, Slider { ..old self, visits: @visits, nearest: @nearest })

  trial = @settled(start) else return
  find = Find { fit: @lineup.fit_of(trial.board.steps), trial }
  if @nearest is some(best) and best.rank() <= find.rank() { return }
  if @leeway.allows(find) { @nearest = find }
}

// Follows the forecasts until they lead somewhere that's been tried, and keeps the last trial
// that's fair.
fn Slider.settled(edit self, start: [F64]) -> Trial? {
  claim identical(self, Slider { ..old self, visits: @visits })
  claim if result is some(best) { best.is_fair(@job, @steps) }

  limits = @steps.map(step => @leeway.limit_for(step))
  earlier_visits = @visits.size
  var trial = try @trial_at(start), fair: Trial? = none
  for round in 0..most_rounds {
    invariant trial.follows(@job, @steps)

    if trial.weighing.error == 0 { fair = trial }
    forecast = Forecast(@job, trial)
    shifts = forecast.next_shifts(limits)
    if round > 0 and forecast.is_hopeless(shifts) { break }
    known = @visits.find_where(visit => are_alike(visit.shifts, shifts))
    next = if known is none { @trial_at(shifts) } else { none }
    error = @visits[known else @visits.size - 1].error

    // An earlier turn has gone on from there, and so has the more exact answer.
    if error == 0 and known is some(visit) and visit < earlier_visits { return none }
    if fair is none and error > trial.weighing.error and forecast.is_promising(shifts) {
      fair = @fair_on_the_way(trial, shifts)
    }

    trial = next else break
  }

  if trial.weighing.error == 0 { trial } else { fair }
}

// A piece can split off or join up between two places, so that the shares jump. Close to the jump,
// they may already be fair.
fn Slider.fair_on_the_way(edit self, from: Trial, to: [F64]) -> Trial? {
  claim identical(self, Slider { ..old self, visits: @visits })
  claim if result is some(best) { best.is_fair(@job, @steps) }

  var near = Visit { shifts: from.shifts, error: from.weighing.error }, far: List<F64> = to
  for _ in 0..halvings {
    shifts = List.filled_by(far.size, cut => (near.shifts[cut] + far[cut]) / 2.0)
    trial = @trial_at(shifts)
    error = error_of(trial)
    if error == 0 { return trial }
    if error <= near.error { near = Visit { shifts, error } } else { far = shifts }
  }

  none
}

fn Slider.trial_at(edit self, shifts: [F64]) -> Trial? {
  trial = trial_of(@job, @steps, shifts, @leeway.reach)
  @visits.push(Visit { shifts, error: error_of(trial) })
  trial
}

// Strokes that can't be made are worse than any that can.
fn error_of(trial: Trial?) -> Int { trial?.weighing.error else Int.max_value() }
