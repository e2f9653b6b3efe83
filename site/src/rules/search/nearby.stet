// Slides all of a player's cuts at once, to find fair ones close by.
import fnv
import json
import random
import ./forecast { Forecast, are_alike }
import ./layouts { layouts_of }
import ./lineup { Lineup }
import ./trial { Reach, Trial, trial_of }
import ../basket { Job }
import ../board { Step }
import ../chance { between }
import ../limits { crossing_shift, furthest_shift, short_shift }

// A slide can clip a tip or change who's best given a piece, and no forecast sees that coming. So
// the search starts over from this many other places for each cut, and from more if it has
// found nothing but come within this many grams.
const fresh_starts = 12
const close_error = 6

// Forecasts are only good for short slides, so each is tried and then made afresh, this many times.
const most_rounds = 8

// So that no strokes take long, a search makes no fresh start after this many trials.
const most_trials = 200

// The way to a jump in the shares is halved this many times.
const halvings = 6

// Once slices are fair, the search starts over from this many places on each one's way back.
const steps_back = 6

// Shifts that have been tried, and the grams that they were off.
data Visit { shifts: List<F64>, error: Int }

// One search, which slides no cut further than `limit`.
data Slider {
  job: Job,
  steps: List<Step>,
  moves_openings: Bool,
  reach: Reach,
  limit: F64 = furthest_shift,
  visits: List<Visit> = [],
}

// A trial of these steps that's 0 g off, if one is found with no cut slid over 10 mm.
pub fn fair_nearby(job: Job, steps: [Step]) -> Trial? {
  claim if result is some(trial) { trial.is_fair(job, steps) }

  // The less that has to change, the better.
  for moves_openings in [false, true] {
    if moves_openings and steps.all(step => step.parts_bread) { break }
    for reach in [Reach.beside, :whole_stroke] {
      var slider = Slider { job, steps, moves_openings, reach }
      if slider.nearest_fair() is some(trial) { return trial }
    }
  }

  none
}

// Whether there's such a trial. It's quicker, since any will do.
pub fn could_be_fair_nearby(job: Job, steps: [Step]) -> Bool {
  var slider = Slider { job, steps, moves_openings: true, reach: :whole_stroke }
  slider.nearest_fair() is not none
}

// The nearest trial that's found of these slices that's 0 g off and keeps them apart, however far
// they have to slide. There has to be one fewer than there are orders, and no two may cross.
pub fn fair_slices(job: Job, slices: [Step]) -> Trial? {
  claim if result is some(trial) { trial.is_fair(job, slices) }

  var slider = Slider {
    job,
    steps: slices,
    moves_openings: false,
    reach: :right_across,
    limit: F64.infinity(),
  }

  best = try slider.nearest_from([slices.map(_ => 0.0)] + layouts_of(job, slices))

  // A slice may be fair nearer the player's too, if a tip that it clips goes to someone else.
  var starts = List<List<F64>>()
  for slice, shift in best.shifts {
    for step in 0..steps_back {
      var start = copy best.shifts
      start[slice] = shift * F64(step) / F64(steps_back)
      starts.push(start)
    }
  }

  other = slider.nearest_from(starts) else return best
  if other.distance() < best.distance() { other } else { best }
}

// The nearest fair trial that any of these starts leads to, of those that keep the slices apart.
fn Slider.nearest_from(edit self, starts: [List<F64>]) -> Trial? {
  claim identical(self, Slider { ..old self, visits: @visits })
  claim if result is some(best) { best.is_fair(@job, @steps) }

  lineup = Lineup(@steps)
  var found = List<Trial>()
  for start in starts {
    invariant every trial in found { trial.is_fair(@job, @steps) }

    trial = @settled(start) else continue
    if lineup.fit_of(trial.board.steps) == :apart { found.push(trial) }
  }

  found.min_by(trial => trial.distance())
}

fn Slider.may_move(self, step: Step) -> Bool { step.parts_bread or @moves_openings }

fn Slider.nearest_fair(edit self) -> Trial? {
  claim identical(self, Slider { ..old self, visits: @visits })
  claim if result is some(best) { best.is_fair(@job, @steps) }

  lineup = Lineup(@steps)
  var found = List<Trial>()
  for turn in 0..most_trials {
    invariant every trial in found { trial.is_fair(@job, @steps) }

    if @visits.size >= most_trials { break }
    if turn > fresh_starts * @steps.size and not (found.is_empty() and @has_come_close()) { break }
    trial = @settled(@steps.map(step => @starting_shift(step, turn))) else continue
    fit = lineup.fit_of(trial.board.steps)
    if not (fit == :apart or (fit == :crossing and trial.is_within(crossing_shift))) { continue }

    // The first turn keeps closest to the shares that the player was after.
    if turn == 0 and fit == :apart and trial.is_within(short_shift) { return trial }
    found.push(trial)
  }

  found.min_by(trial => (lineup.fit_of(trial.board.steps) != :apart, trial.distance()))
}

fn Slider.has_come_close(self) -> Bool { @visits.any(visit => visit.error <= close_error) }

// The first turn starts from the player's own cut. The rest are scattered by the stroke alone, so
// that it doesn't matter which came first.
fn Slider.starting_shift(self, step: Step, turn: Int) -> F64 {
  if turn == 0 or not @may_move(step) { return 0.0 }
  var rng = random.stream(fnv.hash_64(json.encode(step.stroke)), turn)
  between(edit rng, -short_shift, short_shift)
}

// Follows the forecasts until they lead somewhere that's been tried, and keeps the last trial
// that's fair.
fn Slider.settled(edit self, start: [F64]) -> Trial? {
  claim identical(self, Slider { ..old self, visits: @visits })
  claim if result is some(best) { best.is_fair(@job, @steps) }

  limits = @steps.map(step => if @may_move(step) { @limit } else { 0.0 })
  earlier_visits = @visits.size
  var trial = try @trial_at(start), fair: Trial? = none
  for round in 0..most_rounds {
    invariant trial.follows(@job, @steps)

    if trial.weighing.error == 0 { fair = trial }
    forecast = Forecast(@job, trial)
    shifts = forecast.next_shifts(limits)
    if round > 0 and forecast.is_hopeless(shifts) { break }
    known = @visits.find_where(visit => are_alike(visit.shifts, shifts))
    next = if known is none { @trial_at(shifts) } else { none }
    error = @visits[known else @visits.size - 1].error

    // An earlier turn has gone on from there, and so has the more exact answer.
    if error == 0 and known is some(visit) and visit < earlier_visits { return none }
    if fair is none and error > trial.weighing.error and forecast.is_promising(shifts) {
      fair = @fair_on_the_way(trial, shifts)
    }

    trial = next else break
  }

  if trial.weighing.error == 0 { trial } else { fair }
}

// A piece can split off or join up between two places, so that the shares jump. Close to the jump,
// they may already be fair.
fn Slider.fair_on_the_way(edit self, from: Trial, to: [F64]) -> Trial? {
  claim identical(self, Slider { ..old self, visits: @visits })
  claim if result is some(best) { best.is_fair(@job, @steps) }

  var near = Visit { shifts: from.shifts, error: from.weighing.error }, far: List<F64> = to
  for _ in 0..halvings {
    shifts = List.filled_by(far.size, cut => (near.shifts[cut] + far[cut]) / 2.0)
    trial = @trial_at(shifts)
    error = error_of(trial)
    if error == 0 { return trial }
    if error <= near.error { near = Visit { shifts, error } } else { far = shifts }
  }

  none
}

fn Slider.trial_at(edit self, shifts: [F64]) -> Trial? {
  trial = trial_of(@job, @steps, shifts, @reach)
  @visits.push(Visit { shifts, error: error_of(trial) })
  trial
}

// Strokes that can't be made are worse than any that can.
fn error_of(trial: Trial?) -> Int { trial?.weighing.error else Int.max_value() }
