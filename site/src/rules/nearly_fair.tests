// What a player is told of a loaf that's nearly fair: one that sliding each stroke by 5 mm or less
// could make 0 g off, with the same bread going to the same customers, clipped tips aside.
import random
import ./basket { Job, job_for }
import ./correction { Correction }
import ./helpers/drawn_cuts { expect_worth_following, is_called_fair }
import ./helpers/games { job_in, job_with, played }
import ./helpers/nearly_fair_games { Style, nearly_fair_game }
import ./helpers/strokes { across_at, down_at, stroke }
import ./knife { Stroke }
import ./outcome { Outcome }
import ./recipes { Bread }

// The x of an upright fair cut, or the y of a level one.
fn place_of(correction: Correction) -> F64 {
  :slid(slid) = correction else panic("there's no fair cut")
  if not slid.is_fair { panic("the cut isn't called fair") }
  line = slid.cut.line
  if line.direction.x == 0.0 { line.origin.x } else { line.origin.y }
}

// Whether the fair cuts are 0 g off, and each is within a millimeter or so of its place.
fn is_corrected_to(outcome: Outcome, places: [F64]) -> Bool {
  outcome.fair.weighing?.error == 0 and every cut in 0..places.size {
    (place_of(outcome.fair.corrections[cut]) - places[cut]).abs() < 3.0
  }
}

test "upright cuts that are nearly fair get the fair cuts beside them" {
  (job, drawn, error, places): (Job, List<Int>, Int, List<F64>) = each(
    (job_in("t-89", :crescent), [487, 333], 4, [483.5, 330.9]),
    (job_in("t-24", :pretzel), [524, 655], 4, [524.5, 658.7]),
    (job_in("t-50", :wheat_ear), [483, 321, 670], 8, [480.3, 322.1, 662.1]),
    (job_in("t-27", :country), [645, 400, 506, 297], 10, [645.6, 398.5, 506.4, 297.4]),
  )
  outcome = played(job, drawn.map(down_at))
  expect outcome.weighing.error == error
  expect is_corrected_to(outcome, places)
}

test "crossing cuts that are nearly fair get the same fair cuts, whichever came first" {
  (job, x, y, shares, places): (Job, Int, Int, List<Int>, List<F64>) = each(
    (job_in("t-26", :ring), 518, 174, [177, 174, 169], [512.9, 178.0]),
    (job_in("t-7", :pretzel), 521, 200, [113, 108, 108], [523.8, 195.6]),
  )
  is_upright_first = each(true, false)
  strokes: List<Stroke> = [down_at(x), across_at(y)]
  outcome = played(job, if is_upright_first { strokes } else { strokes.reversed() })
  expect outcome.weighing.shares == shares
  expect is_corrected_to(outcome, if is_upright_first { places } else { places.reversed() })
}

// Each cut that changed something gets a fair cut within 10 mm, and following them is 0 g off.
fn expect_fair_close_by(job: Job, strokes: [Stroke], may_be_unfair: Bool = false) {
  outcome = played(job, strokes)
  expect_worth_following(job, outcome)
  for index, correction in outcome.fair.corrections {
    expect may_be_unfair or is_called_fair(correction) or correction is :opening | :idle
    :slid(slid) = correction else continue
    expect outcome.board.steps[index].cut.line.aside(slid.cut.line.origin).abs() <= 20.0
  }
}

test "every cut of a nearly fair loaf has a fair cut within 10 mm, and together they're 0 g off" (
  bread: Bread,
  style: Style,
  seed: u64,
) {
  set_time_limit(120s)
  var rng = random.new(seed)
  game = nearly_fair_game(bread, style, edit rng)

  // A cut that changed nothing gets no fair cut, so where it's needed, the rest can only be close.
  expect_fair_close_by(game.job, game.strokes, may_be_unfair: game.needs_an_idle_cut())
}

test "the wheat ear of t-6 gets the same fair cuts close by, whichever came first" {
  (job, upright, level) = (job_in("t-6", :wheat_ear), down_at(367), across_at(229))
  outcome = played(job, [upright, level])
  expect outcome.weighing.shares == [78, 146, 223]
  expect_fair_close_by(job, [upright, level])
  expect_fair_close_by(job, [level, upright])

  // The shares as they were handed out are fair only with the upright cut almost 10 mm away.
  places = outcome.fair.corrections.map(place_of)
  expect (places[0] - 367.0).abs() < 10.0
  expect is_corrected_to(played(job, [level, upright]), places.reversed())
}

fn job_wanting(bread: Bread, seed: u64, grams: [Int]) -> Job {
  job_with(job_for(bread, seed).loaf.whole, grams.sum(), grams)
}

test "fair cuts are found close by even if a tip has to go to someone else" {
  strokes = [stroke(-323, 134, 1077, 124), stroke(945, -329, -47, 659)]
  expect_fair_close_by(job_wanting(:pretzel, 222, [220, 97, 52]), strokes)
}

test "fair cuts are found close by even if only the rounding makes them fair" {
  // Three cuts can't make five shares exact, and the most exact ones here round the wrong way.
  strokes = [stroke(22, 114, 1395, 387), stroke(596, 820, 649, -579), stroke(-22, 645, 1170, -88)]
  expect_fair_close_by(job_wanting(:country, 467, [348, 297, 182, 119, 198]), strokes)
}

test "fair cuts are found close by even if a piece joins up again just past them" {
  // Before the shares are exact, two pieces of 47 g and 48 g become one.
  strokes = [stroke(1119, 140, -281, 171), stroke(1346, 162, -46, 315)]
  expect_fair_close_by(job_wanting(:pretzel, 19, [133, 161, 48]), strokes)
}

test "fair cuts are found close by even if the scales give a crumb to the wrong customer" {
  // The 6 g piece suits another customer, until the cuts are almost in place.
  strokes = [stroke(448, 835, 122, -526), stroke(1, 31, 1343, 431), stroke(267, 933, 699, -399)]
  expect_fair_close_by(job_wanting(:country, 234, [298, 291, 246, 222, 146]), strokes)
}

test "no cut is sent far from a loaf that's nearly fair only with a cut that changed nothing" {
  // The last cut clips a tip that went to the customer who has the rest of that piece.
  job = job_wanting(:country, 523, [361, 304, 165, 101, 94])
  strokes = [
    stroke(606, 292, 936, -325), stroke(1001, 258, -393, 129), stroke(622, 261, 1014, 841),
    stroke(277, 322, -282, -100),
  ]
  expect_fair_close_by(job, strokes, may_be_unfair: true)
  fair = played(job, strokes).fair
  expect fair.corrections[3] == :idle and fair.corrections[2] is :slid(slid) and not slid.is_fair
  expect fair.was_restricted
}

test "the search goes on for longer if it has come close" {
  strokes = [stroke(1334, 495, -13, 112), stroke(723, -220, -185, 845)]
  expect_fair_close_by(job_wanting(:pretzel, 165, [177, 121, 75]), strokes)
}
