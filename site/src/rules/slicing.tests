// What a player is told of slices that go right across the loaf, and don't cross each other.
import ./basket { Job }
import ./knife { Stroke }
import ./outcome { Outcome, outcome_of }
import ./shapes { job_in, stroke }

fn at(x: Int) -> Stroke { stroke(i16(x), 10, i16(x), 470) }

fn played(job: Job, strokes: [Stroke]) -> Outcome {
  outcome_of(job, strokes) else panic("there isn't a piece for everyone")
}

fn orders_of(strokes: [Stroke]) -> List<List<Stroke>> {
  if strokes.is_empty() { return [[]] }
  strokes.flat_map(last => orders_of(strokes.filter(it => it != last)).map(rest => rest + [last]))
}

// How far to the right of a downward stroke its fair cut is, in millimeters.
fn advice_for(stroke: Stroke, outcome: Outcome) -> F64 {
  index = outcome.board.steps.find_where(step => step.stroke == stroke) else panic("it wasn't made")
  :slid(attempt) = outcome.fair.corrections[index] else panic("there's no fair cut")
  expect attempt.is_fair and outcome.fair.weighing?.error == 0
  -outcome.board.steps[index].cut.line.aside(attempt.cut.line.origin) / 2.0
}

test "plain slices get the fair cuts beside them, in whatever order they were made" {
  set_time_limit(120s)
  leaning = [stroke(443, 15, 466, 465), stroke(298, 15, 295, 465)]
  (job, strokes, error, advice): (Job, List<Stroke>, Int, List<F64>) = each(
    (job_in("r-6028", :country), [289, 507, 389, 659].map(at), 78, [6.5, 11.0, 10.5, 6.0]),
    (job_in("z-150", :crescent), leaning, 32, [-12.0, 0.0]),
    (job_in("t-42", :crescent), [508, 371].map(at), 46, [18.0, -3.5]),
  )

  for order in orders_of(strokes) {
    outcome = played(job, order)
    expect outcome.weighing.error == error
    for index, it in strokes { expect (advice_for(it, outcome) - advice[index]).abs() < 1.0 }
  }
}

test "the eye reads the crescent of z-150 alike, whichever slice came first" {
  for order in orders_of([stroke(443, 15, 466, 465), stroke(298, 15, 295, 465)]) {
    expect played(job_in("z-150", :crescent), order).lean == 5
  }
}

test "no slice of a wheat ear that's 6 g off is sent over 30 mm" {
  for order in orders_of([472, 694, 285].map(at)) {
    outcome = played(job_in("r-3031", :wheat_ear), order)
    expect outcome.weighing.error == 6
    for it in order { expect advice_for(it, outcome).abs() <= 30.0 }
  }
}
