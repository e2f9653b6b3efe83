// What a player is told of slices that go right across the loaf, and don't cross each other.
import math { tau }
import random { Rng }
import ./basket { Job, job_for }
import ./chance { between }
import ./geometry { Point, heading, point }
import ./helpers/drawn_cuts { expect_worth_following }
import ./helpers/games { job_in, job_with, played }
import ./helpers/shapes { box, tin_loaf }
import ./helpers/strokes { down_at, random_stroke, stroke, stroke_between }
import ./knife { Cut, Stroke }
import ./outcome { Outcome, outcome_of }
import ./piece { Piece }
import ./recipes { Bread }

fn orders_of(strokes: [Stroke]) -> List<List<Stroke>> {
  if strokes.is_empty() { return [[]] }
  strokes.flat_map(last => orders_of(strokes.filter(it => it != last)).map(rest => rest + [last]))
}

// How far to the right of a downward stroke its fair cut is, in millimeters.
fn advice_for(stroke: Stroke, outcome: Outcome) -> F64 {
  index = outcome.board.steps.find_where(step => step.stroke == stroke) else panic("it wasn't made")
  :slid(slid) = outcome.fair.corrections[index] else panic("there's no fair cut")
  expect slid.is_fair and outcome.fair.weighing?.error == 0
  -outcome.board.steps[index].cut.line.aside(slid.cut.line.origin) / 2.0
}

test "plain slices get the fair cuts beside them, in whatever order they were made" {
  set_time_limit(120s)
  leaning = [stroke(443, 15, 466, 465), stroke(298, 15, 295, 465)]
  (job, strokes, error, advice): (Job, List<Stroke>, Int, List<F64>) = each(
    (job_in("r-6028", :country), [289, 507, 389, 659].map(down_at), 78, [6.5, 11.0, 10.5, 6.0]),
    (job_in("z-150", :crescent), leaning, 32, [-12.0, 0.0]),
    (job_in("t-42", :crescent), [508, 371].map(down_at), 46, [18.0, -3.5]),
  )

  for order in orders_of(strokes) {
    outcome = played(job, order)
    expect outcome.weighing.error == error
    for index, it in strokes { expect (advice_for(it, outcome) - advice[index]).abs() < 1.0 }
  }
}

test "the eye reads the crescent of z-150 alike, whichever slice came first" {
  for order in orders_of([stroke(443, 15, 466, 465), stroke(298, 15, 295, 465)]) {
    expect played(job_in("z-150", :crescent), order).lean == 5
  }
}

test "no slice of a wheat ear that's 6 g off is sent over 30 mm" {
  for order in orders_of([472, 694, 285].map(down_at)) {
    outcome = played(job_in("r-3031", :wheat_ear), order)
    expect outcome.weighing.error == 6
    for it in order { expect advice_for(it, outcome).abs() <= 30.0 }
  }
}

test "a slice is sent to a nearer fair cut if that gives a tip to someone else" {
  // With each share in one band of the loaf, the first slice would have to move 18 mm.
  outcome = played(job_for(:wheat_ear, 22), [324, 540, 744].map(down_at))
  expect advice_for(down_at(324), outcome).abs() < 10.0
}

test "slices that take three corners off a loaf are each sent to their own corner" {
  // A quarter of this square is a corner with sides of 212, but two of those would cross. A sixth
  // has sides of 173, and a twelfth of 122.
  job = job_with(Piece { rims: [box(100, 100, 400, 400)] }, 900, [2, 1, 1, 8])
  corners = [stroke(300, 50, 50, 300), stroke(260, 50, 450, 240), stroke(50, 260, 240, 450)]
  for order in orders_of(corners) {
    outcome = played(job, order)
    starts = drawn_for(corners, outcome).map(cut => cut.segments()[0].from)
    expect starts.map(it => (it.x.round(), it.y.round()))
      == [(273.0, 100.0), (278.0, 100.0), (100.0, 278.0)]
    expect outcome.fair.weighing?.error == 0
  }
}

test "slices that almost meet are told to cross only if the loaf is nearly fair" {
  // Their lower ends are 3 mm apart, and cross once each has moved about 1 mm.
  strokes = [stroke(247, 50, 447, 250), stroke(553, 50, 353, 250)]
  near = played(job_with(tin_loaf(), 600, [253, 253, 94]), strokes)
  expect strokes.all(it => advice_for(it, near).abs() < 3.0)

  // These would need about 8 mm, so the small share is taken off one end instead.
  far = played(job_with(tin_loaf(), 600, [268, 268, 64]), strokes)
  expect strokes.any(it => advice_for(it, far).abs() > 50.0)
}

// These are shared by three customers or more.
fn job_to_slice(edit rng: Rng) -> Job {
  loop {
    job = job_for(Bread.all[rng.below(Bread.all.size)], rng.next())
    if job.orders.size > 2 { return job }
  }
}

// Slices anywhere on the loaf and at any angle, in the order in which they lie along `across`. Each
// end leans by up to `lean`, but the ends keep their order, so no two cross.
fn slices(count: Int, across: Point, lean: F64, edit rng: Rng) -> List<Stroke> {
  reach = 400.0 * across.x.abs() + 180.0 * across.y.abs()
  places = List.filled_by(count, _ => between(edit rng, -reach, reach))
  ends = [-600.0, 600.0].map(along => {
    middle = point(500.0, 240.0).plus(point(-across.y, across.x).times(along))
    leaning = places.map(place => place + between(edit rng, -lean, lean)).sorted_by(it => it)

    // Ends that are alike are made the same, or rounding them to the board could swap them.
    leaning.map(place => middle.plus(across.times(4.0 * (place / 4.0).round())))
  })

  List.filled_by(count, index => {
    start = rng.below(2)
    stroke_between(ends[start][index], ends[1 - start][index])
  })
}

// The cuts that are drawn for these strokes, in the same order.
fn drawn_for(strokes: [Stroke], outcome: Outcome) -> List<Cut> {
  strokes.filter_map(stroke => {
    index = try outcome.board.steps.find_where(step => step.stroke == stroke)
    if outcome.fair.corrections[index] is :slid(slid) { slid.cut } else { none }
  })
}

// How far a spot is past a cut, going along `across`.
fn distance_past(cut: Cut, spot: Point, across: Point) -> F64 {
  cut.line.aside(spot) / cut.line.direction.cross(across)
}

// A loaf that was sliced in any order, perhaps with cuts left over, or with other strokes too.
data Game { job: Job, in_order: List<Stroke>, across: Point, outcome: Outcome }

fn sliced_game(edit rng: Rng) -> Game {
  loop {
    job = job_to_slice(edit rng)
    across = if rng.chance(0.5) { point(1.0, 0.0) } else { heading(tau * rng.float()) }
    count = rng.between(2, job.orders.size - 1)
    in_order = slices(count, across, [0.0, 60.0, 300.0][rng.below(3)], edit rng)
    var strokes = copy in_order
    for _ in 0..rng.below(job.orders.size - count) {
      strokes.push(random_stroke([job.loaf.whole], :free, edit rng))
    }

    rng.shuffle(edit strokes)
    if outcome_of(job, strokes) is some(outcome) { return Game { job, in_order, across, outcome } }
  }
}

test "slices that don't cross keep their order, however far off, and whatever else is cut" (
  seed: u64,
) {
  set_time_limit(120s)
  var rng = random.new(seed)
  Game { job, in_order, across, outcome } = sliced_game(edit rng)

  // On a loaf that's nearly fair, two may have to cross at their ends.
  is_close = outcome.fair.weighing?.error == 0
    and not outcome.fair.corrections.any(it => it is :slid(slid) and slid.shift.abs() > 12.0)
  drawn = drawn_for(in_order, outcome)
  for index, cut in drawn {
    ends = cut.segments().flat_map(stretch => [stretch.from, stretch.to])
    for spot in if is_close { [ends[0].toward(ends[ends.size - 1], 0.5)] } else { ends } {
      expect drawn[..index].all(earlier => distance_past(earlier, spot, across) > 0.0)
      expect drawn[index + 1..].all(later => distance_past(later, spot, across) < 0.0)
    }
  }

  expect_worth_following(job, outcome)
  expect outcome.fair.weighing?.error == 0 or outcome.fair.was_restricted
}

test "upright slices all get fair cuts however far off they are, and the same ones in any order" (
  seed: u64,
) {
  set_time_limit(120s)
  var rng = random.new(seed)
  job = job_to_slice(edit rng)
  bounds = job.loaf.whole.bounds()
  places =
    List.filled_by(1000, x => x).filter(x => bounds.low.x + 1.0 < F64(x) < bounds.high.x - 1.0)
  strokes = rng.sample(places, job.orders.size - 1).map(down_at)
  outcomes = [played(job, strokes), played(job, rng.sample(strokes, strokes.size))]

  // A slice that changed nothing gets no fair cut, and so doesn't help the others.
  if outcomes.any(outcome => outcome.fair.corrections.has(:idle)) { return }
  for it in strokes {
    expect (advice_for(it, outcomes[0]) - advice_for(it, outcomes[1])).abs() < 1.0
  }
}
