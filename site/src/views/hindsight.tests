import random
import ../rules/basket { Job, job_for }
import ../rules/geometry { Point, Segment }
import ../rules/helpers/games { job_with, played, played_at_random }
import ../rules/helpers/shapes { horseshoe, tin_loaf }
import ../rules/helpers/strokes { across_at, down_at, stroke }
import ../rules/knife { Stroke }
import ../rules/outcome { Outcome }
import ../rules/recipes { Bread }

fn words_for(job: Job, strokes: [Stroke]) -> List<Text> {
  fair = played(job, strokes).fair
  fair.corrections.map(correction => describe(correction, fair.was_restricted))
}

fn after_halving(drawn: Stroke) -> Text { words_for(job_with(tin_loaf(), 600, [1, 1]), [drawn])[0] }

// Every line through 400,150 halves the tin loaf, and a unit is half a millimeter.
test after_halving {
  down_at(400)              => "The fair cut was within a hair of yours."
  down_at(402)              => "The fair cut was 1 mm to the left."
  down_at(300)              => "The fair cut was 50 mm to the right."
  across_at(110)            => "The fair cut was 20 mm lower."
  across_at(180)            => "The fair cut was 15 mm higher."
  stroke(210, 30, 390, 270) => "The fair cut was 40 mm to the right."
  stroke(410, 270, 590, 30) => "The fair cut was 40 mm to the left."
  stroke(420, 240, 180, 60) => "The fair cut was 30 mm higher."
  stroke(420, 60, 180, 240) => "The fair cut was 30 mm lower."
}

test "a cut that has no fair twin says why" {
  strokes = [across_at(156), stroke(90, 380, 120, 410)]
  expect words_for(job_with(horseshoe(), 700, [1, 1, 12]), strokes) == [
    "The fair cut was 3 mm higher.",
    "This cut changed nothing, since what it parted went to the same customer.",
  ]
  expect describe(:left_out, false) == "This cut opened the loaf, but the fair cuts do without it."
  expect describe(:hopeless, false) == "No cut at this angle was fair."
  expect describe(:hopeless, true) == "No cut near yours was fair."
}

test "slices that would be fair only if they crossed are told that no cut near them was" {
  // Thirds are cut through x = 300 and x = 500, and at these slants they'd cross. So the second
  // stops where its end meets the first's, at x = 445.
  strokes = [stroke(76, 90, 424, 210), stroke(724, 90, 376, 210)]
  expect words_for(job_with(tin_loaf(), 600, [1, 1, 1]), strokes) == [
    "The fair cut was 8 mm higher.",
    "No cut near yours was fair. The fairest, in red, was 7 mm lower.",
  ]
}

test "a player who is 0 g off is told that their own cuts were fair" {
  (job, strokes): (Job, List<Stroke>) = each(
    (job_for(:braid, 27), [stroke(633, 214, 187, 343)]),
    (job_for(:crescent, 1363), [stroke(620, 413, 200, 143), stroke(486, 330, 819, 183)]),
  )
  expect played(job, strokes).weighing.error == 0
  expect words_for(job, strokes).all(words => words == "The fair cut was within a hair of yours.")
}

test "a cut that the scales would find fair isn't called unfair" {
  // The horseshoe's arms are alike, and are owed 101 g and 100 g. At 100.5 g each, they get that.
  job = job_with(horseshoe(), 704, [1, 1, 5])
  expect job.wanted() == [101, 100, 503]
  expect played(job, [across_at(200)]).weighing.error == 0
  expect words_for(job, [across_at(180)]) == ["The fair cut was 10 mm lower."]
}

test "a fair cut that's on nearly the same line, but far along it, isn't said to be close by" {
  // The stroke only nicks a knob. The fair cut goes on past it, for the length of the braid.
  expect words_for(job_for(:braid, 64), [stroke(53, 394, 256, 334)])
    == ["The fair cut was 1 mm higher, and crossed another part of the loaf."]
}

// The least distance between two parallel stretches, which is from an end of one of them.
fn gap_between(a: Segment, b: Segment) -> F64 {
  min(min(gap_to(a, b.from), gap_to(a, b.to)), min(gap_to(b, a.from), gap_to(b, a.to)))
}

fn gap_to(stretch: Segment, spot: Point) -> F64 { stretch.nearest_to(spot).distance(spot) }

test "each stretch of a fair cut is as near as the words say, or they say that it isn't" (
  bread: Bread,
  seed: u64,
) {
  set_time_limit(120s)
  var rng = random.new(seed)
  job = job_with(job_for(bread, seed).loaf.whole, 900, [1, 2])
  Outcome { board, fair, .. } = played_at_random(job, :free, edit rng)
  [:slid(shown)] = fair.corrections else return
  own = board.steps[0].cut
  said = own.line.aside(shown.cut.line.origin).abs()
  is_further = shown.cut.segments().any(stretch => {
    own.segments().all(drawn => gap_between(stretch, drawn) > said + 1e-9)
  })

  expect describe(:slid(shown), false).contains("another part") == is_further
}
