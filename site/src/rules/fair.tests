import math
import random
import ./basket { job_for }
import ./geometry { Line }
import ./knife { Stroke, cut_across }
import ./recipes { Bread }
import ./shapes {
  Hand, across_at, box, cut_at_random, cut_up, down_at, hole, hooked_ring, horseshoe, job_with, rim,
  square_ring, stroke, tin_loaf,
}

fn recut_of(job: Job, strokes: [Stroke]) -> Recut {
  board = cut_up(job, strokes)
  recut(job, board, weigh(job, board.pieces))
}

// Where each corrected cut begins.
fn starts(fair: Recut) -> List<Text> {
  fair.corrections.map(correction => match correction {
    :slid(attempt) => {
      start = attempt.cut.segments()[0].from
      "{start.x.to_fixed(0)},{start.y.to_fixed(0)}"
    }
    :opening => "opening"
    :trimmed(_) => "trimmed"
    :left_out => "left out"
    :wasted => "wasted"
    :hopeless => "hopeless"
  })
}

test "of the two places that give a third, the nearer is shown" {
  job = job_with(tin_loaf(), 600, [1, 2])
  expect starts(recut_of(job, [down_at(398)])) == ["300,100"]
  expect starts(recut_of(job, [down_at(402)])) == ["500,100"]
  expect starts(recut_of(job, [down_at(101)])) == ["300,100"]
}

test "a slanted cut keeps its slant" {
  fair = recut_of(job_with(tin_loaf(), 600, [1, 1]), [stroke(100, 50, 300, 250)])
  expect starts(fair) == ["350,100"] and fair.weighing?.error == 0
}

test "later cuts allow for the earlier ones having moved" {
  job = job_with(tin_loaf(), 600, [1, 1, 1])
  expect starts(recut_of(job, [down_at(250), down_at(560)])) == ["300,100", "500,100"]
  expect starts(recut_of(job, [down_at(250), stroke(260, 130, 900, 130)])) == ["300,100", "300,150"]
}

test "a cut that only opens a ring stays, and the next is slid" {
  // A third is 26,667. There are 18,000 above the hole, so it needs 87 more down the side.
  job = job_with(square_ring(), 900, [1, 2])
  fair = recut_of(job, [stroke(220, 0, 220, 250), stroke(250, 220, 450, 220)])
  expect starts(fair) == ["opening", "300,287"] and fair.weighing?.error == 0
}

test "a cut that opens two holes at once stays whole" {
  // A third is 43,333. The lower left part has 45,000, and loses 100 for each unit that it's
  // narrowed.
  holes = [hole(200, 200, 300, 300), hole(400, 200, 500, 300)]
  job = job_with(Piece { rims: [box(100, 100, 600, 400)] + holes }, 900, [1, 2])
  fair = recut_of(job, [stroke(0, 250, 450, 250), stroke(450, 250, 450, 450)])
  expect starts(fair) == ["opening", "433,300"] and fair.weighing?.error == 0
}

test "an opening is left out if an earlier fair cut has already opened the hole" {
  strokes = [down_at(180), stroke(250, 250, 450, 250), stroke(250, 0, 250, 250)]
  fair = recut_of(job_with(square_ring(), 800, [2, 2, 1]), strokes)
  expect starts(fair) == ["210,100", "left out", "347,100"] and fair.weighing?.error == 0
}

test "the far side of a hole is tried if nothing on the player's side is fair" {
  // A third is 21,667. From the opening, the whole left side has only 21,000, and there are 15,000
  // below the hole. On the right, the 19,000 above the hole need 27 more down the side.
  ring = Piece { rims: [box(100, 100, 400, 350), hole(200, 200, 300, 300)] }
  strokes = [stroke(210, 0, 210, 250), stroke(50, 250, 250, 250)]
  fair = recut_of(job_with(ring, 900, [1, 2]), strokes)
  expect starts(fair) == ["opening", "300,227"] and fair.weighing?.error == 0
}

test "a distant fair cut on the player's side is preferred to a near one across the hole" {
  // A fifth is 23,800. That's the right side down to y = 218, or the last 79 at the bottom.
  ring = Piece { rims: [box(100, 20, 400, 470), hole(200, 70, 300, 230)] }
  strokes = [stroke(220, 0, 220, 150), stroke(50, 200, 250, 200)]
  fair = recut_of(job_with(ring, 1000, [1, 4]), strokes)
  expect starts(fair) == ["opening", "100,391"] and fair.weighing?.error == 0
}

test "a cut that only made an offcut is left out" {
  job = job_with(horseshoe(), 700, [1, 1, 5])
  fair = recut_of(job, [stroke(90, 380, 120, 410), across_at(180)])
  expect starts(fair) == ["wasted", "100,200"] and fair.weighing?.error == 0
}

test "a cut that made an offcut still opens the hole that it opened" {
  // The first stroke takes off the hook's tip on its way into the hole. At 100 to the gram, the
  // second is fair at y = 250, but a closed ring would part there in two and not in three.
  job = job_with(hooked_ring(), 846, [170, 276, 400])
  fair = recut_of(job, [stroke(220, 0, 220, 250), across_at(270)])
  expect starts(fair) == ["trimmed", "100,250"] and fair.weighing?.error == 0
}

test "where no parallel cut is fair, the fairest is shown as such" {
  // The two halves of this L balance at y = 200 and y = 250, so no level cut halves both. The
  // right half is the wider, and so loses more by a miss.
  boot = Piece {
    rims: [rim([(100, 100), (200, 100), (200, 200), (400, 200), (400, 300), (100, 300)])],
  }

  fair = recut_of(job_with(boot, 400, [1, 1, 1, 1]), [down_at(220), across_at(240)])
  expect fair.corrections[1] is :slid(attempt) and not attempt.is_fair
  expect starts(fair)[1] == "100,250" and fair.weighing?.error == 100
}

test "of the unfair cuts that have the same total, the most even is shown" {
  // These two slabs balance near y = 200 and y = 250, and a level cut between those misses as much
  // in all wherever it is.
  top = [(100, 100), (200, 100), (200, 200), (220, 200), (220, 150), (320, 150)]
  bottom = [(320, 350), (220, 350), (220, 250), (200, 250), (200, 300), (100, 300)]
  job = job_with(Piece { rims: [rim(top[..] + bottom)] }, 400, [1, 1, 1, 1])
  expect starts(recut_of(job, [down_at(205), across_at(each(205, 245))])) == ["210,200", "100,225"]
}

test "corrected cuts are parallel, and if all are called fair, nobody is a gram off" (
  bread: Bread,
  hand: Hand,
  seed: u64,
) {
  set_time_limit(120s)
  var rng = random.new(seed)
  job = job_for(bread, seed)
  board = cut_at_random(job, hand, edit rng)
  fair = recut(job, board, weigh(job, board.pieces))

  var is_all_fair = not fair.corrections.has(:hopeless)
  for index, correction in fair.corrections {
    :slid(attempt) = correction else continue
    expect attempt.cut.line.direction == board.steps[index].cut.line.direction
    is_all_fair = is_all_fair and attempt.is_fair
  }

  if is_all_fair { expect fair.weighing?.error == 0 }
}

test "a cut is called fair just if the scales would find it so" (extra_grams: u8, share: u8) {
  // One stroke takes off both arms, so whether they fill their orders is down to the rounding.
  job = job_with(horseshoe(), 600 + Int(extra_grams), [20, 20 + Int(share % 2), 100])
  fair = recut_of(job, [across_at(180)])
  [:slid(attempt)] = fair.corrections else panic("the cut wasn't slid")
  expect attempt.is_fair == (fair.weighing?.error == 0)
}

test "no cut is called unfair if the corrected cuts together are 0 g off" {
  // The first corrected cut is a gram off by itself, and the rounding after the second mends that.
  fair =
    recut_of(job_for(:wheat_ear, 3345), [stroke(690, 169, 891, 136), stroke(934, 269, 552, 88)])
  expect fair.weighing?.error == 0
  expect fair.corrections.all(correction => correction is :slid(attempt) and attempt.is_fair)
}

// Cuts along the stretches that the page draws for a cut.
fn traced(drawn: Cut, pieces: [Piece]) -> List<Piece> {
  var cut = cut_across(pieces, drawn.line)
  cut.chords.retain(chord => {
    covered =
      math.sum_of(drawn.chords, own => max(chord.overlap(own.entry.along, own.exit.along), 0.0))
    2.0 * covered >= chord.exit.along - chord.entry.along
  })

  cut.apply(pieces)
}

test "a player who keeps their openings and follows the fair cuts is fair to the gram" (
  is_ring: Bool,
  hand: Hand,
  seed: u64,
) {
  set_time_limit(120s)
  var rng = random.new(seed)
  job = job_for(if is_ring { :ring } else { :pretzel }, seed)
  board = cut_at_random(job, hand, edit rng)

  var pieces: List<Piece> = [job.loaf.whole]
  for index, correction in recut(job, board, weigh(job, board.pieces)).corrections {
    match correction {
      :slid(attempt) if attempt.is_fair => pieces = traced(attempt.cut, pieces)
      :opening => pieces = traced(board.steps[index].cut, pieces)
      :trimmed(opening) => pieces = traced(opening, pieces)
      :left_out | :wasted => continue
      :slid(_) | :hopeless => return
    }
  }

  expect weigh(job, pieces).error == 0
}

test "a plain sweep finds no fair third that's nearer than the one shown" (
  bread: Bread,
  hand: Hand,
  seed: u64,
) {
  set_time_limit(120s)
  var rng = random.new(seed)
  whole: List<Piece> = [job_for(bread, seed).loaf.whole]
  job = job_with(whole[0], 900, [1, 2])
  board = cut_at_random(job, hand, edit rng)
  [:slid(shown)] = recut(job, board, weigh(job, board.pieces)).corrections else return
  reach = if shown.is_fair { shown.shift.abs().to_int_clamped() } else { 500 }

  // A fair cut lies wherever the lighter of two pieces passes a third.
  var was_light: Bool? = none
  for shift in -reach..reach by 3 {
    parts = cut_across(whole, board.steps[0].cut.line.shifted(F64(shift))).apply(whole)
    is_light = parts.any(part => 3.0 * part.area() < whole[0].area())
    if parts.size == 2 { expect was_light != some(not is_light) }
    was_light = if parts.size == 2 { is_light } else { none }
  }
}

test "if the fair cut isn't beside the player's, it's the nearest of all" {
  // The stroke nicks the crescent's shoulder. There's a fair cut 17 away, and another 147 away.
  job = job_with(job_for(:crescent, 232).loaf.whole, 434, [1, 2])
  fair = recut_of(job, [stroke(852, 46, 785, 111)])
  [:slid(shown)] = fair.corrections else panic("the cut wasn't slid")
  expect shown.is_fair and (shown.shift + 17.0).abs() < 0.5
}

fn is_beside(cut: Cut, own: Cut) -> Bool {
  cut.chords.any(a => own.chords.any(b => a.overlap(b.entry.along, b.exit.along) > 0.0))
}

// Whether some stroke along the line fills the job's orders.
fn has_fair_stroke(job: Job, line: Line) -> Bool {
  whole: List<Piece> = [job.loaf.whole]
  across = cut_across(whole, line)
  for first in 0..across.chords.size {
    for end in first + 1..=across.chords.size {
      parts = Cut { line: across.line, chords: across.chords[first..end] }.apply(whole)
      if parts.size == 2 and weigh(job, parts).error == 0 { return true }
    }
  }

  false
}

test "only a fair cut that's beside the player's is shown in place of a nearer one" (seed: u64) {
  set_time_limit(120s)
  var rng = random.new(seed)

  // These are the breads whose stretches come and go most as a line slides.
  job = job_with(job_for(each(Bread.crescent, :wheat_ear), seed).loaf.whole, 450, [1, 2])
  for _ in 0..8 {
    board = cut_at_random(job, :free, edit rng)
    [:slid(shown)] = recut(job, board, weigh(job, board.pieces)).corrections else continue
    own = board.steps[0].cut
    if is_beside(shown.cut, own) { continue }

    // The shown cut is in the middle of a band of fair ones, which is wide where the bread is thin.
    reach = shown.shift.abs().to_int_clamped() - 8
    for shift in -reach..reach by 2 {
      expect not has_fair_stroke(job, own.line.shifted(F64(shift)))
    }
  }
}

fn holes_in(pieces: [Piece]) -> Int { pieces.sum(piece => piece.holes().size) }

test "a cut isn't said to have only made a leftover if it opened a hole" (seed: u64) {
  set_time_limit(120s)
  var rng = random.new(seed)
  job = job_with(job_for(:pretzel, seed).loaf.whole, 360, [1, 1, 1])
  var board = cut_at_random(job, :free, edit rng)
  while board.pieces.size < 4 or board.steps.size < 2 {
    board = cut_at_random(job, :free, edit rng)
  }

  for index, correction in recut(job, board, weigh(job, board.pieces)).corrections {
    step = board.steps[index]
    expect correction != :wasted or holes_in(step.cut.apply(step.before)) == holes_in(step.before)
  }
}
