import math
import random
import ./basket { job_for }
import ./geometry { Line, Point, point }
import ./helpers/drawn_cuts { is_called_fair }
import ./helpers/games { cut_at_random, job_with, played, played_at_random }
import ./helpers/shapes { box, hole, hooked_ring, horseshoe, rim, square_ring, tin_loaf }
import ./helpers/strokes { Hand, across_at, down_at, stroke }
import ./knife { Cut, cut_across }
import ./outcome { Outcome }
import ./piece { Piece }
import ./recipes { Bread }
import ./weighing { weigh }

// Where each corrected cut begins.
fn starts(fair: Recut) -> List<Text> {
  fair.corrections.map(correction => match correction {
    :slid(slid) => {
      start = slid.cut.segments()[0].from
      "{start.x.to_fixed(0)},{start.y.to_fixed(0)}"
    }
    :opening => "opening"
    :left_out => "left out"
    :idle => "idle"
    :hopeless => "hopeless"
  })
}

test "of the two places that give a third, the nearer is shown" {
  job = job_with(tin_loaf(), 600, [1, 2])
  expect starts(played(job, [down_at(398)]).fair) == ["300,100"]
  expect starts(played(job, [down_at(402)]).fair) == ["500,100"]
  expect starts(played(job, [down_at(101)]).fair) == ["300,100"]
}

test "a slanted cut keeps its slant" {
  fair = played(job_with(tin_loaf(), 600, [1, 1]), [stroke(100, 50, 300, 250)]).fair
  expect starts(fair) == ["350,100"] and fair.weighing?.error == 0
}

test "later cuts allow for the earlier ones having moved" {
  job = job_with(tin_loaf(), 600, [1, 1, 1])
  expect starts(played(job, [down_at(250), down_at(560)]).fair) == ["300,100", "500,100"]
  expect starts(played(job, [down_at(250), stroke(260, 130, 900, 130)]).fair)
    == ["300,100", "300,150"]
}

test "a cut that only opens a ring stays, and the next is slid" {
  // A third is 26,667. There are 18,000 above the hole, so it needs 87 more down the side.
  job = job_with(square_ring(), 900, [1, 2])
  fair = played(job, [stroke(220, 0, 220, 250), stroke(250, 270, 450, 270)]).fair
  expect starts(fair) == ["opening", "300,287"] and fair.weighing?.error == 0
}

test "an opening moves too, if the other cut would otherwise be sent over 10 mm" {
  // The ring is half as thick below its hole, so alone the second cut would have to go to 234.
  ring = Piece { rims: [box(100, 100, 400, 350), hole(200, 200, 300, 300)] }
  (job, opening) = (job_with(ring, 650, [1, 1]), stroke(258, 0, 258, 250))
  expect starts(played(job, [opening, stroke(258, 250, 258, 480)]).fair) == ["248,100", "253,300"]
  expect starts(played(job, [opening, stroke(250, 250, 250, 480)]).fair) == ["opening", "234,300"]
}

test "a fair cut clips a tip that the player's missed only if it needs to" {
  // A block hangs over this bar, as far left as x = 305. A gram is a unit of the bar, and a third
  // of a unit of the block.
  block = [(400, 300), (400, 250), (305, 250), (305, 100), (420, 100), (420, 300)]
  bar = Piece { rims: [rim(block[..] + [(700, 300), (700, 350), (100, 350), (100, 300)])] }
  (left, start) = each((210, "310,300"), (225, "310,100"))
  fair = played(job_with(bar, 965, [left, 865 - left, 100]), [down_at(302), down_at(603)]).fair
  expect starts(fair) == [start, "600,300"]
  expect fair.corrections[0] is :slid(slid) and slid.strays == (left == 225)
}

test "a nearer fair cut is shown even if it makes a share of two pieces" {
  // The top 89 of the ring is a third too, in two pieces because of the opening.
  job = job_with(square_ring(), 900, [1, 2])
  fair = played(job, [stroke(220, 0, 220, 250), stroke(250, 220, 450, 220)]).fair
  expect starts(fair) == ["opening", "100,189"] and fair.weighing?.error == 0
}

test "a cut that opens two holes at once stays whole" {
  // A third is 43,333. The lower left part has 45,000, and loses 100 for each unit that it's
  // narrowed.
  holes = [hole(200, 200, 300, 300), hole(400, 200, 500, 300)]
  job = job_with(Piece { rims: [box(100, 100, 600, 400)] + holes }, 900, [1, 2])
  fair = played(job, [stroke(0, 250, 450, 250), stroke(450, 250, 450, 450)]).fair
  expect starts(fair) == ["opening", "433,300"] and fair.weighing?.error == 0
}

test "an opening is left out if an earlier fair cut has already opened the hole" {
  strokes = [down_at(180), stroke(250, 250, 450, 250), stroke(250, 0, 250, 250)]
  fair = played(job_with(square_ring(), 800, [2, 2, 1]), strokes).fair
  expect starts(fair) == ["210,100", "left out", "290,100"] and fair.weighing?.error == 0
}

test "a second arc doesn't stop a cut from being fair" {
  // A third is 21,667. There are 15,000 below the hole, so it needs 33 more up each side.
  ring = Piece { rims: [box(100, 100, 400, 350), hole(200, 200, 300, 300)] }
  strokes = [stroke(210, 0, 210, 250), stroke(50, 250, 250, 250)]
  fair = played(job_with(ring, 900, [1, 2]), strokes).fair
  expect starts(fair) == ["opening", "100,267"] and fair.weighing?.error == 0
}

test "another stretch is tried where the player's runs out" {
  // The left arm is only a stub. A quarter is 13,000, which is the top 130 of the right arm.
  arms = [(100, 280), (200, 280), (200, 300), (300, 300), (300, 100), (400, 100)]
  job = job_with(Piece { rims: [rim(arms[..] + [(400, 400), (100, 400)])] }, 520, [1, 3])
  fair = played(job, [stroke(50, 290, 250, 290)]).fair
  expect starts(fair) == ["300,230"] and fair.weighing?.error == 0
}

test "a distant fair cut on the player's side is preferred to a near one across the hole" {
  // A fifth is 23,800. That's the right side down to y = 218, or both sides down to y = 114.
  ring = Piece { rims: [box(100, 20, 400, 470), hole(200, 70, 300, 230)] }
  strokes = [stroke(220, 0, 220, 150), stroke(50, 200, 250, 200)]
  fair = played(job_with(ring, 1000, [1, 4]), strokes).fair
  expect starts(fair) == ["opening", "100,114"] and fair.weighing?.error == 0
}

test "a cut whose parts all went to one customer is left out" {
  // The arms weigh 55 g each, and the corner goes back with the rest.
  job = job_with(horseshoe(), 700, [1, 1, 12])
  fair = played(job, [across_at(155), stroke(90, 380, 120, 410)]).fair
  expect starts(fair) == ["100,150", "idle"] and fair.weighing?.error == 0
}

test "so is one that parts two pieces, if each of those went to one customer" {
  job = job_with(horseshoe(), 700, [1, 1, 5])
  expect starts(played(job, [across_at(each(200, 205)), stroke(50, 110, 450, 190)]).fair)[1]
    == "idle"
}

test "a cut that only tops up a share takes over from one that can't be right for three" {
  // No level cut gives arms of 100 g and 150 g, so the first cut is made fair for just one share.
  job = job_with(horseshoe(), 700, [2, 3, 9])
  fair = played(job, [across_at(205), stroke(90, 300, 200, 410)]).fair
  expect fair.corrections.all(is_called_fair) and fair.weighing?.error == 0
}

test "a cut that clips a tip on its way into a hole gets a fair cut, like any that parts bread" {
  job = job_with(hooked_ring(), 846, [170, 276, 400])
  fair = played(job, [stroke(220, 0, 220, 250), across_at(270)]).fair
  expect fair.corrections.all(is_called_fair) and fair.weighing?.shares == [170, 276, 400]
}

test "each cut of a carefully sliced wheat ear gets a fair cut close by, whatever it clips" {
  set_time_limit(120s)
  job = job_with(job_for(:wheat_ear, u64(each(0..30))).loaf.whole, 450, [1; 4])
  whole: List<Piece> = [job.loaf.whole]
  strokes = [1.0, 2.0, 3.0].map(quarters => {
    x = List.filled_by(250, step => 4 * step).partition_point(x => {
      parts = cut_across(whole, Line { origin: point(F64(x), 0.0), direction: point(0.0, 1.0) })
        .apply(whole)
      left = math.sum_of(parts.filter(part => part.center().x < F64(x)), part => part.area())
      4.0 * left < quarters * whole[0].area()
    })

    down_at(4 * x + 5)
  })

  for correction in played(job, strokes).fair.corrections {
    expect correction is :slid(slid) and slid.is_fair and slid.shift.abs() < 20.0
  }
}

test "where rounding spoils the most exact cut, a fair one next to it is shown" {
  strokes = [stroke(368, 0, 384, 480), stroke(593, 0, 563, 480), stroke(714, 0, 732, 480)]
  fair = played(job_for(:wheat_ear, 534), strokes).fair
  expect fair.corrections.all(is_called_fair) and fair.weighing?.error == 0
}

test "where no parallel cut is fair, the fairest is shown as such" {
  // The two halves of this L balance at y = 200 and y = 250, so no level cut halves both. The
  // right half is the wider, and so loses more by a miss.
  boot = Piece {
    rims: [rim([(100, 100), (200, 100), (200, 200), (400, 200), (400, 300), (100, 300)])],
  }

  fair = played(job_with(boot, 400, [1, 1, 1, 1]), [down_at(220), across_at(240)]).fair
  expect fair.corrections[1] is :slid(slid) and not slid.is_fair
  expect starts(fair)[1] == "100,250" and fair.weighing?.error == 100
}

test "of the unfair cuts that have the same total, the most even is shown" {
  // These two slabs balance near y = 200 and y = 250, and a level cut between those misses as much
  // in all wherever it is.
  top = [(100, 100), (200, 100), (200, 200), (220, 200), (220, 150), (320, 150)]
  bottom = [(320, 350), (220, 350), (220, 250), (200, 250), (200, 300), (100, 300)]
  job = job_with(Piece { rims: [rim(top[..] + bottom)] }, 400, [1, 1, 1, 1])
  fair = played(job, each([down_at(205), across_at(205)], [down_at(215), across_at(245)])).fair
  expect starts(fair) == ["210,200", "100,225"] and fair.weighing?.error == 96

  // Here the two misses partly cancel out, so the player has done better.
  outcome = played(job, [down_at(205), across_at(245)])
  expect outcome.weighing.error == 94 and starts(outcome.fair) == ["hopeless", "hopeless"]
}

test "a cut is called fair just if the scales would find it so" (extra_grams: u8, share: u8) {
  // One stroke takes off both arms, so whether they fill their orders is down to the rounding.
  job = job_with(horseshoe(), 600 + Int(extra_grams), [20, 20 + Int(share % 2), 100])
  fair = played(job, [across_at(180)]).fair
  [:slid(slid)] = fair.corrections else panic("the cut wasn't slid")
  expect slid.is_fair == (fair.weighing?.error == 0)
}

test "no cut is called unfair if the corrected cuts together are 0 g off" {
  // The first corrected cut is a gram off by itself, and the rounding after the second mends that.
  fair =
    played(job_for(:wheat_ear, 3345), [stroke(690, 169, 891, 136), stroke(934, 269, 552, 88)]).fair
  expect fair.weighing?.error == 0
  expect fair.corrections.all(is_called_fair)
}

test "a plain sweep finds no fair third that's nearer than the one shown" (
  bread: Bread,
  hand: Hand,
  seed: u64,
) {
  set_time_limit(120s)
  var rng = random.new(seed)
  whole: List<Piece> = [job_for(bread, seed).loaf.whole]
  job = job_with(whole[0], 900, [1, 2])
  Outcome { board, fair, .. } = played_at_random(job, hand, edit rng)
  [:slid(shown)] = fair.corrections else return
  reach = if shown.is_fair { shown.shift.abs().to_int_clamped() } else { 500 }

  // A fair cut lies wherever the lighter of two pieces passes a third.
  var was_light: Bool? = none
  for shift in -reach..reach by 3 {
    parts = cut_across(whole, board.steps[0].cut.line.shifted(F64(shift))).apply(whole)
    is_light = parts.any(part => 3.0 * part.area() < whole[0].area())
    if parts.size == 2 { expect was_light != some(not is_light) }
    was_light = if parts.size == 2 { is_light } else { none }
  }
}

test "a nick can be part of a fair cut that goes on across another stretch" {
  // The stroke nicks the crescent's shoulder. Without the nick, the nearest fair cut is 17 away.
  job = job_with(job_for(:crescent, 232).loaf.whole, 434, [1, 2])
  fair = played(job, [stroke(852, 46, 785, 111)]).fair
  [:slid(shown)] = fair.corrections else panic("the cut wasn't slid")
  expect shown.is_fair and shown.strays and (shown.shift + 4.8).abs() < 0.5
  expect fair.weighing?.weights.sorted() == [13, 145, 276]
}

fn is_beside(cut: Cut, own: Cut) -> Bool {
  cut.chords.any(a => own.chords.any(b => a.overlap(b.entry.along, b.exit.along) > 0.0))
}

// Whether some stroke along the line fills the job's orders.
fn has_fair_stroke(job: Job, line: Line) -> Bool {
  whole: List<Piece> = [job.loaf.whole]
  across = cut_across(whole, line)
  for first in 0..across.chords.size {
    for end in first + 1..=across.chords.size {
      parts = Cut { line: across.line, chords: across.chords[first..end] }.apply(whole)
      if parts.size >= 2 and weigh(job, parts).error == 0 { return true }
    }
  }

  false
}

test "only a fair cut that's beside the player's is shown in place of a nearer one" (seed: u64) {
  set_time_limit(120s)
  var rng = random.new(seed)

  // These are the breads whose stretches come and go most as a line slides.
  job = job_with(job_for(each(Bread.crescent, :wheat_ear), seed).loaf.whole, 450, [1, 2])
  for _ in 0..8 {
    Outcome { board, fair, .. } = played_at_random(job, :free, edit rng)
    [:slid(shown)] = fair.corrections else continue
    own = board.steps[0].cut
    if is_beside(shown.cut, own) { continue }

    // The shown cut is in the middle of a band of fair ones, which is wide where the bread is thin.
    reach = shown.shift.abs().to_int_clamped() - 8
    for shift in -reach..reach by 2 {
      expect not has_fair_stroke(job, own.line.shifted(F64(shift)))
    }
  }
}

// The customer who got the bread at a spot.
fn owner_at(spot: Point, board: Board, weighing: Weighing) -> Int? {
  weighing.owners[try board.pieces.find_where(piece => piece.has_bread_at(spot))]
}

test "a cut is said to have changed nothing only if the same customer has both sides of it" (
  seed: u64,
) {
  set_time_limit(120s)
  var rng = random.new(seed)

  // With one large order, many cuts are inside its share.
  job = job_with(job_for(:pretzel, seed).loaf.whole, 360, [1, 1, 40])
  board = cut_at_random(job, :free, edit rng)
  weighing = weigh(job, board.pieces)
  for index, role in roles_of(job, board, weighing) {
    if role != :idles { continue }
    cut = board.steps[index].cut
    for chord in cut.chords {
      middle = (chord.entry.along + chord.exit.along) / 2.0
      sides = [-0.001, 0.001].map(it => owner_at(cut.line.shifted(it).at(middle), board, weighing))
      expect sides[0] is not none and sides[0] == sides[1]
    }
  }
}
