import random
import ./basket { job_for }
import ./helpers/games { cut_at_random, job_with }
import ./helpers/shapes { hooked_ring, tin_loaf }
import ./helpers/strokes { Hand, across_at, down_at, stroke }
import ./recipes { Bread }

test arrows_for {
  down_at(400)                       => [:left, :right]
  across_at(200)                     => [:up, :down]
  stroke(0, 0, 100, 101)             => [:left, :right]
  stroke(0, 0, 100, 100)             => [:left, :right]
  stroke(100, 0, 0, 100)             => [:left, :right]
  stroke(100, 100, 0, 0)             => [:left, :right]
  stroke(101, 100, 0, 0)             => [:up, :down]
  stroke(-32_768, 0, 32_767, 32_767) => [:up, :down]
}

fn tin_for_three() -> Job { job_with(tin_loaf(), 600, [1, 1, 1]) }

test "a nudge moves both ends of one stroke by 1 mm, though the cuts are used up" {
  (job, slanted, level) = (tin_for_three(), stroke(400, 10, 440, 470), across_at(150))
  expect nudged(job, [slanted, level], 0, :left) == [stroke(398, 10, 438, 470), level]
  expect nudged(job, [slanted, level], 0, :right) == [stroke(402, 10, 442, 470), level]
  expect nudged(job, [slanted, level], 1, :up) == [slanted, across_at(148)]
  expect nudged(job, [slanted, level], 1, :down) == [slanted, across_at(152)]
}

test "a cut that's nudged past another keeps its place in the order" {
  expect nudged(tin_for_three(), [down_at(300), down_at(301)], 0, :right)
    == [down_at(302), down_at(301)]
}

test "a cut can't be nudged off the bread" {
  strokes = [down_at(699), down_at(101)]
  expect nudged(tin_for_three(), strokes, 0, :right) fails Refusal.cuts_nothing(0)
  expect nudged(tin_for_three(), strokes, 1, :left) fails Refusal.cuts_nothing(1)
}

test "a cut can't be nudged onto another, since the later one would cut nothing" {
  strokes = [down_at(300), down_at(302)]
  expect nudged(tin_for_three(), strokes, 0, :right) fails Refusal.cuts_nothing(1)
  expect nudged(tin_for_three(), strokes, 1, :left) fails Refusal.cuts_nothing(1)
}

test "a nudge can't leave a later stroke short of halfway across its piece" {
  // The level stroke covers 100 of the 199 units that are left of the first cut.
  strokes = [down_at(299), stroke(0, 150, 200, 150)]
  expect nudged(tin_for_three(), strokes, 0, :right) fails Refusal.cuts_nothing(1)
}

test "an opening that's nudged until it parts the loaf needs a cut to spare" {
  // A millimeter to the right, the opening also clips the hook.
  strokes = [stroke(209, 0, 209, 250), down_at(150)]
  for_two = job_with(hooked_ring(), 800, [1, 1])
  expect replay(for_two, strokes)?.cuts_left() == 0
  expect nudged(for_two, strokes, 0, :right) fails Refusal.no_cut_left(1)

  for_three = job_with(hooked_ring(), 800, [1, 1, 1])
  expect replay(for_three, strokes)?.cuts_left() == 1
  expect replay(for_three, nudged(for_three, strokes, 0, :right))?.cuts_left() == 0
}

test "a saved stroke can't be nudged further than a link can hold" {
  far = stroke(300, 50, 32_767, 32_767)
  expect nudged(tin_for_three(), [far], 0, :right) fails Refusal.out_of_range
  expect nudged(tin_for_three(), [far], 0, :left) == [stroke(298, 50, 32_765, 32_767)]
}

test "a run of nudges never loses a cut, and the other arrow takes each one back" (
  bread: Bread,
  hand: Hand,
  seed: u64,
) {
  var rng = random.new(seed)
  job = job_for(bread, seed)
  var strokes = cut_at_random(job, hand, edit rng).steps.map(step => step.stroke)
  for _ in 0..6 {
    (position, side) = (rng.below(strokes.size), rng.below(2))
    arrows = arrows_for(strokes[position])
    after = nudged(job, strokes, position, arrows[side]) catch _ { continue }
    expect replay(job, after)?.steps.size == strokes.size
    expect after[position].from().distance(strokes[position].from()) == 2.0
    expect arrows_for(after[position]) == arrows
    expect nudged(job, after, position, arrows[1 - side]) == strokes
    strokes = after
  }
}
