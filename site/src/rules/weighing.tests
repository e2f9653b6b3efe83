import ./basket { fill_basket }
import ./helpers/games { cut_up, job_with }
import ./helpers/shapes { horseshoe, square_ring }
import ./helpers/strokes { across_at, diced_wheat_ear, down_at, stroke }

test "a hole adds nothing to a piece's weight" {
  job = job_with(square_ring(), 800, [2, 1])
  weighing = weigh(job, cut_up(job, [down_at(220)]).pieces)
  expect job.wanted() == [533, 267]
  expect weighing.shares == [460, 340] and weighing.error == 146
}

test "nor does a hole that's still whole" {
  job = job_with(square_ring(), 800, [1, 1])
  expect weigh(job, cut_up(job, [down_at(150)]).pieces).weights.sorted() == [150, 650]
}

test "pieces that don't touch are weighed apart, and may share a scale" {
  job = job_with(horseshoe(), 700, [1, 1])
  weighing = weigh(job, cut_up(job, [across_at(280)]).pieces)
  expect weighing.weights.sorted() == [180, 180, 340] and weighing.error == 10 + 10
  expect weighing.shares == [360, 340]
  expect weighing.pieces_of(0).map(piece => weighing.weights[piece]) == [180, 180]
}

test "nine pieces of a wheat ear make four shares" {
  job = fill_basket("rye")[4]
  strokes = [stroke(10, 200, 990, 280), down_at(400), down_at(600)]
  weighing = weigh(job, cut_up(job, strokes).pieces)
  expect job.wanted() == [114, 114, 113, 113]
  expect weighing.weights.sorted() == [4, 5, 24, 40, 48, 56, 74, 78, 125] and weighing.error == 22
}

test "over a dozen pieces are all handed out, even those of 0 g" {
  job = fill_basket("rye")[4]
  weighing = weigh(job, cut_up(job, diced_wheat_ear()).pieces)
  expect weighing.weights.size > 12 and weighing.weights.count(grams => grams == 0) > 1
  expect weighing.weights.sorted().reversed()[..2] == [163, 143]
  expect [0, 1, 2, 3].flat_map(customer => weighing.pieces_of(customer)).sorted()
    == List.filled_by(weighing.weights.size, piece => piece)
  expect weighing.shares.sum() == 454 and weighing.error == 156
}

test "where it makes no odds to the error, the crumb goes to the smallest order" {
  job = fill_basket("t-2")[4]
  board = cut_up(job, [stroke(297, 0, 260, 480)])
  weighing = weigh(job, board.pieces)
  expect job.wanted() == [74, 147, 221] and board.cuts_left() == 1
  expect weighing.shares == [5, 68, 369] and weighing.error == 296
}

expect [0, 30, 31, 80, 81, 160, 161].map(error => stars(error, 1000)) == [3, 3, 2, 2, 1, 1, 0]

expect [91, 92, 96, 97].map(served => mood(100, served))
  == [:cheated, :content, :content, :delighted]

expect [103, 104, 108, 109].map(served => mood(100, served))
  == [:delighted, :content, :content, :lucky]
