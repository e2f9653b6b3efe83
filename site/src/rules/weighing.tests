import ./shapes { across_at, cut_up, down_at, horseshoe, job_with, square_ring }

test "a hole adds nothing to a piece's weight" {
  job = job_with(square_ring(), 800, [2, 1])
  weighing = weigh(job, cut_up(job, [down_at(220)]).pieces)
  expect job.wanted() == [533, 267]
  expect weighing.shares == [460, 340] and weighing.error == 146
}

test "nor does a hole that's still whole" {
  job = job_with(square_ring(), 800, [1, 1])
  expect weigh(job, cut_up(job, [down_at(150)]).pieces).weights.sorted() == [150, 650]
}

test "pieces that don't touch are weighed apart, and may share a scale" {
  job = job_with(horseshoe(), 700, [1, 1])
  weighing = weigh(job, cut_up(job, [across_at(280)]).pieces)
  expect weighing.weights.sorted() == [180, 180, 340] and weighing.error == 10 + 10
  expect weighing.shares == [360, 340]
  expect weighing.pieces_of(0).map(piece => weighing.weights[piece]) == [180, 180]
}

expect [0, 30, 31, 80, 81, 160, 161].map(error => stars(error, 1000)) == [3, 3, 2, 2, 1, 1, 0]

expect [91, 92, 96, 97].map(served => mood(100, served))
  == [:cheated, :content, :content, :delighted]

expect [103, 104, 108, 109].map(served => mood(100, served))
  == [:delighted, :content, :content, :lucky]
