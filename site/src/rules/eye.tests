import ./fair { recut }
import ./knife { Stroke }
import ./shapes { across_at, cut_up, down_at, horseshoe, job_with, rim, tin_loaf }
import ./weighing { weigh }

// A head that's 200 square and a handle of 400 by 100, so that it's halved at x = 300.
fn mallet() -> Piece {
  top = [(100, 100), (300, 100), (300, 150), (700, 150)]
  bottom = [(700, 250), (300, 250), (300, 300), (100, 300)]
  Piece { rims: [rim(top[..] + bottom)] }
}

fn lean_from_halving(whole: Piece, stroke: Stroke) -> Lean? {
  job = job_with(whole, 800, [1, 1])
  board = cut_up(job, [stroke])
  weighing = weigh(job, board.pieces)
  lean_of(job, board.pieces, weighing, recut(job, board, weighing))
}

test "a light handle means that thin ends were overvalued, and a light head that middles were" {
  expect lean_from_halving(mallet(), down_at(340)) == 10
  expect lean_from_halving(mallet(), down_at(300)) == 0
  expect lean_from_halving(mallet(), down_at(270)) == -15
}

test "a miss says nothing about shapes if the halves are alike, or much is left over" {
  expect lean_from_halving(tin_loaf(), down_at(150)) is none
  expect lean_from_halving(horseshoe(), across_at(280)) is none
}

test "a habit takes three loaves, and isn't swayed by one slip" {
  expect habit_of([]) == :too_soon and habit_of([9, 9]) == :too_soon
  expect habit_of([4, -90, 6]) == :thin_ends(4)
  expect habit_of([-3, -7, 50, -9]) == :round_middles(5)
  expect habit_of([-8, 1, 30]) == :even
}
