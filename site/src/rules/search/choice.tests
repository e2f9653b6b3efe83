import ../helpers/games { cut_up, job_with }
import ../helpers/shapes { horseshoe, square_ring }
import ../helpers/strokes { across_at, down_at, stroke }
import ../knife { Stroke }
import ../roles { roles_of }
import ../weighing { weigh }

fn pattern_for(job: Job, strokes: [Stroke]) -> Pattern {
  board = cut_up(job, strokes)
  pattern_of(job, board, roles_of(job, board, weigh(job, board.pieces)))
}

test "a cut is lone if the others only opened a hole or changed nothing" {
  ring = job_with(square_ring(), 800, [1, 1])
  expect pattern_for(ring, [down_at(240)]) == :lone_cut
  expect pattern_for(ring, [stroke(220, 0, 220, 250), stroke(250, 270, 450, 270)]) == :lone_cut

  arms = job_with(horseshoe(), 700, [1, 1, 12])
  expect pattern_for(arms, [across_at(155), stroke(90, 380, 120, 410)]) == :lone_cut
}

test "a loaf is just sliced only if every cut is used on a slice, and no two cross" {
  ring = job_with(square_ring(), 800, [1, 1, 1])
  expect pattern_for(ring, [down_at(190), down_at(310)]) == :just_sliced
  expect pattern_for(ring, [down_at(190), across_at(250)]) == :other
  expect pattern_for(job_with(square_ring(), 800, [1; 4]), [down_at(210), down_at(290)]) == :other
}
