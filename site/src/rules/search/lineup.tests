import ../helpers/games { cut_up, job_with }
import ../helpers/shapes { square_ring, tin_loaf }
import ../helpers/strokes { across_at, down_at, stroke }
import ../knife { Stroke }

fn steps_of(strokes: [Stroke]) -> List<Step> {
  cut_up(job_with(tin_loaf(), 600, [1, 1, 1]), strokes).steps
}

// How these strokes fit in place of slices at x = 300 and x = 500.
fn fit_of(first: Stroke, second: Stroke) -> Fit {
  Lineup(steps_of([down_at(300), down_at(500)])).fit_of(steps_of([first, second]))
}

test fit_of {
  down_at(600), down_at(601)              => :apart
  down_at(400), stroke(520, 50, 320, 250) => :crossing
  down_at(400), stroke(480, 50, 280, 250) => :out_of_order
  down_at(501), down_at(500)              => :out_of_order
}

test "a slice whose neighbor has no fair cut may go anywhere" {
  lineup = Lineup(steps_of([down_at(300), down_at(500)]))
  expect lineup.fit_of_next([none], steps_of([down_at(200)])[0].cut) == :apart
}

test "cuts that cross, or stop partway, have no order to keep" {
  (second, pairs) = each((down_at(350), 1), (across_at(150), 0), (stroke(250, 0, 250, 250), 0))
  board = cut_up(job_with(square_ring(), 800, [1, 1, 1]), [down_at(150), second])
  expect Lineup(board.steps).pair_count() == pairs
}
