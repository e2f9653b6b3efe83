// Finds fair cuts for a loaf that's just sliced. That has a part for each customer, so its slices
// can be slid together however far off they are.
import ../basket { Job }
import ../board { Board, Step }
import ../correction { Recut }
import ../roles { Role }
import ./layouts { layouts_of }
import ./lineup { Lineup }
import ./slider { Leeway, Slider }
import ./trial { Trial }

// Once slices are fair, the search starts over from this many places on each one's way back.
const steps_back = 6

// Whether every cut was used on a slice that changed something, and no two cross.
pub fn is_just_sliced(job: Job, board: Board, roles: [Role]) -> Bool {
  count = board.steps.size
  count == job.orders.size - 1
    and not roles.has(:idles)
    and Lineup(board.steps).pair_count() == count * (count - 1) / 2
}

// It's none unless the cuts are 0 g off. The loaf has to be just sliced.
pub fn slide_slices(job: Job, board: Board) -> Recut? {
  // They're sorted, so that it doesn't matter which came first.
  used = List.filled_by(board.steps.size, index => index).sorted_by(index => {
    stroke = board.steps[index].stroke
    (stroke.x1, stroke.y1, stroke.x2, stroke.y2)
  })

  fair_slices(job, used.map(index => board.steps[index]))?.as_recut(board, used)
}

// The nearest trial that's found of these slices that's 0 g off and keeps them apart.
fn fair_slices(job: Job, slices: [Step]) -> Trial? {
  claim if result is some(trial) { trial.is_fair(job, slices) }

  leeway = Leeway {
    limit: F64.infinity(),
    reach: :right_across,
    moves_openings: false,
    may_cross: false,
  }

  var slider = Slider(job, slices, leeway)
  for start in [slices.map(_ => 0.0)] + layouts_of(job, slices) { slider.search_from(start) }

  // A slice may be fair nearer the player's too, if a tip that it clips goes to someone else.
  for start in ways_back((try slider.nearest).trial.shifts) { slider.search_from(start) }
  slider.nearest?.trial
}

// Each of these has one of the slices part or all of the way back to where the player made it.
fn ways_back(shifts: [F64]) -> List<List<F64>> {
  var starts = List<List<F64>>()
  for slice, shift in shifts {
    for step in 0..steps_back {
      var start: List<F64> = shifts
      start[slice] = shift * F64(step) / F64(steps_back)
      starts.push(start)
    }
  }

  starts
}
