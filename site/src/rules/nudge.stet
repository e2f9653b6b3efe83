// Moves a cut by a millimeter, before the loaf is weighed.
import ./basket { Job }
import ./board { replay, replay_until_refused }
import ./knife { Stroke }

// How far an arrow moves a stroke, in the board's units, which are half a millimeter.
pub table Arrow | dx: Int | dy: Int {
  left          | -2      | 0
  right         | 2       | 0
  up            | 0       | -2
  down          | 0       | 2
}

// Why a nudge does nothing. The position is of the first stroke that the knife would refuse, which
// may be a later one than was nudged. A stroke is out of range if it wouldn't fit in a link.
pub type Refusal = cuts_nothing(position: Int) | no_cut_left(position: Int) | out_of_range

pub fn arrows_for(stroke: Stroke) -> List<Arrow> {
  spec across = Int(stroke.x1) - stroke.x2
  spec down = Int(stroke.y1) - stroke.y2
  claim result == if across * across <= down * down { [:left, :right] } else { [:up, :down] }

  (width, height) = ((Int(stroke.x2) - stroke.x1).abs(), (Int(stroke.y2) - stroke.y1).abs())
  if height >= width { [:left, :right] } else { [:up, :down] }
}

// Whether both ends have gone 1 mm, which is 2 units, the way that the arrow points.
spec fn is_moved(before: Stroke, after: Stroke, arrow: Arrow) -> Bool {
  moves = (
    Int(after.x1) - before.x1,
    Int(after.y1) - before.y1,
    Int(after.x2) - before.x2,
    Int(after.y2) - before.y2,
  )
  match arrow {
    :left => moves == (-2, 0, -2, 0)
    :right => moves == (2, 0, 2, 0)
    :up => moves == (0, -2, 0, -2)
    :down => moves == (0, 2, 0, 2)
  }
}

// Whether just the stroke at this position has moved, and they're all in the same order.
spec fn is_nudge(before: [Stroke], after: [Stroke], position: Int, arrow: Arrow) -> Bool {
  after.size == before.size and every index, stroke in before {
    if index == position { is_moved(stroke, after[index], arrow) } else { after[index] == stroke }
  }
}

// A nudge leaves nothing but strokes, so whatever comes next can't tell them from drawn ones.
pub fn nudged(job: Job, strokes: [Stroke], position: Int, arrow: Arrow) -> List<Stroke> {
  claim if succeeds { is_nudge(strokes, result, position, arrow) }

  // No cut is lost, as they all would be if the saved strokes didn't replay.
  claim if succeeds { replay(job, result) is not none }

  // A nudge is refused only if the strokes couldn't have been drawn there.
  claim if fails {
    every drawn: List<Stroke> {
      if is_nudge(strokes, drawn, position, arrow) { replay(job, drawn) is none }
    }
  }

  var after: List<Stroke> = strokes
  after[position] = moved(strokes[position], arrow) else fail Refusal.out_of_range
  board = replay_until_refused(job, after)
  made = board.steps.size
  if made == after.size { return after }
  fail if board.can_cut() { Refusal.cuts_nothing(made) } else { Refusal.no_cut_left(made) }
}

fn moved(stroke: Stroke, arrow: Arrow) -> Stroke? {
  Stroke {
    x1: try i16.of(arrow.dx + stroke.x1),
    y1: try i16.of(arrow.dy + stroke.y1),
    x2: try i16.of(arrow.dx + stroke.x2),
    y2: try i16.of(arrow.dy + stroke.y2),
  }
}
