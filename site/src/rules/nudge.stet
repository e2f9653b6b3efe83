// Moves a cut by a millimeter, before the loaf is weighed.
import ./basket { Job }
import ./board { Board, replay }
import ./knife { Stroke }

// How far an arrow moves a stroke, in the board's units, which are half a millimeter.
pub table Arrow | dx: Int | dy: Int {
  left          | -2      | 0
  right         | 2       | 0
  up            | 0       | -2
  down          | 0       | 2
}

// Why a nudge does nothing. The position is of the first stroke that the knife would refuse, which
// may be a later one than was nudged. A stroke is out of range if it wouldn't fit in a link.
pub type Refusal = cuts_nothing(position: Int) | no_cut_left(position: Int) | out_of_range

pub fn arrows_for(stroke: Stroke) -> List<Arrow> {
  (width, height) = ((Int(stroke.x2) - stroke.x1).abs(), (Int(stroke.y2) - stroke.y1).abs())
  if height >= width { [:left, :right] } else { [:up, :down] }
}

// A nudge leaves nothing but strokes, so whatever comes next can't tell them from drawn ones.
pub fn nudged(job: Job, strokes: [Stroke], position: Int, arrow: Arrow) -> List<Stroke> {
  var after: List<Stroke> = strokes
  after[position] = moved(strokes[position], arrow) else fail Refusal.out_of_range
  if replay(job, after) is none { fail refusal_of(job, after) }
  after
}

fn moved(stroke: Stroke, arrow: Arrow) -> Stroke? {
  Stroke {
    x1: try i16.of(arrow.dx + stroke.x1),
    y1: try i16.of(arrow.dy + stroke.y1),
    x2: try i16.of(arrow.dx + stroke.x2),
    y2: try i16.of(arrow.dy + stroke.y2),
  }
}

fn refusal_of(job: Job, strokes: [Stroke]) -> Refusal {
  var board = Board(job)
  for position, stroke in strokes {
    if not board.can_cut() { return :no_cut_left(position) }
    if not board.cut(stroke) { return :cuts_nothing(position) }
  }

  panic("strokes that don't replay have one that's refused")
}
