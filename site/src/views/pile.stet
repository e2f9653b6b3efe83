// Arranges each customer's pieces on their scale, so that none hides another.
import math
import ../rules/geometry { Bounds, Point, point }

// The space between two pieces before they shrink, which takes in their shadows.
const gap = 14.0

// `feet` has the middle of each piece's lower edge, measured from the middle of its pan.
pub data Piles { shrink: F64, feet: List<Point> }

// `piles` has the positions of the pieces on each pan. They all shrink alike, so that they can
// still be compared on the scales.
pub fn pile_up(boxes: [Bounds], piles: [List<Int>], width: F64, height: F64) -> Piles {
  var shrink = 1.0
  for box in boxes {
    shrink = min(shrink, min(width / box.width(), height / box.height()))
  }

  var feet = List.filled(boxes.size, point(0.0, 0.0))
  while piles.any(
    pile => lay_out(edit feet, boxes, pile, width / shrink) * shrink > height + 0.01
  ) {
    shrink *= 0.97
  }

  Piles { shrink, feet: feet.map(foot => foot.times(shrink)) }
}

// Lays a pile out in rows, with the tallest at the bottom, and returns its height.
fn lay_out(edit feet: [Point], boxes: [Bounds], pile: [Int], width: F64) -> F64 {
  var rows = List<List<Int>>()
  for piece in pile.sorted_by(piece => -boxes[piece].height()) {
    match rows.find_where(row => width_of(row + [piece], boxes) <= width) {
      some(index) => rows[index].push(piece)
      none => rows.push([piece])
    }
  }

  var floor = 0.0
  for row in rows {
    var left = -width_of(row, boxes) / 2.0
    for piece in row {
      feet[piece] = point(left + boxes[piece].width() / 2.0, -floor)
      left += boxes[piece].width() + gap
    }

    floor += boxes[row[0]].height() + gap
  }

  floor - gap
}

fn width_of(row: [Int], boxes: [Bounds]) -> F64 {
  math.sum_of(row, piece => boxes[piece].width() + gap) - gap
}
