// Works out where slices would have to go, for the bread between them to fill the orders.
import math
import ../basket { Job }
import ../board { Step }
import ../geometry { Line }
import ../knife { cut_across }
import ../piece { Piece }
import ../slices { bearing }

// A slice is placed by halving its range this many times, which leaves far less than a gram.
const halvings = 16

// The shifts for each way to deal the orders out along the loaf. There has to be one slice fewer
// than there are orders, and no two may cross.
pub fn layouts_of(job: Job, slices: [Step]) -> List<List<F64>> {
  parts = parts_between(slices)
  arrangements(job.wanted()).map(wanted => List.filled_by(slices.size, slice => {
    grams =
      List.filled_by(parts.size, part => if parts[part][slice] { wanted[part] } else { 0 }).sum()
    shift_leaving(F64(grams) / F64(job.loaf.grams), job.loaf.whole, slices[slice].cut.line)
  }))
}

// For each part that the slices leave, whether it's aside of each of them.
fn parts_between(slices: [Step]) -> List<List<Bool>> {
  var parts = List<List<Bool>>()
  for index, slice in slices {
    var sides = slices.map(other => bearing(other.cut, slice.cut).sides.0)
    for is_aside in [false, true] {
      sides[index] = is_aside
      if not parts.has(sides) { parts.push(sides) }
    }
  }

  parts
}

// Each different order that the weights can be put in.
fn arrangements(weights: [Int]) -> List<List<Int>> {
  if weights.is_empty() { return [[]] }
  var all = List<List<Int>>()
  for index, last in weights {
    if weights[..index].has(last) { continue }
    all.append(arrangements(weights[..index] + weights[index + 1..]).map(rest => rest + [last]))
  }

  all
}

// How far to slide a line for this fraction of the loaf to be aside of it.
fn shift_leaving(fraction: F64, whole: Piece, line: Line) -> F64 {
  pieces: List<Piece> = [whole]
  bounds = whole.bounds()
  var shift = line.aside(bounds.middle()), reach = bounds.low.distance(bounds.high) / 2.0
  for _ in 0..halvings {
    cut = cut_across(pieces, line.shifted(shift))
    aside = cut.apply(pieces).filter(part => cut.line.aside(part.center()) > 0.0)
    is_too_much = math.sum_of(aside, part => part.area()) > fraction * whole.area()
    reach /= 2.0
    shift += if is_too_much { reach } else { -reach }
  }

  shift
}
