// Decides who gets which piece. `wanted` has the grams that each customer ordered, `weights` has
// the grams of each piece, and an assignment has the position of a piece for each customer.
import ./grams { most_grams }

// Everybody gets a piece, and no piece is handed out twice.
pub spec fn is_assignment(picks: [Int], customers: Int, pieces: Int) -> Bool {
  picks.size == customers and every i in 0..picks.size {
    0 <= picks[i] < pieces and every earlier in 0..i { picks[earlier] != picks[i] }
  }
}

// The grams by which the customers are over or short, all added up.
pub spec fn total_error(wanted: [Int], weights: [Int], picks: [Int]) -> Int {
  if picks.is_empty() { return 0 }
  last = picks.size - 1
  miss = (weights.get(picks[last]) else 0) - (wanted.get(last) else 0)
  total_error(wanted, weights, picks[..last]) + miss.abs()
}

// Nothing is so heavy that an error could overflow.
spec fn are_in_range(wanted: [Int], weights: [Int]) -> Bool {
  wanted.size <= 100 and wanted.all(is_weight) and weights.all(is_weight)
}

fn is_weight(grams: Int) -> Bool { 0 <= grams <= most_grams }

pub data Assignment { picks: List<Int>, error: Int }

pub fn best_assignment(wanted: [Int], weights: [Int]) -> Assignment {
  require wanted.size <= weights.size
  proved require are_in_range(wanted, weights)
  claim never panics except ["deep recursion"]
  claim terminates
  claim is_assignment(result.picks, wanted.size, weights.size)
  claim result.error == total_error(wanted, weights, result.picks)
  claim every other: List<Int> {
    if is_assignment(other, wanted.size, weights.size) {
      result.error <= total_error(wanted, weights, other)
    }
  }

  best_ending(wanted, weights, Assignment { picks: [], error: 0 })
}

// Tries every way to serve the customers that `begun` hasn't served. A loaf has only a handful of
// customers and pieces, so that's quick.
fn best_ending(wanted: [Int], weights: [Int], begun: Assignment) -> Assignment {
  proved require begun.picks.size <= wanted.size <= weights.size
  proved require is_assignment(begun.picks, begun.picks.size, weights.size)
  proved require begun.error == total_error(wanted, weights, begun.picks)
  proved require are_in_range(wanted, weights) and 0 <= begun.error <= begun.picks.size * most_grams
  decreases wanted.size - begun.picks.size
  claim never panics except ["deep recursion"]
  claim terminates
  claim is_assignment(result.picks, wanted.size, weights.size)
  claim result.error == total_error(wanted, weights, result.picks)
  claim every other: List<Int> {
    if is_assignment(other, wanted.size, weights.size)
        and other[..begun.picks.size] == begun.picks {
      result.error <= total_error(wanted, weights, other)
    }
  }

  customer = begun.picks.size
  if customer == wanted.size { return begun }

  var best: Assignment? = none
  for piece, weight in weights {
    invariant every other: List<Int> {
      if is_assignment(other, wanted.size, weights.size)
          and other[..customer] == begun.picks
          and other[customer] < piece {
        best is some(found) and found.error <= total_error(wanted, weights, other)
      }
    }

    invariant best is not none or every earlier in 0..piece { begun.picks.has(earlier) }

    if begun.picks.has(piece) { continue }
    error = begun.error + (weight - wanted[customer]).abs()
    picks = copy begun.picks + [piece]
    tried = best_ending(wanted, weights, Assignment { picks, error })
    if best is some(found) and found.error <= tried.error { continue }
    best = tried
  }

  // If every piece were taken, there would be no more pieces than customers who have been served.
  if best is none {
    proof pigeonhole(range_list(0, weights.size), piece => piece, begun.picks)
  }

  best else panic("there are enough pieces, so one is free")
}
