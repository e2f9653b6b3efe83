// Puts the pieces on the scales, and hands them out.
import ./basket { Job }
import ./grams { apportion }
import ./matching { best_assignment, is_assignment, total_error }
import ./piece { Piece }
import ./sizes { can_be_weighed, size_of }

// `weights` has each piece's grams, and `picks` has the position of each customer's piece. Only
// `weigh` can make one of these, so its claims hold for every weight that the page shows.
pub type Weighing {
  pub readonly weights: List<Int>,
  pub readonly picks: List<Int>,
  pub readonly error: Int,
}

pub fn weigh(job: Job, pieces: [Piece]) -> Weighing {
  proved require pieces.size >= job.orders.size and can_be_weighed(pieces)
  claim never panics except ["deep recursion"]
  claim terminates
  claim result.weights.size == pieces.size and result.weights.sum() == job.loaf.grams
  claim every weight in result.weights { weight >= 0 }

  // Each piece is less than a gram from its part of the loaf, and no larger piece is lighter.
  spec whole = pieces.sum(size_of)
  claim every i, piece in pieces {
    (result.weights[i] * whole - job.loaf.grams * size_of(piece)).abs() < whole
  }

  claim every i, piece in pieces {
    every j, other in pieces {
      if size_of(piece) > size_of(other) { result.weights[i] >= result.weights[j] }
    }
  }

  claim is_assignment(result.picks, job.orders.size, pieces.size)
  claim result.error == total_error(job.wanted(), result.weights, result.picks)
  claim every other: List<Int> {
    if is_assignment(other, job.orders.size, pieces.size) {
      result.error <= total_error(job.wanted(), result.weights, other)
    }
  }

  weights = apportion(job.loaf.grams, pieces.map(size_of))
  best = best_assignment(job.wanted(), weights)
  Weighing { weights, picks: best.picks, error: best.error }
}

// The positions of the pieces that nobody gets.
pub fn Weighing.offcuts(self) -> List<Int> {
  List.filled_by(@weights.size, piece => piece).filter(piece => not @picks.has(piece))
}

pub fn Weighing.served(self, customer: Int) -> Int { @weights[@picks[customer]] }

// From 0 to 3, by how large a part of the loaf went astray.
pub fn stars(error: Int, loaf_grams: Int) -> Int {
  [3, 8, 16].count(percent => error * 100 <= loaf_grams * percent)
}

pub type Mood = waiting | delighted | content | lucky | cheated

pub fn mood(wanted: Int, served: Int) -> Mood {
  miss = (served - wanted).abs()
  if miss * 100 <= wanted * 3 { return :delighted }
  if miss * 100 <= wanted * 8 { return :content }
  if served > wanted { :lucky } else { :cheated }
}
