// Puts the pieces on the scales, and hands them out.
import ./basket { Job }
import ./grams { apportion }
import ./piece { Piece }
import ./sharing { best_handout, is_handout, share_of, total_error }
import ./sizes { can_be_weighed, size_of }

// `weights` has each piece's grams, `owners` has the position of each piece's customer, and
// `shares` has each customer's grams. Only `weigh` can make one of these, so its claims hold for
// every weight that the page shows.
pub type Weighing {
  pub readonly weights: List<Int>,
  pub readonly owners: List<Int>,
  pub readonly shares: List<Int>,
  pub readonly error: Int,
}

pub fn weigh(job: Job, pieces: [Piece]) -> Weighing {
  proved require pieces.size >= job.orders.size and can_be_weighed(pieces)
  claim never panics except ["deep recursion"]
  claim terminates
  claim result.weights.size == pieces.size and result.weights.sum() == job.loaf.grams
  claim every weight in result.weights { weight >= 0 }

  // Each piece is less than a gram from its part of the loaf, and no larger piece is lighter.
  spec whole = pieces.sum(size_of)
  claim every i, piece in pieces {
    (result.weights[i] * whole - job.loaf.grams * size_of(piece)).abs() < whole
  }

  claim every i, piece in pieces {
    every j, other in pieces {
      if size_of(piece) > size_of(other) { result.weights[i] >= result.weights[j] }
    }
  }

  // Every piece reaches one customer, nobody goes without, and the shares are the whole loaf.
  claim is_handout(result.owners, job.orders.size, pieces.size)
  claim result.shares.size == job.orders.size and result.shares.sum() == job.loaf.grams
  claim every customer, share in result.shares {
    share == share_of(customer, result.weights, result.owners)
  }

  claim result.error == total_error(job.wanted(), result.weights, result.owners)
  claim every other: List<Int> {
    if is_handout(other, job.orders.size, pieces.size) {
      result.error <= total_error(job.wanted(), result.weights, other)
    }
  }

  // A larger order never gets a lighter share.
  claim every i, order in job.orders {
    every j, other in job.orders {
      if order.grams > other.grams { result.shares[i] >= result.shares[j] }
    }
  }

  weights = apportion(job.loaf.grams, pieces.map(size_of))
  best = best_handout(job.wanted(), weights)
  Weighing { weights, owners: best.owners, shares: best.shares, error: best.error }
}

// The positions of a customer's pieces, from heavy to light.
pub fn Weighing.pieces_of(self, customer: Int) -> List<Int> {
  claim is_permutation(
    result,
    range_list(0, @owners.size).filter(piece => @owners[piece] == customer),
  )

  pieces = List.filled_by(@owners.size, piece => piece).filter(piece => @owners[piece] == customer)
  pieces.sorted_by(piece => -@weights[piece])
}

// From 0 to 3, by how large a part of the loaf went astray.
pub fn stars(error: Int, loaf_grams: Int) -> Int {
  [3, 8, 16].count(percent => error * 100 <= loaf_grams * percent)
}

pub type Mood = waiting | delighted | content | lucky | cheated

pub fn mood(wanted: Int, served: Int) -> Mood {
  miss = (served - wanted).abs()
  if miss * 100 <= wanted * 3 { return :delighted }
  if miss * 100 <= wanted * 8 { return :content }
  if served > wanted { :lucky } else { :cheated }
}
