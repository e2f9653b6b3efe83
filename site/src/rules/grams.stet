// Whole grams, shared out so that none is lost or made up.

// These keep the arithmetic from overflowing, and are far above any loaf.
pub const most_grams = 10_000
pub const largest_whole = 1_000_000_000

// Divides `total` grams in proportion to `sizes`. Each part is rounded down, and the grams that are
// left go to the parts that lost most by that.
pub fn apportion(total: Int, sizes: [Int]) -> List<Int> {
  require 0 < total <= most_grams
  require 0 < sizes.sum() <= largest_whole and sizes.all(size => size >= 0)
  claim never panics
  claim terminates
  claim result.size == sizes.size and result.sum() == total

  // Each part is less than a gram from its exact weight.
  claim every i in 0..sizes.size {
    (result[i] * sizes.sum() - total * sizes[i]).abs() < sizes.sum()
  }

  // Rounding never gives weight to nothing, or makes the larger of two parts the lighter.
  claim every i in 0..sizes.size { result[i] >= 0 and (sizes[i] > 0 or result[i] == 0) }
  claim every i in 0..sizes.size {
    every j in 0..sizes.size {
      if sizes[i] > sizes[j] { result[i] >= result[j] }
    }
  }

  whole = sizes.sum()
  var grams = List<Int>(), owed = List<Int>()
  for at, size in sizes {
    invariant grams.size == at and owed.size == at
    invariant grams.sum() * whole + owed.sum() == total * sizes[..at].sum()
    invariant every i in 0..at {
      grams[i] * whole + owed[i] == total * sizes[i] and 0 <= owed[i] < whole
    }

    grams.push(total * size / whole)
    owed.push(total * size % whole)
  }

  while grams.sum() < total {
    invariant grams.size == sizes.size and owed.size == sizes.size and grams.sum() <= total
    invariant grams.sum() * whole + owed.sum() == total * whole
    invariant every part in grams { part >= 0 }
    invariant every i in 0..sizes.size {
      grams[i] * whole + owed[i] == total * sizes[i] and -whole < owed[i] < whole
    }

    invariant every a in owed {
      every b in owed { a - b <= whole }
    }

    neediest = position_of_largest(owed)
    prove owed.sum() > 0
    prove owed[neediest] > 0
    grams[neediest] += 1
    owed[neediest] -= whole
  }

  grams
}

fn position_of_largest(numbers: [Int]) -> Int {
  require numbers.size > 0
  claim 0 <= result < numbers.size and every number in numbers { number <= numbers[result] }

  var largest = 0
  for at, number in numbers {
    if number > numbers[largest] { largest = at }
  }

  largest
}
