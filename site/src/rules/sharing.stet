// Decides who gets which pieces. `wanted` has the grams that each customer ordered, `weights` has
// the grams of each piece, and `owners` has the position of a customer for each piece.
import ./grams { most_grams }

part proofs/sharing

// Each piece goes to one of the customers, and nobody goes without.
pub spec fn is_handout(owners: [Int], customers: Int, pieces: Int) -> Bool {
  owners.size == pieces
    and owners.all(owner => 0 <= owner < customers)
    and every customer in 0..customers { owners.has(customer) }
}

// The grams that a customer gets.
pub spec fn share_of(customer: Int, weights: [Int], owners: [Int]) -> Int {
  share_among(range_list(0, weights.size), customer, weights, owners)
}

spec fn share_among(pieces: [Int], customer: Int, weights: [Int], owners: [Int]) -> Int {
  pieces.sum(piece => if owners.get(piece) == customer { weights.get(piece) else 0 } else { 0 })
}

// The grams by which the customers are over or short, all added up.
pub spec fn total_error(wanted: [Int], weights: [Int], owners: [Int]) -> Int {
  range_list(0, wanted.size).sum(customer => {
    (share_of(customer, weights, owners) - (wanted.get(customer) else 0)).abs()
  })
}

// Nothing is so heavy that an error could overflow, and the orders take all the bread.
spec fn can_be_shared(wanted: [Int], weights: [Int]) -> Bool {
  0 < wanted.size <= min(weights.size, 100)
    and wanted.all(grams => grams >= 0)
    and weights.all(grams => grams >= 0)
    and wanted.sum() == weights.sum()
    and weights.sum() <= most_grams
}

// `shares` has the grams that each customer gets.
pub data Handout { owners: List<Int>, shares: List<Int>, error: Int }

spec fn Handout.adds_up(self, wanted: [Int], weights: [Int]) -> Bool {
  is_handout(@owners, wanted.size, weights.size)
    and @shares.size == wanted.size
    and (every customer, share in @shares { share == share_of(customer, weights, @owners) })
}

pub fn best_handout(wanted: [Int], weights: [Int]) -> Handout {
  require 0 < wanted.size <= min(weights.size, 100)
  require wanted.sum() == weights.sum() and weights.sum() <= most_grams
  require wanted.all(grams => grams >= 0) and weights.all(grams => grams >= 0)
  claim never panics except ["deep recursion"]
  claim terminates
  claim result.adds_up(wanted, weights) and result.shares.sum() == weights.sum()
  claim result.error == total_error(wanted, weights, result.owners)
  claim every other: List<Int> {
    if is_handout(other, wanted.size, weights.size) {
      result.error <= total_error(wanted, weights, other)
    }
  }

  claim every i, more in wanted {
    every j, less in wanted {
      if more > less { result.shares[i] >= result.shares[j] }
    }
  }

  Ending { owners, error } = best_owners(wanted, weights)
  var handout = Handout { shares: shares_of(wanted.size, weights, owners), owners, error }

  ranks = heaviest_first(wanted)
  for rank in 0..ranks.size {
    invariant every i in 0..rank {
      every j in i + 1..ranks.size { handout.shares[ranks[i]] >= handout.shares[ranks[j]] }
    }

    for later in rank + 1..ranks.size {
      invariant handout.shares.sum() == weights.sum()
      invariant every i in 0..rank {
        every j in i + 1..ranks.size { handout.shares[ranks[i]] >= handout.shares[ranks[j]] }
      }

      handout.put_in_order(ranks[rank], ranks[later], wanted, weights)
    }
  }

  handout
}

// Swapping two shares that are the wrong way round never adds to the error.
fn Handout.put_in_order(edit self, larger: Int, smaller: Int, wanted: [Int], weights: [Int]) {
  proved require 0 <= larger < wanted.size and 0 <= smaller < wanted.size
  proved require wanted[larger] >= wanted[smaller] and @adds_up(wanted, weights)
  claim never panics
  claim @adds_up(wanted, weights) and @error == old @error and @shares.sum() == old @shares.sum()
  claim total_error(wanted, weights, @owners) <= total_error(wanted, weights, old @owners)
  claim if old @shares[larger] >= old @shares[smaller] {
    @shares == old @shares
  } else {
    @shares == (old @shares).swapped(larger, smaller)
  }

  if @shares[larger] >= @shares[smaller] { return }
  @shares.swap(larger, smaller)
  @owners = @owners.map(owner => swapped(owner, larger, smaller))
  proof swap_is_no_worse(wanted, weights, old @owners, @owners, larger, smaller)
}

fn swapped(owner: Int, one: Int, other: Int) -> Int {
  if owner == one { other } else if owner == other { one } else { owner }
}

fn shares_of(customers: Int, weights: [Int], owners: [Int]) -> List<Int> {
  proved require 0 < customers <= 100 and is_handout(owners, customers, weights.size)
  proved require weights.all(grams => grams >= 0) and weights.sum() <= most_grams
  claim never panics
  claim result.size == customers and result.sum() == weights.sum()
  claim every customer, share in result { share == share_of(customer, weights, owners) }

  var shares = List.filled(customers, 0)
  for piece, owner in owners {
    invariant shares.size == customers and shares.sum() == weights[..piece].sum()
    invariant every customer, share in shares {
      share >= 0 and share == share_among(range_list(0, piece), customer, weights, owners)
    }

    shares[owner] += weights[piece]
  }

  shares
}

fn heaviest_first(grams: [Int]) -> List<Int> {
  proved require grams.all(it => it >= -most_grams)
  claim never panics
  claim is_permutation(result, range_list(0, grams.size)) and result.size == grams.size
  claim result.all(index => 0 <= index < grams.size)
  claim every index in 0..grams.size { result.has(index) }
  claim every j in 0..result.size {
    every i in 0..j {
      result[i] != result[j] and grams[result[i]] >= grams[result[j]]
    }
  }

  List.filled_by(grams.size, index => index).sorted_by(index => -grams[index])
}

type Owed = Int where -most_grams <= it <= most_grams

// A customer's scale, partway through. `owed` is negative once it has too much.
data Pan { owed: Owed, is_empty: Bool }
Pan is Ordered

// Leaving a customer without a piece counts as this many grams, which is worse than any miss.
const unserved = 2 * most_grams + 1

// The pieces are handed out in `order`, which is from heavy to light.
data Tray { weights: List<Int>, order: List<Int> }

// The number of pieces that have gone and the sorted pans, which is all that the rest depends on.
data Position { gone: Int, pans: List<Pan> }

data Ending { owners: List<Int>, error: Int }

fn best_owners(wanted: [Int], weights: [Int]) -> Ending {
  proved require can_be_shared(wanted, weights)
  claim never panics except ["deep recursion"]
  claim terminates
  claim is_handout(result.owners, wanted.size, weights.size)
  claim result.error == total_error(wanted, weights, result.owners)
  claim every other: List<Int> {
    if is_handout(other, wanted.size, weights.size) {
      result.error <= total_error(wanted, weights, other)
    }
  }

  tray = Tray { weights, order: heaviest_first(weights) }
  pans = wanted.map(grams => Pan { owed: grams, is_empty: true })
  proof starts_well(wanted, tray, pans)
  var tried = Set<Position>()
  best = best_ending(tray, 0, pans, unserved, edit tried)
    else panic("there are enough pieces to go round")

  proof error_from_the_start(wanted, tray, pans, best.owners)
  prove every other: List<Int> {
    if is_handout(other, wanted.size, weights.size) {
      best.error <= total_error(wanted, weights, other)
    }
  } by {
    error_from_the_start(wanted, tray, pans, other)
    none_is_less(tray, 0, loads_of(pans), other)
  }

  best
}

// The best way to hand out the pieces after those that have `gone`, if its error is under `limit`.
//
// Three cuts can leave a wheat ear in twenty pieces, which is far too many to try every way. So
// this gives up once the pans are too far over, and never goes on from the same position twice.
fn best_ending(
  tray: Tray,
  gone: Int,
  pans: [Pan],
  limit: Int,
  edit tried: Set<Position>,
) -> Ending? {
  proved require tray.is_sound() and is_partway(tray, gone, pans)
  proved require are_spent(tray, tried, limit)
  decreases tray.order.size - gone
  claim never panics except ["deep recursion"]
  claim terminates
  claim (result?.error else limit) == min(limit, least(tray, gone, loads_of(pans)))
  claim if result is some(ending) { ending.error < limit and ending.is_true(tray, gone, pans) }
  claim are_spent(tray, tried, result?.error else limit)

  // Each gram that one customer is over, another is short.
  proof excess_counts_twice(tray, gone, loads_of(pans))
  if 2 * pans.sum(pan => max(-pan.owed, 0)) >= limit { return none }
  if gone == tray.order.size {
    error = pans.sum(pan => pan.owed.abs() + if pan.is_empty { unserved } else { 0 })
    if error >= limit { return none }
    return Ending { owners: List.filled(tray.order.size, 0), error }
  }

  position = Position { gone, pans: pans.sorted() }
  proof order_is_ignored(tray, gone, position.pans, pans)
  if tried.has(position) { return none }

  piece = tray.order[gone]
  proof nothing_left_is_negative(tray, gone + 1)
  prove 0 <= tray.weights[piece] <= tray.grams_left(gone)
  customers = heaviest_first(pans.map(pan => pan.owed))
  var best: Ending? = none
  for at, customer in customers {
    invariant are_spent(tray, tried, best?.error else limit)
    invariant if best is some(ending) {
      least(tray, gone, loads_of(pans)) <= ending.error < limit and ending.is_true(tray, gone, pans)
    }

    invariant every earlier in customers[..at] {
      (best?.error else limit) <= least(tray, gone + 1, given(tray, gone, loads_of(pans), earlier))
    }

    prove pans[customer].owed >= tray.grams_left(gone) - most_grams
    var after: List<Pan> = pans
    after[customer] = Pan { owed: pans[customer].owed - tray.weights[piece], is_empty: false }
    proof gives_one(tray, gone, pans, after, customer)
    var ending =
      best_ending(tray, gone + 1, after, best?.error else limit, edit tried) else continue
    proof earlier_owners_are_ignored(tray, gone + 1, loads_of(after), ending.owners, gone, customer)
    ending.owners[piece] = customer
    best = ending
  }

  prove customers.has(best_taker(tray, gone, loads_of(pans), pans.size))
  prove (best?.error else limit) <= least(tray, gone, loads_of(pans))
  tried.add(position)
  best
}
