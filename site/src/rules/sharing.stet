// Decides who gets which pieces. `wanted` has the grams that each customer ordered, `weights` has
// the grams of each piece, and `owners` has the position of a customer for each piece.
import ./grams { most_grams }

// Each piece goes to one of the customers, and nobody goes without.
pub spec fn is_handout(owners: [Int], customers: Int, pieces: Int) -> Bool {
  owners.size == pieces
    and owners.all(owner => 0 <= owner < customers)
    and every customer in 0..customers { owners.has(customer) }
}

// The grams that a customer gets.
pub spec fn share_of(customer: Int, weights: [Int], owners: [Int]) -> Int {
  share_among(range_list(0, weights.size), customer, weights, owners)
}

spec fn share_among(pieces: [Int], customer: Int, weights: [Int], owners: [Int]) -> Int {
  pieces.sum(piece => if owners.get(piece) == customer { weights.get(piece) else 0 } else { 0 })
}

// The grams by which the customers are over or short, all added up.
pub spec fn total_error(wanted: [Int], weights: [Int], owners: [Int]) -> Int {
  range_list(0, wanted.size).sum(customer => {
    (share_of(customer, weights, owners) - (wanted.get(customer) else 0)).abs()
  })
}

// `shares` has the grams that each customer gets.
pub data Handout { owners: List<Int>, shares: List<Int>, error: Int }

pub fn best_handout(wanted: [Int], weights: [Int]) -> Handout {
  require 0 < wanted.size <= weights.size
  require wanted.sum() == weights.sum() and weights.sum() <= most_grams
  require wanted.all(grams => grams >= 0) and weights.all(grams => grams >= 0)

  pans = wanted.map(grams => Pan { owed: grams, is_empty: true })
  var tried = Set<Position>()
  best = best_ending(pans, heaviest_first(weights), weights, unserved, edit tried)
    else panic("there are enough pieces to go round")

  var owners = best.owners, shares = List.filled(wanted.size, 0)
  for piece, owner in owners { shares[owner] += weights[piece] }

  // Swapping two shares that are the wrong way round never adds to the error.
  ranks = heaviest_first(wanted)
  for rank, larger in ranks {
    for smaller in ranks[rank + 1..] {
      if shares[larger] >= shares[smaller] { continue }
      shares.swap(larger, smaller)
      owners = owners.map(owner => swapped(owner, larger, smaller))
    }
  }

  Handout { owners, shares, error: best.error }
}

fn swapped(owner: Int, one: Int, other: Int) -> Int {
  if owner == one { other } else if owner == other { one } else { owner }
}

fn heaviest_first(grams: [Int]) -> List<Int> {
  List.filled_by(grams.size, index => index).sorted_by(index => -grams[index])
}

// A customer's scale, partway through. `owed` is negative once it has too much.
data Pan { owed: Int, is_empty: Bool }
Pan is Ordered

// Leaving a customer without a piece counts as this many grams, which is worse than any miss.
const unserved = 2 * most_grams + 1

// The number of pieces that are left and the sorted pans, which is all that the rest depends on.
data Position { left: Int, pans: List<Pan> }

data Ending { owners: List<Int>, error: Int }

// The best way to hand out the pieces that are `left`, if its error is under `limit`.
//
// Three cuts can leave a wheat ear in over twenty pieces, which is far too many to try every way.
// So this gives up once the pans are too far over, and never goes on from the same position twice.
fn best_ending(
  pans: [Pan],
  left: [Int],
  weights: [Int],
  limit: Int,
  edit tried: Set<Position>,
) -> Ending? {
  // Each gram that one customer is over, another is short.
  if 2 * pans.sum(pan => max(-pan.owed, 0)) >= limit { return none }
  if left.is_empty() {
    error = pans.sum(pan => pan.owed.abs() + if pan.is_empty { unserved } else { 0 })
    if error >= limit { return none }
    return Ending { owners: List.filled(weights.size, 0), error }
  }

  position = Position { left: left.size, pans: pans.sorted() }
  if tried.has(position) { return none }

  var best: Ending? = none
  for customer in heaviest_first(pans.map(pan => pan.owed)) {
    var after = List.filled_by(pans.size, index => pans[index])
    after[customer] = Pan { owed: pans[customer].owed - weights[left[0]], is_empty: false }
    var ending =
      best_ending(after, left[1..], weights, best?.error else limit, edit tried) else continue
    ending.owners[left[0]] = customer
    best = ending
  }

  tried.add(position)
  best
}
