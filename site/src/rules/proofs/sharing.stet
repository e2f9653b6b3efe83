// Shows that the search's shortcuts never pass over a better handout.
part of sharing

// A pan whose numbers have no limit.
spec data Load { owed: Int, is_empty: Bool }

spec fn load_of(pan: Pan) -> Load { Load { owed: pan.owed, is_empty: pan.is_empty } }
spec fn loads_of(pans: [Pan]) -> [Load] { pans.map(load_of) }

spec fn miss(load: Load) -> Int {
  load.owed.abs() + if load.is_empty { unserved } else { 0 }
}

spec fn excess(load: Load) -> Int { max(-load.owed, 0) }
spec fn owed_to(load: Load) -> Int { load.owed }

spec fn Tray.weight_of(self, piece: Int) -> Int { @weights.get(piece) else 0 }
spec fn Tray.piece_at(self, place: Int) -> Int { @order.get(place) else 0 }

spec fn Tray.grams_left(self, gone: Int) -> Int {
  decreases @order.size - gone

  if gone >= @order.size { 0 } else { @weight_of(@piece_at(gone)) + @grams_left(gone + 1) }
}

spec fn Tray.is_sound(self) -> Bool {
  @order.size == @weights.size
    and @weights.all(grams => grams >= 0)
    and @order.all(piece => 0 <= piece < @weights.size)
    and every j in 0..@order.size {
      every i in 0..j { @order[i] != @order[j] }
    }
}

spec fn is_partway(tray: Tray, gone: Int, pans: [Pan]) -> Bool {
  0 <= gone <= tray.order.size
    and 0 < pans.size <= 100
    and loads_of(pans).sum(owed_to) == tray.grams_left(gone)
    and 0 <= tray.grams_left(gone) <= most_grams
    and pans.all(pan => tray.grams_left(gone) - most_grams <= pan.owed <= most_grams)
}

// The loads once the next piece has gone to a customer.
spec fn given(tray: Tray, gone: Int, loads: [Load], customer: Int) -> [Load] {
  claim result.size == loads.size

  load = loads.get(customer) else return loads
  owed = load.owed - tray.weight_of(tray.piece_at(gone))
  loads.with_item_at(customer, Load { owed, is_empty: false })
}

// The error if the rest of the pieces go to these owners.
spec fn final_error(tray: Tray, gone: Int, loads: [Load], owners: [Int]) -> Int {
  decreases tray.order.size - gone

  if gone >= tray.order.size { return loads.sum(miss) }
  owner = owners.get(tray.piece_at(gone)) else 0
  final_error(tray, gone + 1, given(tray, gone, loads, owner), owners)
}

// The least error that there can be in the end, which is found by trying every way.
spec fn least(tray: Tray, gone: Int, loads: [Load]) -> Int {
  decreases (tray.order.size - gone, loads.size + 1)

  if gone >= tray.order.size { return loads.sum(miss) }
  least(tray, gone + 1, given(tray, gone, loads, best_taker(tray, gone, loads, loads.size)))
}

// Who of the first few customers should get the next piece.
spec fn best_taker(tray: Tray, gone: Int, loads: [Load], among: Int) -> Int {
  decreases (tray.order.size - gone, among)
  claim 0 <= result < max(among, 1)

  if among <= 1 or gone >= tray.order.size { return 0 }
  so_far = best_taker(tray, gone, loads, among - 1)
  with_last = least(tray, gone + 1, given(tray, gone, loads, among - 1))
  if with_last < least(tray, gone + 1, given(tray, gone, loads, so_far)) {
    among - 1
  } else {
    so_far
  }
}

proof fn no_taker_is_better(tray: Tray, gone: Int, loads: [Load], among: Int, customer: Int) {
  require 0 <= customer < among and gone < tray.order.size
  claim least(tray, gone + 1, given(tray, gone, loads, best_taker(tray, gone, loads, among)))
    <= least(tray, gone + 1, given(tray, gone, loads, customer))

  if customer < among - 1 { no_taker_is_better(tray, gone, loads, among - 1, customer) }
}

// Nothing under `limit` can come of any position that has been tried.
spec fn are_spent(tray: Tray, tried: Set<Position>, limit: Int) -> Bool {
  every position in tried { least(tray, position.gone, loads_of(position.pans)) >= limit }
}

spec fn Ending.is_true(self, tray: Tray, gone: Int, pans: [Pan]) -> Bool {
  @owners.size == tray.order.size
    and @owners.all(owner => 0 <= owner < pans.size)
    and @error == final_error(tray, gone, loads_of(pans), @owners)
}

proof fn none_is_less(tray: Tray, gone: Int, loads: [Load], owners: [Int]) {
  require loads.size > 0 and owners.all(owner => 0 <= owner < loads.size)
  decreases tray.order.size - gone
  claim least(tray, gone, loads) <= final_error(tray, gone, loads, owners)

  if gone < tray.order.size {
    owner = owners.get(tray.piece_at(gone)) else 0
    no_taker_is_better(tray, gone, loads, loads.size, owner)
    none_is_less(tray, gone + 1, given(tray, gone, loads, owner), owners)
  }
}

proof fn excess_counts_twice(tray: Tray, gone: Int, loads: [Load]) {
  require loads.size > 0 and tray.weights.all(grams => grams >= 0)
  decreases tray.order.size - gone
  claim least(tray, gone, loads)
    >= 2 * loads.sum(excess) + loads.sum(owed_to) - tray.grams_left(gone)

  if gone < tray.order.size {
    taker = best_taker(tray, gone, loads, loads.size)
    excess_counts_twice(tray, gone + 1, given(tray, gone, loads, taker))
  } else {
    misses_cover_excess(loads)
  }
}

proof fn misses_cover_excess(loads: [Load]) {
  claim loads.sum(miss) >= 2 * loads.sum(excess) + loads.sum(owed_to)
}

proof fn order_is_ignored(tray: Tray, gone: Int, some_pans: [Pan], same_pans: [Pan]) {
  require some_pans.size > 0 and is_permutation(some_pans, same_pans)
  claim least(tray, gone, loads_of(some_pans)) == least(tray, gone, loads_of(same_pans))

  shuffle_is_no_worse(tray, gone, loads_of(some_pans), loads_of(same_pans))
  shuffle_is_no_worse(tray, gone, loads_of(same_pans), loads_of(some_pans))
}

proof fn shuffle_is_no_worse(tray: Tray, gone: Int, shuffled: [Load], loads: [Load]) {
  require loads.size > 0 and is_permutation(shuffled, loads)
  decreases tray.order.size - gone
  claim least(tray, gone, shuffled) <= least(tray, gone, loads)

  if gone >= tray.order.size { return }

  taker = best_taker(tray, gone, loads, loads.size)
  twin = shuffled.find_where(load => identical(load, loads[taker])) else 0
  no_taker_is_better(tray, gone, shuffled, shuffled.size, twin)
  shuffle_is_no_worse(
    tray,
    gone + 1,
    given(tray, gone, shuffled, twin),
    given(tray, gone, loads, taker),
  )
}

proof fn nothing_left_is_negative(tray: Tray, gone: Int) {
  require tray.weights.all(grams => grams >= 0)
  decreases tray.order.size - gone
  claim tray.grams_left(gone) >= 0

  if gone < tray.order.size { nothing_left_is_negative(tray, gone + 1) }
}

proof fn gives_one(tray: Tray, gone: Int, pans: [Pan], after: [Pan], customer: Int) {
  require tray.is_sound() and is_partway(tray, gone, pans) and gone < tray.order.size
  require 0 <= customer < pans.size and after.size == pans.size
  require identical(after, pans.with_item_at(customer, after[customer]))
  require after[customer].owed == pans[customer].owed - tray.weights[tray.order[gone]]
  require not after[customer].is_empty
  claim identical(loads_of(after), given(tray, gone, loads_of(pans), customer))
  claim is_partway(tray, gone + 1, after)
  claim least(tray, gone, loads_of(pans)) <= least(tray, gone + 1, loads_of(after))

  nothing_left_is_negative(tray, gone + 1)
  no_taker_is_better(tray, gone, loads_of(pans), pans.size, customer)
}

proof fn earlier_owners_are_ignored(
  tray: Tray,
  gone: Int,
  loads: [Load],
  owners: [Int],
  earlier: Int,
  owner: Int,
) {
  require tray.is_sound()
    and owners.size == tray.order.size
    and 0 <= earlier < gone <= tray.order.size
  decreases tray.order.size - gone
  claim final_error(tray, gone, loads, owners.with_item_at(tray.order[earlier], owner))
    == final_error(tray, gone, loads, owners)

  if gone < tray.order.size {
    after = given(tray, gone, loads, owners[tray.order[gone]])
    earlier_owners_are_ignored(tray, gone + 1, after, owners, earlier, owner)
  }
}

// A customer's load once the rest of the pieces have gone to these owners.
spec fn final_load(tray: Tray, gone: Int, loads: [Load], owners: [Int], customer: Int) -> Load {
  load = loads.get(customer) else Load { owed: 0, is_empty: false }
  Load {
    owed: load.owed - share_among(tray.order[gone..], customer, tray.weights, owners),
    is_empty: load.is_empty and tray.order[gone..].all(piece => owners.get(piece) != customer),
  }
}

proof fn error_by_customer(tray: Tray, gone: Int, loads: [Load], owners: [Int]) {
  require tray.is_sound() and 0 <= gone <= tray.order.size
  require owners.size == tray.order.size and owners.all(owner => 0 <= owner < loads.size)
  decreases tray.order.size - gone
  claim final_error(tray, gone, loads, owners) == range_list(0, loads.size)
    .sum(customer => miss(final_load(tray, gone, loads, owners, customer)))

  if gone == tray.order.size { return }

  after = given(tray, gone, loads, owners[tray.order[gone]])
  error_by_customer(tray, gone + 1, after, owners)
  prove every customer in 0..loads.size {
    identical(
      final_load(tray, gone, loads, owners, customer),
      final_load(tray, gone + 1, after, owners, customer),
    )
  }
}

spec fn is_start(wanted: [Int], tray: Tray, pans: [Pan]) -> Bool {
  can_be_shared(wanted, tray.weights)
    and tray.is_sound()
    and is_permutation(tray.order, range_list(0, tray.weights.size))
    and (every piece in 0..tray.weights.size { tray.order.has(piece) })
    and pans.size == wanted.size
    and every customer, pan in pans { pan.is_empty and pan.owed == wanted[customer] }
}

proof fn load_from_the_start(wanted: [Int], tray: Tray, pans: [Pan], owners: [Int], customer: Int) {
  require is_start(wanted, tray, pans) and owners.size == tray.weights.size
  require 0 <= customer < wanted.size
  claim final_load(tray, 0, loads_of(pans), owners, customer).owed
    == wanted[customer] - share_of(customer, tray.weights, owners)
  claim final_load(tray, 0, loads_of(pans), owners, customer).is_empty == not owners.has(customer)
}

// What the search goes by is the true error, unless someone goes without.
proof fn error_from_the_start(wanted: [Int], tray: Tray, pans: [Pan], owners: [Int]) {
  require is_start(wanted, tray, pans)
  require owners.size == tray.weights.size and owners.all(owner => 0 <= owner < wanted.size)
  claim if is_handout(owners, wanted.size, tray.weights.size) {
    final_error(tray, 0, loads_of(pans), owners) == total_error(wanted, tray.weights, owners)
  } else {
    final_error(tray, 0, loads_of(pans), owners) >= unserved
  }

  (loads, customers) = (loads_of(pans), range_list(0, wanted.size))
  error_by_customer(tray, 0, loads, owners)
  prove every customer in 0..wanted.size {
    miss(final_load(tray, 0, loads, owners, customer))
      == (share_of(customer, tray.weights, owners) - wanted[customer]).abs()
        + if owners.has(customer) { 0 } else { unserved }
  } by {
    load_from_the_start(wanted, tray, pans, owners, customer)
  }

  if customers.first_where(customer => not owners.has(customer)) is some(left_out) {
    prove miss(final_load(tray, 0, loads, owners, customers[left_out])) >= unserved
  } else {
    sum_same(
      customers,
      customer => miss(final_load(tray, 0, loads, owners, customer)),
      customer => (share_of(customer, tray.weights, owners) - (wanted.get(customer) else 0)).abs(),
    )
  }
}

spec fn distance(load: Load) -> Int { load.owed.abs() }

// If there's a piece left for each empty pan, then nobody need go without.
proof fn enough_to_go_round(tray: Tray, gone: Int, loads: [Load]) {
  require loads.size > 0 and tray.weights.all(grams => grams >= 0)
  require loads.count(load => load.is_empty) <= tray.order.size - gone
  decreases tray.order.size - gone
  claim least(tray, gone, loads) <= loads.sum(distance) + tray.grams_left(gone)

  if gone >= tray.order.size {
    sum_same(loads, miss, distance)
    return
  }

  taker = loads.find_where(load => load.is_empty) else 0
  no_taker_is_better(tray, gone, loads, loads.size, taker)
  enough_to_go_round(tray, gone + 1, given(tray, gone, loads, taker))
}

proof fn left_is_a_sum(tray: Tray, gone: Int) {
  require 0 <= gone <= tray.order.size
  decreases tray.order.size - gone
  claim tray.grams_left(gone) == tray.order[gone..].sum(piece => tray.weight_of(piece))

  if gone < tray.order.size { left_is_a_sum(tray, gone + 1) }
}

proof fn starts_well(wanted: [Int], tray: Tray, pans: [Pan]) {
  require is_start(wanted, tray, pans)
  claim is_partway(tray, 0, pans) and least(tray, 0, loads_of(pans)) < unserved

  pieces = range_list(0, tray.weights.size)
  left_is_a_sum(tray, 0)
  prove identical(tray.order[0..], tray.order)
  permutation_sum(tray.order, pieces, piece => tray.weight_of(piece))
  prove identical(pieces.map(piece => tray.weight_of(piece)), tray.weights)
  prove tray.grams_left(0) == tray.weights.sum()
  prove identical(loads_of(pans).map(owed_to), wanted)
  prove identical(loads_of(pans).map(distance), wanted)
  enough_to_go_round(tray, 0, loads_of(pans))
}

proof fn swap_moves_shares(
  weights: [Int],
  before: [Int],
  after: [Int],
  one: Int,
  other: Int,
  customer: Int,
) {
  require before.size == weights.size and after.size == before.size
  require every piece, owner in before { after[piece] == exchanged(owner, one, other) }
  claim share_of(customer, weights, after)
    == share_of(exchanged(customer, one, other), weights, before)
  claim after.has(customer) == before.has(exchanged(customer, one, other))
}

spec fn exchanged(owner: Int, one: Int, other: Int) -> Int {
  if owner == one { other } else if owner == other { one } else { owner }
}

spec fn miss_of(customer: Int, wanted: [Int], weights: [Int], owners: [Int]) -> Int {
  (share_of(customer, weights, owners) - (wanted.get(customer) else 0)).abs()
}

proof fn swap_is_no_worse(
  wanted: [Int],
  weights: [Int],
  before: [Int],
  after: [Int],
  larger: Int,
  smaller: Int,
) {
  require 0 <= larger < wanted.size and 0 <= smaller < wanted.size
  require is_handout(before, wanted.size, weights.size) and after.size == before.size
  require every piece, owner in before { after[piece] == exchanged(owner, larger, smaller) }
  require wanted[larger] >= wanted[smaller]
  require share_of(larger, weights, before) < share_of(smaller, weights, before)
  claim is_handout(after, wanted.size, weights.size)
  claim every customer in 0..wanted.size {
    share_of(customer, weights, after)
      == share_of(exchanged(customer, larger, smaller), weights, before)
  }

  claim total_error(wanted, weights, after) <= total_error(wanted, weights, before)

  prove every customer in 0..wanted.size {
    after.has(customer)
      and share_of(customer, weights, after)
        == share_of(exchanged(customer, larger, smaller), weights, before)
  } by {
    swap_moves_shares(weights, before, after, larger, smaller, customer)
  }

  customers = range_list(0, wanted.size)
  sum_differs_at(
    customers,
    larger,
    customer => miss_of(customer, wanted, weights, before),
    customer => miss_of(customer, wanted, weights, if customer == larger { after } else { before }),
  )
  sum_differs_at(
    customers,
    smaller,
    customer => miss_of(customer, wanted, weights, if customer == larger { after } else { before }),
    customer => miss_of(customer, wanted, weights, after),
  )
}
