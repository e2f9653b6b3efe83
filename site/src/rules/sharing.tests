import random

fn shares_for(wanted: [Int], weights: [Int]) -> List<Int> { best_handout(wanted, weights).shares }

test "the pieces go by weight, and not in the order that they were cut" {
  expect best_handout([200, 400], [390, 210])
    == Handout { owners: [1, 0], shares: [210, 390], error: 20 }
}

test "the first customer doesn't get the nearest piece if another needs it more" {
  expect shares_for([300, 250], [260, 290]) == [290, 260]
}

test "a share may be several pieces, and not just those that come to hand first" {
  // Giving each piece in turn to whoever is owed the most would end with 70 and 50.
  expect best_handout([60, 60], [30, 30, 20, 20, 20]).error == 0
}

test "nobody goes without, even where that would be less far off" {
  expect best_handout([10, 590], [300, 300]).error == 580
  expect shares_for([1, 1, 598], [0, 600, 0]) == [0, 0, 600]
}

test "of ways that are equally far off, the larger order gets the heavier share" {
  expect shares_for([74, 147, 221], [369, 68, 5]) == [5, 68, 369]
  expect shares_for([221, 74, 147], [5, 369, 68]) == [369, 5, 68]
}

// The error of every way to hand out the pieces, each of which is a number in base `wanted.size`.
fn all_errors(wanted: [Int], weights: [Int]) -> List<Int> {
  var errors = List<Int>()
  for way in 0..wanted.size.pow(weights.size) {
    var owed = wanted.map(grams => grams), served = Set<Int>()
    for piece, weight in weights {
      owner = way / wanted.size.pow(piece) % wanted.size
      owed[owner] -= weight
      served.add(owner)
    }

    if served.size == wanted.size { errors.push(owed.sum(grams => grams.abs())) }
  }

  errors
}

fn broken_up(total: Int, parts: Int, edit rng: random.Rng) -> List<Int> {
  marks = (List.filled_by(parts - 1, _ => rng.between(0, total)) + [0, total]).sorted()
  List.filled_by(parts, index => marks[index + 1] - marks[index])
}

test "trying every way finds none that's better" (seed: u64) {
  var rng = random.new(seed)
  (total, customers) = ([6, 40, 900][rng.below(3)], rng.between(1, 4))
  wanted = broken_up(total, customers, edit rng)
  weights = broken_up(total, rng.between(customers, 6), edit rng)
  best = best_handout(wanted, weights)
  expect best.error == all_errors(wanted, weights).min()
  expect Set.of(best.owners).size == customers and best.shares.sum() == total
}

test "many pieces that can't come out even are still handed out promptly" {
  // All the weights are even and all the orders odd, so no bound on the error ends the search.
  weights = List.filled_by(20, piece => 2 * (piece + 1))
  expect best_handout([105, 105, 105, 105], weights).error == 4
}
