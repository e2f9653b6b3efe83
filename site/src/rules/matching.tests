test "the pieces go by weight, and not in the order that they were cut" {
  expect best_assignment([200, 400], [390, 210]) == Assignment { picks: [1, 0], error: 20 }
}

test "the first customer doesn't get the nearest piece if another needs it more" {
  // Serving them in turn would give 290 to the first and 320 to the second, which is 80 off.
  expect best_assignment([300, 250], [290, 320]) == Assignment { picks: [1, 0], error: 60 }
}

test "the pieces that fit worst are left over" {
  expect best_assignment([300, 300], [15, 280, 0, 305]).picks.sorted() == [1, 3]
}

test "with enough pieces, everybody is served" (wanted: [u8; 4], weights: [u8; 6], spare: Bool) {
  pieces = weights[..if spare { 6 } else { 4 }].map(weight => Int(weight))
  best = best_assignment(wanted.map(grams => Int(grams)), pieces)
  expect Set.of(best.picks).size == 4
  expect best.error == [0, 1, 2, 3].sum(i => (pieces[best.picks[i]] - wanted[i]).abs())
}
