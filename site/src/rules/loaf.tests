test "a loaf has all of its dough and the right holes, and lies clear of the board's edges" (
  bread: Bread,
  seed: u32,
) {
  var rng = random.new(seed)
  loaf = bake_loaf(bread, edit rng)
  expect loaf.dough.rolls.all(roll => roll.lumps.all(lump => loaf.whole.has_bread_at(lump.at)))

  bounds = loaf.whole.bounds()
  expect bounds.low.x > 30.0 and bounds.high.x < 970.0
  expect bounds.low.y > 30.0 and bounds.high.y < 450.0
  expect loaf.whole.holes().size == match bread {
    :ring => 1
    :pretzel => 3
    else => 0
  }
}
