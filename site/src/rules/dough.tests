import math { pi }

fn roll(radius: F64, path: [(F64, F64)]) -> Roll {
  Roll { lumps: path.map(((x, y)) => Lump { at: point(x, y), radius }) }
}

test "a bun is a disc" {
  bun = bake([roll(100.0, [(300.0, 240.0)])])
  expect bun.holes().is_empty() and (bun.area() - pi * 10_000.0).abs() < 40.0
  expect bun.center().distance(point(300.0, 240.0)) < 0.1
}

test "a rope that meets itself has a hole" {
  path = [(100.0, 100.0), (400.0, 100.0), (400.0, 400.0), (100.0, 400.0), (100.0, 100.0)]
  ring = bake([roll(30.0, path)])
  expect ring.holes().size == 1 and (ring.holes()[0].area() + 240.0 * 240.0).abs() < 60.0
}

test "a bun that doesn't touch the loaf is left out" {
  loaf = bake([roll(40.0, [(100.0, 100.0)]), roll(90.0, [(600.0, 240.0)])])
  expect loaf.has_bread_at(point(600.0, 240.0)) and not loaf.has_bread_at(point(100.0, 100.0))
}
