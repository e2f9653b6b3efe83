fn box_of(width: u16, height: u16) -> Bounds {
  Bounds { low: point(0.0, 0.0), high: point(F64(width % 900) + 0.001, F64(height % 400) + 0.001) }
}

test "a piece that's alone stands in the middle of its pan, as large as it can be" {
  piles = pile_up([box_of(400, 100), box_of(100, 50)], [[0], [1]], 200.0, 100.0)
  expect (piles.shrink - 0.5).abs() < 0.001 and piles.feet.all(foot => foot.length() < 0.001)
}

test "every piece is above its pan, and clear of the others there" (sizes: [(u16, u16, Bool)]) {
  boxes = sizes.map(size => box_of(size.0, size.1))
  all = List.filled_by(sizes.size, piece => piece)
  pans = [all.filter(piece => sizes[piece].2), all.filter(piece => not sizes[piece].2)]
  piles = pile_up(boxes, pans, 200.0, 100.0)
  placed = all.map(piece => {
    (foot, box) = (piles.feet[piece], boxes[piece].high.times(piles.shrink))
    Bounds { low: foot.minus(point(box.x / 2.0, box.y)), high: foot.plus(point(box.x / 2.0, 0.0)) }
  })

  for piece, box in placed {
    expect -100.1 < box.low.x and box.high.x < 100.1 and -100.1 < box.low.y and box.high.y <= 0.0
    for earlier, other in placed[..piece] {
      if sizes[earlier].2 != sizes[piece].2 { continue }
      is_beside = box.high.x < other.low.x or other.high.x < box.low.x
      expect is_beside or box.high.y < other.low.y or other.high.y < box.low.y
    }
  }
}
