import ./helpers/shapes { box, hole, horseshoe, rim, square_ring, tin_loaf }

expect tin_loaf().area() == 60_000.0
expect horseshoe().area() == 70_000.0

test "a hole has no bread in it" {
  expect square_ring().area() == 80_000.0
  expect square_ring().has_bread_at(point(150.0, 250.0))
  expect not square_ring().has_bread_at(point(250.0, 250.0))
  expect not square_ring().has_bread_at(point(450.0, 250.0))
}

test "a piece balances away from its hole" {
  piece = Piece { rims: [box(0, 0, 40, 30), hole(10, 5, 20, 25)] }
  expect piece.center().distance(point(21.0, 15.0)) < 0.000_001
}

test "a hole belongs to the piece that's round it" {
  pieces = pieces_from([box(0, 0, 10, 10), hole(22, 2, 24, 4), box(20, 0, 30, 10)])
  expect pieces.map(piece => piece.area()) == [100.0, 96.0]
}

test "a hole in a ring that lies in another ring's hole belongs to the inner ring" {
  (outer, inner) =
    ([box(0, 0, 50, 50), hole(10, 10, 40, 40)], [box(20, 20, 30, 30), hole(22, 22, 24, 24)])
  pieces = pieces_from(each(outer[..] + inner, inner[..] + outer))
  expect pieces.map(piece => piece.area()).sorted() == [96.0, 1600.0]
}

test "a crumb that was cut from the edge of a hole doesn't get the hole" {
  gap = rim([(10, 10), (10, 40), (40, 40), (40, 10)])
  pieces = pieces_from([box(10, 10, 12, 12), box(0, 0, 50, 50), gap])
  expect pieces.map(piece => piece.area()) == [4.0, 1600.0]
}
