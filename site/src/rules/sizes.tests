import ./helpers/shapes { box, hole, square_ring }
import ./piece { Rim }

fn parts(rims: [Rim]) -> List<Piece> { rims.map(rim => Piece { rims: [rim] }) }

expect size_of(square_ring()) == 8_000_000

test "pieces pass the check only if they're all of the loaf, and each is bread" {
  (left, right) = (box(0, 0, 10, 10), box(10, 0, 30, 10))
  expect add_up_to(parts([left, right]), 30_000) and add_up_to(parts([left, right]), 30_002)
  expect not add_up_to(parts([right]), 30_000) and not add_up_to(parts([left, right, left]), 30_000)
  expect not add_up_to(parts([left, right, hole(0, 0, 5, 5)]), 30_000)
  expect not add_up_to([], 0)
}
