expect apportion(900, [1, 2]) == [300, 600]
expect apportion(500, [7]) == [500]

test "equal parts that can't be equal in grams differ by one" {
  expect apportion(1000, [1, 1, 1]) == [334, 333, 333]
  expect apportion(803, [1, 1, 1, 1, 1]) == [161, 161, 161, 160, 160]
}

test "the odd gram goes to the part that is nearest to it" {
  expect apportion(10, [14, 27, 59]) == [1, 3, 6]
}

test "a crumb may weigh nothing" { expect apportion(600, [0, 1, 99_999]) == [0, 0, 600] }
