expect read_code("  Rye 42 ") == "rye-42"
expect read_code("") is none and read_code("rye?") is none and read_code("a".repeat(33)) is none

test "a code always gives the same basket, and another code gives another" {
  basket = fill_basket("rye-42")
  expect basket.size == basket_size and basket == fill_basket("rye-42")
  for index, job in fill_basket("rye-43") { expect job.loaf.whole != basket[index].loaf.whole }
}

test "a loaf's customers are different people, whose orders have words" (bread: Bread, seed: u64) {
  job = job_for(bread, seed)
  expect Set.of(job.orders.map(order => order.customer)).size == job.orders.size
  expect job.orders.all(order => not order.share().has('/'))
}

test "shares are said in their lowest terms" {
  loaf = Loaf { ..job_for(:club, 1).loaf, grams: 601 }
  job = job_of(loaf, [1, 2, 3], [:ada, :bruno, :cleo])
  expect job.orders.map(order => order.share()) == ["A sixth", "A third", "Half"]
  expect job.wanted() == [100, 200, 301]
}

test "each share has its own words" {
  shares = [(2, 3), (1, 4), (3, 4), (1, 5), (2, 5), (3, 5), (2, 7)]
  expect shares.map(((parts, of)) => Order { customer: :ada, parts, of, grams: 0 }.share())
    == ["Two thirds", "A quarter", "Three quarters", "A fifth", "Two fifths", "Three fifths", "2/7"]
}

// Saved games and links hold only strokes, so a change to a recipe would change their scores.
test "the loaves are as they were when links to them were sent" {
  loaves = fill_basket("rye").map(job => job.loaf)
  expect loaves.map(loaf => loaf.grams) == [879, 697, 592, 367, 454, 341, 1074]
  areas = loaves.map(loaf => loaf.whole.area().to_int_clamped())
  expect areas == [157_505, 129_676, 104_927, 121_151, 145_227, 108_898, 216_516]
}

test "the orders are as they were when links to them were sent" {
  orders = fill_basket("oat").map(job => job.wanted().map(grams => "{grams}").join("+")).join(" ")
  expect orders == "373+372 216+433 180+360 136+136+136 81+162+242 107+213 227+226+226+226+226"
}
