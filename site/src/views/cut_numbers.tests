import random
import ../rules/basket { job_for }
import ../rules/helpers/games { cut_at_random, cut_up, job_with }
import ../rules/helpers/shapes { tin_loaf }
import ../rules/helpers/strokes { Hand, down_at }
import ../rules/recipes { Bread }

test "the numbers of cuts that are side by side are staggered" {
  board =
    cut_up(job_with(tin_loaf(), 600, [1, 1, 1, 1]), [down_at(300), down_at(302), down_at(600)])
  expect number_places(board).map(place => (place.x.round(), place.y.round()))
    == [(300.0, 115.0), (302.0, 163.0), (600.0, 115.0)]
}

test "a number that gives way to another stays on the board" {
  var rng = random.new(10)
  board = cut_at_random(job_for(:country, 10), :grazing, edit rng)
  expect number_places(board).all(place => place.y > 16.0)
}

test "each cut's number is on its line and on the board, and covers no other" (
  bread: Bread,
  hand: Hand,
  seed: u64,
) {
  var rng = random.new(seed)
  board = cut_at_random(job_for(bread, seed), hand, edit rng)
  places = number_places(board)
  expect places.size == board.steps.size
  for index, place in places {
    expect board.steps[index].cut.line.aside(place).abs() < 0.001
    expect 16.0 < place.x < 984.0 and 16.0 < place.y < 478.0
    expect places[..index].all(earlier => earlier.distance(place) >= 32.0)
  }
}
