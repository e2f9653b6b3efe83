import ./helpers/games { job_with }
import ./helpers/shapes { tin_loaf }
import ./helpers/strokes { down_at }

fn halves() -> List<Job> { List.filled(2, job_with(tin_loaf(), 600, [1, 1])) }
fn cut_at(x: i16, lean: Lean? = none) -> Serving { Serving { strokes: [down_at(x)], lean } }

test "a loaf can't be served twice, or out of turn" {
  var baker = Baker { name: "Sam" }
  baker.serve("rye", halves(), 1, cut_at(400))
  baker.serve("rye", halves(), 0, cut_at(390))
  baker.serve("rye", halves(), 0, cut_at(400))
  baker.serve("rye", halves(), 1, cut_at(425))
  expect errors_of(halves(), baker.loaves("rye")) == [20, 50]
}

test "a saved loaf whose strokes miss it is cut again, and those after it are kept" {
  var baker = Baker { name: "Sam" }
  baker.baskets["rye"] = [cut_at(5), cut_at(400)]
  expect errors_of(halves(), baker.loaves("rye")).is_empty()
  baker.serve("rye", halves(), 0, cut_at(390))
  expect errors_of(halves(), baker.loaves("rye")) == [20, 0]
}

test "leans are gathered from every basket" {
  var baker = Baker { name: "Sam" }
  baker.serve("rye", halves(), 0, cut_at(400, lean: 4))
  baker.serve("rye", halves(), 1, cut_at(400))
  baker.serve("oat", halves(), 0, cut_at(400, lean: -2))
  expect baker.leans() == [4, -2]
}
