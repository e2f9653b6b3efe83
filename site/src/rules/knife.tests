import ./basket { job_for }
import ./helpers/shapes { horseshoe, square_ring, tin_loaf }
import ./helpers/strokes { across_at, down_at, stroke }

fn areas_after(loaf: Piece, strokes: [Stroke]) -> List<Int> {
  var pieces: List<Piece> = [loaf]
  for drawn in strokes {
    if plan_cut(pieces, drawn) is some(cut) { pieces = cut.apply(pieces) }
  }

  pieces.map(piece => piece.area().round().to_int_clamped()).sorted()
}

expect areas_after(tin_loaf(), [down_at(300)]) == [20_000, 40_000]
expect areas_after(tin_loaf(), [stroke(300, 480, 300, 0)]) == [20_000, 40_000]

test "a cut may go through corners" {
  expect areas_after(tin_loaf(), [stroke(100, 100, 700, 200)]) == [30_000, 30_000]
  expect areas_after(square_ring(), [stroke(0, 0, 450, 450)]) == [40_000, 40_000]
}

test "a stroke that misses, has no length or goes less than halfway cuts nothing" {
  expect plan_cut([tin_loaf()], down_at(50)) is none
  expect plan_cut([tin_loaf()], stroke(300, 150, 300, 150)) is none
  expect plan_cut([tin_loaf()], stroke(300, 0, 300, 145)) is none
  expect plan_cut([tin_loaf()], stroke(300, 0, 300, 149)) is none
  expect plan_cut([tin_loaf()], stroke(300, 0, 300, 150)) is not none
  expect areas_after(tin_loaf(), [stroke(300, 0, 300, 155)]) == [20_000, 40_000]
}

test "parts on the same side of a cut are separate if they don't touch" {
  expect areas_after(horseshoe(), [across_at(150)]) == [5_000, 5_000, 60_000]
}

test "a hole weighs nothing, whether or not it's cut" {
  expect areas_after(square_ring(), [down_at(150)]) == [15_000, 65_000]
  expect areas_after(square_ring(), [down_at(220)]) == [34_000, 46_000]
}

test "one cut into a ring only opens it, and a second parts it" {
  opening = stroke(250, 0, 250, 250)
  expect areas_after(square_ring(), [opening]) == [80_000]
  expect areas_after(square_ring(), [opening, stroke(250, 250, 450, 250)]) == [20_000, 60_000]
  expect areas_after(square_ring(), [opening, across_at(150)]) == [7_500, 7_500, 65_000]
  expect areas_after(square_ring(), [opening, down_at(250)]) == [40_000, 40_000]
}

test "a stroke cuts every piece that it crosses, and spares one that it only nicks" {
  expect areas_after(tin_loaf(), [down_at(300), across_at(150)]) == [10_000, 10_000, 20_000, 20_000]
  nicking = stroke(0, 150, 340, 150)
  expect areas_after(tin_loaf(), [down_at(300), nicking]) == [10_000, 10_000, 40_000]
}

test "cutting in the same place again, or through a crossing, leaves no sliver" {
  slant = stroke(283, 7, 411, 468)
  expect areas_after(tin_loaf(), [slant, slant, stroke(411, 468, 283, 7)]).size == 2
  expect areas_after(tin_loaf(), [down_at(300), across_at(150), stroke(200, 50, 400, 250)]).size
    == 6
}

test "a cut that brushes a hole or a notch at its middle still goes through" {
  expect areas_after(square_ring(), [stroke(0, 200, 500, 200)]) == [30_000, 50_000]
  expect areas_after(square_ring(), [stroke(500, 200, 0, 200)]) == [30_000, 50_000]
  expect areas_after(horseshoe(), [across_at(300)]).sum() == 70_000
  expect areas_after(horseshoe(), [across_at(300)]).has(30_000)
}

test "a stroke along the crust, or past a corner, shaves off nothing" {
  drawn = each(across_at(100), across_at(200), stroke(50, 150, 150, 50), stroke(150, 50, 50, 150))
  expect plan_cut([tin_loaf()], drawn) is none
}

test "a stroke may begin and end as far away as a link can put it" {
  expect areas_after(tin_loaf(), [stroke(300, -32_768, 300, 32_767)]) == [20_000, 40_000]
  expect areas_after(square_ring(), [stroke(32_767, 32_767, -32_768, -32_768)]) == [40_000, 40_000]
}

test "a stroke that follows a wheat ear's stalk cuts the grains at both ends of that stretch" {
  whole = job_for(:wheat_ear, 50).loaf.whole
  made = plan_cut([whole], stroke(6714, 28_418, -5198, -24_954))?.segments() else []
  expect made.any(stretch => stretch.from.distance(stretch.to) > 120.0)
}
