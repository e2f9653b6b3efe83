import test_tabs { css, open_tab }
import ./player { advice, grams_left_of, save, slice, slice_down, weigh }
import ./rules/baker { Serving }

with test_tabs

test "the dashed cut halves the braid, and the words say how far off it is" {
  tab = open_tab("/?basket=rye")
  slice_down(tab, 500)
  expect tab.count(css(".fair-cut")) == 0
  weigh(tab)

  path = tab.attribute(css(".fair-cut"), "d") else ""
  [x, _, end_x, _] = path[1..].replace("L", ",")
      .split(',')
      .list()
      .filter_map(it => it.to_float()) else {
    panic("the cut isn't one line")
  }

  expect x == end_x and (grams_left_of(0, x) - 439.5).abs() < 0.6
  expect tab.attribute(css(".own-cut"), "d")?.starts_with("M500.0,") == true
  millimeters = ((500.0 - x) / 2.0).to_fixed(0)
  expect tab.texts(css(".corrections li")) == ["The fair cut was {millimeters} mm to the left."]
}

test "a level cut that's too high is told to go lower, whichever way it was drawn" {
  tab = open_tab("/?basket=rye")
  (from, to) = each((20, 980), (980, 20))
  slice(tab, from, 200, to, 200)
  weigh(tab)
  expect tab.texts(css(".corrections li"))[0].ends_with(" mm lower.")
}

test "a ring can be opened, and then cut into thirds from its hole" {
  tab = open_tab("/?basket=rye")
  for _ in 0..2 {
    slice_down(tab, 400)
    weigh(tab)
    tab.click("Next loaf")
  }

  slice(tab, 500, 240, 500, 10)
  expect advice(tab) == "That opened it up, but nothing came away. You need 2 more pieces."
  slice(tab, 500, 240, 800, 450)
  expect advice(tab) == "You need 1 more piece."
  slice(tab, 500, 240, 200, 450)
  weigh(tab)
  expect tab.texts(css(".corrections li"))[0] == "This cut only opened the loaf."
  expect tab.count(css(".fair-cut")) == 2 and tab.count(css(".inexact")) == 0
}

test "cutting the braid's tail short counts as overvaluing thin ends, and long as middles" {
  tab = open_tab("/?basket=rye")
  x = each(500, 380)
  slice_down(tab, x)
  weigh(tab)

  // This braid's tail is on the right.
  light = (100.0 * (grams_left_of(0, F64(x)) - 439.5) / 439.5).round().to_int_clamped()
  expect tab.attribute(css(".reading"), "cx") == "{150 - 4 * light}"
  expect tab.is_visible(
    if x == 500 {
      "You overvalued the thin end: it came out {light}% light."
    } else {
      "You overvalued the round middle: the thin end came out {-light}% heavy."
    }
  )
  expect tab.is_visible("To find out, cut 2 more loaves into shares of different shapes.")
}

test "the habit is told from the loaves of earlier baskets" {
  tab = open_tab("/?basket=rye")
  (leans, words) = each(
    ([12, -3, 7], "Long thin ends. Over 3 loaves, your thin shares were typically 7% light."),
    ([-5, 3, -9], "Round middles. Over 3 loaves, your thin shares were typically 5% heavy."),
    ([-5, 1, 9], "Neither. Over 3 loaves, your misses leaned to neither side."),
  )
  save(tab, "oat", leans.map(lean => Serving { strokes: [], lean }))
  expect tab.texts(css(".habit")) == [words] and tab.count(css(".reading")) == 3
}
