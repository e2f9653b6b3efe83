import test_tabs { BrowserTab, css, open_tab }
import ./player { drag_knife, grams_above, grams_left_of, save, skip_loaves, slice_down, weigh }
import ./rules/baker { Serving }
import ./screen {
  advice, corrections, cut_numbers, drawn_count, habit, orders, reading_count, red_count, scales,
  score,
}

with test_tabs

const nothing_fairer = "The search found nothing fairer than what you cut."

// The x and y of both ends of each stretch that's drawn as the fair cut.
fn fair_ends(tab: BrowserTab) -> List<F64> {
  path = tab.attribute(css(".fair-cut"), "d") else panic("no fair cut is drawn")
  path.replace("M", ",").replace("L", ",").split(',').list().filter_map(it => it.to_float())
}

test "the dashed cut halves the braid, and the words say how far off it is" {
  tab = open_tab("/?basket=rye")
  slice_down(tab, 500)
  expect drawn_count(tab) == 0
  weigh(tab)

  [x, _, end_x, _] = fair_ends(tab) else panic("the cut isn't one line")
  expect x == end_x and (grams_left_of(0, x) - 439.5).abs() < 0.6
  expect tab.attribute(css(".own-cut"), "d")?.starts_with("M500.0,") == true
  millimeters = ((500.0 - x) / 2.0).to_fixed(0)
  expect corrections(tab) == ["The fair cut was {millimeters} mm to the left."]
}

test "an upright cut is sent left or right to the fair one, whichever way it was drawn" {
  tab = open_tab("/?basket=rye")
  (x, way) = each((380, "to the right"), (470, "to the left"))
  (from, to) = each((10, 470), (470, 10))
  drag_knife(tab, x, from, x, to)
  weigh(tab)

  fair_x = fair_ends(tab)[0]
  expect (grams_left_of(0, fair_x) - 439.5).abs() < 0.6
  millimeters = ((fair_x - F64(x)).abs() / 2.0).to_fixed(0)
  expect corrections(tab) == ["The fair cut was {millimeters} mm {way}."]
}

test "a level cut is sent lower or higher to the fair one, whichever way it was drawn" {
  tab = open_tab("/?basket=rye")
  (y, way) = each((200, "lower"), (280, "higher"))
  (from, to) = each((20, 980), (980, 20))
  drag_knife(tab, from, y, to, y)
  weigh(tab)

  fair_y = fair_ends(tab)[1]
  expect (grams_above(0, fair_y) - 439.5).abs() < 0.8
  millimeters = ((fair_y - F64(y)).abs() / 2.0).to_fixed(0)
  expect corrections(tab) == ["The fair cut was {millimeters} mm {way}."]
  expect red_count(tab) == 0
}

test "a cut that's only the fairest is drawn in red, and isn't called fair" {
  set_time_limit(120s)
  tab = open_tab("/?basket=rye")
  skip_loaves(tab, 3)

  // A level cut makes three pieces of the crescent only by taking off both horns. Those are owed 92
  // g each, and together weigh far less even at the highest such cut.
  drag_knife(tab, 20, 280, 980, 280)
  weigh(tab)
  [_, y, _, _, _, _, _, _] = fair_ends(tab) else panic("the cut doesn't cross both horns")
  expect 367.0 - grams_above(3, y) < 150.0

  millimeters = ((280.0 - y) / 2.0).to_fixed(0)
  expect corrections(tab)
    == ["No cut at this angle was fair. The fairest, in red, was {millimeters} mm higher."]
  expect drawn_count(tab) == 1 and red_count(tab) == 1
  expect not tab.is_visible(nothing_fairer) and tab.count(css(".legend span")) == 2
}

test "where the search was kept close, the page says only that no cut nearby was fair" {
  set_time_limit(120s)
  tab = open_tab("/?basket=t-1")
  skip_loaves(tab, 4)

  // The wheat ear is nearly fair, but only with the help of the last cut, which clips a tip.
  for (from, to) in [(117, 413), (361, 150), (40, 123)] { drag_knife(tab, 10, from, 990, to) }
  weigh(tab)
  expect corrections(tab) == [
    "No cut near yours was fair. The fairest, in red, was 10 mm higher.",
    "No cut near yours was fair. The fairest, in red, was 6 mm higher.",
    "This cut changed nothing, since what it parted went to the same customer.",
  ]
  expect drawn_count(tab) == 2 and red_count(tab) == 2
}

test "where the fairest cuts that are found are worse than the player's, none is drawn" {
  set_time_limit(120s)
  tab = open_tab("/?basket=r-5754")
  skip_loaves(tab, 4)
  drag_knife(tab, 14, 482, 838, 22)
  drag_knife(tab, 9, 86, 990, 397)
  drag_knife(tab, 291, 328, 358, 471)
  weigh(tab)
  expect score(tab) == "10 g off"
  expect corrections(tab) == [
    "No cut at this angle was fair.",
    "No cut at this angle was fair.",
    "This cut changed nothing, since what it parted went to the same customer.",
  ]
  expect tab.is_visible(nothing_fairer) and drawn_count(tab) == 0
  expect tab.texts(css(".legend span")) == ["Your cut"] and tab.count(css(".lean")) == 0
}

test "a ring can be opened, and then cut into thirds from its hole" {
  tab = open_tab("/?basket=rye")
  skip_loaves(tab, 2)
  drag_knife(tab, 500, 240, 500, 10)
  expect advice(tab) == "That opened it up, but nothing came away. You need 2 more pieces."
  drag_knife(tab, 500, 240, 800, 450)
  expect advice(tab) == "You need 1 more piece."
  drag_knife(tab, 500, 240, 200, 450)
  weigh(tab)
  expect corrections(tab)[0] == "This cut only opened the loaf."
  expect drawn_count(tab) == 2 and red_count(tab) == 0
  expect cut_numbers(tab) == ["1", "2", "3"]
}

test "the ring's heaviest piece is handed out, so the cut that made it gets a fair cut" {
  tab = open_tab("/?basket=rye")
  skip_loaves(tab, 2)
  drag_knife(tab, 800, 240, 0, 400)
  drag_knife(tab, 400, 400, 700, 480)
  weigh(tab)
  expect scales(tab) == ["404 g", "180 g", "8 g"]

  // The first takes off a third just 4 mm higher too, but the second would then have to jump past
  // it.
  expect corrections(tab) == [
    "The fair cut was 68 mm higher.",
    "The fair cut was 61 mm higher, and crossed another part of the loaf.",
  ]
  expect drawn_count(tab) == 2
}

test "two good slices of a ring each get a fair cut" {
  tab = open_tab("/?basket=rye")
  skip_loaves(tab, 2)
  for x in [420, 580] { slice_down(tab, x) }
  weigh(tab)
  expect corrections(tab)
    == ["The fair cut was 2 mm to the left.", "The fair cut was 4 mm to the left."]
}

test "a crescent that's 4 g off has both of its fair cuts drawn beside the player's" {
  set_time_limit(120s)
  tab = open_tab("/?basket=t-89")
  skip_loaves(tab, 3)
  for x in [487, 333] { slice_down(tab, x) }
  weigh(tab)
  expect score(tab) == "4 g off"
  expect corrections(tab)
    == ["The fair cut was 2 mm to the left.", "The fair cut was 1 mm to the left."]
  expect drawn_count(tab) == 2 and red_count(tab) == 0
}

test "four slices made out of order are each told of the fair cut that's drawn beside them" {
  set_time_limit(120s)
  tab = open_tab("/?basket=r-6028")
  skip_loaves(tab, 6)
  for x in [289, 507, 389, 659] { slice_down(tab, x) }
  weigh(tab)
  expect score(tab) == "78 g off"
  expect corrections(tab) == [6, 10, 10, 6].map(it => "The fair cut was {it} mm to the right.")

  // The places are given to within 1 mm, since it's open which shares get the odd grams.
  lines = tab.bounding_boxes(css(".fair-cut"))
  board = tab.bounding_box(css("#bench"))
  for index, x in [302.0, 529.0, 410.0, 671.0] {
    middle = lines[index].x + lines[index].width / 2.0
    expect (1000.0 * (middle - board.x) / board.width - x).abs() < 2.0
  }

  expect lines.size == 4 and red_count(tab) == 0
}

test "of two leaning slices, just the one that was off is told to move" {
  set_time_limit(120s)
  tab = open_tab("/?basket=t-10")
  skip_loaves(tab, 3)
  expect orders(tab) == ["Edith wants 95 g", "Ada wants 95 g", "Dev wants 189 g"]
  drag_knife(tab, 564, 10, 504, 470)
  drag_knife(tab, 365, 10, 331, 470)
  weigh(tab)
  expect scales(tab) == ["108 g", "95 g", "176 g"] and score(tab) == "26 g off"
  expect corrections(tab)
    == ["The fair cut was 11 mm to the left.", "The fair cut was within a hair of yours."]
}

test "one cut can have a fair cut in green while another has only the fairest, in red" {
  set_time_limit(120s)
  tab = open_tab("/?basket=t-17")
  skip_loaves(tab, 3)
  expect orders(tab) == ["Dev wants 106 g", "Hugo wants 106 g", "Cleo wants 211 g"]
  drag_knife(tab, 605, 358, 33, 410)
  drag_knife(tab, 311, 222, 181, 404)
  weigh(tab)
  expect scales(tab) == ["83 g", "57 g", "283 g"] and score(tab) == "144 g off"
  expect corrections(tab) == [
    "The fair cut was 7 mm higher.",
    "No cut near yours was fair. The fairest, in red, was 28 mm to the right.",
  ]
  expect drawn_count(tab) == 2 and red_count(tab) == 1
}

test "an opening that the fair cuts do without is said to be left out, and isn't drawn" {
  set_time_limit(120s)
  tab = open_tab("/?basket=rye")
  skip_loaves(tab, 2)
  slice_down(tab, 375)
  drag_knife(tab, 500, 240, 900, 240)
  drag_knife(tab, 500, 240, 500, 10)
  weigh(tab)
  expect scales(tab) == ["306 g", "161 g", "125 g"] and score(tab) == "216 g off"
  expect corrections(tab) == [
    "The fair cut was 20 mm to the right.",
    "This cut opened the loaf, but the fair cuts do without it.",
    "The fair cut was 36 mm to the right, and crossed another part of the loaf.",
  ]
  expect drawn_count(tab) == 2 and red_count(tab) == 0
}

test "two crossing cuts of a ring get the same advice, whichever came first" {
  set_time_limit(120s)
  tab = open_tab("/?basket=t-26")
  skip_loaves(tab, 2)
  upright = ([518, 10, 518, 470], "The fair cut was 2 mm to the left.")
  level = ([10, 174, 990, 174], "The fair cut was 2 mm lower.")
  cuts = each([upright, level], [level, upright])
  for (ends, _) in cuts { drag_knife(tab, ends[0], ends[1], ends[2], ends[3]) }
  weigh(tab)
  expect score(tab) == "8 g off"
  expect corrections(tab) == cuts.map(cut => "{cut.1}")
}

test "a cut that changed nothing is said to have, and no fair cut is drawn for it" {
  set_time_limit(120s)
  tab = open_tab("/?basket=rye")
  skip_loaves(tab, 3)

  // The first cut takes off both of the crescent's horns, and the second halves them.
  for y in [280, 340] { drag_knife(tab, 20, y, 980, y) }
  weigh(tab)
  expect corrections(tab)[1]
    == "This cut changed nothing, since what it parted went to the same customer."
  expect drawn_count(tab) == 1
}

test "cutting the braid's tail short counts as overvaluing thin ends, and long as middles" {
  tab = open_tab("/?basket=rye")
  x = each(500, 380)
  slice_down(tab, x)
  weigh(tab)

  // This braid's tail is on the right.
  light = (100.0 * (grams_left_of(0, F64(x)) - 439.5) / 439.5).round().to_int_clamped()
  expect tab.attribute(css(".reading"), "cx") == "{150 - 4 * light}"
  expect tab.is_visible(
    if x == 500 {
      "You overvalued the thin end: it came out {light}% light."
    } else {
      "You overvalued the round middle: the thin end came out {-light}% heavy."
    }
  )
  expect tab.is_visible("To find out, cut 2 more loaves into shares of different shapes.")
}

test "the habit is told from the loaves of earlier baskets" {
  tab = open_tab("/?basket=rye")
  (leans, typical, words) = each(
    ([12, -3, 7], 7, "Long thin ends. Over 3 loaves, your thin shares were typically 7% light."),
    ([-5, 3, -9], -5, "Round middles. Over 3 loaves, your thin shares were typically 5% heavy."),
    ([-5, 1, 9], 1, "Neither. Over 3 loaves, your misses leaned to neither side."),
  )
  save(tab, "oat", leans.map(lean => Serving { strokes: [], lean }))
  expect habit(tab) == words and reading_count(tab) == 3
  expect tab.attribute(css(".needle"), "d")?.starts_with("M{150 - 4 * typical},") == true
}
