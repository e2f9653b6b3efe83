import test_tabs { css, open_tab, wait }
import ./player { drag_knife, grams_left_of, skip_loaves, slice_down, weigh }
import ./rules/helpers/strokes { diced_wheat_ear }
import ./screen { drawn_count, loaf_outline, orders, receipt, remarks, scales, score, sums }

with test_tabs

test "the pieces are weighed one at a time, and the receipt agrees with the scales" {
  tab = open_tab("/?basket=rye")
  expect tab.is_visible("879 g, for 2 customers") and tab.is_disabled("Weigh the pieces")
  expect orders(tab) == ["Cleo wants 440 g", "Bruno wants 439 g"]
  expect remarks(tab) == ["Half, please", "Half, please"]

  left = grams_left_of(0, 500.0).round().to_int_clamped()
  (right, miss) = (879 - left, left - 440)
  slice_down(tab, 500)
  expect scales(tab) == ["0 g", "0 g"]
  tab.click("Weigh the pieces")
  wait(700ms)
  expect scales(tab) == ["{left} g", "0 g"] and tab.count(css(".receipt")) == 0

  wait(1s)
  expect scales(tab) == ["{left} g", "{right} g"]
  expect remarks(tab) == ["{miss} g extra!", "{miss} g short!"]
  expect score(tab) == "{2 * miss} g off"
  expect receipt(tab)
    == ["Cleo {miss} g over {left} g", "Bruno {miss} g short {right} g", "Whole loaf 879 g"]
}

test "a braid that's halved to the gram is called exact, by the customers and the receipt" {
  tab = open_tab("/?basket=rye")
  slice_down(tab, 425)
  weigh(tab)
  expect score(tab) == "0 g off" and remarks(tab) == ["To the gram!", "To the gram!"]
  expect receipt(tab) == ["Cleo exact 440 g", "Bruno exact 439 g", "Whole loaf 879 g"]
}

test "each piece comes to rest on the scale that shows its weight" {
  tab = open_tab("/?basket=rye")
  tab.set_reduced_motion(true)
  slice_down(tab, 250)
  weigh(tab)
  left = grams_left_of(0, 250.0).round().to_int_clamped()
  pieces = tab.bounding_boxes(css(".piece .shadow")).sorted_by(box => box.width)
  for index, grams in [left, 879 - left] {
    scale = scales(tab).find("{grams} g") else panic("no scale shows it")
    expect pieces[index].overlaps(tab.bounding_boxes(css(".pan"))[scale])
  }
}

test "knobs that one cut takes off are separate pieces, which share a scale" {
  tab = open_tab("/?basket=rye")
  drag_knife(tab, 60, 140, 520, 140)
  weigh(tab)
  weights = scales(tab).filter_map(text => text.replace(" g", "").to_int())
  expect weights.size == 2 and weights.sum() == 879

  [parts] = sums(tab) else panic("just one share has several pieces")
  knobs = parts.replace(" g", "").split('+').list().filter_map(text => text.trim().to_int())
  expect knobs.size == 3 and knobs.sum() == weights[1]
}

test "a ring's two arcs go on one scale, which adds them up" {
  tab = open_tab("/?basket=rye")
  skip_loaves(tab, 2)
  for x in [420, 580] { slice_down(tab, x) }
  weigh(tab)
  expect scales(tab) == ["204 g", "200 g", "188 g"]
  expect remarks(tab) == ["That’ll do.", "Lovely!", "That’ll do."]
  expect score(tab) == "18 g off"
  expect receipt(tab) == [
    "Femi 6 g over 204 g",
    "Greta 3 g over 200 g 122 + 78 g",
    "Bruno 9 g short 188 g",
    "Whole loaf 592 g",
  ]
}

test "over a dozen pieces soon settle on four scales, with none hidden, even on a phone" {
  set_time_limit(120s)
  tab = open_tab("/?basket=rye")
  tab.set_reduced_motion(true)
  skip_loaves(tab, 4)
  for it in diced_wheat_ear() { drag_knife(tab, it.x1, it.y1, it.x2, it.y2) }
  tab.resize(360, 740)
  tab.click("Weigh the pieces")
  wait(3s)
  weights = scales(tab).filter_map(text => text.replace(" g", "").to_int())
  expect weights.size == 4 and weights.sum() == 454
  expect score(tab) == "156 g off"

  // The other two of the 16 pieces are shares by themselves.
  expect sums(tab) == ["43 + 26 + 8 g", "32 + 28 + 9 + 1 + 1 + 0 + 0 + 0 + 0 + 0 + 0 g"]
  expect not tab.overflows_horizontally(css("html"))
    and not tab.overflows_horizontally(css(".receipt"))

  pieces = tab.bounding_boxes(css(".piece .shadow"))
  expect pieces.size > 12
  for index, piece in pieces {
    expect not pieces[..index].any(other => other.overlaps(piece))
  }
}

test "unequal orders get the pieces that suit them, whichever end the small one is cut from" {
  tab = open_tab("/?basket=rye")
  skip_loaves(tab, 1)
  x = each(330, 600)
  left = grams_left_of(1, F64(x)).round().to_int_clamped()
  (small, large) = (min(left, 697 - left), max(left, 697 - left))
  slice_down(tab, x)
  weigh(tab)

  // The club's first customer wants 174 g, and its second 523 g.
  miss = (small - 174).abs()
  (first, second) = if small > 174 { ("over", "short") } else { ("short", "over") }
  expect scales(tab) == ["{small} g", "{large} g"]
  expect tab.texts(css(".receipt b")) == ["{small} g", "{large} g", "697 g"]
  expect tab.texts(css(".receipt small")) == ["{miss} g {first}", "{miss} g {second}"]
  expect score(tab) == "{2 * miss} g off"
}

test "the stars follow the error" {
  tab = open_tab("/?basket=rye")

  // Of the braid's 879 g, these miss by about 0%, 5%, 12% and 25%.
  (x, earned) = each((424, 3), (440, 2), (464, 1), (510, 0))
  slice_down(tab, x)
  weigh(tab)
  expect tab.attribute(css(".score .stars"), "aria-label") == "{earned} of 3 stars"
  expect tab.texts(css(".score .unearned")).join("").char_count() == 3 - earned
}

// High contrast paints all text in one color, so there the stars are just what their text says.
test "a braid that earns no stars shows none, even without color" {
  tab = open_tab("/?basket=rye")
  (x, error, shown, earned) = each((500, 182, "☆☆☆", 0), (450, 58, "★★☆", 2), (425, 0, "★★★", 3))
  slice_down(tab, x)
  weigh(tab)
  expect score(tab) == "{error} g off"
  expect tab.texts(css(".score .stars")) == [shown]
  expect tab.name_of(css(".score .stars")) == "{earned} of 3 stars"
}

test "a ring is drawn with its hole, since that weighs nothing" {
  tab = open_tab("/?basket=rye")
  skip_loaves(tab, 2)
  outline = loaf_outline(tab) else ""
  expect outline.bytes.count(byte => byte == 'M') == 2
}

test "a crumb that's grazed off a knob is a piece, and weighs nothing" {
  tab = open_tab("/?basket=rye")
  drag_knife(tab, 20, 98, 980, 98)
  weigh(tab)
  expect scales(tab) == ["879 g", "0 g"]
  expect score(tab) == "878 g off" and drawn_count(tab) == 1
}
