import json
import test_tabs { BrowserTab, css, open_tab, wait }
import ./player { copy_link, drag_knife, skip_loaves, slice_down, weigh }
import ./rules/helpers/strokes { down_at, stroke }
import ./rules/knife { Stroke }
import ./screen {
  advice, corrections, cut_edges, cut_numbers, cuts_left, orders, piece_count, receipt, scales,
  score, scoreboard, sums, warning_count,
}

with test_tabs

// The strokes that are saved for the loaf that's being cut.
fn draft(tab: BrowserTab) -> List<Stroke> {
  drafts = json.decode<Map<Text, List<Stroke>>>(tab.stored(:local, "drafts") else "\{}")
  drafts.values().flat_map(strokes => strokes)
}

fn nudge_twice(tab: BrowserTab, arrow: Str) {
  for _ in 0..2 { tab.click("Nudge cut {arrow}") }
}

fn arrows(tab: BrowserTab) -> Int { tab.count(css(".nudges button")) }

test "a nudged cut moves on the board at once, and has no weights until it loses its arrows" {
  tab = open_tab("/?basket=rye")
  expect arrows(tab) == 0 and cut_numbers(tab).is_empty()
  slice_down(tab, 430)
  expect arrows(tab) == 2 and cut_numbers(tab) == ["1"]
  nudge_twice(tab, "1 left")
  expect draft(tab) == [down_at(426)] and cuts_left(tab) == "0 cuts left"
  expect cut_edges(tab)?.starts_with("M426.0,") == true
  expect scales(tab) == ["0 g", "0 g"] and score(tab) == ""

  weigh(tab)
  expect scales(tab) == ["441 g", "438 g"] and score(tab) == "2 g off"
  expect arrows(tab) == 0
}

test "a slanted cut is nudged at both ends, however quick the presses" {
  tab = open_tab("/?basket=rye")
  drag_knife(tab, 400, 10, 440, 470)
  tab.double_click("Nudge cut 1 right")
  expect draft(tab) == [stroke(404, 10, 444, 470)]
  weigh(tab)
  expect scales(tab) == ["440 g", "439 g"] and score(tab) == "0 g off"
}

fn cut_country_loaf(tab: BrowserTab) {
  skip_loaves(tab, 6)
  for x in [645, 400, 506, 297] { slice_down(tab, x) }
}

test "a nudge to one of four cuts outlasts a reload, and goes to a friend in a link" {
  set_time_limit(180s)
  tab = open_tab("/?basket=t-27")
  cut_country_loaf(tab)
  expect cut_numbers(tab) == ["1", "2", "3", "4"] and arrows(tab) == 8
  expect tab.texts(css(".nudges b")) == cut_numbers(tab)
  tab.click("Nudge cut 2 left")
  tab.reload()
  expect draft(tab) == [down_at(645), down_at(398), down_at(506), down_at(297)]
  for index, x in [645, 398, 506, 297] {
    tag = css("#bench > .tag:nth-of-type({index + 1})")
    expect tab.attribute(tag, "cx")?.to_float()?.round() == F64(x)
  }

  weigh(tab)
  expect scales(tab) == ["218 g", "216 g", "216 g", "216 g", "215 g"] and score(tab) == "2 g off"
  tab.click("Friends")
  friend = open_tab(copy_link(tab), browser: "phone")
  skip_loaves(friend, 6)
  expect scoreboard(friend)[..2] == ["1. Baker", "2 g"]
}

test "an upright cut is nudged sideways, and a level one up and down" {
  set_time_limit(120s)
  tab = open_tab("/?basket=t-26")
  skip_loaves(tab, 2)
  slice_down(tab, 518)
  drag_knife(tab, 10, 174, 990, 174)
  expect arrows(tab) == 4
  for name in ["1 left", "1 right", "2 up", "2 down"] { expect tab.is_visible("Nudge cut {name}") }
  nudge_twice(tab, "1 left")
  nudge_twice(tab, "2 down")
  weigh(tab)
  expect scales(tab) == ["174 g", "173 g", "173 g"] and score(tab) == "0 g off"
  expect sums(tab) == ["98 + 75 g"]
}

test "Undo takes back the last cut, and not the last nudge" {
  set_time_limit(120s)
  tab = open_tab("/?basket=rye")
  skip_loaves(tab, 3)
  for x in [380, 600] { slice_down(tab, x) }
  nudge_twice(tab, "1 right")
  tab.click("Undo")
  expect draft(tab) == [down_at(384)] and cuts_left(tab) == "1 cut left"
  expect cut_numbers(tab) == ["1"] and arrows(tab) == 2
  slice_down(tab, 620)
  weigh(tab)
  expect scales(tab).sorted() == ["109 g", "126 g", "132 g"] and score(tab) == "102 g off"
}

test "a nudge that would miss the bread does nothing, and the page says why" {
  tab = open_tab("/?basket=rye")
  slice_down(tab, 940)
  tab.click("Nudge cut 1 right")
  expect draft(tab) == [down_at(942)] and warning_count(tab) == 0
  tab.click("Nudge cut 1 right")
  expect draft(tab) == [down_at(942)] and warning_count(tab) == 1
  expect advice(tab) == "Cut 1 stays put, since it would have no bread to cut."
  expect tab.is_focused("Nudge cut 1 right")

  tab.click("Nudge cut 1 left")
  expect draft(tab) == [down_at(940)] and warning_count(tab) == 0
  expect advice(tab) == "There’s a piece for everyone. Happy with them?"
}

test "a nudge that would spoil a later cut does nothing, and the page names that cut" {
  set_time_limit(120s)
  tab = open_tab("/?basket=rye")
  skip_loaves(tab, 3)
  for x in [400, 402] { slice_down(tab, x) }
  tab.click("Nudge cut 1 right")
  expect draft(tab) == [down_at(400), down_at(402)]
  expect advice(tab) == "Cut 1 stays put, since cut 2 would have no bread to cut."
}

test "a nudge that would use up the cuts too soon does nothing, and the page says before which" {
  set_time_limit(120s)
  tab = open_tab("/?basket=rye")
  skip_loaves(tab, 2)
  drag_knife(tab, 396, 10, 396, 240)
  slice_down(tab, 680)
  drag_knife(tab, 500, 240, 500, 470)
  tab.click("Nudge cut 1 left")
  expect draft(tab) == [stroke(396, 10, 396, 240), down_at(680), stroke(500, 240, 500, 470)]
  expect advice(tab) == "Cut 1 stays put, since your cuts would be used up before cut 3."
  weigh(tab)
  expect scales(tab) == ["335 g", "220 g", "37 g"] and score(tab) == "320 g off"
}

test "a hairline of bread holds a tip, until a nudge frees it" {
  set_time_limit(120s)
  tab = open_tab("/?basket=z-142")
  skip_loaves(tab, 4)
  expect orders(tab) == ["Greta wants 69 g", "Edith wants 138 g", "Femi wants 207 g"]
  drag_knife(tab, 294, 15, 444, 465)
  drag_knife(tab, 796, 15, 773, 465)
  expect piece_count(tab) == 4

  if each(true, false) {
    weigh(tab)
    expect score(tab) == "40 g off"
    return
  }

  tab.click("Nudge cut 1 right")
  expect piece_count(tab) == 5
  weigh(tab)
  expect score(tab) == "18 g off" and receipt(tab)[0] == "Greta 8 g short 61 g 47 + 12 + 2 g"
}

test "a loaf that was nudged is weighed, corrected and saved like one that was drawn there" {
  set_time_limit(120s)
  (nudged, drawn) = (open_tab("/?basket=rye"), open_tab("/?basket=rye", browser: "phone"))
  drag_knife(nudged, 500, 10, 540, 470)
  nudge_twice(nudged, "1 left")
  drag_knife(drawn, 496, 10, 536, 470)
  for tab in [nudged, drawn] { weigh(tab) }
  expect corrections(nudged).size == 1 and nudged.screen() == drawn.screen()
  expect nudged.stored(:local, "book") == drawn.stored(:local, "book")
}

test "two tabs that nudge the same loaf each go on from where the other left it" {
  (first, second) = (open_tab("/?basket=rye"), open_tab("/?basket=rye"))
  slice_down(first, 430)
  for tab in [second, first, second] { tab.click("Nudge cut 1 left") }
  expect draft(first) == [down_at(424)]
  weigh(first)
  expect arrows(second) == 0 and draft(second).is_empty()
}

test "a cut can be nudged and weighed with the keyboard alone" {
  tab = open_tab("/?basket=rye")
  slice_down(tab, 430)
  for _ in 0..3 { tab.press("tab") }
  for key in ["enter", "space"] {
    tab.press(key)
    expect tab.is_focused("Nudge cut 1 left")
  }

  for key in ["shift+tab", "enter"] { tab.press(key) }
  wait(8s)
  expect scales(tab) == ["441 g", "438 g"] and score(tab) == "2 g off"
}

test "on a phone, the arrows suit a finger, and the loaf stays in view while they're pressed" {
  set_time_limit(180s)
  tab = open_tab("/?basket=t-27")
  cut_country_loaf(tab)
  tab.resize(390, 844)
  buttons = tab.bounding_boxes(css(".nudges button"))
  expect buttons.size == 8 and buttons.all(box => box.width >= 44.0 and box.height >= 44.0)

  // Even a short window has room for the board and all the arrows.
  board = tab.bounding_box(css(".board"))
  expect buttons.all(box => box.y + box.height <= min(844.0, board.y + 600.0))
  for arrow in ["2 left", "4 right", "4 left"] {
    tab.tap("Nudge cut {arrow}")
    expect tab.bounding_box(css(".board")) == board and board.y >= 0.0
    expect tab.bounding_boxes(css(".nudges button")) == buttons
  }

  expect draft(tab) == [down_at(645), down_at(398), down_at(506), down_at(297)]
  expect not tab.overflows_horizontally(css("html"))
}
