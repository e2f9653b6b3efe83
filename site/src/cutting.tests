import test_tabs { css, open_tab }
import ./player { drag_knife, point_to, skip_loaves, slice_down, weigh }
import ./screen {
  advice, corrections, cuts_left, drawn_count, piece_count, preview, red_count, scales, score, sums,
}

with test_tabs

const untouched = "Drag across the loaf to cut it into 2 pieces."
const ready = "There’s a piece for everyone. Happy with them?"

test "a drag shows where it will cut, cuts there when it ends, and can be undone" {
  tab = open_tab("/?basket=rye")
  point_to(tab, 400, 10)
  tab.pointer_down()
  point_to(tab, 400, 470)
  expect preview(tab)?.starts_with("M400.0,") == true
  expect advice(tab) == untouched and tab.is_disabled("Undo")

  tab.pointer_up()
  expect advice(tab) == ready and piece_count(tab) == 2 and tab.count(css(".knife")) == 0
  tab.click("Undo")
  expect advice(tab) == untouched and piece_count(tab) == 1
}

test "a click or a miss cuts nothing, and the page says so" {
  tab = open_tab("/?basket=rye")
  drag_knife(tab, 500, 240, 500, 240)
  slice_down(tab, 20)
  expect advice(tab) == "That cut nothing. Drag the knife right across the bread."
  expect tab.is_disabled("Undo")
}

test "there's no cutting once the cuts are used up" {
  tab = open_tab("/?basket=rye")
  slice_down(tab, 400)
  slice_down(tab, 600)
  expect advice(tab) == "Your cuts are used up. Weigh the pieces, or undo a cut."
  expect piece_count(tab) == 2
}

test "opening a ring is free, and Undo gives a cut back" {
  tab = open_tab("/?basket=rye")
  skip_loaves(tab, 2)
  expect cuts_left(tab) == "2 cuts left"
  drag_knife(tab, 500, 240, 500, 10)
  expect cuts_left(tab) == "2 cuts left"
  drag_knife(tab, 500, 240, 800, 450)
  drag_knife(tab, 500, 240, 200, 450)
  slice_down(tab, 300)
  expect cuts_left(tab) == "0 cuts left" and piece_count(tab) == 3

  tab.click("Undo")
  expect cuts_left(tab) == "1 cut left"
  drag_knife(tab, 500, 240, 200, 450)
  weigh(tab)
  expect scales(tab) == ["233 g", "215 g", "144 g"]
  expect score(tab) == "106 g off"
}

test "a clipped tip lets the pieces be weighed early, but the page says to keep cutting" {
  set_time_limit(120s)
  tab = open_tab("/?basket=oat-7")
  skip_loaves(tab, 4)
  for x in [290, 440] { slice_down(tab, x) }
  expect cuts_left(tab) == "1 cut left" and not tab.is_disabled("Weigh the pieces")
  expect advice(tab) == "Keep cutting, since several pieces can make one share."
  expect tab.count(css(".ticket .primary")) == 0

  if each(true, false) {
    weigh(tab)
    expect scales(tab) == ["225 g", "120 g", "114 g", "7 g"]
    expect score(tab) == "222 g off"
    return
  }

  slice_down(tab, 630)
  expect advice(tab) == "That makes 5 pieces, to share among 4. Happy with them?"
  expect tab.count(css(".ticket .primary")) == 1
  weigh(tab)
  expect scales(tab) == ["120 g", "117 g", "115 g", "114 g"]
  expect sums(tab) == ["110 + 7 g"] and score(tab) == "6 g off"
  expect drawn_count(tab) == 3 and red_count(tab) == 0
  expect corrections(tab)[2] == "The fair cut was 1 mm to the left."
}

test "Escape drops a stroke that's half drawn" {
  tab = open_tab("/?basket=rye")
  point_to(tab, 400, 10)
  tab.pointer_down()
  point_to(tab, 400, 470)
  tab.press("escape")
  tab.pointer_up()
  expect advice(tab) == untouched
}

test "a loaf can be cut with the keyboard alone" {
  tab = open_tab("/?basket=rye")
  tab.focus(css("#bench"))
  for key in ["left", "left", "shift+right", "enter"] { tab.press(key) }
  for _ in 0..18 { tab.press("down") }
  expect preview(tab)?.starts_with("M462.0,") == true
  tab.press("enter")
  expect advice(tab) == ready
  tab.press_in("Weigh the pieces", "enter")
  expect tab.is_focused(css("#bench"))
}

test "the example in the README comes out as it says" {
  tab = open_tab("/?basket=rye")
  for _ in 0..10 {
    if not tab.is_focused(css("#bench")) { tab.press("tab") }
  }

  for key in ["left", "left", "left", "left", "enter"] { tab.press(key) }
  for _ in 0..20 { tab.press("down") }
  tab.press("enter")
  tab.click("Nudge cut 1 right")
  weigh(tab)
  expect scales(tab) == ["443 g", "436 g"] and score(tab) == "6 g off"
  expect corrections(tab) == ["The fair cut was 1 mm to the right."]
}

test "on a phone, the page fits, and a second finger doesn't disturb a cut" {
  tab = open_tab("/?basket=rye")
  tab.resize(360, 740)
  tab.finger_down(css("#bench"), 400.0, 20.0)
  tab.finger_move(css("#bench"), 400.0, 460.0)
  planned = preview(tab)
  tab.finger_down(css("#bench"), 800.0, 20.0, finger: 2)
  tab.finger_move(css("#bench"), 800.0, 300.0, finger: 2)
  tab.finger_up(finger: 2)
  expect advice(tab) == untouched and preview(tab) == planned
  tab.finger_up()
  expect advice(tab) == ready and not tab.overflows_horizontally(css("html"))
}
