// What a player does, for the page tests.
import test_tabs { BrowserTab, css }

// Moves the mouse to a spot on the board.
pub fn point_to(tab: BrowserTab, x: Int, y: Int) { tab.point_at(css("#bench"), F64(x), F64(y)) }

pub fn slice(tab: BrowserTab, x1: Int, y1: Int, x2: Int, y2: Int) {
  point_to(tab, x1, y1)
  tab.pointer_down()
  point_to(tab, x2, y2)
  tab.pointer_up()
}

pub fn slice_down(tab: BrowserTab, x: Int) { slice(tab, x, 10, x, 470) }

pub fn advice(tab: BrowserTab) -> Text { tab.texts(css(".advice")).join("") }
