// What a player does, for the page tests.
import json
import test_tabs { BrowserTab, css, wait }
import ./rules/baker { Baker, Serving }
import ./rules/basket { fill_basket }
import ./rules/book { Book }
import ./rules/eye { Lean }
import ./rules/geometry { Point, point }
import ./rules/rival { kims_basket }
import ./screen { score }

// Moves the mouse to a spot on the board.
pub fn point_to(tab: BrowserTab, x: Int, y: Int) { tab.point_at(css("#bench"), F64(x), F64(y)) }

pub fn drag_knife(tab: BrowserTab, x1: Int, y1: Int, x2: Int, y2: Int) {
  point_to(tab, x1, y1)
  tab.pointer_down()
  point_to(tab, x2, y2)
  tab.pointer_up()
}

pub fn slice_down(tab: BrowserTab, x: Int) { drag_knife(tab, x, 10, x, 470) }

pub fn weigh(tab: BrowserTab) {
  tab.click("Weigh the pieces")
  wait(8s)
}

pub fn pass_knife(tab: BrowserTab, name: Str) {
  tab.click("Friends")
  tab.type("Next baker’s name", name)
  tab.click("Pass the knife")
}

pub fn type_code(tab: BrowserTab, code: Str) {
  tab.click("Baskets")
  tab.type("Basket code", code)
  tab.click("Open")
}

// The exact weight to the left of x in a loaf of the basket "rye".
pub fn grams_left_of(position: Int, x: F64) -> F64 { grams_before(position, x, spot => spot) }

pub fn grams_above(position: Int, y: F64) -> F64 {
  grams_before(position, y, spot => point(spot.y, spot.x))
}

// Adds up the strips under the loaf's edges, and so doesn't depend on the code that cuts and
// weighs.
fn grams_before(position: Int, x: F64, turn: fn(Point) -> Point) -> F64 {
  loaf = fill_basket("rye")[position].loaf
  var left = 0.0, all = 0.0
  for edge in loaf.whole.edges(of_crust: true) {
    (from, to) = (turn(edge.from), turn(edge.to))
    height = (from.y + to.y) / 2.0
    left += height * (min(from.x, x) - min(to.x, x))
    all += height * (from.x - to.x)
  }

  F64(loaf.grams) * left / all
}

pub fn copy_link(tab: BrowserTab) -> Text {
  tab.click("Copy link")
  link = tab.copied() else panic("nothing was copied")
  expect link.starts_with("http") and tab.is_visible("Copied.")
  "/?{link.cut('?').1 else ""}"
}

// Has the page remember that these loaves of a basket were served.
pub fn save(tab: BrowserTab, code: Str, servings: [Serving]) {
  var baker = Baker { name: "Baker" }
  baker.baskets[code] = servings
  tab.store(:local, "book", json.encode(Book { bakers: [baker] }))
}

// Has the page remember that the first few loaves of the basket "rye" were served with Kim's cuts.
pub fn save_loaves(tab: BrowserTab, count: Int, lean: Lean? = none) {
  save(tab, "rye", kims_basket().loaves[..count].map(strokes => Serving { strokes, lean }))
}

// Cuts the loaf from the left until it has enough pieces, and weighs them.
fn serve_from(tab: BrowserTab, first_cut: Int) {
  var x = first_cut
  while tab.is_disabled("Weigh the pieces") {
    slice_down(tab, x)
    x += 90
  }

  weigh(tab)
}

// Serves the first few loaves, to get at the one after them.
pub fn skip_loaves(tab: BrowserTab, count: Int) {
  for _ in 0..count {
    serve_from(tab, 400)
    tab.click("Next loaf")
  }
}

// Serves every loaf, and returns the errors that were shown.
pub fn play_basket(tab: BrowserTab, first_cut: Int) -> List<Int> {
  var errors = List<Int>()
  for position in 0..7 {
    serve_from(tab, first_cut)
    shown = score(tab).replace(" g off", "")
    errors.push(shown.to_int() else panic("the score isn't a number"))
    tab.click(if position < 6 { "Next loaf" } else { "See the results" })
  }

  errors
}
