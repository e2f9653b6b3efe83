import test_tabs { css, open_tab }
import ./player { slice_down, weigh }
import ./screen { loaf_title, piece_count }

with test_tabs

test "reading the help keeps a cut that hasn't been weighed" {
  tab = open_tab("/?basket=rye")
  slice_down(tab, 400)
  tab.click("Help")
  expect tab.has_text(css("dialog"), "Holes weigh nothing")
  expect tab.has_text(css("dialog"), "a share may be several pieces")
  expect tab.has_text(css("dialog"), "nudge it by 1 mm")
  tab.press("escape")
  expect tab.count(css("dialog")) == 0 and not tab.is_disabled("Weigh the pieces")
}

test "the game goes on if the browser can't save" {
  tab = open_tab("/?basket=rye")
  tab.set_storage_full(true)
  for _ in 0..2 {
    slice_down(tab, 400)
    weigh(tab)
    tab.click("Next loaf")
  }

  expect loaf_title(tab) == "Sesame ring"
}

test "saved text that makes no sense starts a new game" {
  tab = open_tab("/?basket=rye")
  tab.store(:local, "book", each("crumbs", `{"bakers":[],"current":3}`))
  tab.reload()
  expect tab.is_visible("879 g, for 2 customers")
}

test "saved cuts that don't fit the loaf leave it whole" {
  tab = open_tab("/?basket=rye")
  (x, pieces) = each((400, 2), (5, 1))
  tab.store(:local, "drafts", `{"rye 0 0":[{"x1":X,"y1":0,"x2":X,"y2":480}]}`.replace("X", "{x}"))
  expect piece_count(tab) == pieces
}

test "nothing that's clicked or typed breaks the page" {
  set_time_limit(120s)
  open_tab("/").run_random_steps(60)
}
