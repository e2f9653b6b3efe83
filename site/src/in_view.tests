// What's in the window when a loaf is opened for cutting.
import test_tabs { BoundingBox, BrowserTab, css, open_tab }
import ./player { slice_down, weigh }

with test_tabs

fn scroll_to_foot(tab: BrowserTab) { tab.scroll_by(css(".gauge"), 0.0, 5000.0) }

// A page scrolls by whole pixels, so a box may be over the edge by less than one.
fn is_within(box: BoundingBox, width: Int, height: Int) -> Bool {
  box.x > -1.0
    and box.x + box.width < F64(width + 1)
    and box.y > -1.0
    and box.y + box.height < F64(height + 1)
}

test "on a phone, the next loaf opens with its orders in view" {
  set_time_limit(120s)
  (width, height) = each((390, 664), (360, 640), (844, 390))
  tab = open_tab("/?basket=rye")
  slice_down(tab, 430)
  tab.resize(width, height)
  weigh(tab)
  scroll_to_foot(tab)
  tab.click("Next loaf")

  expect tab.texts(css(".bubble small")) == ["Greta wants 174 g", "Ada wants 523 g"]
  expect tab.bounding_boxes(css(".bubble")).all(order => is_within(order, width, height))
  if height > width {
    expect is_within(tab.bounding_box(css(".shadow")), width, height)
  }
}
