// What's in the window when a loaf is opened for cutting.
import random
import test_tabs { BoundingBox, BrowserTab, css, open_tab, wait }
import ./player { pass_knife, save_loaves, slice_down, type_code, weigh }
import ./rules/rival { sent_cuts }
import ./screen { orders, served_count }

with test_tabs

fn scroll_to_foot(tab: BrowserTab) { tab.scroll_by(css(".gauge"), 0.0, 5000.0) }

fn is_within(box: BoundingBox, width: Int, height: Int) -> Bool {
  0.0 <= box.x <= F64(width) - box.width and 0.0 <= box.y <= F64(height) - box.height
}

test "on a phone, the next loaf opens with its orders in view" {
  set_time_limit(120s)
  (width, height) = each((390, 664), (360, 640), (844, 390))
  tab = open_tab("/?basket=rye")
  slice_down(tab, 430)
  tab.resize(width, height)
  weigh(tab)
  scroll_to_foot(tab)
  tab.click("Next loaf")

  expect orders(tab) == ["Greta wants 174 g", "Ada wants 523 g"]
  expect tab.bounding_boxes(css(".bubble")).all(order => is_within(order, width, height))
  if height > width {
    expect is_within(tab.bounding_box(css(".shadow")), width, height)
  }
}

type Way =
  | link
  | reload
  | next_loaf
  | shelf
  | shelf_again
  | typed_code
  | same_code
  | another_basket
  | back
  | forward
  | passed_knife
  | served_elsewhere

// Scrolls away from a loaf of the basket "rye", and then opens one for cutting.
fn open_loaf(tab: BrowserTab, way: Way) {
  scroll_to_foot(tab)
  match way {
    :link => tab.visit("/?basket=rye&from=Kim&cuts={sent_cuts}")
    :reload => tab.reload()
    :next_loaf | :shelf => {
      tab.click("Poppy-seed braid")
      wait(3s)
      scroll_to_foot(tab)
      tab.click(if way == :shelf { css("nav button:enabled:not(.served)") } else { "Next loaf" })
    }
    :shelf_again => tab.click(css("nav [aria-current]"))
    :typed_code => type_code(tab, "oat")
    :same_code => type_code(tab, "rye")
    :another_basket => {
      save_loaves(tab, 7)
      tab.click("Bake another basket")
    }
    :back | :forward => {
      type_code(tab, "oat")
      scroll_to_foot(tab)
      tab.back()
      scroll_to_foot(tab)
      tab.forward()
      if way == :back { tab.back() }
    }
    :passed_knife => pass_knife(tab, "Lee")
    :served_elsewhere => save_loaves(tab, served_count(tab) - 1)
  }
}

test "however a loaf is opened, its orders are in view, and so is all of it if both fit" {
  set_time_limit(180s)
  way = each(Way.all)
  var rng = random.new(Int(way))
  drawn = (rng.between(320, 1600), rng.between(200, 900))
  for (width, height) in [(320, 480), (844, 390), drawn] {
    tab = open_tab("/?basket=rye", browser: "{width} by {height}")
    tab.resize(width, height)
    save_loaves(tab, rng.between(1, 6))
    open_loaf(tab, way)
    wait(1s)

    (bubbles, loaf) = (tab.bounding_boxes(css(".bubble")), tab.bounding_box(css(".shadow")))
    expect tab.is_visible("Undo") and bubbles.size >= 2
    expect bubbles.all(order => is_within(order, width, height))

    // A page scrolls by whole pixels, so fitting takes one to spare.
    do_both_fit = bubbles.all(order => loaf.y + loaf.height - order.y <= F64(height - 1))
    if do_both_fit { expect is_within(loaf, width, height) }
    tab.close()
  }
}
