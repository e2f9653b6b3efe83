import test_tabs { BrowserTab, css, open_tab, wait }
import time
import ./player { pass_knife, play_basket, save_loaves, skip_loaves, slice_down, type_code, weigh }
import ./rules/basket { fill_basket }
import ./screen {
  cut_edges, habit, loaf_outline, loaf_scores, loaf_title, piece_count, praise, receipt, score,
  served_count, total,
}

with test_tabs

test "a served loaf outlasts a reload, and can be looked at but not cut again" {
  tab = open_tab("/?basket=rye")
  expect tab.is_disabled("Lopsided club")
  slice_down(tab, 500)
  weigh(tab)
  first_receipt = receipt(tab)

  tab.reload()
  expect loaf_title(tab) == "Lopsided club"
  tab.click("Poppy-seed braid")
  wait(8s)
  slice_down(tab, 440)
  expect receipt(tab) == first_receipt and not tab.is_visible("Undo")
}

test "a cut that hasn't been weighed outlasts a look at the last loaf" {
  tab = open_tab("/?basket=rye")
  skip_loaves(tab, 1)
  slice_down(tab, 400)
  tab.click("Poppy-seed braid")
  tab.click("Lopsided club")
  expect piece_count(tab) == 2
}

type Detour = reload | new_tab | earlier_loaf | other_basket | other_baker

test "wherever a baker goes, their own cuts are waiting, and nobody else's" {
  set_time_limit(120s)
  var tab = open_tab("/?basket=rye")
  skip_loaves(tab, 1)
  slice_down(tab, 400)
  cut = cut_edges(tab)

  match each(Detour.all) {
    :reload => tab.reload()
    :new_tab => {
      tab.close()
      tab = open_tab("/?basket=rye")
    }
    :earlier_loaf => {
      tab.click("Poppy-seed braid")
      wait(8s)
      tab.click("Next loaf")
    }
    :other_basket => {
      tab.visit("/?basket=oat")
      skip_loaves(tab, 1)
      expect tab.is_disabled("Undo")
      slice_down(tab, 500)
      tab.visit("/?basket=rye")
    }
    :other_baker => {
      pass_knife(tab, "Kim")
      skip_loaves(tab, 1)
      expect tab.is_disabled("Undo")
      slice_down(tab, 500)
      pass_knife(tab, "Baker")
    }
  }

  expect cut is not none and cut_edges(tab) == cut
  tab.click("Undo")
  tab.reload()
  expect piece_count(tab) == 1
}

test "a reload while the pieces are sliding doesn't win another go" {
  tab = open_tab("/?basket=rye")
  slice_down(tab, 200)
  tab.double_click("Weigh the pieces")
  tab.reload()
  expect loaf_title(tab) == "Lopsided club"
}

test "two tabs that are cutting the same loaf share its cuts, and weigh it once" {
  (first, second) = (open_tab("/?basket=rye"), open_tab("/?basket=rye"))
  slice_down(first, 500)
  second.click("Undo")
  slice_down(second, 440)
  weigh(first)
  expect first.attribute(css(".own-cut"), "d")?.starts_with("M440.0,") == true
  expect first.stored(:local, "drafts") == "\{}"
  expect loaf_title(second) == "Lopsided club" and second.is_disabled("Undo")
}

test "with no code or a bad one, everyone gets today's basket, which changes overnight" {
  tab = open_tab("/")
  braid = loaf_outline(tab)
  expect loaf_outline(open_tab("/?basket=%3F%3F", browser: "phone")) == braid
  wait(24h)
  tab.reload()
  expect loaf_outline(tab) != braid
}

test "an unfinished basket gives way to the new day's, and is opened again by its date" {
  set_time_limit(120s)
  tab = open_tab("/")
  date = "{time.date(Clock.now())}"
  braid = loaf_outline(tab)
  skip_loaves(tab, 2)
  ring = loaf_outline(tab)

  wait(24h)
  tab.reload()
  expect loaf_title(tab) == "Poppy-seed braid" and loaf_outline(tab) != braid
  expect served_count(tab) == 0

  type_code(tab, date)
  expect loaf_title(tab) == "Sesame ring" and loaf_outline(tab) == ring
  expect served_count(tab) == 2
}

test "a tab that's left open overnight can get to the new day's basket" {
  tab = open_tab("/")
  braid = loaf_outline(tab)
  wait(24h)
  tab.click("Baskets")
  expect loaf_outline(tab) == braid
  expect not tab.is_disabled("Today’s basket")
}

test "however long a tab has been open, today's basket is the one that a new tab gets" {
  set_time_limit(120s)
  tab = open_tab(each("/", "/?basket=rye"))
  for hours in [24, 13, 13, 24 * 40] {
    wait(1h * hours)
    tab.click("Baskets")
    tab.click(if tab.is_disabled("Today’s basket") { "Close" } else { "Today’s basket" })
    friend = open_tab("/", browser: "phone")
    expect loaf_outline(tab) == loaf_outline(friend)
    friend.close()
  }
}

test "the results add up the whole basket" {
  set_time_limit(120s)
  tab = open_tab("/?basket=rye")
  errors = play_basket(tab, 400)
  expect total(tab) == "Sold out, and {errors.sum()} g off in all"
  expect loaf_scores(tab) == errors.map(error => "{error} g off")
  earned = 21 - tab.texts(css(".unearned")).join("").char_count()
  expect praise(tab).starts_with("{earned} of 21 stars.")

  tab.click(css(".tray small", text: "Sesame ring"))
  wait(8s)
  expect score(tab) == "{errors[2]} g off"
}

// The solid stars that each rating on the page has, if it's all in one color.
fn solid_stars(tab: BrowserTab) -> List<Int> {
  ratings = tab.texts(css("[aria-label$=stars]"))
  expect ratings.all(rating => rating.char_count() == 3)
  ratings.map(rating => 3 - rating.replace("★", "").char_count())
}

test "wherever stars are shown, just the earned ones are solid" {
  set_time_limit(120s)
  tab = open_tab("/?basket=rye")
  save_loaves(tab, 7)

  // These loaves are 1%, 7%, 18%, 23%, 12%, 9% and 7% off, and so earn every number of stars.
  earned = [3, 2, 0, 0, 1, 1, 2]
  expect solid_stars(tab) == earned
  for position, job in fill_basket("rye") {
    tab.click(job.loaf.bread.title)
    wait(8s)
    expect solid_stars(tab) == [earned[position]]
  }
}

test "a basket that was saved long ago is weighed by today's rules, and keeps its readings" {
  tab = open_tab("/?basket=rye")
  save_loaves(tab, 7, lean: 11)
  expect loaf_scores(tab) == [10, 52, 106, 84, 56, 34, 70].map(error => "{error} g off")
  expect habit(tab) == "Long thin ends. Over 7 loaves, your thin shares were typically 11% light."
}

test "baskets are opened by code or at random, and Back returns to the last" {
  tab = open_tab("/")
  tab.click("Baskets")
  expect tab.is_disabled("Today’s basket") and tab.is_disabled("Open")
  tab.type("Basket code", "rye!")
  expect tab.is_visible("A code has only the letters a to z, digits and dashes.")
  tab.type("Basket code", " Rye")
  tab.click("Open")
  expect tab.address() == "/?basket=rye" and tab.is_visible("879 g, for 2 customers")

  braid = loaf_outline(tab)
  tab.click("Baskets")
  tab.click("Bake a fresh basket")
  expect loaf_outline(tab) != braid
  tab.back()
  expect loaf_outline(tab) == braid
}
