import test_tabs { css, open_tab }

test "the loaves come out of the basket one at a time" with test_tabs {
  tab = open_tab("/")
  expect tab.texts(css("h1")) == ["Poppy-seed braid"]
  tab.click("Next loaf")
  expect tab.texts(css("h1")) == ["Lopsided club"]
}
