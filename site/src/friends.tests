import json
import random { Rng }
import test_tabs { BrowserTab, css, open_tab, wait }
import ./player {
  copy_link, grams_left_of, pass_knife, play_basket, save_loaves, skip_loaves, slice_down, weigh,
}
import ./rules/baker { Baker, Name, Serving }
import ./rules/book { Book }
import ./rules/helpers/strokes { across_at }
import ./rules/rival { Rival, kims_basket, sent_cuts }
import ./screen { loaf_outline, praise, reading_count, scoreboard, total }

with test_tabs

test "two bakers take turns on the same loaves, each with their own score and eye" {
  tab = open_tab("/?basket=rye")
  slice_down(tab, 500)
  weigh(tab)
  error = 2 * (grams_left_of(0, 500.0).round().to_int_clamped() - 440)
  expect scoreboard(tab).is_empty() and reading_count(tab) == 1

  pass_knife(tab, " Kim ")
  expect tab.is_visible("879 g, for 2 customers") and reading_count(tab) == 0
  expect scoreboard(tab)[..3] == ["Baker", "{error} g", "{error} g so far"]
  expect scoreboard(tab)[3..] == ["Kim (you)", "–", "0 g so far"]

  // A cut that hasn't been weighed doesn't pass with the knife.
  slice_down(tab, 400)
  pass_knife(tab, "Lee")
  expect tab.is_disabled("Undo")
  tab.click("Friends")
  tab.click("Back to Baker")
  expect scoreboard(tab).is_empty() and reading_count(tab) == 1
}

test "a loaf counts for whoever has the knife, even if another tab passed it" {
  (tab, other) = (open_tab("/?basket=rye"), open_tab("/?basket=rye"))
  pass_knife(other, "Kim")
  slice_down(tab, 500)
  weigh(tab)
  error = 2 * (grams_left_of(0, 500.0).round().to_int_clamped() - 440)

  other.click("Friends")
  other.click("Back to Baker")
  expect scoreboard(tab)
    == ["Kim", "{error} g", "{error} g so far", "Baker (you)", "–", "0 g so far"]
}

test "a name can't be blank or another baker's" {
  tab = open_tab("/?basket=rye")
  pass_knife(tab, "Kim")
  tab.click("Friends")
  expect tab.is_disabled("Pass the knife")
  (name, problem) =
    each((" ", "A name has from 1 to 20 letters."), ("baker", "Another baker here has that name."))
  tab.type("Your name", name)
  tab.press("enter")
  expect tab.is_visible(problem)
  tab.click("Close")
  tab.click("Friends")
  expect tab.value("Your name") == "Kim"
}

type Exit = escape | close_button | click_outside | passing_the_knife

test "a name that's typed is kept, however the dialog is closed" {
  tab = open_tab("/?basket=rye")
  tab.click("Friends")
  tab.type("Your name", "Kim")
  match each(Exit.all) {
    :escape => tab.press("escape")
    :close_button => tab.click("Close")
    :click_outside => {
      tab.point_at(css("dialog"), -20.0, -20.0)
      tab.pointer_down()
      tab.pointer_up()
    }
    :passing_the_knife => {
      tab.type("Next baker’s name", "Lee")
      tab.press("enter")
      tab.click("Friends")
      tab.click("Back to Kim")
    }
  }

  expect tab.count(css("dialog")) == 0
  tab.click("Friends")
  expect tab.value("Your name") == "Kim"
}

test "a link takes a finished basket to a friend, who sees the same scores" {
  set_time_limit(120s)
  tab = open_tab("/?basket=rye")
  errors = play_basket(tab, 400)
  tab.click("Challenge a friend")
  tab.type("Your name", "Zoë & Co")

  friend = open_tab(copy_link(tab), browser: "phone")
  friend.reload()
  expect scoreboard(friend)[..3] == ["1. Zoë & Co", "{errors[0]} g", "{errors.sum()} g"]
  expect scoreboard(friend)[3..] == ["Baker (you)", "–", "0 g so far"]
  slice_down(friend, 400)
  weigh(friend)
  expect scoreboard(friend)[4] == "{errors[0]} g"
}

test "the scoreboard has a friend's error on the loaf that's on the board" {
  tab = open_tab("/?basket=rye&from=Kim&cuts={sent_cuts}")
  expect scoreboard(tab)[..3] == ["1. Kim", "10 g", "412 g"]
  skip_loaves(tab, 1)
  expect scoreboard(tab)[..3] == ["1. Kim", "52 g", "412 g"]
}

test "beside the results, the scoreboard has only totals, and places only those who finished" {
  set_time_limit(120s)
  tab = open_tab("/?basket=rye")
  save_loaves(tab, 7)
  pass_knife(tab, "Lee")
  slice_down(tab, 500)
  weigh(tab)
  expect tab.texts(css(".scoreboard th")) == ["Lowest wins", "This loaf", "Basket"]

  pass_knife(tab, "Baker")
  expect total(tab) == "Sold out, and 412 g off in all"
  expect praise(tab) == "9 of 21 stars. Nobody left hungry, though some left grumbling."
  expect tab.texts(css(".scoreboard th")) == ["Lowest wins", "Basket"]
  expect scoreboard(tab) == ["1. Baker (you)", "412 g", "Lee", "182 g so far"]
}

test "a link to an unfinished basket has no cuts" {
  tab = open_tab("/?basket=rye")
  skip_loaves(tab, 1)
  tab.click("Friends")
  expect copy_link(tab) == "/?basket=rye"
}

test "a link to today's basket has the same loaves tomorrow" {
  tab = open_tab("/")
  tab.click("Friends")
  link = copy_link(tab)
  wait(24h)
  friend = open_tab(link, browser: "phone")
  expect loaf_outline(friend) == loaf_outline(tab)
}

test "a link that was cut short still opens its basket, and says what's missing" {
  tab = open_tab("/?basket=rye&from=Kim&cuts=AAEBkAAK")
  expect tab.is_visible("That link is damaged, so your friend’s score is missing.")
  expect tab.is_visible("879 g, for 2 customers") and scoreboard(tab).is_empty()
}

// Whether all of every score is inside the scoreboard, with nothing to scroll sideways.
fn are_scores_in_full(tab: BrowserTab) -> Bool {
  (paper, scores) = (tab.bounding_box(css(".scoreboard")), css(".scoreboard td:not(:first-child)"))
  tab.bounding_boxes(scores).all(box => paper.x <= box.x <= paper.x + paper.width - box.width)
    and not tab.overflows_horizontally(scores)
    and not tab.overflows_horizontally(css("html, .scoreboard, .scoreboard :has(table)"))
}

test "a friend's full name doesn't push their total off the scoreboard" {
  name = each("Alexandra Richardson", "WWWWWWWWWWWWWWWWWWWW")
  tab = open_tab("/?basket=rye&from={name.replace(" ", "%20")}&cuts={sent_cuts}")
  slice_down(tab, 500)
  weigh(tab)
  for (width, height) in [(1280, 800), (360, 640)] {
    tab.resize(width, height)
    expect scoreboard(tab) == ["1. {name}", "10 g", "412 g", "Baker (you)", "182 g", "182 g so far"]
    expect are_scores_in_full(tab)
  }
}

// A name of any length, from a few letters. The last two are among the widest that there are.
fn drawn_name(edit rng: Rng) -> Name {
  letters = rng.sample(["i", "W", "a b", "-", "麦", "ע", "🥖", "𒐫", "﷽"], rng.between(1, 3))
  var name = ""
  for _ in 0..rng.between(1, 40) {
    letter = letters[rng.below(letters.size)]
    if name.char_count() + letter.char_count() <= 20 { name.add(letter) }
  }

  Name.of(name) else panic("it has from 1 to 20 letters")
}

test "whatever the names, every score shows in full in any window from 360 pixels wide" {
  set_time_limit(180s)
  rival_count = each(1, 8, 30)
  var rng = random.new(rival_count)
  kim = kims_basket()

  // A crumb off the braid makes for the longest kind of total, which has four digits and "so far".
  var baker = Baker { name: drawn_name(edit rng) }
  var loaves = kim.loaves[..6].map(strokes => strokes)
  loaves[0] = [across_at(98)]
  baker.baskets["rye"] = loaves.map(strokes => Serving { strokes, lean: none })
  rivals = List.filled_by(rival_count, _ => Rival { ..kim, name: drawn_name(edit rng) })

  tab = open_tab("/?basket=rye")
  tab.store(:local, "book", json.encode(Book { bakers: [baker], rivals }))
  expect scoreboard(tab)[1..3] == ["70 g", "412 g"]
  expect scoreboard(tab).has("1210 g so far") == (rival_count < 25)
  for width in [360, 900] + List.filled_by(4, _ => rng.between(360, 2000)) {
    tab.resize(width, 640)
    expect are_scores_in_full(tab)
  }
}
