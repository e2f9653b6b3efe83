// What a player can read off the page, for the page tests.
import test_tabs { BrowserTab, css }

fn text_of(tab: BrowserTab, selector: Str) -> Text { tab.texts(css(selector)).join("") }

pub fn served_count(tab: BrowserTab) -> Int { tab.count(css("nav .served")) }
pub fn loaf_title(tab: BrowserTab) -> Text { text_of(tab, ".ticket h2") }
pub fn advice(tab: BrowserTab) -> Text { text_of(tab, ".advice") }
pub fn warning_count(tab: BrowserTab) -> Int { tab.count(css(".advice.warning")) }
pub fn cuts_left(tab: BrowserTab) -> Text { text_of(tab, ".cuts-left") }
pub fn cut_numbers(tab: BrowserTab) -> List<Text> { tab.texts(css(".tag-number")) }
pub fn piece_count(tab: BrowserTab) -> Int { tab.count(css(".shadow")) }

// These are SVG paths: of a loaf that's still whole, of what a drag would cut, and of the edges
// that were cut on the last piece.
pub fn loaf_outline(tab: BrowserTab) -> Text? { tab.attribute(css(".shadow"), "d") }
pub fn preview(tab: BrowserTab) -> Text? { tab.attribute(css(".preview"), "d") }
pub fn cut_edges(tab: BrowserTab) -> Text? { tab.attribute(css(".piece:last-of-type .cut"), "d") }

// Each of these has a line for each customer, from left to right.
pub fn orders(tab: BrowserTab) -> List<Text> { tab.texts(css(".bubble small")) }
pub fn remarks(tab: BrowserTab) -> List<Text> { tab.texts(css(".bubble strong")) }
pub fn scales(tab: BrowserTab) -> List<Text> { tab.texts(css(".readout")) }

pub fn score(tab: BrowserTab) -> Text { text_of(tab, ".score strong") }
pub fn receipt(tab: BrowserTab) -> List<Text> { tab.texts(css(".receipt li")) }

// The receipt's sums, such as "110 + 7 g", for the shares that are several pieces.
pub fn sums(tab: BrowserTab) -> List<Text> { tab.texts(css(".receipt .parts")) }

pub fn corrections(tab: BrowserTab) -> List<Text> { tab.texts(css(".corrections li")) }

// The cuts that are drawn in place of the player's, and those of them that are only the fairest.
pub fn drawn_count(tab: BrowserTab) -> Int { tab.count(css(".fair-cut")) }
pub fn red_count(tab: BrowserTab) -> Int { tab.count(css(".fair-cut.inexact")) }

pub fn reading_count(tab: BrowserTab) -> Int { tab.count(css(".reading")) }
pub fn habit(tab: BrowserTab) -> Text { text_of(tab, ".habit") }
pub fn scoreboard(tab: BrowserTab) -> List<Text> { tab.texts(css(".scoreboard td")) }

// The results have the basket's total, its stars with a word of praise, and each loaf's score.
pub fn total(tab: BrowserTab) -> Text { text_of(tab, ".results h2") }
pub fn praise(tab: BrowserTab) -> Text { text_of(tab, ".results hgroup p") }
pub fn loaf_scores(tab: BrowserTab) -> List<Text> { tab.texts(css(".tray b")) }
