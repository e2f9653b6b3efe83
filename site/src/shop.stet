// The page's state: which basket is open, who is cutting, and which loaf is on the board.
import locale
import router
import storage
import ./rules/baker { Name, Serving }
import ./rules/basket { BasketCode, fill_basket, read_code }
import ./rules/board { replay }
import ./rules/book { Book }
import ./rules/knife { Stroke }
import ./rules/outcome { Outcome, errors_of, outcome_of }
import ./rules/rival { Rival }

// With no code in its address, a tab keeps the basket that it opened with, even past midnight.
var first_code: BasketCode = code_of_today()

pub live code: BasketCode = read_code(router.query("basket") else "") else @first_code
pub live jobs = fill_basket(@code)

live saved = storage.slot("book", Book {})

pub live book = @saved.value
pub live baker = @book.bakers[@book.current]
pub live served = @baker.loaves(@code)
pub live errors = errors_of(@jobs, @served)
pub live is_finished = @errors.size == @jobs.size

// A loaf that a baker has chosen to look at. The choice lapses with another basket or baker.
type Bookmark { code: BasketCode, baker: Int, position: Int }

var bookmark: Bookmark? = none

// The position of the loaf on the board. The one after the last loaf stands for the results.
pub live position = match @bookmark {
  some(chosen) if (chosen.code, chosen.baker) == (@code, @book.current) =>
    min(chosen.position, @errors.size)
  else => @errors.size
}

// The strokes that haven't been weighed yet, for each basket, baker and loaf that has some.
live drafts = storage.slot("drafts", Map<Text, List<Stroke>>())
live draft_key = "{@code} {@book.current} {@position}"

// The strokes so far on the loaf that's on the board. Saved ones that don't fit it are passed over.
pub live draft = saved_draft() else []

fn saved_draft() -> List<Stroke>? {
  strokes = try @drafts.value.get(@draft_key)
  if replay(try @jobs.get(@position), strokes) is none { none } else { strokes }
}

pub fn set_draft(strokes: [Stroke]) {
  key = @draft_key
  @drafts.change(it => if strokes.is_empty() { _ = it.swap_remove(key) } else { it[key] = strokes })
}

// Today's basket has the date for its code, so everyone gets the same one.
pub fn code_of_today() -> BasketCode {
  today = locale.local_date(Clock.now()) else return "today"
  read_code("{today}") else "today"
}

// The page scrolls the loaf that's being cut into view each time this goes up. Watching `position`
// wouldn't do, since a player can ask for the loaf that's on the board already.
pub var scroll_requests = 0

pub fn look_at(position: Int) {
  @bookmark = Bookmark { code: @code, baker: @book.current, position }
  @scroll_requests += 1
}

// Goes on to the first loaf that hasn't been served.
pub fn go_on() {
  @bookmark = none
  @scroll_requests += 1
}

// It's none unless that loaf has been served.
pub fn outcome_at(position: Int) -> Outcome? {
  if position < @errors.size { outcome_of(@jobs[position], @served[position]) } else { none }
}

// Serves the loaf that's on the board. It returns none if another tab got there first.
pub fn serve(strokes: [Stroke]) -> Outcome? {
  (basket, loaves, place, who) = (@code, @jobs, @position, @book.current)
  outcome = try outcome_of(loaves[place], strokes)
  serving = Serving { strokes, lean: outcome.lean }
  look_at(place)

  // Another tab may just have passed the knife.
  @saved.change(it => if it.current == who { it.bakers[who].serve(basket, loaves, place, serving) })
  if @served.get(place) != strokes { return none }
  set_draft([])
  outcome
}

// Returns false if another baker here has that name.
pub fn rename(name: Name) -> Bool { @saved.change(it => it.rename(name)) }

pub fn welcome(rival: Rival) { @saved.change(it => it.welcome(rival)) }

pub fn pass_knife(name: Name) { @saved.change(it => it.pass_knife(name)) }
