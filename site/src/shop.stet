// The page's state: which basket is open, who is cutting, and which loaf is on the board.
import locale
import router
import storage
import ./rules/baker { Baker, Serving }
import ./rules/basket { BasketCode, fill_basket, read_code }
import ./rules/knife { Stroke }
import ./rules/outcome { errors_of, outcome_of }

// Today's basket has the date for its code, so everyone gets the same one.
pub var todays_code: BasketCode = code_of_today()

pub live code: BasketCode = read_code(router.query("basket") else "") else @todays_code
pub live jobs = fill_basket(@code)

live saved = storage.slot("baker", Baker { name: "Baker" })

pub live baker = @saved.value
pub live served = @baker.loaves(@code)
pub live errors = errors_of(@jobs, @served)

// A loaf that the player has chosen to look at. The choice lapses in another basket.
type Bookmark { code: BasketCode, position: Int }

var bookmark: Bookmark? = none

// The position of the loaf on the board. The one after the last loaf stands for the results.
pub live position = match @bookmark {
  some(chosen) if chosen.code == @code => min(chosen.position, @errors.size)
  else => @errors.size
}

fn code_of_today() -> BasketCode {
  today = locale.local_date(Clock.now()) else return "today"
  read_code("{today}") else "today"
}

pub fn look_at(position: Int) { @bookmark = Bookmark { code: @code, position } }

// Goes on to the first loaf that hasn't been served.
pub fn go_on() { @bookmark = none }

pub fn serve(strokes: [Stroke]) {
  (basket, loaves, place) = (@code, @jobs, @position)
  outcome = outcome_of(loaves[place], strokes) else return
  look_at(place)
  @saved.change(it => it.serve(basket, loaves, place, Serving { strokes, lean: outcome.lean }))
}
