import ./baker { Serving }
import ./basket { BasketCode, Job }
import ./helpers/games { job_with }
import ./helpers/shapes { tin_loaf }
import ./helpers/strokes { down_at }
import ./standings { standings }

fn halves() -> List<Job> { List.filled(2, job_with(tin_loaf(), 600, [1, 1])) }

fn rival(name: Name, x: i16, code: BasketCode = "rye") -> Rival {
  Rival { name, code, loaves: [[down_at(x)], [down_at(x)]] }
}

fn serve(edit book: Book, position: Int, x: i16) {
  serving = Serving { strokes: [down_at(x)], lean: none }
  book.bakers[book.current].serve("rye", halves(), position, serving)
}

fn table_of(book: Book) -> List<Text> {
  standings(book, "rye", halves()).map(it => "{it.place else 0} {it.name} {it.errors.sum()}")
}

test "bakers are told apart by name, whatever its case" {
  var book = Book {}
  expect book.rename("Zoë")
  book.pass_knife("Kim")
  expect not book.rename("ZOË") and book.rename("KIM")
  book.pass_knife("zoë")
  expect book.bakers.map(baker => baker.name) == ["Zoë", "KIM"] and book.current == 0
}

test "a name is the same whether its accent is typed with its letter or after it" {
  var book = Book {}
  expect book.rename("Zoë")
  book.pass_knife("Kim")
  expect not book.rename("Zoe\u{308}")
  book.pass_knife("Zoe\u{308}")
  expect book.bakers.size == 2 and book.current == 0
}

test "two bakers who were saved with two spellings of a name can each have the knife" {
  var book = Book { bakers: [Baker { name: "Zoë" }, Baker { name: "Zoe\u{308}" }] }
  index = each(0, 1)
  book.pass_knife(copy book.bakers[index].name)
  expect book.current == index
}

test "ties share a place, and nobody has one for an unfinished basket or another basket" {
  var book = Book {}
  serve(edit book, 0, 400)
  for friend in [
    rival("Al", 430),
    rival("Bo", 390),
    rival("Cy", 410),
    rival("Di", 400, code: "oat"),
  ] {
    book.welcome(friend)
  }

  expect table_of(book) == ["1 Bo 40", "1 Cy 40", "3 Al 120", "0 Baker 0"]
}

test "a link that's opened twice counts once, and one's own not at all" {
  var book = Book {}
  for position in 0..2 { serve(edit book, position, 405) }
  for friend in [rival("Al", 430), rival("Alice", 430), rival("Me", 405)] { book.welcome(friend) }
  expect table_of(book) == ["1 Baker 20", "2 Alice 120"]
}
