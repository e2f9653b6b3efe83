import ../rules/helpers/games { job_with, played }
import ../rules/helpers/shapes { mallet }
import ../rules/helpers/strokes { down_at }

test describe_lean {
  2  => "You overvalued the thin end: it came out 2% light."
  1  => "You judged thin and round alike."
  -1 => "You judged thin and round alike."
  -2 => "You overvalued the round middle: the thin end came out 2% heavy."
}

// The thin share is the last 100 of the mallet's handle, where each unit weighs a gram.
fn words_after_cutting_at(x: Int) -> Text {
  outcome = played(job_with(mallet(), 800, [7, 1]), [down_at(x)])
  describe_lean(outcome.lean else panic("there's no reading"))
}

test "a thin end that's three times its order isn't said to be just 100% heavy" {
  expect words_after_cutting_at(400).ends_with("came out at least 100% heavy.")
}

test "what's said of a heavy thin end is true, however heavy it is" {
  percent = each(2, 50, 99, 100, 101, 150, 220)
  words = words_after_cutting_at(600 - percent)
  said = words.words().list().filter_map(word => word.strip_suffix("%")?.to_int())[0]
  expect if words.contains("at least") { said <= percent } else { said == percent }
}
