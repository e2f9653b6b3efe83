test describe_lean {
  2  => "You overvalued the thin end: it came out 2% light."
  1  => "You judged thin and round alike."
  -1 => "You judged thin and round alike."
  -2 => "You overvalued the round middle: the thin end came out 2% heavy."
}
