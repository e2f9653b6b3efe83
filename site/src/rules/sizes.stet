// Measures pieces in whole numbers, which is all that the scales go by.
import ./geometry { board_height, board_width }
import ./piece { Piece }

// A size is in hundredths of a square unit, which are far smaller than a gram.
const board_size = 100 * board_width * board_height

// It's false if the area is negative or isn't a number.
fn has_sound_area(piece: Piece) -> Bool { 0.0 <= piece.area() <= F64(board_width * board_height) }

pub fn size_of(piece: Piece) -> Int {
  claim 0 <= result <= board_size
  claim if has_sound_area(piece) { (F64(result) - piece.area() * 100.0).abs() <= 0.501 }

  (piece.area() * 100.0).round().to_int_clamped(0, board_size)
}

pub spec fn can_be_weighed(pieces: [Piece]) -> Bool {
  pieces.all(has_sound_area) and 0 < pieces.sum(size_of) <= board_size
}

// The scales share a loaf's grams among whatever pieces they're given, and so would hide any bread
// that had gone missing. Each piece's size may be off by one, since it's rounded.
pub spec fn is_all_the_bread(pieces: [Piece], loaf_size: Int) -> Bool {
  can_be_weighed(pieces) and (pieces.sum(size_of) - loaf_size).abs() <= pieces.size
}

// The geometry isn't proved, so whatever it makes has to pass this check before it's weighed.
pub fn add_up_to(pieces: [Piece], loaf_size: Int) -> Bool {
  claim result == is_all_the_bread(pieces, loaf_size)

  total = pieces.sum(size_of)
  pieces.all(has_sound_area)
    and 0 < total <= board_size
    and (total - loaf_size).abs() <= pieces.size
}
