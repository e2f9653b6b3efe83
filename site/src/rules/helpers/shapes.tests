// Square-cornered loaves for tests, whose areas are easy to work out by hand.
import ../geometry { point }
import ../piece { Corner, Piece, Rim }

pub fn rim(corners: [(Int, Int)]) -> Rim {
  Rim { corners: corners.map(((x, y)) => Corner { at: point(F64(x), F64(y)) }) }
}

pub fn box(left: Int, top: Int, right: Int, bottom: Int) -> Rim {
  rim([(left, top), (right, top), (right, bottom), (left, bottom)])
}

pub fn hole(left: Int, top: Int, right: Int, bottom: Int) -> Rim {
  Rim { corners: box(left, top, right, bottom).corners.reversed() }
}

// It's 600 by 100.
pub fn tin_loaf() -> Piece { Piece { rims: [box(100, 100, 700, 200)] } }

// It's 300 square, with a hole of 100 square in the middle.
pub fn square_ring() -> Piece {
  Piece { rims: [box(100, 100, 400, 400), hole(200, 200, 300, 300)] }
}

// It's 300 square, less a notch from the top that's 100 wide and 200 deep.
pub fn horseshoe() -> Piece {
  left_arm = [(100, 400), (100, 100), (200, 100), (200, 300)]
  right_arm = [(300, 300), (300, 100), (400, 100), (400, 400)]
  Piece { rims: [rim(left_arm[..] + right_arm)] }
}

// A head that's 200 square and a handle of 400 by 100, so that it's halved at x = 300.
pub fn mallet() -> Piece {
  top = [(100, 100), (300, 100), (300, 150), (700, 150)]
  bottom = [(700, 250), (300, 250), (300, 300), (100, 300)]
  Piece { rims: [rim(top[..] + bottom)] }
}

// The square ring, with a hook that's 20 thick over its top, as far left as x = 210.
pub fn hooked_ring() -> Piece {
  hook = [(380, 100), (380, 60), (210, 60), (210, 40), (400, 40)]
  Piece { rims: [rim(hook[..] + [(400, 400), (100, 400), (100, 100)]), hole(200, 200, 300, 300)] }
}
