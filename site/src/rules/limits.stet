// How far a fair cut may be from the player's. A shift is in the board's units.
import ./geometry { millimeters_per_unit }

fn millimeters(count: F64) -> F64 { count / millimeters_per_unit }

// A loaf is nearly fair if slides of this much would do.
pub const short_shift = millimeters(5.0)

// Slices that almost meet can be nearly fair only if their ends cross. So they may, within this.
// It's a little more, since the most exact fair cut isn't always the very nearest.
pub const crossing_shift = millimeters(6.0)

// A nearly fair loaf gets its fair cuts within this. A hair is taken off, so that a cut is within
// 10 mm even as it's drawn.
pub const furthest_shift = millimeters(10.0) - 0.1
