// Cuts pieces along straight lines.
import json { Json }
import ./geometry { Line, Point, Segment, line_through, point }
import ./piece { Corner, Piece, Rim, pieces_from }

// The player's drag across the board. It's in whole units, so that it can be replayed exactly.
pub data Stroke { x1: i16, y1: i16, x2: i16, y2: i16 }
pub Stroke is Json

pub fn Stroke.from(self) -> Point { point(F64(@x1), F64(@y1)) }
pub fn Stroke.to(self) -> Point { point(F64(@x2), F64(@y2)) }

// Where a line crosses an edge. A piece's edges are numbered on through all of its rims.
pub data Crossing { along: F64, edge: Int }

// One unbroken stretch of bread under a line.
pub data Chord { piece: Int, entry: Crossing, exit: Crossing }

// A line, and the stretches of it to cut, in order along it.
pub data Cut { line: Line, chords: List<Chord> }

pub fn Cut.segments(self) -> List<Segment> {
  @chords.map(chord => Segment {
    from: @line.at(chord.entry.along),
    to: @line.at(chord.exit.along),
  })
}

// How much of the chord lies between two places on its line. It's negative if none does.
pub fn Chord.overlap(self, from: F64, to: F64) -> F64 {
  min(@exit.along, to) - max(@entry.along, from)
}

// Whether a chord of a parallel cut lies side by side with some of this one.
pub fn Cut.is_beside(self, chord: Chord) -> Bool {
  @chords.any(own => chord.overlap(own.entry.along, own.exit.along) > 0.0)
}

// Whether this has a stretch that isn't beside any of a parallel cut.
pub fn Cut.strays_from(self, other: Cut) -> Bool {
  not @chords.all(chord => other.is_beside(chord))
}

// The shortest stroke that cuts all the chords that are wanted, and so those between them.
pub fn Cut.stroke_over(self, is_wanted: fn(Chord) -> Bool) -> Cut? {
  first = try @chords.find_where(is_wanted)
  last = try @chords.find_last_where(is_wanted)
  Cut { line: @line, chords: @chords[first..last + 1] }
}

// The knife goes right through each stretch of bread that the stroke covers at least half of. So a
// stroke that stops a little short still cuts, and one that runs a little long spares what's
// beyond.
pub fn plan_cut(pieces: [Piece], stroke: Stroke) -> Cut? {
  line = try line_through(stroke.from(), stroke.to())
  cut_between(pieces, line, 0.0, stroke.from().distance(stroke.to()))
}

// What the stroke that made this cut would do to some other pieces, if it were slid aside.
pub fn Cut.slid_in(self, pieces: [Piece], stroke: Stroke, shift: F64) -> Cut? {
  cut_between(pieces, @line.shifted(shift), 0.0, stroke.from().distance(stroke.to()))
}

// What a stroke from one end of this cut to the other would do to some other pieces.
pub fn Cut.repeated_in(self, pieces: [Piece]) -> Cut? {
  cut_between(pieces, @line, (try @chords.first()).entry.along, (try @chords.last()).exit.along)
}

fn cut_between(pieces: [Piece], line: Line, from: F64, to: F64) -> Cut? {
  var cut = cut_across(pieces, line)
  cut.chords.retain(chord => 2.0 * chord.overlap(from, to) >= chord.exit.along - chord.entry.along)
  if cut.chords.is_empty() { none } else { cut }
}

// The cut through all the bread that's under a line.
pub fn cut_across(pieces: [Piece], wanted: Line) -> Cut {
  claim identical(result.line.direction, wanted.direction)

  line = clear_of_corners(pieces, wanted)
  var chords = List<Chord>()
  for index, piece in pieces { chords.append(chords_of(piece, index, line)) }
  chords.sort_by(chord => chord.entry.along)
  Cut { line, chords }
}

// Moves a line by a hair until it touches no corner, so that each edge plainly crosses it or
// doesn't.
fn clear_of_corners(pieces: [Piece], wanted: Line) -> Line {
  var line = wanted
  while pieces.any(piece => piece.rims.any(rim => touches(rim, line))) {
    line = line.shifted(0.000_001)
  }

  line
}

fn touches(rim: Rim, line: Line) -> Bool {
  rim.corners.any(corner => line.aside(corner.at).abs() < 0.000_000_1)
}

fn chords_of(piece: Piece, index: Int, line: Line) -> List<Chord> {
  var entries = List<Crossing>(), exits = List<Crossing>(), first_edge = 0
  for rim in piece.rims {
    for at, corner in rim.corners {
      (before, after) = (line.aside(corner.at), line.aside(rim.after(at)))
      if (before > 0.0) == (after > 0.0) { continue }
      spot = corner.at.toward(rim.after(at), before / (before - after))
      crossing = Crossing { along: line.along(spot), edge: first_edge + at }
      if before > 0.0 { entries.push(crossing) } else { exits.push(crossing) }
    }

    first_edge += rim.corners.size
  }

  // At an earlier cut, the line leaves the bread and enters it again at the very same spot. Sorting
  // the two kinds apart keeps rounding from putting those in the wrong order.
  entries.sort_by(crossing => crossing.along)
  exits.sort_by(crossing => crossing.along)
  chords =
    List.filled_by(entries.size, i => Chord { piece: index, entry: entries[i], exit: exits[i] })
  chords.filter(chord => not runs_along_an_edge(piece, line, chord))
}

// A chord that follows an earlier cut would only shave off a sliver with no width. Its middle
// settles nearly every case, but may just brush the crust, with bread to cut on either side.
fn runs_along_an_edge(piece: Piece, line: Line, chord: Chord) -> Bool {
  (from, length) = (chord.entry.along, chord.exit.along - chord.entry.along)
  if piece.distance_to_edge(line.at(from + length / 2.0)) >= 0.001 { return false }
  for step in 1..=length.to_int_clamped() {
    if piece.distance_to_edge(line.at(from + F64(step))) >= 0.01 { return false }
  }

  true
}

// All the pieces that there are after the cut, which has to have been planned for these.
pub fn Cut.apply(self, pieces: [Piece]) -> List<Piece> {
  var parts = List<Piece>()
  for index, piece in pieces { parts.append(@parts_of(piece, index)) }
  parts
}

// Reroutes the piece's rims along both sides of each chord, and sees what closed rims that leaves.
pub fn Cut.parts_of(self, piece: Piece, index: Int) -> List<Piece> {
  chords = @chords.filter(chord => chord.piece == index)
  if chords.is_empty() { return [copy piece] }

  var links = links_of(piece)
  for chord in chords {
    (after_entry, after_exit) = (links[chord.entry.edge].next, links[chord.exit.edge].next)
    bridge(edit links, @line, chord.entry, chord.exit, after_exit)
    bridge(edit links, @line, chord.exit, chord.entry, after_entry)
  }

  pieces_from(rims_of(links))
}

// A corner, and the position of the one that follows it round its rim.
type Link { corner: Corner, next: Int }

fn links_of(piece: Piece) -> List<Link> {
  var links = List<Link>()
  for rim in piece.rims {
    first = links.size
    for at, corner in rim.corners {
      links.push(Link { corner, next: first + (at + 1) % rim.corners.size })
    }
  }

  links
}

// Has a rim turn off at one crossing, follow the line to another, and go on to the corner `next`.
fn bridge(edit links: List<Link>, line: Line, from: Crossing, to: Crossing, next: Int) {
  first = links.size
  links[from.edge].next = first
  links.push(Link { corner: Corner { at: line.at(from.along), is_crust: false }, next: first + 1 })
  is_crust = links[to.edge].corner.is_crust
  links.push(Link { corner: Corner { at: line.at(to.along), is_crust }, next })
}

fn rims_of(links: [Link]) -> List<Rim> {
  var rims = List<Rim>(), is_used = List.filled(links.size, false)
  for start in 0..links.size {
    var corners = List<Corner>(), at = start
    while not is_used[at] {
      is_used[at] = true
      corners.push(links[at].corner)
      at = links[at].next
    }

    if not corners.is_empty() { rims.push(Rim { corners }) }
  }

  rims
}
