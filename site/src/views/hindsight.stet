// Shows where the cuts should have gone, on the board and in words.
import ./paths
import ../rules/board { Board }
import ../rules/correction { Correction, Recut, SlidCut }
import ../rules/geometry { Point, board_height, board_width, millimeters_per_unit }
import ../rules/knife { Cut }
import ../rules/piece { Piece }

const tag_radius = 16.0

// The pale print that the loaf leaves on the board, with the player's cuts.
pub view Imprint(whole: Piece, board: Board) {
  <clipPath id="imprint"><path d={paths.outline(whole)}/></clipPath>
  <g class="imprint" clip-path="url(#imprint)"><use href="#crust"/></g>
  for index, step in board.steps key index {
    <path class="own-cut" d={paths.lines(step.cut.segments())}/>
  }
}

pub view FairCuts(board: Board, fair: Recut) {
  for index, correction in fair.corrections key index {
    if correction is :slid(slid) { <FairCut cut={slid.cut} is_fair={slid.is_fair}/> }
  }
  if board.steps.size > 1 { <CutNumbers board={board}/> }
}

pub view CutNumbers(board: Board) {
  for index, place in number_places(board) key index {
    <circle class="tag" cx={place.x} cy={place.y} r={tag_radius}/>
    <text class="tag-number" x={place.x} y={place.y + 8.0}>{index + 1}</text>
  }
}

// A number goes near the start of its cut. If it would cover an earlier one there, it goes to the
// nearest free spot on the cut's line, if the board has one.
fn number_places(board: Board) -> List<Point> {
  var places = List<Point>()
  for step in board.steps {
    first = step.cut.segments()[0]
    start = first.from.toward(first.to, 0.15)
    spots = [0, 1, -1, 2, -2, 3, -3, 4, -4, 5, -5, 6, -6].map(strides => {
      start.plus(step.cut.line.direction.times(F64(strides) * 1.5 * tag_radius))
    })

    places.push(spots.first_where(spot => is_free(spot, places)) else start)
  }

  places
}

fn is_free(spot: Point, taken: [Point]) -> Bool {
  tag_radius < spot.x < F64(board_width) - tag_radius
    and tag_radius < spot.y < F64(board_height) - tag_radius
    and taken.all(other => other.distance(spot) >= 2.0 * tag_radius)
}

view FairCut(cut: Cut, is_fair: Bool) {
  <path class="halo" d={paths.lines(cut.segments())}/>
  <path class="fair-cut" class.inexact={not is_fair} d={paths.lines(cut.segments())}/>
}

pub view Corrections(fair: Recut) {
  <div class="hindsight">
    <p class="legend">
      <span class="own">"Your cut"</span>
      if fair.draws_a_cut() { <span class="fair">"Nearest fair parallel cut"</span> }
    </p>
    <ol class="corrections" class.single={fair.corrections.size == 1}>
      for index, correction in fair.corrections key index {
        <li>{describe(correction, fair.was_restricted)}</li>
      }
    </ol>
    if not fair.draws_a_cut() {
      <p class="unbeaten">"The search found nothing fairer than what you cut."</p>
    }
  </div>
}

fn describe(correction: Correction, was_restricted: Bool) -> Text {
  none_fair = if was_restricted {
    "No cut near yours was fair."
  } else {
    "No cut at this angle was fair."
  }

  match correction {
    :slid(slid) if slid.is_fair => "The fair cut was {whereabouts(slid)}."
    :slid(slid) => "{none_fair} The fairest, in red, was {whereabouts(slid)}."
    :opening => "This cut only opened the loaf."
    :left_out => "This cut opened the loaf, but the fair cuts do without it."
    :idle => "This cut changed nothing, since what it parted went to the same customer."
    :hopeless => none_fair
  }
}

fn whereabouts(slid: SlidCut) -> Text {
  millimeters = slid.shift.abs() * millimeters_per_unit
  elsewhere = if slid.strays { ", and crossed another part of the loaf" } else { "" }
  if millimeters < 0.5 { return "within a hair of yours{elsewhere}" }

  move = slid.cut.line.origin.minus(slid.cut.line.shifted(-slid.shift).origin)
  direction = match (move.x.abs() >= move.y.abs(), move.x > 0.0, move.y > 0.0) {
    (true, true, _) => "to the right"
    (true, false, _) => "to the left"
    (false, _, true) => "lower"
    (false, _, false) => "higher"
  }

  "{millimeters.to_fixed(0)} mm {direction}{elsewhere}"
}
