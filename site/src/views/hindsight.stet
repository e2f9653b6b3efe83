// Shows where the cuts should have gone, on the board and in words.
import ./paths
import ../rules/board { Board }
import ../rules/fair { Correction, Recut }
import ../rules/geometry { millimeters_per_unit }
import ../rules/knife { Cut }
import ../rules/piece { Piece }
import ../rules/slide { Attempt }

// The pale print that the loaf leaves on the board, with the player's cuts.
pub view Imprint(whole: Piece, board: Board) {
  <clipPath id="imprint"><path d={paths.outline(whole)}/></clipPath>
  <g class="imprint" clip-path="url(#imprint)"><use href="#crust"/></g>
  for index, step in board.steps key index {
    <path class="own-cut" d={paths.lines(step.cut.segments())}/>
  }
}

pub view FairCuts(board: Board, fair: Recut) {
  for index, correction in fair.corrections key index {
    if correction is :slid(attempt) { <FairCut cut={attempt.cut} is_fair={attempt.is_fair}/> }
  }
  if board.steps.size > 1 { <CutNumbers board={board}/> }
}

pub view CutNumbers(board: Board) {
  for index, step in board.steps key index { <CutNumber cut={step.cut} number={index + 1}/> }
}

view FairCut(cut: Cut, is_fair: Bool) {
  <path class="halo" d={paths.lines(cut.segments())}/>
  <path class="fair-cut" class.inexact={not is_fair} d={paths.lines(cut.segments())}/>
}

view CutNumber(cut: Cut, number: Int) {
  segment = cut.segments().first() else return
  place = segment.from.toward(segment.to, 0.15)

  <circle class="tag" cx={place.x} cy={place.y} r="16"/>
  <text class="tag-number" x={place.x} y={place.y + 8.0}>{number}</text>
}

pub view Corrections(fair: Recut) {
  <div class="hindsight">
    <p class="legend">
      <span class="own">"Your cut"</span>
      <span class="fair">"Nearest fair parallel cut"</span>
    </p>
    <ol class="corrections" class.single={fair.corrections.size == 1}>
      for index, correction in fair.corrections key index {
        <li>{describe(correction, fair.was_kept_close)}</li>
      }
    </ol>
  </div>
}

fn describe(correction: Correction, was_kept_close: Bool) -> Text {
  none_fair = if was_kept_close {
    "No cut near yours was fair."
  } else {
    "No cut at this angle was fair."
  }

  match correction {
    :slid(attempt) if attempt.is_fair => "The fair cut was {whereabouts(attempt)}."
    :slid(attempt) => "{none_fair} The fairest, in red, was {whereabouts(attempt)}."
    :opening => "This cut only opened the loaf."
    :left_out => "This cut opened the loaf, but the fair cuts do without it."
    :idle => "This cut changed nothing, since what it parted went to the same customer."
    :hopeless => none_fair
  }
}

fn whereabouts(attempt: Attempt) -> Text {
  millimeters = attempt.shift.abs() * millimeters_per_unit
  elsewhere = if attempt.strays { ", and crossed another part of the loaf" } else { "" }
  if millimeters < 0.5 { return "within a hair of yours{elsewhere}" }

  move = attempt.cut.line.origin.minus(attempt.cut.line.shifted(-attempt.shift).origin)
  direction = match (move.x.abs() >= move.y.abs(), move.x > 0.0, move.y > 0.0) {
    (true, true, _) => "to the right"
    (true, false, _) => "to the left"
    (false, _, true) => "lower"
    (false, _, false) => "higher"
  }

  "{millimeters.to_fixed(0)} mm {direction}{elsewhere}"
}
