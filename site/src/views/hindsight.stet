// Shows where the cuts should have gone, on the board and in words.
import ./cut_numbers { CutNumbers }
import ./paths
import ../rules/board { Board }
import ../rules/correction { Correction, Recut, SlidCut }
import ../rules/geometry { millimeters_per_unit }
import ../rules/knife { Cut }
import ../rules/piece { Piece }

// The pale print that the loaf leaves on the board, with the player's cuts.
pub view Imprint(whole: Piece, board: Board) {
  <clipPath id="imprint"><path d={paths.outline(whole)}/></clipPath>
  <g class="imprint" clip-path="url(#imprint)"><use href="#crust"/></g>
  for index, step in board.steps key index {
    <path class="own-cut" d={paths.lines(step.cut.segments())}/>
  }
}

pub view FairCuts(board: Board, fair: Recut) {
  for index, correction in fair.corrections key index {
    if correction is :slid(slid) { <FairCut cut={slid.cut} is_fair={slid.is_fair}/> }
  }
  if board.steps.size > 1 { <CutNumbers board={board}/> }
}

view FairCut(cut: Cut, is_fair: Bool) {
  <path class="halo" d={paths.lines(cut.segments())}/>
  <path class="fair-cut" class.inexact={not is_fair} d={paths.lines(cut.segments())}/>
}

pub view Corrections(fair: Recut) {
  <div class="hindsight">
    <p class="legend">
      <span class="own">"Your cut"</span>
      if fair.draws_a_cut() { <span class="fair">"Nearest fair parallel cut"</span> }
    </p>
    <ol class="corrections" class.single={fair.corrections.size == 1}>
      for index, correction in fair.corrections key index {
        <li>{describe(correction, fair.was_restricted)}</li>
      }
    </ol>
    if not fair.draws_a_cut() {
      <p class="unbeaten">"The search found nothing fairer than what you cut."</p>
    }
  </div>
}

fn describe(correction: Correction, was_restricted: Bool) -> Text {
  none_fair = if was_restricted {
    "No cut near yours was fair."
  } else {
    "No cut at this angle was fair."
  }

  match correction {
    :slid(slid) if slid.is_fair => "The fair cut was {whereabouts(slid)}."
    :slid(slid) => "{none_fair} The fairest, in red, was {whereabouts(slid)}."
    :opening => "This cut only opened the loaf."
    :left_out => "This cut opened the loaf, but the fair cuts do without it."
    :idle => "This cut changed nothing, since what it parted went to the same customer."
    :hopeless => none_fair
  }
}

fn whereabouts(slid: SlidCut) -> Text {
  millimeters = slid.shift.abs() * millimeters_per_unit
  elsewhere = if slid.strays { ", and crossed another part of the loaf" } else { "" }
  if millimeters < 0.5 { return "within a hair of yours{elsewhere}" }

  move = slid.cut.line.origin.minus(slid.cut.line.shifted(-slid.shift).origin)
  direction = match (move.x.abs() >= move.y.abs(), move.x > 0.0, move.y > 0.0) {
    (true, true, _) => "to the right"
    (true, false, _) => "to the left"
    (false, _, true) => "lower"
    (false, _, false) => "higher"
  }

  "{millimeters.to_fixed(0)} mm {direction}{elsewhere}"
}
