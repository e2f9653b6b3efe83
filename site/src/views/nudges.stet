// The arrows that nudge each cut, and what's said when one does nothing.
import icons { Icon }
import ../rules/knife { Stroke }
import ../rules/nudge { Arrow, Refusal, arrows_for }

pub view Nudges(strokes: [Stroke], on.nudge: (Int, Arrow)) {
  <div class="nudges">
    for position, stroke in strokes key position {
      arrows = arrows_for(stroke)
      <div class="pair" role="group" aria-label="Cut {position + 1}">
        <Nudge number={position + 1} arrow={arrows[0]} on.press={on.nudge((position, arrows[0]))}/>
        <b class="cut-number" aria-hidden="true">{position + 1}</b>
        <Nudge number={position + 1} arrow={arrows[1]} on.press={on.nudge((position, arrows[1]))}/>
      </div>
    }
  </div>
}

view Nudge(number: Int, arrow: Arrow, on.press) {
  <button class="icon" aria-label="Nudge cut {number} {arrow.name}" on.click={on.press()}>
    match arrow {
      :left => <Icon name={icons.arrow_left}/>
      :right => <Icon name={icons.arrow_right}/>
      :up => <Icon name={icons.arrow_up}/>
      :down => <Icon name={icons.arrow_down}/>
    }
  </button>
}

// Why the cut at this position wasn't nudged.
pub fn describe_refusal(position: Int, refusal: Refusal) -> Text {
  reason = match refusal {
    :cuts_nothing(refused) if refused == position => "it would have no bread to cut"
    :cuts_nothing(refused) => "cut {refused + 1} would have no bread to cut"
    :no_cut_left(refused) => "your cuts would be used up before cut {refused + 1}"
    :out_of_range => "its stroke can’t reach any further"
  }

  "Cut {position + 1} stays put, since {reason}."
}
