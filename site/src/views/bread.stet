// Draws loaves, and pieces of them.
import math { tau }
import random
import ./paths
import ../rules/dough { Lump, Roll }
import ../rules/geometry { Segment, heading, point }
import ../rules/loaf { Loaf }
import ../rules/piece { Piece }
import ../rules/recipes { Bread }

// A roll looks round because it's painted this many times, each smaller and paler than the last.
const coats = 16

// `is_folded` paints each roll over the one before. Otherwise they melt together.
type Finish { is_folded: Bool, sprinkles: Int, sprinkle_length: F64 }

table finish_of(bread: Bread) -> Finish {
  :braid     => Finish { is_folded: true, sprinkles: 900, sprinkle_length: 0.4 }
  :club      => Finish { is_folded: false, sprinkles: 700, sprinkle_length: 0.6 }
  :ring      => Finish { is_folded: true, sprinkles: 620, sprinkle_length: 4.0 }
  :crescent  => Finish { is_folded: true, sprinkles: 300, sprinkle_length: 7.0 }
  :wheat_ear => Finish { is_folded: true, sprinkles: 1000, sprinkle_length: 0.6 }
  :pretzel   => Finish { is_folded: false, sprinkles: 230, sprinkle_length: 1.5 }
  :country   => Finish { is_folded: false, sprinkles: 1500, sprinkle_length: 0.8 }
}

// The whole loaf's crust. Draw it once in an <svg>, and each BreadPiece there shows a part of it.
pub view Crust(loaf: Loaf) {
  <defs>
    <g id="crust" class="crust bread-{loaf.bread.name}">
      <path class="coat" style.--rise="0" d={paths.outline(loaf.whole)}/>
      if finish_of(loaf.bread).is_folded {
        for index, roll in loaf.dough.rolls key index { <Coats rolls={[roll]}/> }
      } else {
        <Coats rolls={loaf.dough.rolls}/>
      }
      for index, slash in loaf.dough.slashes key index {
        <path class="slash" d={paths.leaf(slash, 0.24)}/>
        <path class="slash-floor" d={paths.leaf(slash, 0.13)}/>
      }
      <path class="sprinkles" d={paths.lines(sprinkles(loaf))}/>
    </g>
  </defs>
}

view Coats(rolls: [Roll]) {
  for coat in 0..coats {
    rise = F64(coat) / F64(coats)
    <path
      class="coat"
      style.--rise="{rise}"
      d={rolls.map(roll => paths.rope(raised(roll, rise))).join("")}
    />
  }
}

// The part of a roll that catches this much light, which comes from the top left.
fn raised(roll: Roll, rise: F64) -> List<Lump> {
  inset = 0.2 * rise + 0.8 * rise * rise
  roll.lumps.map(lump => {
    toward_light = point(-0.16, -0.3).times(lump.radius * inset)
    Lump { at: lump.at.plus(toward_light), radius: lump.radius * (1.0 - inset) }
  })
}

// Seeds, salt or flour. Those that miss the loaf are clipped away.
fn sprinkles(loaf: Loaf) -> List<Segment> {
  finish = finish_of(loaf.bread)
  bounds = loaf.whole.bounds()
  var rng = random.new(loaf.grams)
  List.filled_by(finish.sprinkles, _ => {
    from = bounds.low.plus(point(bounds.width() * rng.float(), bounds.height() * rng.float()))
    Segment { from, to: from.plus(heading(tau * rng.float()).times(finish.sprinkle_length)) }
  })
}

// `number` has to differ for each BreadPiece on the page.
pub view BreadPiece(piece: Piece, number: Int) {
  live outline = paths.outline(piece)
  live cut_edges = paths.lines(piece.edges(of_crust: false))

  <clipPath id="piece-{number}"><path d={@outline}/></clipPath>
  <path class="shadow" d={@outline}/>
  <g clip-path="url(#piece-{number})">
    <use href="#crust"/>
    <path class="crumb" d={@cut_edges}/>
  </g>
  <path class="cut" d={@cut_edges}/>
}
