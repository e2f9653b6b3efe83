// Shows which way a player's eye leans.
import ../rules/eye { Lean, habit_of, leans_needed, least_lean, lowest_lean, typical }

// The lean at each end of the gauge. A greater one is drawn there too.
const widest_lean = 25

fn place_of(lean: Int) -> Int { 150 - 4 * lean.clamp(-widest_lean, widest_lean) }

pub view Gauge(leans: [Lean]) {
  <section class="paper gauge">
    <h3>"What does your eye overvalue?"</h3>
    <svg viewBox="0 0 300 52" aria-hidden="true">
      <path class="bread" d="M1,24Q20,9 41,14Q24,27 1,24Z"/>
      <circle class="bread" cx="279" cy="19" r="14"/>
      <path class="axis" d="M50,20H250M150,12V28"/>
      for index, lean in leans key index {
        <circle class="reading" cx={place_of(lean)} cy="20" r="5"/>
      }
      if typical(leans) is some(lean) { <path class="needle" d="M{place_of(lean)},13l-6,-11h12Z"/> }
      <text y="48">"Thin ends"</text>
      <text x="150" y="48" text-anchor="middle">"Neither"</text>
      <text x="300" y="48" text-anchor="end">"Round middles"</text>
    </svg>
    <p class="habit">{describe_habit(leans)}</p>
  </section>
}

fn describe_habit(leans: [Lean]) -> Text {
  loaves = "Over {leans.size} loaves"
  match habit_of(leans) {
    :too_soon => {
      more = (leans_needed - leans.size).with_noun("more loaf", "more loaves")
      "To find out, cut {more} into shares of different shapes."
    }
    :even => "Neither. {loaves}, your misses leaned to neither side."
    :thin_ends(percent) =>
      "Long thin ends. {loaves}, your thin shares were typically {percent}% light."
    :round_middles(percent) =>
      "Round middles. {loaves}, your thin shares were typically {heavy_by(percent)}."
  }
}

// What one loaf says about the player's eye.
pub fn describe_lean(lean: Lean) -> Text {
  if lean.abs() < least_lean { return "You judged thin and round alike." }
  if lean > 0 {
    return "You overvalued the thin end: it came out {lean}% light."
  }

  "You overvalued the round middle: the thin end came out {heavy_by(-lean)}."
}

fn heavy_by(percent: Int) -> Text {
  if percent < -lowest_lean { "{percent}% heavy" } else { "at least {percent}% heavy" }
}
