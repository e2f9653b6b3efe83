// Slices go right across the loaf. Those that don't cross lie in an order, which their fair cuts
// keep.
import ./board { Step }
import ./geometry { Segment }
import ./knife { Cut, cut_across }

// How two cuts lie. `sides` has the side of each one's line that the other's middle is on. They're
// apart if neither reaches the other's line.
pub data Bearing { sides: (Bool, Bool), are_apart: Bool }

pub fn bearing(one: Cut, other: Cut) -> Bearing {
  Bearing {
    sides: (is_aside_of(other, one), is_aside_of(one, other)),
    are_apart: not straddles(one, other) and not straddles(other, one),
  }
}

// From where a cut first enters the bread to where it last leaves.
fn span_of(cut: Cut) -> Segment {
  stretches = cut.segments()
  Segment { from: stretches[0].from, to: stretches[stretches.size - 1].to }
}

fn is_aside_of(cut: Cut, other: Cut) -> Bool {
  span = span_of(cut)
  other.line.aside(span.from.toward(span.to, 0.5)) > 0.0
}

fn straddles(cut: Cut, other: Cut) -> Bool {
  span = span_of(cut)
  (other.line.aside(span.from) > 0.0) != (other.line.aside(span.to) > 0.0)
}

// Whether it cuts all the bread that's under its line.
pub fn is_slice(step: Step) -> Bool {
  cut_across(step.before, step.cut.line).chords.size == step.cut.chords.size
}

// Whether both are slices, and they don't cross.
pub fn are_side_by_side(one: Step, other: Step) -> Bool {
  is_slice(one) and is_slice(other) and bearing(one.cut, other.cut).are_apart
}
