// Keeps the fair cuts of slices in the slices' order. Every search asks here.
import ../board { Step }
import ../knife { Cut }
import ../slices { bearing, is_slice }

// The positions of two slices that don't cross, and the sides of each other that they're on.
type Pair { earlier: Int, later: Int, sides: (Bool, Bool) }

// How the slices among some steps lie, as the player made them.
pub type Lineup { pairs: List<Pair> }

// How some slid cuts keep to a lineup, from best to worst. Two that only cross still have their
// middles in order.
pub type Fit = apart | crossing | out_of_order

pub fn Lineup.new(steps: [Step]) -> Lineup {
  slices = List.filled_by(steps.size, index => index).filter(index => is_slice(steps[index]))
  var pairs = List<Pair>()
  for count, later in slices {
    for earlier in slices[..count] {
      lie = bearing(steps[earlier].cut, steps[later].cut)
      if lie.are_apart { pairs.push(Pair { earlier, later, sides: lie.sides }) }
    }
  }

  Lineup { pairs }
}

pub fn Lineup.pair_count(self) -> Int { @pairs.size }

// How a cut for the next step lies to those for the steps before it, some of which may have none.
pub fn Lineup.fit_of_next(self, before: [Cut?], cut: Cut) -> Fit {
  var fit = Fit.apart
  for pair in @pairs {
    if pair.later != before.size { continue }
    lie = bearing(before[pair.earlier] else continue, cut)
    if lie.sides != pair.sides { return :out_of_order }
    if not lie.are_apart { fit = :crossing }
  }

  fit
}

// The worst fit of any of these steps, which are the lineup's own once they've been slid.
pub fn Lineup.fit_of(self, slid: [Step]) -> Fit {
  cuts = slid.map(step => some(step.cut))
  fits = List.filled_by(slid.size, index => @fit_of_next(cuts[..index], slid[index].cut))
  fits.max_by(fit => Int(fit)) else :apart
}
