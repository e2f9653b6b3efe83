// A player, and the loaves that they've served.
import json { Json }
import unicode
import ./basket { BasketCode, Job }
import ./eye { Lean }
import ./knife { Stroke }
import ./outcome { errors_of }

pub type Name = Text where 1 <= it.char_count() <= 20

pub fn read_name(typed: Str) -> Name? { Name.of(unicode.trim(typed)) }

// The lean follows from the strokes, but is kept so that old baskets needn't be baked again.
pub data Serving { strokes: List<Stroke>, lean: Lean? }
pub Serving is Json

pub data Baker { name: Name, baskets: Map<Text, List<Serving>> = Map() }
pub Baker is Json

// The strokes on each loaf of a basket that has been served.
pub fn Baker.loaves(self, code: BasketCode) -> List<List<Stroke>> {
  servings = @baskets.get(code) else return []
  servings.map(serving => serving.strokes)
}

pub fn Baker.leans(self) -> List<Lean> {
  @baskets.values().flat_map(servings => servings.filter_map(serving => serving.lean))
}

// A baker has one go at each loaf, in order, so this does nothing unless `position` is the next.
pub fn Baker.serve(edit self, code: BasketCode, jobs: [Job], position: Int, serving: Serving) {
  spec before = (old @baskets).get(code) else []
  spec next = errors_of(jobs, (old self).loaves(code)).size
  claim if position == next {
    @baskets.get(code) is some(now)
      and now.get(next) == serving
      and now.size == max(before.size, next + 1)
  } else {
    identical(self, old self)
  }

  // No other loaf that was served is lost or changed.
  claim every index, earlier in before {
    index == position or (@baskets.get(code) is some(now) and now.get(index) == earlier)
  }

  // No other basket is touched.
  claim @name == old @name
  claim every other, servings in old @baskets { other == code or @baskets.get(other) == servings }
  claim every other, _ in @baskets { other == code or (old @baskets).has(other) }

  if position != errors_of(jobs, @loaves(code)).size { return }
  edit servings = @baskets.get_or_insert(code, [])

  // If something is saved there already, it's damaged, since it didn't fit its loaf.
  if position < servings.size { servings[position] = serving } else { servings.push(serving) }
}
