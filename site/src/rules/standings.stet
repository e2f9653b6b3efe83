// Ranks everyone who is cutting a basket.
import ./basket { BasketCode, Job }
import ./book { Book }
import ./outcome { errors_of }

// Only those who have finished have a place, and equal totals share one.
pub data Standing { name: Text, has_knife: Bool = false, errors: List<Int>, place: Int? = none }

// Those who have served the most loaves come first, and then those with the least error.
pub fn standings(book: Book, code: BasketCode, jobs: [Job]) -> List<Standing> {
  var all = List<Standing>()
  for index, baker in book.bakers {
    (errors, has_knife) = (errors_of(jobs, baker.loaves(code)), index == book.current)
    if has_knife or not errors.is_empty() {
      all.push(Standing { name: baker.name, has_knife, errors })
    }
  }

  for rival in book.rivals {
    if rival.code == code {
      all.push(Standing { name: rival.name, errors: errors_of(jobs, rival.loaves) })
    }
  }

  ranked(all, jobs.size)
}

fn ranked(all: [Standing], loaves: Int) -> List<Standing> {
  // Everyone is listed once, with their own errors.
  claim is_permutation(result.map(unplaced), all.map(unplaced))

  // A place counts those who finished with less error.
  claim every standing in result {
    better =
      all.count(other => other.errors.size == loaves and other.errors.sum() < standing.errors.sum())
    standing.place == if standing.errors.size == loaves { some(1 + better) } else { none }
  }

  // Nobody is listed below someone who served fewer loaves, or as many with more error.
  claim every later, behind in result {
    every ahead in result[..later] {
      ahead.errors.size > behind.errors.size
        or (ahead.errors.size == behind.errors.size and ahead.errors.sum() <= behind.errors.sum())
    }
  }

  placed = all.map(standing => {
    place =
      1 + all.count(it => it.errors.size == loaves and it.errors.sum() < standing.errors.sum())
    Standing { ..standing, place: if standing.errors.size == loaves { place } else { none } }
  })

  placed.sorted_by(standing => (-standing.errors.size, standing.errors.sum()))
}

spec fn unplaced(standing: Standing) -> Standing { Standing { ..standing, place: none } }
