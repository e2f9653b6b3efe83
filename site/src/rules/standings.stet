// Ranks everyone who is cutting a basket.
import ./basket { BasketCode, Job }
import ./book { Book }
import ./outcome { errors_of }

// Only those who have finished have a place, and equal totals share one.
pub data Standing { name: Text, has_knife: Bool = false, errors: List<Int>, place: Int? = none }

// Those who have served the most loaves come first, and then those with the least error.
pub fn standings(book: Book, code: BasketCode, jobs: [Job]) -> List<Standing> {
  var all = List<Standing>()
  for index, baker in book.bakers {
    (errors, has_knife) = (errors_of(jobs, baker.loaves(code)), index == book.current)
    if has_knife or not errors.is_empty() {
      all.push(Standing { name: baker.name, has_knife, errors })
    }
  }

  for rival in book.rivals {
    if rival.code == code {
      all.push(Standing { name: rival.name, errors: errors_of(jobs, rival.loaves) })
    }
  }

  totals = all.filter(it => it.errors.size == jobs.size).map(it => it.errors.sum())
  for edit standing in all {
    if standing.errors.size < jobs.size { continue }
    standing.place = 1 + totals.count(total => total < standing.errors.sum())
  }

  all.sorted_by(standing => (-standing.errors.size, standing.errors.sum()))
}
