// Chooses which searches a loaf gets, and whose answer is taken.
import ../basket { Job }
import ../board { Board }
import ../correction { Recut }
import ../limits { furthest_shift }
import ../roles { Role }
import ./in_turn { slide_in_turn }
import ./nearby { could_be_fair_nearby, slide_nearby }
import ./sliced { is_just_sliced, slide_slices }

// How a loaf was cut. A cut is lone if any others only opened a hole or changed nothing.
type Pattern = lone_cut | just_sliced | other

// Each of these has the file of that name.
type Search = nearby | sliced | in_turn

// They're tried from left to right. A lone cut is first swept right across the loaf, which is the
// surest way to its nearest place.
table searches_for(pattern: Pattern) -> List<Search> {
  :lone_cut    => [:in_turn, :nearby]
  :just_sliced => [:nearby, :sliced, :in_turn]
  :other       => [:nearby, :in_turn]
}

fn pattern_of(job: Job, board: Board, roles: [Role]) -> Pattern {
  if roles.count(role => role is :divides(_)) == 1 { return :lone_cut }
  if is_just_sliced(job, board, roles) { :just_sliced } else { :other }
}

// There's a correction for each cut, and none is called unfair if together they're 0 g off.
spec fn is_answer(found: Recut, board: Board) -> Bool {
  found.corrections.size == board.steps.size
    and if found.weighing?.error == 0 {
      every correction in found.corrections {
        if correction is :slid(slid) { slid.is_fair }
      }
    }
}

// The fairest cuts that can be found. The searches that slide the cuts together answer only if
// they're 0 g off. Sliding them in turn always answers, so unless that's fair and close, it's kept
// as a last resort.
pub fn fairest_cuts(job: Job, board: Board, roles: [Role]) -> Recut {
  claim is_answer(result, board)

  var last_resort: Recut? = none
  for search in searches_for(pattern_of(job, board, roles)) {
    invariant if last_resort is some(kept) { is_answer(kept, board) }

    answer = match search {
      :nearby => slide_nearby(job, board, roles)
      :sliced => slide_slices(job, board)
      :in_turn => some(slide_in_turn(job, board, roles))
    }

    found = answer else continue
    if search != :in_turn or is_fair_and_close(found) { return found }
    last_resort = found
  }

  held_close_if_nearly_fair(last_resort else panic("every loaf is slid in turn"), job, board, roles)
}

// The loaf may be nearly fair only with the help of a cut that changed nothing. That one gets no
// fair cut, so the others can't all be fair close by, but they mustn't be sent far away.
fn held_close_if_nearly_fair(take found: Recut, job: Job, board: Board, roles: [Role]) -> Recut {
  if goes_far(found) and roles.has(:idles) and could_be_fair_nearby(job, board.steps) {
    slide_in_turn(job, board, roles, limit: furthest_shift)
  } else {
    found
  }
}

fn is_fair_and_close(found: Recut) -> Bool {
  strays = found.corrections.any(it => it is :slid(slid) and slid.strays)
  found.weighing?.error == 0 and not goes_far(found) and not strays
}

fn goes_far(found: Recut) -> Bool {
  found.corrections.any(it => it is :slid(slid) and slid.shift.abs() > furthest_shift)
}
