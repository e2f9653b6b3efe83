// Slides the cuts one at a time, each on the loaf as the earlier fair cuts left it. This suits any
// loaf, and gives the fairest cuts that it finds even if they aren't fair.
import ../basket { Job }
import ../board { Board }
import ../correction { Correction, Recut, SlidCut }
import ../knife { Cut }
import ../piece { Piece }
import ../roles { Role }
import ../sizes { add_up_to }
import ../weighing { weigh }
import ./lineup { Lineup }
import ./sweep { Sweep }

// Each cut goes to its nearest fair place within the limit. Slices keep their order.
pub fn slide_in_turn(job: Job, board: Board, roles: [Role], limit: F64 = F64.infinity()) -> Recut {
  lineup = Lineup(board.steps)
  grams_per_area = F64(job.loaf.grams) / job.loaf.whole.area()
  var pieces: List<Piece> = [job.loaf.whole], corrections = List<Correction>()
  for index, step in board.steps {
    (correction, cut) = match roles[index] {
      :divides(targets) => {
        before = corrections.map(it => if it is :slid(slid) { slid.cut } else { none })
        swept(Sweep { pieces, cut: step.cut, targets, grams_per_area, limit, lineup, before })
      }
      :opens => reopened(step.cut, pieces)
      :idles => (:idle, none)
    }

    if cut is some(made) { pieces = made.apply(pieces) }
    corrections.push(correction)
  }

  if not add_up_to(pieces, board.loaf_size) { panic("a cut loses no bread, and makes none") }
  was_restricted = limit < F64.infinity() or lineup.pair_count() > 0
  if pieces.size < job.orders.size {
    return Recut { corrections, pieces, weighing: none, was_restricted }
  }

  // An early cut can be a gram off that the rounding at the end gives back.
  followed = weigh(job, pieces)
  if followed.error == 0 { corrections = corrections.map(called_fair) }
  Recut { corrections, pieces, weighing: followed, was_restricted }
}

// The correction for a cut that divides, and the cut to make in its place.
fn swept(sweep: Sweep) -> (Correction, Cut?) {
  slid = sweep.nearest_fair() else return (:hopeless, none)
  (:slid(slid), slid.cut)
}

// The same for an opening, which is made again unless it would now part the loaf.
fn reopened(opening: Cut, pieces: [Piece]) -> (Correction, Cut?) {
  same = opening.repeated_in(pieces) else return (:left_out, none)
  if same.apply(pieces).size > pieces.size { (:left_out, none) } else { (:opening, same) }
}

fn called_fair(correction: Correction) -> Correction {
  if correction is :slid(slid) { :slid(SlidCut { ..slid, is_fair: true }) } else { correction }
}
