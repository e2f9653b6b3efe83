// Works out what each of the player's cuts was for, from who ended up with its parts.
import ./basket { Job }
import ./board { Board, Step }
import ./weighing { Weighing }

// A cut idles if each piece that it cut went to one customer all the same. One that divides should
// leave pieces that can be put in heaps of these weights, which are sorted from heavy to light.
// Each heap is owed to one customer, or to several whom later cuts have to divide.
pub type Role = opens | idles | divides(targets: List<Int>)

pub fn roles_of(job: Job, board: Board, weighing: Weighing) -> List<Role> {
  sources = sources_of(board)
  var roles = List.filled_by(board.steps.size, index => {
    step = board.steps[index]
    if not step.parts_bread { return Role.opens }
    if is_idle(step, sources[index], weighing.owners) { :idles } else { :divides([]) }
  })

  queue = queue_of(job, weighing)
  gaps = gaps_in(queue, sources)

  // Sliding a cut can set just one weight right. So if one cut made several gaps and another only
  // topped up a share, the first leaves a gap for the second to make.
  var made = 0
  for index in 0..roles.size {
    if roles[index] is not :divides(_) { continue }
    as_drawn = gaps.count(gap => gap.step <= index)
    later_cuts = roles[index + 1..].count(role => role is :divides(_))
    made = min(max(as_drawn, made + 1), gaps.size - later_cuts)
    roles[index] = :divides(heaps(queue, gaps[..made]))
  }

  roles
}

// A customer's heaviest piece, and what they ordered.
type Place { piece: Int, grams: Int }

// Customers line up by their heaviest pieces, so that a crumb ties nobody together. A piece's parts
// stay next to each other on the board's list, so each cut just makes gaps in this queue.
fn queue_of(job: Job, weighing: Weighing) -> List<Place> {
  places = List.filled_by(job.orders.size, customer => {
    Place { piece: weighing.pieces_of(customer)[0], grams: job.orders[customer].grams }
  })

  places.sorted_by(place => place.piece)
}

// The step that parted a place in the queue from the one before it.
type Gap { place: Int, step: Int }

// They're in the order in which they were made.
fn gaps_in(queue: [Place], sources: [List<Int>]) -> List<Gap> {
  gaps = List.filled_by(queue.size - 1, before => {
    (one, other) = (queue[before].piece, queue[before + 1].piece)
    Gap { place: before + 1, step: sources[1..].count(source => source[one] == source[other]) }
  })

  gaps.sorted_by(gap => gap.step)
}

// What's owed to each part of the queue between these gaps.
fn heaps(queue: [Place], gaps: [Gap]) -> List<Int> {
  var owed = List<Int>()
  for index, place in queue {
    if index == 0 or gaps.any(gap => gap.place == index) { owed.push(0) }
    owed[owed.size - 1] += place.grams
  }

  owed.sorted_by(grams => -grams)
}

// At the start and after each cut, the position of the piece that each of the last ones was in.
fn sources_of(board: Board) -> List<List<Int>> {
  var sources: List<List<Int>> = [List.filled_by(board.pieces.size, piece => piece)]
  for step in reverse board.steps {
    var parents = List<Int>()
    for index, piece in step.before { parents.grow_by(step.cut.parts_of(piece, index).size, index) }
    sources.insert(0, sources[0].map(part => parents[part]))
  }

  sources
}

fn is_idle(step: Step, source: [Int], owners: [Int]) -> Bool {
  step.cut.chords.all(chord => {
    parts =
      List.filled_by(source.size, piece => piece).filter(piece => source[piece] == chord.piece)
    parts.all(piece => owners[piece] == owners[parts[0]])
  })
}
