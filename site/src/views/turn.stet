// One loaf, while it's being cut and once it has been served.
import icons { Icon }
import ./bench { Bench }
import ./bread { Crust }
import ./counter { Bubbles, Counter, Pieces, Station, empty_stations, stations_at }
import ./cut_numbers { CutNumbers }
import ./gauge { describe_lean }
import ./hindsight { Corrections, FairCuts, Imprint }
import ./nudges { Nudges, describe_refusal }
import ./verdict { Verdict }
import ../rules/basket { Job }
import ../rules/board { Board, replay }
import ../rules/knife { Stroke }
import ../rules/nudge { Arrow, nudged }
import ../rules/outcome { Outcome }

// How long a piece takes to reach its scale, as in counter.css.
const slide_time = 600ms

pub view Cutting(job: Job, strokes: [Stroke], on.change: List<Stroke>, on.serve) {
  // Why the last stroke or nudge did nothing.
  var warning: Text? = none
  live board = replay(job, strokes) else panic("only strokes that cut are kept")

  fn cut(stroke: Stroke) {
    var trial = copy @board
    if trial.cut(stroke) { change_to(strokes + [stroke]) } else { @warning = why_no_cut(@board) }
  }

  fn nudge(position: Int, arrow: Arrow) {
    after = nudged(job, strokes, position, arrow) catch refusal {
      @warning = describe_refusal(position, refusal)
      return
    }

    change_to(after)
  }

  fn change_to(changed: [Stroke]) {
    on.change(changed)
    @warning = none
  }

  <Scene
    job={job}
    board={@board}
    stations={empty_stations(job)}
    is_numbered={true}
    on.stroke={cut(value)}
  />
  <Ticket job={job}>
    <div role="status">
      <p class="cuts-left">"{@board.cuts_left().with_noun("cut", "cuts")} left"</p>
      <p class="advice" class.warning={@warning is not none}>{@warning else advice(@board)}</p>
    </div>
    <div class="row">
      <button disabled={strokes.is_empty()} on.click={change_to(strokes[..strokes.size - 1])}>
        <Icon name={icons.undo_2}/>"Undo"
      </button>
      <button
        class="weigh"
        class.primary={not @board.can_cut()}
        disabled={not @board.is_ready()}
        on.click={on.serve()}
      >
        <Icon name={icons.scale}/>"Weigh the pieces"
      </button>
    </div>
    // The arrows come last, so that Undo doesn't move away as it takes their cuts back.
    if not strokes.is_empty() {
      <Nudges strokes={strokes} on.nudge={nudge(value.0, value.1)}/>
    }
  </Ticket>
}

pub view Served(job: Job, outcome: Outcome, next_label: Str, on.next) {
  var beat = 0
  live is_settled = @beat > job.orders.size

  task carry_pieces {
    // The pieces have to be drawn on the board before they can slide off it.
    for _ in 0..2 { _ = await Window.next_frame() }
    while not @is_settled {
      @beat += 1
      await sleep(slide_time)
    }
  }

  <Scene job={job} board={outcome.board} stations={stations_at(@beat, job, outcome.weighing)}>
    <Imprint whole={job.loaf.whole} board={outcome.board}/>
    if @is_settled { <FairCuts board={outcome.board} fair={outcome.fair}/> }
  </Scene>
  <Ticket job={job}>
    if @is_settled {
      <Verdict job={job} weighing={outcome.weighing}/>
      <Corrections fair={outcome.fair}/>
      if outcome.lean is some(lean) { <p class="lean muted">{describe_lean(lean)}</p> }
      <button class="primary" on.click={on.next()}>{next_label}</button>
    } else {
      <p class="advice">"Onto the scales…"</p>
    }
  </Ticket>
}

// The children are drawn on the board, under the pieces. The cuts' numbers go over them.
view Scene(
  job: Job,
  board: Board,
  stations: [Station],
  is_numbered: Bool = false,
  on.stroke: Stroke,
  children: view(),
) {
  <div id="scene" class="scene" class.numbered={is_numbered}>
    <Bubbles stations={stations}/>
    <Bench board={board} on.stroke={on.stroke(value)}>
      <Crust loaf={job.loaf}/>
      <Counter stations={stations}/>
      children()
      <Pieces pieces={board.pieces} stations={stations}/>
      if is_numbered { <CutNumbers board={board}/> }
    </Bench>
  </div>
}

view Ticket(job: Job, children: view()) {
  <section class="ticket paper">
    <hgroup>
      <h2>{job.loaf.bread.title}</h2>
      <p>"{job.loaf.grams} g, for {job.orders.size} customers"</p>
    </hgroup>
    children()
  </section>
}

fn why_no_cut(board: Board) -> Text {
  if board.can_cut() {
    "That cut nothing. Drag the knife right across the bread."
  } else {
    "Your cuts are used up. Weigh the pieces, or undo a cut."
  }
}

fn advice(board: Board) -> Text {
  missing = board.customers - board.pieces.size
  if not board.can_cut() {
    if missing == 0 { return "There’s a piece for everyone. Happy with them?" }
    return "That makes {board.pieces.size} pieces, to share among {board.customers}. Happy with them?"
  }

  last =
    board.steps.last() else return "Drag across the loaf to cut it into {board.customers} pieces."

  // A clipped tip is a piece too, so counting the pieces could make the job seem nearly done.
  more = if missing == board.cuts_left() {
    "You need {missing.with_noun("more piece", "more pieces")}."
  } else {
    "Keep cutting, since several pieces can make one share."
  }

  if last.parts_bread { more } else { "That opened it up, but nothing came away. {more}" }
}
