// One loaf, from the first cut to the weighing.
import icons { Icon }
import ./bench { Bench }
import ./bread { Crust }
import ./counter { Bubbles, Counter, Pieces, empty_stations, stations_at }
import ./hindsight { Corrections, FairCuts, Imprint }
import ./verdict { Verdict }
import ../rules/basket { Job }
import ../rules/board { Board, replay }
import ../rules/fair { recut }
import ../rules/knife { Stroke, plan_cut }
import ../rules/weighing { weigh }

// How long a piece takes to reach its scale, as in counter.css.
const slide_time = 600ms

pub view Turn(job: Job, on.next) {
  var strokes: List<Stroke> = []
  var was_refused = false
  var is_served = false
  var beat = 0
  live board = replay(job, @strokes) else panic("only strokes that cut are kept")
  live weighing = if @is_served { some(weigh(job, @board.pieces)) } else { none }
  live fair = @weighing.map(weighed => recut(job, @board, weighed))
  live is_settled = @beat > @board.pieces.size
  live stations = match @weighing {
    some(weighing) => stations_at(@beat, job, weighing)
    none => empty_stations(job, @board.pieces.size)
  }

  fn cut(stroke: Stroke) {
    @was_refused = @board.is_ready() or plan_cut(@board.pieces, stroke) is none
    if not @was_refused { @strokes.push(stroke) }
  }

  fn undo() {
    _ = @strokes.pop()
    @was_refused = false
  }

  task carry_pieces {
    run while @is_served

    while not @is_settled {
      @beat += 1
      await sleep(slide_time)
    }
  }

  <div class="turn">
    <div class="scene">
      <Bubbles stations={@stations}/>
      <Bench board={@board} label="Cutting board" on.stroke={cut(value)}>
        <Crust loaf={job.loaf}/>
        <Counter stations={@stations}/>
        if @fair is some(fair) {
          <Imprint whole={job.loaf.whole} board={@board}/>
          if @is_settled { <FairCuts board={@board} fair={fair}/> }
        }
        <Pieces pieces={@board.pieces} stations={@stations}/>
      </Bench>
    </div>
    <section class="ticket">
      <hgroup>
        <h2>{job.loaf.bread.title}</h2>
        <p>"{job.loaf.grams} g, for {job.orders.size} customers"</p>
      </hgroup>
      if @weighing is some(weighing) and @fair is some(fair) and @is_settled {
        <Verdict job={job} weighing={weighing}/>
        <Corrections fair={fair}/>
        <button class="primary" on.click={on.next()}>"Next loaf"</button>
      } else if @is_served {
        <p class="advice">"Onto the scales…"</p>
      } else {
        <p role="status" class="advice" class.warning={@was_refused}>
          {advice(@board, @was_refused)}
        </p>
        <div class="row">
          <button disabled={@strokes.is_empty()} on.click={undo()}>
            <Icon name={icons.undo_2}/>"Undo"
          </button>
          <button class="primary" disabled={not @board.is_ready()} on.click={@is_served = true}>
            <Icon name={icons.scale}/>"Weigh the pieces"
          </button>
        </div>
      }
    </section>
  </div>
}

fn advice(board: Board, was_refused: Bool) -> Text {
  missing = board.customers - board.pieces.size
  if was_refused and board.is_ready() {
    return "Everyone has a piece already. Weigh them, or undo a cut."
  }

  if was_refused {
    return "That cut nothing. Drag the knife right across the bread."
  }

  if missing == 0 { return "There’s a piece for everyone. Happy with them?" }
  if missing < 0 {
    return "That makes {board.pieces.size} pieces. Each customer gets one, so {-missing} will be left over."
  }

  last =
    board.steps.last() else return "Drag across the loaf to cut it into {board.customers} pieces."
  more = "You need {missing.with_noun("more piece", "more pieces")}."
  if last.before.size == board.pieces.size {
    "That opened it up, but nothing came away. {more}"
  } else {
    more
  }
}
