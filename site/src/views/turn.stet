// One loaf, from the first cut to the weighing.
import icons { Icon }
import ./bench { Bench }
import ./bread { Crust, Slice }
import ../rules/basket { Job }
import ../rules/board { Board, replay }
import ../rules/knife { Stroke, plan_cut }

pub view Turn(job: Job, on.next) {
  var strokes: List<Stroke> = []
  var was_refused = false
  live board = replay(job, @strokes) else panic("only strokes that cut are kept")

  fn cut(stroke: Stroke) {
    @was_refused = @board.is_ready() or plan_cut(@board.pieces, stroke) is none
    if not @was_refused { @strokes.push(stroke) }
  }

  fn undo() {
    _ = @strokes.pop()
    @was_refused = false
  }

  <div class="turn">
    <div class="scene">
      <Bench board={@board} label="Cutting board" on.stroke={cut(value)}>
        <Crust loaf={job.loaf}/>
        for number, piece in @board.pieces key number { <Slice piece={piece} number={number}/> }
      </Bench>
    </div>
    <section class="ticket">
      <hgroup>
        <h2>{job.loaf.bread.title}</h2><p>"{job.loaf.grams} g, for {job.orders.size} customers"</p>
      </hgroup>
      <p role="status" class="advice" class.warning={@was_refused}>
        {advice(@board, @was_refused)}
      </p>
      <div class="row">
        <button disabled={@strokes.is_empty()} on.click={undo()}>
          <Icon name={icons.undo_2}/>"Undo"
        </button>
        <button class="primary" on.click={on.next()}>"Next loaf"</button>
      </div>
    </section>
  </div>
}

fn advice(board: Board, was_refused: Bool) -> Text {
  missing = board.customers - board.pieces.size
  if was_refused and board.is_ready() {
    return "Everyone has a piece already. Weigh them, or undo a cut."
  }

  if was_refused {
    return "That cut nothing. Drag the knife right across the bread."
  }

  if missing == 0 { return "There’s a piece for everyone. Happy with them?" }
  if missing < 0 {
    return "That makes {board.pieces.size} pieces. Each customer gets one, so {-missing} will be left over."
  }

  last =
    board.steps.last() else return "Drag across the loaf to cut it into {board.customers} pieces."
  more = "You need {missing.with_noun("more piece", "more pieces")}."
  if last.before.size == board.pieces.size {
    "That opened it up, but nothing came away. {more}"
  } else {
    more
  }
}
