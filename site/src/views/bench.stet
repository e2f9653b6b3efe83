// The picture of the shop, in which the player draws the knife.
import ./paths
import ../rules/board { Board }
import ../rules/geometry { Segment, board_height, board_width }
import ../rules/knife { Stroke, plan_cut }

// The picture has the board's coordinates, and reaches above it to take in the counter.
const top = -300
const bottom = board_height + 14

// A stroke that's being drawn, and the pointer that's drawing it, or none for the keyboard.
type Drag { pointer: Int?, stroke: Stroke }

fn spot_of(event: PointerEvent) -> (i16, i16) {
  scale = F64(board_width) / event.width
  (whole_units(event.x * scale), whole_units(event.y * scale + F64(top)))
}

fn whole_units(position: F64) -> i16 { i16(position.round().to_int_clamped(-9999, 9999)) }

table arrow(key: Str) -> (Int, Int)? {
  "ArrowLeft"  => (-1, 0)
  "ArrowRight" => (1, 0)
  "ArrowUp"    => (0, -1)
  "ArrowDown"  => (0, 1)
  else         => none
}

pub view Bench(board: Board, on.stroke: Stroke, children: view()) {
  var drag: Drag? = none

  // Where the knife is, while the keyboard has it.
  var aim: (i16, i16)? = none

  fn press(event: PointerEvent) {
    if event.button != 0 or (@drag is some(drag) and drag.pointer is not none) { return }
    @aim = none
    (x, y) = spot_of(event)
    @drag = Drag { pointer: event.id, stroke: Stroke { x1: x, y1: y, x2: x, y2: y } }
  }

  fn move(event: PointerEvent) {
    if edit @drag is some(drag) and drag.pointer == event.id {
      (drag.stroke.x2, drag.stroke.y2) = spot_of(event)
    }
  }

  fn release(event: PointerEvent) {
    move(event)
    if @drag is some(drag) and drag.pointer == event.id {
      @drag = none
      on.stroke(drag.stroke)
    }
  }

  fn steer(event: KeyEvent) {
    if not board.can_cut() or event.ctrl or event.alt or event.meta { return }
    (x, y) = @aim else (i16(board_width / 2), i16(20))
    if arrow(event.key) is some((right, down)) {
      step = if event.shift { 2 } else { 20 }
      aim_at(Int(x) + right * step, Int(y) + down * step)
    } else if event.key is "Enter" | " " {
      if not event.repeat { begin_or_end_at(x, y) }
    } else {
      return
    }

    event.prevent_default()
  }

  fn aim_at(x: Int, y: Int) {
    spot = (i16(x.clamp(0, board_width)), i16(y.clamp(0, board_height)))
    @aim = spot
    if edit @drag is some(drag) { (drag.stroke.x2, drag.stroke.y2) = spot }
  }

  fn begin_or_end_at(x: i16, y: i16) {
    match @drag.take() {
      some(finished) => on.stroke(finished.stroke)
      none => @drag = Drag { pointer: none, stroke: Stroke { x1: x, y1: y, x2: x, y2: y } }
    }
  }

  <svg
    id="bench"
    class.can-cut={board.can_cut()}
    viewBox="0 {top} {board_width} {bottom - top}"
    role="application"
    aria-label="Cutting board. The arrow keys move the knife, and Enter begins and ends a cut."
    tabindex="0"
    on.pointerdown={press(event)}
    on.pointermove={move(event)}
    on.pointerup={release(event)}
    on.pointercancel={@drag = none}
    on.blur={
      @drag = none
      @aim = none
    }
    on.keydown={steer(event)}
    on.keydown.escape={@drag = none}
  >
    <Backdrop/>
    children()
    if board.can_cut() {
      if @drag is some(drag) {
        <Preview board={board} stroke={drag.stroke}/>
      } else if @aim is some((x, y)) {
        <Knife x={x} y={y}/>
      }
    }
  </svg>
}

view Backdrop() {
  <pattern id="tiles" width="100" height="100" patternUnits="userSpaceOnUse">
    <path class="grout" d="M0,1H100M0,51H100M25,1V51M75,51V101"/>
  </pattern>
  <rect class="wall" y={top} width={board_width} height="230"/>
  <rect fill="url(#tiles)" y={top} width={board_width} height="230"/>
  <rect class="counter" y="-80" width={board_width} height={bottom + 80}/>
  <rect class="board-edge" x="12" y="14" width="976" height="468" rx="30"/>
  <rect class="board" x="12" y="6" width="976" height="466" rx="30"/>
  for line in 1..12 {
    <path
      class="grain"
      d="M30,{line * 40}q{150 + line * 37 % 160},{line * 13 % 23 - 11} 470,0t470,0"
    />
  }
}

// The stroke so far, and the stretches of bread that it would cut if it ended now.
view Preview(board: Board, stroke: Stroke) {
  <path class="stroke" d={paths.lines([Segment { from: stroke.from(), to: stroke.to() }])}/>
  if plan_cut(board.pieces, stroke) is some(cut) {
    <path class="preview-edge" d={paths.lines(cut.segments())}/>
    <path class="preview" d={paths.lines(cut.segments())}/>
  }
  <Knife x={stroke.x2} y={stroke.y2}/>
}

view Knife(x: i16, y: i16) {
  <g class="knife" transform="translate({x} {y}) rotate(-25)">
    <path fill="#e6ebee" stroke="#6d7880" d="M0,0H96V-22H52Q18,-20 0,0Z"/>
    <rect fill="#47291a" x="94" y="-23" width="62" height="15" rx="6"/>
  </g>
}
