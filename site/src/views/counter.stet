// The customers, their scales, and the pieces on their way there.
import ./bread { Slice }
import ./customer { Customer }
import ../rules/basket { Job, Order }
import ../rules/geometry { board_width, point }
import ../rules/piece { Piece }
import ../rules/weighing { Mood, Weighing, mood }

// The height of the scales' pans, and the room that a piece has above one.
const pan_y = -84.0
const room_above_pan = 104.0

// A scale. One with no order is for an offcut. It has a piece once that has left the board, and
// grams once it has arrived.
pub data Station { order: Order?, piece: Int? = none, grams: Int? = none }

// There's a scale for each customer, and one for each piece beyond those.
pub fn empty_stations(job: Job, pieces: Int) -> List<Station> {
  List.filled_by(max(job.orders.size, pieces), index => Station { order: job.orders.get(index) })
}

// At each beat, one piece sets off and the one before it arrives.
pub fn stations_at(beat: Int, job: Job, weighing: Weighing) -> List<Station> {
  var stations = empty_stations(job, weighing.weights.size)
  for index, piece in weighing.picks + weighing.offcuts() {
    if beat > index { stations[index].piece = piece }
    if beat > index + 1 { stations[index].grams = weighing.weights[piece] }
  }

  stations
}

fn Station.mood(self) -> Mood {
  if @order is some(order) and @grams is some(grams) { mood(order.grams, grams) } else { :waiting }
}

fn spacing(stations: [Station]) -> F64 { F64(board_width) / F64(stations.size) }
fn middle_of(stations: [Station], index: Int) -> F64 { spacing(stations) * (F64(index) + 0.5) }
fn pan_width(stations: [Station]) -> F64 { min(spacing(stations) - 20.0, 240.0) }

pub view Counter(stations: [Station]) {
  for index, station in stations key index {
    <g transform="translate({middle_of(stations, index)} {pan_y})">
      if station.order is some(order) {
        size = min(1.0, spacing(stations) / 150.0)
        <g transform="translate(0 4) scale({size}) translate(0 -148)">
          <Customer customer={order.customer} mood={station.mood()}/>
        </g>
      }
      <Scale width={pan_width(stations)} grams={station.grams}/>
    </g>
  }
}

view Scale(width: F64, grams: Int?) {
  <rect fill="#7d878c" x="-16" y="4" width="32" height="16"/>
  <path class="pan" d="M{-width / 2.0},0h{width}l-12,10h{24.0 - width}Z"/>
  <g transform="scale({min(1.0, width / 170.0)} 1)">
    <path class="housing" d="M-72,20H72L80,72H-80Z"/>
    <rect fill="#23302b" x="-62" y="25" width="124" height="42" rx="7"/>
    <text class="readout" class.lit={grams is not none} y="57">"{grams else 0} g"</text>
  </g>
}

pub view Pieces(pieces: [Piece], stations: [Station]) {
  live shrink = shrink_to_fit(pieces, pan_width(stations))

  for number, piece in pieces key number {
    foot = point(piece.bounds().middle().x, piece.bounds().high.y)
    (place, scale) = match stations.find_where(station => station.piece == number) {
      some(index) => (point(middle_of(stations, index), pan_y), @shrink)
      none => (foot, 1.0)
    }
    move = place.minus(foot.times(scale))

    <g class="piece" style.transform="translate({move.x}px, {move.y}px) scale({scale})">
      <Slice piece={piece} number={number}/>
    </g>
  }
}

// All the pieces shrink alike, so that they can still be compared on the scales.
fn shrink_to_fit(pieces: [Piece], width: F64) -> F64 {
  var shrink = 1.0
  for piece in pieces {
    bounds = piece.bounds()
    shrink = min(shrink, min(width / bounds.width(), room_above_pan / bounds.height()))
  }

  shrink
}

// What's said over each scale. It's HTML, so that it stays readable when the picture is small.
pub view Bubbles(stations: [Station]) {
  <ul class="bubbles" class.crowded={stations.size > 3} aria-label="Orders">
    for index, station in stations key index {
      if station.order is some(order) {
        <li>
          <p class="bubble mood-{station.mood().name}">
            <small>"{order.customer.called} wants " <span>"{order.grams} g"</span></small>
            <strong>{remark(order, station)}</strong>
          </p>
        </li>
      } else {
        <li class="offcut">"Left over"</li>
      }
    }
  </ul>
}

fn remark(order: Order, station: Station) -> Text {
  over = (station.grams else 0) - order.grams
  match station.mood() {
    :waiting => "{order.share()}, please"
    :delighted => if over == 0 { "To the gram!" } else { "Lovely!" }
    :content => "That’ll do."
    :lucky => "{over} g extra!"
    :cheated => "{-over} g short!"
  }
}
