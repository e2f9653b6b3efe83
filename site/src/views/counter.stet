// The customers, their scales, and the pieces on their way there.
import ./bread { BreadPiece }
import ./customer { Customer }
import ./pile { pile_up }
import ../rules/basket { Job, Order }
import ../rules/geometry { board_width, point }
import ../rules/piece { Piece }
import ../rules/weighing { Mood, Weighing, mood }

// The height of the scales' pans, and the room that a share has above one.
const pan_y = -84.0
const room_above_pan = 104.0

// A customer's scale. It has grams once its pieces have arrived.
pub data Station {
  order: Order,
  pieces: List<Int> = [],
  has_set_off: Bool = false,
  grams: Int? = none,
}

pub fn empty_stations(job: Job) -> List<Station> { job.orders.map(order => Station { order }) }

// At each beat, one customer's pieces set off and those of the one before arrive.
pub fn stations_at(beat: Int, job: Job, weighing: Weighing) -> List<Station> {
  List.filled_by(job.orders.size, customer => Station {
    order: job.orders[customer],
    pieces: weighing.pieces_of(customer),
    has_set_off: beat > customer,
    grams: if beat > customer + 1 { weighing.shares[customer] } else { none },
  })
}

fn Station.mood(self) -> Mood {
  if @grams is some(grams) { mood(@order.grams, grams) } else { :waiting }
}

fn spacing(stations: [Station]) -> F64 { F64(board_width) / F64(stations.size) }
fn middle_of(stations: [Station], index: Int) -> F64 { spacing(stations) * (F64(index) + 0.5) }
fn pan_width(stations: [Station]) -> F64 { min(spacing(stations) - 20.0, 240.0) }

pub view Counter(stations: [Station]) {
  for index, station in stations key index {
    <g transform="translate({middle_of(stations, index)} {pan_y})">
      <g transform="translate(0 -144)">
        <Customer customer={station.order.customer} mood={station.mood()}/>
      </g>
      <Scale width={pan_width(stations)} grams={station.grams}/>
    </g>
  }
}

view Scale(width: F64, grams: Int?) {
  <rect fill="#7d878c" x="-16" y="4" width="32" height="16"/>
  <path class="pan" d="M{-width / 2.0},0h{width}l-12,10h{24.0 - width}Z"/>
  <path class="housing" d="M-72,20H72L80,72H-80Z"/>
  <rect fill="#23302b" x="-62" y="25" width="124" height="42" rx="7"/>
  <text class="readout" class.lit={grams is not none} y="57">"{grams else 0} g"</text>
}

pub view Pieces(pieces: [Piece], stations: [Station]) {
  live boxes = pieces.map(piece => piece.bounds())
  live piles =
    pile_up(@boxes, stations.map(station => station.pieces), pan_width(stations), room_above_pan)

  for number, piece in pieces key number {
    foot = point(piece.bounds().middle().x, piece.bounds().high.y)
    (place, scale) = match stations.find_where(it => it.has_set_off and it.pieces.has(number)) {
      some(index) =>
        (point(middle_of(stations, index), pan_y).plus(@piles.feet[number]), @piles.shrink)
      none => (foot, 1.0)
    }
    move = place.minus(foot.times(scale))

    <g class="piece" style.transform="translate({move.x}px, {move.y}px) scale({scale})">
      <BreadPiece piece={piece} number={number}/>
    </g>
  }
}

// What's said over each scale. It's HTML, so that it stays readable when the picture is small.
pub view Bubbles(stations: [Station]) {
  <div class="bubbles" class.crowded={stations.size > 3}>
    <ul id="orders" aria-label="Orders">
      for index, station in stations key index {
        <li>
          <p class="bubble mood-{station.mood().name}">
            <small>
              "{station.order.customer.called} wants " <span>"{station.order.grams} g"</span>
            </small>
            <strong>{remark(station)}</strong>
          </p>
        </li>
      }
    </ul>
  </div>
}

fn remark(station: Station) -> Text {
  over = (station.grams else 0) - station.order.grams
  match station.mood() {
    :waiting => "{station.order.share()}, please"
    :delighted => if over == 0 { "To the gram!" } else { "Lovely!" }
    :content => "That’ll do."
    :lucky => "{over} g extra!"
    :cheated => "{-over} g short!"
  }
}
