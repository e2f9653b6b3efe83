// Numbers the player's cuts on the board, for the arrows and the corrections to refer to.
import ../rules/board { Board }
import ../rules/geometry { Point, board_height, board_width }

const tag_radius = 16.0

pub view CutNumbers(board: Board) {
  for index, place in number_places(board) key index {
    <circle class="tag" cx={place.x} cy={place.y} r={tag_radius}/>
    <text class="tag-number" x={place.x} y={place.y + 8.0}>{index + 1}</text>
  }
}

// A number goes near the start of its cut. If it would cover an earlier one there, it goes to the
// nearest free spot on the cut's line, if the board has one.
fn number_places(board: Board) -> List<Point> {
  var places = List<Point>()
  for step in board.steps {
    first = step.cut.segments()[0]
    start = first.from.toward(first.to, 0.15)
    spots = [0, 1, -1, 2, -2, 3, -3, 4, -4, 5, -5, 6, -6].map(strides => {
      start.plus(step.cut.line.direction.times(F64(strides) * 1.5 * tag_radius))
    })

    places.push(spots.first_where(spot => is_free(spot, places)) else start)
  }

  places
}

fn is_free(spot: Point, taken: [Point]) -> Bool {
  tag_radius < spot.x < F64(board_width) - tag_radius
    and tag_radius < spot.y < F64(board_height) - tag_radius
    and taken.all(other => other.distance(spot) >= 2.0 * tag_radius)
}
