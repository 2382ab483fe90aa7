// Draws a square as text, from above, with the caller at the bottom.
import ./square { Dancer, Square }

const columns_per_half_step = 2

pub fn draw(square: Square) -> List<Text> {
  var left = 0, top = 0, bottom = 0
  for spot in square.spots {
    left = min(left, spot.at.x)
    top = max(top, spot.at.y)
    bottom = min(bottom, spot.at.y)
  }

  // Half steps get lines of their own only if somebody stands on one.
  line_height = if square.spots.all(spot => (top - spot.at.y) % 2 == 0) { 2 } else { 1 }
  from_the_left = Dancer.all.sorted_by(dancer => square.spot(dancer).at.x)
  var lines: List<Text> = List.filled((top - bottom) / line_height + 1, "")
  for dancer in from_the_left {
    spot = square.spot(dancer)
    edit line = lines[(top - spot.at.y) / line_height]
    line = line.pad_end((spot.at.x - left) * columns_per_half_step)
    line.add("{dancer.label}{spot.facing.arrow}")
  }

  lines
}
