// Draws a square as text, from above, with the caller at the bottom.
part rules/diagram, proofs/diagram

import ./floor { Point }
import ./square { Dancer, Square }

const columns_per_half_step = 2

// The part of the floor that's drawn, and how many half steps each line of text stands for.
data Frame { left: Int, top: Int, bottom: Int, line_height: Int } where line_height is 1 | 2

fn frame_of(square: Square) -> Frame {
  claim every spot in square.spots { result.holds(spot.at) }

  var left = 0, top = 0, bottom = 0
  for spot in square.spots {
    left = min(left, spot.at.x)
    top = max(top, spot.at.y)
    bottom = min(bottom, spot.at.y)
  }

  // Half steps get lines of their own only if somebody stands on one.
  line_height = if square.spots.all(spot => (top - spot.at.y) % 2 == 0) { 2 } else { 1 }
  Frame { left, top, bottom, line_height }
}

fn mark_of(square: Square, dancer: Dancer) -> Text {
  claim result.size == 3 and is_mark(result.bytes, 0, square, dancer)

  "{dancer.label}{square.spot(dancer).facing.arrow}"
}

fn add_at(edit line: Text, column: Int, mark: Str) {
  proved require line.size <= column
  claim line.size == column + mark.size
  claim every i in 0..line.size {
    line[i]
      == if i < (old line).size {
        (old line)[i]
      } else if i < column {
        ' '
      } else {
        mark[i - column]
      }
  }

  line.add(" ".repeat(column - line.size))
  line.add(mark)
}

pub fn draw(square: Square) -> List<Text> {
  // Each dancer is drawn once, to scale and facing the right way, and the rest is blank.
  claim shows(result, square, frame_of(square), Dancer.all)

  frame = frame_of(square)
  from_the_left = Dancer.all.sorted_by(dancer => square.spot(dancer).at.x)
  var lines: List<Text> = List.filled((frame.top - frame.bottom) / frame.line_height + 1, "")
  for index, dancer in from_the_left {
    invariant shows(lines, square, frame, from_the_left[..index])
    invariant every i in index..8 { has_room(lines, square, frame, from_the_left[i]) }

    at = square.spot(dancer).at
    column = (at.x - frame.left) * columns_per_half_step
    spec before = lines
    add_at(edit lines[(frame.top - at.y) / frame.line_height], column, mark_of(square, dancer))
    proof one_more_is_shown(before, lines, square, frame, from_the_left[..index], dancer)
    prove every i in index + 1..8 { has_room(lines, square, frame, from_the_left[i]) } by {
      room_is_left(before, lines, square, frame, dancer, from_the_left[i])
    }
  }

  lines
}
