// Lets a test write a square the way that a diagram shows it.
import ./floor { Facing, Point, Spot }
import ./hands { Hand }
import ./library { Call }
import ./square { Dancer, Square }

// Reads rows such as "B1^ . G1v / B2> …". The rows are a step apart, and each one is centered.
pub fn drawn(picture: Str) -> Square {
  var spots = [Spot(0, 0, :north); 8]
  rows = picture.split('/').list()
  for row_index, row in rows {
    cells = row.words().list()
    for index, cell in cells {
      if cell == "." { continue }
      dancer = Dancer.all.first_where(one => cell.starts_with(one.label)) else panic("no dancer")
      facing = Facing.all.first_where(one => cell.ends_with(one.arrow)) else panic("no arrow")
      spots[Int(dancer)] = Spot(2 * index + 1 - cells.size, rows.size - 1 - 2 * row_index, facing)
    }
  }

  Square.of(spots) else panic("the picture's dancers collide")
}

// Returns the place at a dancer's right or left hand.
pub fn beside(spot: Spot, hand: Hand) -> Point {
  spot.at.plus(Point { x: if hand is :right { 2 } else { -2 }, y: 0 }.turned(Int(spot.facing)))
}

// Reads the definition of one call, with a semicolon for each line break. It starts on line 2.
pub fn defined(definition: Str) -> Frozen<Call> {
  calls = library.read("call X\n{definition.replace(";", "\n")}") catch e { panic("{e.message}") }
  calls.find("X") else panic("the call isn't defined")
}
