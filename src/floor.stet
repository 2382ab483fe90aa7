// Where a dancer stands and faces.
//
// The origin is the middle of the square, x grows to the east and y to the north. The unit is half
// a step, so that a diamond's points fall on the grid. Dancers side by side are 2 apart.

pub const step = 2

// These go clockwise.
pub table Facing | arrow: Str {
  north          | "^"
  east           | ">"
  south          | "v"
  west           | "<"
}

// A number of quarter turns, clockwise.
pub type Turns = Int where 0 <= it <= 3

pub fn Facing.turned(self, turns: Turns) -> Facing { Facing.all[(Int(self) + turns) % 4] }

pub fn Facing.turns_to(self, other: Facing) -> Turns { (Int(other) - Int(self) + 4) % 4 }

// Any Int that can be negated, so that turning can't overflow.
type Coordinate = Int where it > Int.min_value()

pub data Point { x: Coordinate, y: Coordinate }

pub fn Point.plus(self, other: Point) -> Point { Point { x: @x + other.x, y: @y + other.y } }

pub fn Point.minus(self, other: Point) -> Point { Point { x: @x - other.x, y: @y - other.y } }

// Turns the point about the origin.
pub fn Point.turned(self, turns: Turns) -> Point {
  match turns {
    0 => self
    1 => Point { x: @y, y: -@x }
    2 => Point { x: -@x, y: -@y }
    else => Point { x: -@y, y: @x }
  }
}

// Tells whether there's a whole step between two places, one way or the other.
pub spec fn are_clear(one: Point, other: Point) -> Bool {
  one.x - other.x >= 2 or other.x - one.x >= 2 or one.y - other.y >= 2 or other.y - one.y >= 2
}

// A dancer takes up one step each way, so two can bump without being on the very same point.
pub fn Point.overlaps(self, other: Point) -> Bool {
  claim result == not are_clear(self, other)

  (@x - other.x).abs() < step and (@y - other.y).abs() < step
}

pub data Spot { at: Point, facing: Facing }

pub fn Spot.new(x: Int, y: Int, facing: Facing) -> Spot { Spot { at: Point { x, y }, facing } }

// Turns the spot about the origin.
pub fn Spot.turned(self, turns: Turns) -> Spot {
  Spot { at: @at.turned(turns), facing: @facing.turned(turns) }
}

expect Spot(1, 3, :north).turned(1) == Spot(3, -1, :east)
expect Point { x: 0, y: 0 }.overlaps(Point { x: 1, y: -1 })
expect not Point { x: 0, y: 0 }.overlaps(Point { x: 1, y: 2 })

test "turns add up" (x: i8, y: i8, facing: Facing, first: Turns, second: Turns) {
  spot = Spot(x, y, facing)
  expect spot.turned(first).turned(second) == spot.turned((first + second) % 4)
  expect facing.turns_to(facing.turned(first)) == first
}
