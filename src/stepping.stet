// From a squared set, the heads or the sides step into the middle to work with each other. They
// step back out if the call leaves them facing the walls that they came from.
import ./floor { Facing, Point, Spot, step }
import ./square { Dancer, Square }

fn ahead(facing: Facing, distance: Int) -> Point { Point { x: 0, y: distance }.turned(Int(facing)) }

fn is_parallel(one: Facing, other: Facing) -> Bool { one.turns_to(other) % 2 == 0 }

// Turns the floor so that `facing` is north, and returns the distances from the middle.
fn reach(at: Point, facing: Facing) -> (Int, Int) {
  turned = at.turned(facing.turns_to(:north))
  (turned.x.abs(), turned.y.abs())
}

fn is_facing_in_from_outside(spot: Spot) -> Bool {
  reach(spot.at, spot.facing) == (1, 3)
    and reach(spot.at.plus(ahead(spot.facing, step)), spot.facing) == (1, 1)
}

// Returns none unless the named dancers face each other across a squared set.
pub fn step_in(square: Square, named: [Dancer]) -> Square? {
  if named.size != 4 { return none }

  entry = square.spot(named[0]).facing
  var spots = square.spots
  for dancer in Dancer.all {
    spot = square.spot(dancer)
    if named.has(dancer) {
      if not is_parallel(spot.facing, entry) or not is_facing_in_from_outside(spot) { return none }
      spots[Int(dancer)].at = spot.at.plus(ahead(spot.facing, step))
    } else if reach(spot.at, entry) != (3, 1) {
      return none
    }
  }

  Square.of(spots)
}

// `entry` is the way that one of the named dancers faced as they stepped in. Returns none if they
// stay in the middle.
pub fn step_out(square: Square, named: [Dancer], entry: Facing) -> Square? {
  var spots = square.spots
  for dancer in named {
    spot = square.spot(dancer)
    if not is_parallel(spot.facing, entry) or reach(spot.at, entry) != (1, 1) { return none }

    is_on_far_side = spot.at.turned(entry.turns_to(:north)).y > 0
    spots[Int(dancer)].at = spot.at.plus(ahead(entry, if is_on_far_side { step } else { -step }))
  }

  Square.of(spots)
}
