// From a squared set, the heads or the sides step into the middle to work with each other. They
// step back out if the call leaves them facing the walls that they came from, and the others still
// at the sides.
part rules/stepping, proofs/stepping

import ./floor { Facing, Point, Spot, step }
import ./square { Dancer, Square }

fn ahead(facing: Facing, distance: Int) -> Point { Point { x: 0, y: distance }.turned(Int(facing)) }

fn is_parallel(one: Facing, other: Facing) -> Bool { one.turns_to(other) % 2 == 0 }

// Turns the floor so that `facing` is north, and returns the distances from the middle.
fn reach(at: Point, facing: Facing) -> (Int, Int) {
  claim result.0 == across(at, facing).abs() and result.1 == along(at, facing).abs()

  turned = at.turned(facing.turns_to(:north))
  (turned.x.abs(), turned.y.abs())
}

fn is_facing_in_from_outside(spot: Spot) -> Bool {
  reach(spot.at, spot.facing) == (1, 3)
    and reach(spot.at.plus(ahead(spot.facing, step)), spot.facing) == (1, 1)
}

fn if_at_the_side(spot: Spot, entry: Facing) -> Spot? {
  if reach(spot.at, entry) == (3, 1) { spot } else { none }
}

// Returns where one dancer stands once the named ones have stepped in.
fn stepped_in(spot: Spot, is_named: Bool, entry: Facing) -> Spot? {
  claim (result is not none) == is_ready(spot, is_named, entry)
  claim if result is some(inside) { is_a_step(inside, spot, is_named, entry) }

  if not is_named { return if_at_the_side(spot, entry) }
  if not is_parallel(spot.facing, entry) or not is_facing_in_from_outside(spot) { return none }
  Spot { ..spot, at: spot.at.plus(ahead(spot.facing, step)) }
}

// Returns none unless the named dancers face each other across a squared set.
pub fn step_in(square: Square, named: [Dancer]) -> Square? {
  claim (result is not none) == may_step_in(square, named)
  claim if result is some(inside) {
    are_a_step_apart(inside, square, named, square.spot(named[0]).facing)
  }

  if named.size != 4 { return none }

  entry = square.spot(named[0]).facing
  var spots = square.spots
  for at, dancer in Dancer.all {
    spots[at] = try stepped_in(square.spot(dancer), named.has(dancer), entry)
  }

  proof nobody_collides_stepping_in(square, spots, named, entry)
  Square.of(spots)
}

// Returns where one dancer stands once the named ones have stepped out.
fn stepped_out(spot: Spot, is_named: Bool, entry: Facing) -> Spot? {
  claim every outside: Spot {
    is_a_step(spot, outside, is_named, entry) == (result == outside)
  }

  if not is_named { return if_at_the_side(spot, entry) }
  if not is_parallel(spot.facing, entry) or reach(spot.at, entry) != (1, 1) { return none }

  is_on_far_side = spot.at.turned(entry.turns_to(:north)).y > 0
  Spot { ..spot, at: spot.at.plus(ahead(entry, if is_on_far_side { step } else { -step })) }
}

// `entry` is the way that one of the named dancers faced as they stepped in. Returns none if they
// stay in the middle.
pub fn step_out(square: Square, named: [Dancer], entry: Facing) -> Square? {
  claim if result is some(outside) { are_a_step_apart(square, outside, named, entry) }
  claim every outside: Square {
    if are_a_step_apart(square, outside, named, entry) { result is not none }
  }

  var spots = square.spots
  for at, dancer in Dancer.all {
    invariant every i in 0..at {
      is_a_step(square.spots[i], spots[i], named.has(Dancer.all[i]), entry)
    }

    spots[at] = try stepped_out(square.spot(dancer), named.has(dancer), entry)
  }

  Square.of(spots)
}
