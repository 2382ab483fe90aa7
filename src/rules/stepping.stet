// Who may step into the middle and back out, in the terms that the claims use.
part of stepping

// How far a place is from the middle, in the direction that someone faces.
spec fn along(at: Point, facing: Facing) -> Int {
  match facing {
    :north => at.y
    :east => at.x
    :south => -at.y
    :west => -at.x
  }
}

// The same, toward their right.
spec fn across(at: Point, facing: Facing) -> Int {
  match facing {
    :north => at.x
    :east => -at.y
    :south => -at.x
    :west => at.y
  }
}

spec fn is_either_way(facing: Facing, entry: Facing) -> Bool { Int(facing) % 2 == Int(entry) % 2 }

spec fn is_at_the_side(spot: Spot, entry: Facing) -> Bool {
  along(spot.at, entry) is -1 | 1 and across(spot.at, entry) is -3 | 3
}

spec fn is_ready(spot: Spot, is_named: Bool, entry: Facing) -> Bool {
  if is_named {
    is_either_way(spot.facing, entry)
      and along(spot.at, spot.facing) == -3
      and across(spot.at, spot.facing) is -1 | 1
  } else {
    is_at_the_side(spot, entry)
  }
}

// Tells whether four dancers face each other across a squared set, with the others at its sides.
spec fn may_step_in(square: Square, named: [Dancer]) -> Bool {
  named.size == 4 and every dancer in Dancer.all {
    is_ready(square.spots[Int(dancer)], named.has(dancer), square.spots[Int(named[0])].facing)
  }
}

spec fn is_in_the_box(spot: Spot, entry: Facing) -> Bool {
  is_either_way(spot.facing, entry) and spot.at.x is -1 | 1 and spot.at.y is -1 | 1
}

// A named dancer goes straight between the middle box and the outside, without turning. The others
// stand still at the sides.
spec fn is_a_step(inside: Spot, outside: Spot, is_named: Bool, entry: Facing) -> Bool {
  if not is_named { return is_at_the_side(inside, entry) and inside == outside }
  is_in_the_box(inside, entry)
    and outside.facing == inside.facing
    and across(outside.at, entry) == across(inside.at, entry)
    and along(outside.at, entry) == 3 * along(inside.at, entry)
}

spec fn are_a_step_apart(inside: Square, outside: Square, named: [Dancer], entry: Facing) -> Bool {
  every dancer in Dancer.all {
    is_a_step(inside.spots[Int(dancer)], outside.spots[Int(dancer)], named.has(dancer), entry)
  }
}
