// What it means for a picture to fit, and for groups to overlap, in the terms that the claims use.
part of groups

spec fn Placement.x_of(self, point: Point) -> Int {
  @middle.x + match @turns {
    0 => point.x
    1 => point.y
    2 => -point.x
    else => -point.y
  }
}

spec fn Placement.y_of(self, point: Point) -> Int {
  @middle.y + match @turns {
    0 => point.y
    1 => -point.x
    2 => -point.y
    else => point.x
  }
}

// Tells whether a spot of the picture lands on this spot of the floor.
spec fn Placement.lays(self, in_picture: Spot, on_floor: Spot) -> Bool {
  on_floor.at.x == @x_of(in_picture.at)
    and on_floor.at.y == @y_of(in_picture.at)
    and Int(on_floor.facing) == (Int(in_picture.facing) + @turns) % 4
}

spec fn Placement.keeps_clear(self, gap: Point, at: Point) -> Bool {
  not (-2 < at.x - @x_of(gap) < 2 and -2 < at.y - @y_of(gap) < 2)
}

// Tells whether the dancer stands where the role starts, and is the kind of dancer that it asks
// for.
spec fn takes(
  square: Square,
  named: [Dancer],
  placement: Placement,
  role: Role,
  dancer: Dancer,
) -> Bool {
  placement.lays(role.start, square.spots[Int(dancer)])
    and (role.part is none or role.part == dancer.part)
    and role.is_named == named.has(dancer)
}

// Tells whether every role has a dancer, and no named dancer stands in a gap.
spec fn fits(
  square: Square,
  named: [Dancer],
  arrangement: Arrangement,
  placement: Placement,
) -> Bool {
  (every role in arrangement.roles {
    any dancer in Dancer.all { takes(square, named, placement, role, dancer) }
  })
    and every gap in arrangement.gaps {
      every dancer in named { placement.keeps_clear(gap, square.spots[Int(dancer)].at) }
    }
}

spec fn plays(
  square: Square,
  named: [Dancer],
  placement: Placement,
  role: Role,
  move: Move,
) -> Bool {
  takes(square, named, placement, role, move.dancer)
    and placement.lays(role.end, move.to)
    and move.hands == role.hands
}

// Tells whether the arrangement fits there, and these are just the moves that it gives.
spec fn gives(
  square: Square,
  named: [Dancer],
  arrangement: Arrangement,
  placement: Placement,
  moves: [Move],
) -> Bool {
  fits(square, named, arrangement, placement)
    and (every role in arrangement.roles {
      any move in moves { plays(square, named, placement, role, move) }
    })
    and (every move in moves {
      any role in arrangement.roles { plays(square, named, placement, role, move) }
    })
}

pub spec fn is_in(dancer: Dancer, groups: [Group]) -> Bool {
  any group in groups { group.has(dancer) }
}

pub spec fn share_a_dancer(one: Group, other: Group) -> Bool {
  any dancer in Dancer.all { one.has(dancer) and other.has(dancer) }
}

pub spec fn are_separate(groups: [Group]) -> Bool {
  every i in 0..groups.size {
    every j in 0..groups.size { i == j or not share_a_dancer(groups[i], groups[j]) }
  }
}
