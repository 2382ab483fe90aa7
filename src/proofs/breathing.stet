// The three steps together keep each group's shape, and keep dancers who stand out in order. The
// terms that the steps' proofs share come first.
part of breathing

spec fn Axis.crossing(self) -> Axis {
  if self is :x { :y } else { :x }
}

spec fn distance(spots: Spots, axis: Axis, from: Int, to: Int) -> Int {
  if 0 <= from < 8 and 0 <= to < 8 { axis.of(spots[to].at) - axis.of(spots[from].at) } else { 0 }
}

spec fn face_alike(from: Spots, to: Spots) -> Bool {
  every i in 0..8 { to[i].facing == from[i].facing }
}

// Tells whether nobody has turned, or moved other than along the axis.
spec fn slide_along(axis: Axis, before: Spots, after: Spots) -> Bool {
  every i in 0..8 {
    after[i].facing == before[i].facing
      and axis.crossing().of(after[i].at) == axis.crossing().of(before[i].at)
  }
}

spec fn are_teams(teams: [List<Dancer>]) -> Bool {
  every i in 0..teams.size {
    every j in 0..i {
      every dancer in teams[i] { not teams[j].has(dancer) }
    }
  }
}

spec fn is_loner(teams: [List<Dancer>], dancer: Dancer) -> Bool {
  any team in teams { team.size == 1 and team[0] == dancer }
}

spec fn stay_whole(teams: [List<Dancer>], from: Spots, to: Spots, axis: Axis) -> Bool {
  every team in teams {
    every one in team {
      every other in team {
        distance(to, axis, Int(one), Int(other)) == distance(from, axis, Int(one), Int(other))
      }
    }
  }
}

// Tells whether there's a team for each group, and for each of the first `count` dancers who stands
// out.
spec fn are_teams_of(teams: [List<Dancer>], moving: [Group], count: Int) -> Bool {
  teams.size >= moving.size
    and (if are_separate(moving) { are_teams(teams) })
    and (every i in 0..moving.size {
      every one in moving[i].moves { teams[i].has(one.dancer) }
    })
    and (every team in teams {
      every dancer in team { Int(dancer) < count or is_in(dancer, moving) }
    })
    and every dancer in Dancer.all {
      Int(dancer) >= count or is_in(dancer, moving) or is_loner(teams, dancer)
    }
}

spec fn is_placed(spots: Spots, moves: [Move]) -> Bool {
  every one in moves { spots[Int(one.dancer)] == one.to }
}

// Tells whether the first `count` groups are placed, and dancers who are in no group stand still.
spec fn are_placed(square: Square, spots: Spots, moving: [Group], count: Int) -> Bool {
  (every dancer in Dancer.all {
    is_in(dancer, moving) or spots[Int(dancer)] == square.spots[Int(dancer)]
  })
    and every i in 0..moving.size {
      if i < count and are_separate(moving) { is_placed(spots, moving[i].moves) }
    }
}

proof fn two_keep_their_shape(
  one: Dancer,
  other: Dancer,
  teams: [List<Dancer>],
  index: Int,
  pictured: Spots,
  roomy: Spots,
  tight: Spots,
  ended: Spots,
  axis: Axis,
) {
  require 0 <= index < teams.size, teams[index].has(one), teams[index].has(other)
  require stay_whole(teams, pictured, roomy, axis), stay_whole(teams, roomy, tight, axis)
  require keep_their_shape(Dancer.all, tight, ended, axis)
  claim is_same_but_for_gaps(
    distance(pictured, axis, Int(one), Int(other)),
    distance(ended, axis, Int(one), Int(other)),
  )
}

proof fn breathing_keeps_the_shape(
  group: Group,
  teams: [List<Dancer>],
  index: Int,
  before: Spots,
  pictured: Spots,
  roomy: Spots,
  tight: Spots,
  ended: Spots,
) {
  require 0 <= index < teams.size, every one in group.moves { teams[index].has(one.dancer) }
  require is_placed(pictured, group.moves), face_alike(pictured, roomy)
  require is_spread_out(teams, before, pictured, roomy)
  require is_squeezed(teams, roomy, tight), is_closed_up(tight, ended)
  claim has_shape(ended, group)

  prove every one in group.moves {
    every other in group.moves {
      is_same_but_for_gaps(
        distance(pictured, :x, Int(one.dancer), Int(other.dancer)),
        distance(ended, :x, Int(one.dancer), Int(other.dancer)),
      )
        and is_same_but_for_gaps(
          distance(pictured, :y, Int(one.dancer), Int(other.dancer)),
          distance(ended, :y, Int(one.dancer), Int(other.dancer)),
        )
    }
  } by {
    two_keep_their_shape(one.dancer, other.dancer, teams, index, pictured, roomy, tight, ended, :x)
    two_keep_their_shape(one.dancer, other.dancer, teams, index, pictured, roomy, tight, ended, :y)
  }
}

proof fn two_keep_their_order(
  one: Dancer,
  other: Dancer,
  teams: [List<Dancer>],
  pictured: Spots,
  roomy: Spots,
  tight: Spots,
  ended: Spots,
  before: Spots,
  axis: Axis,
) {
  require is_loner(teams, one), pictured[Int(one)] == before[Int(one)]
  require is_loner(teams, other), pictured[Int(other)] == before[Int(other)]
  require loners_spread_out(teams, before, pictured, roomy, axis)
  require loners_stay_in_order(teams, roomy, tight, axis),
    keep_their_shape(Dancer.all, tight, ended, axis)
  claim is_same_way_round(
    distance(before, axis, Int(one), Int(other)),
    distance(ended, axis, Int(one), Int(other)),
  )
}

proof fn breathing_keeps_the_order(
  one: Dancer,
  other: Dancer,
  teams: [List<Dancer>],
  before: Spots,
  pictured: Spots,
  roomy: Spots,
  tight: Spots,
  ended: Spots,
) {
  require is_loner(teams, one), pictured[Int(one)] == before[Int(one)]
  require is_loner(teams, other), pictured[Int(other)] == before[Int(other)]
  require face_alike(pictured, roomy), is_spread_out(teams, before, pictured, roomy)
  require is_squeezed(teams, roomy, tight), is_closed_up(tight, ended)
  claim stay_in_order(before, ended, one, other)
  claim if every axis in Axis.all {
    neighbors_stay_together(teams, before, pictured, roomy, axis)
  } {
    stay_side_by_side(before, ended, one, other)
  }

  two_keep_their_order(one, other, teams, pictured, roomy, tight, ended, before, :x)
  two_keep_their_order(one, other, teams, pictured, roomy, tight, ended, before, :y)

  prove if every axis in Axis.all {
    neighbors_stay_together(teams, before, pictured, roomy, axis)
  } {
    stay_side_by_side(before, roomy, one, other)
  }

  // Squeezing can't bring neighbors any nearer, since they'd collide.
  prove stay_side_by_side(roomy, tight, one, other)
  prove stay_side_by_side(tight, ended, one, other)
}
