// Moves groups of dancers, and lets the square breathe as real dancers do, in three steps:
//
// 1. Making room pushes others away from a group that has changed shape.
// 2. Squeezing takes back the floor that a group left by getting narrower, even where others stand
//    in the same rows or files. It could bend a group or cause a collision, so it checks each move.
// 3. Closing up takes out the rows and files that have nobody in them, whatever emptied them. It
//    needs no check, and it's the only step that may change a group's shape.
//
// A team is a group, or one dancer who stands out. The spots are `before` as the call starts,
// `pictured` where the pictures alone put everyone, `roomy` after step 1 and `tight` after step 2.
//
// East-west and north-south are worked out separately, and always by distance from the middle, so
// that no direction is treated differently from another.
part breathing/making_room, breathing/squeezing, breathing/closing_up
part rules/breathing, proofs/breathing, proofs/making_room, proofs/squeezing, proofs/closing_up

import ./floor { Point, Spot, step }
import ./groups { Group, Move, are_separate, is_in }
import ./square { Dancer, Spots, Square }

type Axis = x | y

fn Axis.of(self, point: Point) -> Int {
  match self {
    :x => point.x
    :y => point.y
  }
}

fn Axis.point(self, place: Int) -> Point {
  match self {
    :x => Point { x: place, y: 0 }
    :y => Point { x: 0, y: place }
  }
}

// Joins what was worked out for each axis. Both start from the same spots, so neither is favored.
fn combined(east_west: Spots, north_south: Spots) -> Spots {
  claim slide_along(:y, east_west, result)
  claim every i in 0..8 { result[i].at.y == north_south[i].at.y }

  var spots = east_west
  for at in 0..8 { spots[at].at.y = north_south[at].at.y }
  spots
}

// The strip of floor that some dancers take up, along one axis.
data Span { low: Int, high: Int } where low < high

fn span_of(spots: Spots, dancers: [Dancer], axis: Axis) -> Span {
  places = dancers.map(dancer => axis.of(spots[Int(dancer)].at))
  low = places.min() else panic("a group has dancers")
  high = places.max() else panic("a group has dancers")
  Span { low: low - step / 2, high: high + step / 2 }
}

fn Span.width(self) -> Int { @high - @low }

// Returns where the pictures alone would put everyone.
fn placed(square: Square, moving: [Group]) -> Spots {
  claim are_placed(square, result, moving, moving.size)

  var spots = square.spots
  for index, group in moving {
    for at, one in group.moves {
      invariant are_placed(square, spots, moving, index) and is_placed(spots, group.moves[..at])

      prove group.has(one.dancer)
      spots[Int(one.dancer)] = one.to
    }
  }

  spots
}

fn teams_of(moving: [Group]) -> List<List<Dancer>> {
  claim are_teams_of(result, moving, 8)

  var teams = moving.map(group => group.dancers())
  for at, dancer in Dancer.all {
    invariant are_teams_of(teams, moving, at)

    if not moving.any(group => group.has(dancer)) { teams.push([dancer]) }
  }

  teams
}

// Returns where everyone stands after these groups, which share no dancer, have moved. Breathing
// only makes room for a change of shape, so dancers who walk into each other still collide.
pub fn move(square: Square, moving: [Group]) -> Spots {
  // Each group ends in the shape of its picture, less any empty floor that has closed up.
  claim if are_separate(moving) {
    every group in moving { has_shape(result, group) }
  }

  // Dancers who stand out don't turn, or pass each other.
  claim every dancer: Dancer {
    is_in(dancer, moving) or result[Int(dancer)].facing == square.spot(dancer).facing
  }

  claim every one: Dancer {
    every other: Dancer {
      if are_separate(moving) and not is_in(one, moving) and not is_in(other, moving) {
        stay_in_order(square.spots, result, one, other)
      }
    }
  }

  // Two of them who are shoulder to shoulder stay so, unless that would make somebody collide.
  spec unparted = spread_out(placed(square, moving), square.spots, teams_of(moving), :usual)
  claim every one: Dancer {
    every other: Dancer {
      if are_separate(moving)
          and not is_in(one, moving)
          and not is_in(other, moving)
          and are_all_clear(unparted) {
        stay_side_by_side(square.spots, result, one, other)
      }
    }
  }

  pictured = placed(square, moving)
  teams = teams_of(moving)
  roomy = with_room(pictured, square.spots, teams)
  tight = squeezed(roomy, square.spots, teams)
  var spots = tight
  close_up(edit spots, :x)
  close_up(edit spots, :y)
  prove is_closed_up(tight, spots)
  prove every i in 0..moving.size {
    if are_separate(moving) { has_shape(spots, moving[i]) }
  } by {
    breathing_keeps_the_shape(moving[i], teams, i, square.spots, pictured, roomy, tight, spots)
  }

  prove every one in Dancer.all {
    every other in Dancer.all {
      if are_separate(moving) and not is_in(one, moving) and not is_in(other, moving) {
        stay_in_order(square.spots, spots, one, other)
          and if are_all_clear(unparted) { stay_side_by_side(square.spots, spots, one, other) }
      }
    }
  } by {
    breathing_keeps_the_order(one, other, teams, square.spots, pictured, roomy, tight, spots)
  }

  spots
}
