// Finds the groups of dancers who stand as one of a call's arrangements does, in any rotation.
part rules/groups, proofs/groups

import ./arrangement { Arrangement, Role }
import ./floor { Point, Spot, Turns }
import ./hands { Hands }
import ./library { Call }
import ./square { Dancer, Square }

pub data Move { dancer: Dancer, to: Spot, hands: Hands }

pub data Group {
  line: Int,          // where the library gives the arrangement
  moves: List<Move>,  // in the order of `Dancer.all`
}
  where moves.size > 0 and every i in 0..moves.size {
    every j in 0..i { Int(moves[j].dancer) < Int(moves[i].dancer) }
  }

pub fn Group.dancers(self) -> List<Dancer> { @moves.map(move => move.dancer) }

pub fn Group.has(self, dancer: Dancer) -> Bool { @moves.any(move => move.dancer == dancer) }

// How a picture is laid on the floor.
data Placement { turns: Turns, middle: Point }

fn Placement.point(self, point: Point) -> Point {
  claim result.x == @x_of(point) and result.y == @y_of(point)

  point.turned(@turns).plus(@middle)
}

fn Placement.spot(self, spot: Spot) -> Spot {
  claim every other: Spot { @lays(spot, other) == (other == result) }

  Spot { at: @point(spot.at), facing: spot.facing.turned(@turns) }
}

// Returns the only placement that lays a spot of the picture on this spot of the floor.
fn placement_onto(in_picture: Spot, on_floor: Spot) -> Placement {
  claim every other: Placement { other.lays(in_picture, on_floor) == (other == result) }

  turns = in_picture.facing.turns_to(on_floor.facing)
  Placement { turns, middle: on_floor.at.minus(in_picture.at.turned(turns)) }
}

fn may_take(dancer: Dancer, role: Role, named: [Dancer]) -> Bool {
  (role.part else dancer.part) == dancer.part and role.is_named == named.has(dancer)
}

fn group_at(
  square: Square,
  named: [Dancer],
  arrangement: Arrangement,
  placement: Placement,
) -> Group? {
  claim (result is not none) == fits(square, named, arrangement, placement)
  claim if result is some(group) {
    group.line == arrangement.line and gives(square, named, arrangement, placement, group.moves)
  }

  var moves = List<Move>()
  for role in arrangement.roles {
    start = placement.spot(role.start)
    dancer = try Dancer.all.first_where(dancer => square.spot(dancer) == start)
    if not may_take(dancer, role, named) { return none }
    moves.push(Move { dancer, to: placement.spot(role.end), hands: role.hands })
  }

  // A dancer who isn't named may stand in a gap, as the centers do when the ends trade.
  for gap in arrangement.gaps {
    at = placement.point(gap)
    if named.any(dancer => square.spot(dancer).at.overlaps(at)) { return none }
  }

  moves.sort_by(move => Int(move.dancer))
  Group { line: arrangement.line, moves }
}

// The groups may overlap. One that fits again with the same moves, as a symmetric picture does
// when it's upside down, is listed only once.
pub fn find(square: Square, named: [Dancer], call: Call) -> List<Group> {
  // Each group is one of the call's pictures, laid somewhere on the floor.
  claim every group in result {
    any arrangement in call.arrangements {
      group.line == arrangement.line
        and any placement: Placement { gives(square, named, arrangement, placement, group.moves) }
    }
  }

  // Wherever a picture fits, in whichever rotation, that group is found.
  claim every arrangement in call.arrangements {
    every placement: Placement {
      if fits(square, named, arrangement, placement) {
        any group in result { gives(square, named, arrangement, placement, group.moves) }
      }
    }
  }

  var groups = List<Group>(), seen = Set<List<Move>>()
  for arrangement in call.arrangements {
    invariant every moves in seen {
      any group in groups { group.moves == moves }
    }

    for at, spot in square.spots {
      invariant has_all(square, named, arrangement, at, groups)

      placement = placement_onto(arrangement.roles[0].start, spot)
      if group_at(square, named, arrangement, placement) is some(group) and seen.add(group.moves) {
        groups.push(group)
      }
    }
  }

  groups
}
