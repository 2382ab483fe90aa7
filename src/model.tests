// A slow and obvious account of which ways fit a call, to compare with the real search. It tries
// every picture at every place and in every rotation, and then every choice of the groups found.
// It shares only the floor's geometry and the breathing with the real code.
import ./arrangement { Arrangement }
import ./breathing
import ./floor { Point, Spot, Turns }
import ./groups { Group, Move }
import ./hands { Hands }
import ./library { Call }
import ./square { Dancer, Spots, Square }

fn laid(spot: Spot, turns: Turns, middle: Point) -> Spot {
  turned = spot.turned(turns)
  Spot(turned.at.x + middle.x, turned.at.y + middle.y, turned.facing)
}

fn group_at(
  square: Square,
  named: [Dancer],
  arrangement: Arrangement,
  turns: Turns,
  middle: Point,
) -> Group? {
  var moves = List<Move>()
  for role in arrangement.roles {
    for dancer in Dancer.all {
      if square.spot(dancer) != laid(role.start, turns, middle) { continue }
      if role.part is some(part) and part != dancer.part { continue }
      if role.is_named != named.has(dancer) { continue }
      moves.push(Move { dancer, to: laid(role.end, turns, middle), hands: role.hands })
    }

    if moves.is_empty() { return none }
  }

  for gap in arrangement.gaps {
    at = laid(Spot { at: gap, facing: :north }, turns, middle).at
    if named.any(dancer => square.spot(dancer).at.overlaps(at)) { return none }
  }

  moves.sort_by(move => Int(move.dancer))
  if moves.size == arrangement.roles.size { Group { line: 0, moves } } else { none }
}

// Returns each different result of dancing the call. The square has to be within 7 of the origin.
pub fn results(square: Square, named: [Dancer], call: Call) -> List<(Spots, [Hands; 8])> {
  var choices: List<List<Group>> = [[]]
  for arrangement in call.arrangements {
    for turns in 0..4 {
      for x in -7..=7 {
        for y in -7..=7 {
          group = group_at(square, named, arrangement, turns, Point { x, y }) else continue
          with_room = choices.filter(
            chosen => chosen.all(other => not group.dancers().any(dancer => other.has(dancer)))
          )
          choices.append(with_room.map(chosen => chosen + [group]))
        }
      }
    }
  }

  var found = List<(Spots, [Hands; 8])>()
  for chosen in choices {
    if not named.all(dancer => chosen.any(group => group.has(dancer))) { continue }
    var hands = [Hands {}; 8]
    for move in chosen.flat_map(group => group.moves) { hands[Int(move.dancer)] = move.hands }
    found.push_unique((breathing.move(square, chosen), hands))
  }

  found
}
