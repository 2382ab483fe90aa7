import random
import ./drawn { defined, drawn }

// Moves every group that fits, in each rotation of the square.
fn expect_move(from: Str, definition: Str, to: Str) {
  turns = each(0..4)
  before = drawn(from).turned(turns)
  expect move(before, groups.find(before, Dancer.all, defined(definition)))
    == drawn(to).turned(turns).spots
}

// It asks for a boy so that the middle four of facing lines aren't a third group.
const step_to_a_wave = "from cv dv / a^ b^;to a^ cv b^ dv;boys a"

test "groups that grow toward each other spread out" {
  expect_move(
    "G4v B4v G3v B3v / B1^ G1^ B2^ G2^",
    step_to_a_wave,
    "B1^ G4v G1^ B4v B2^ G3v G2^ B3v",
  )
}

test "space that's left empty closes up" {
  expect_move(
    "G4v B4v / B1^ G1^ / G3v B3v / B2^ G2^",
    step_to_a_wave,
    "B1^ G4v G1^ B4v / B2^ G3v G2^ B3v",
  )
}

test "a group that grows in the middle pushes only those who are in its way" {
  expect_move(
    "B4v G4v / G1^ B3v G3^ B1v / G2^ B2^",
    "from a^ bv c^ dv;to bv dv / a^ c^",
    "B4v G4v / B3v B1v / G1^ G3^ / G2^ B2^",
  )
  expect_move(
    "B4v G4v / B3v B1v / G1^ G3^ / G2^ B2^",
    step_to_a_wave,
    "B4v G4v / G1^ B3v G3^ B1v / G2^ B2^",
  )
}

test "dancers who stand still stay level with the group beside them" {
  expect_move(
    "B1> B2> / G1< G2< / G4> G3> / B4< B3<",
    "from a< / b>;to av b^;girls a b",
    "B1> . B2> / G1v G4^ G2v G3^ / B4< . B3<",
  )
}

test "a formation with dancers on half steps keeps its shape" {
  expect_move(
    "B1> . B2> / G1^ G2v G4^ G3v / B4< . B3<",
    "from a^;to av",
    "B1< . B2< / G1v G2^ G4v G3^ / B4> . B3>",
  )
}

test "a dancer who stands still isn't overtaken by one who's half a step nearer the middle" {
  turns = each(0..4)
  before = drawn(". . B1> / G2v B2> / G1^ G3v / B4< G4^ / B3< . .").turned(turns)
  spots = move(before, groups.find(before, Dancer.all, defined("from bv / a^;to a^ bv;girls a b")))
  boys: [Dancer; 4] = [:boy_3, :boy_4, :boy_2, :boy_1]
  expect boys.map(boy => spots[Int(boy)].at.turned((4 - turns) % 4).x) == [-3, -2, 2, 3]
}

test "a dancer who's in the way makes room, even if level with two who are side by side" {
  turns = each(0..4)
  before = drawn(". . G1> G4< / B4> B3v B1^ B2< / G2> G3< . .").turned(turns)
  spots = move(before, groups.find(before, Dancer.all, defined("from av b^;to b< / a>;boys a b")))
  expect square.colliding(spots) == []
}

test "a group in the middle always gets its room, however the others stand around it" {
  changes = [
    ("av b^", "b< / a>"),
    ("a^ bv c^ dv", "b> / a< / d> / c<"),
    ("a^ bv c^ dv", "bv av / d^ c^"),
    ("cv dv / a^ b^", "a^ cv b^ dv"),
  ]
  var rng = random.new(1), tried = 0
  for _ in 0..20_000 {
    (from, to) = changes[rng.below(changes.size)]
    roles = defined("from {from};to {to}").arrangements[0].roles
    var spots = [Spot(0, 0, :north); 8], moves = List<Move>()
    for edit spot in spots {
      spot = Spot(rng.below(11) - 5, 2 * rng.below(5) - 4, floor.Facing.all[rng.below(4)])
    }

    turns = rng.below(4)
    for index, role in roles {
      spots[index] = role.start.turned(turns)
      moves.push(Move { dancer: Dancer.all[index], to: role.end.turned(turns), hands: role.hands })
    }

    before = Square.of(spots) else continue
    expect square.colliding(move(before, [Group { line: 1, moves }])) == []
    tried += 1
  }

  expect tried > 1000
}
