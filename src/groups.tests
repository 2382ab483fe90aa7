import ./drawn { defined, drawn }
import ./formations { home, lines }

// Lists the groups that fit, in each rotation of the square.
fn found(picture: Str, definition: Str) -> Text {
  groups = find(drawn(picture).turned(each(0..4)), Dancer.all, defined(definition))
  groups.map(group => group.dancers().map(dancer => dancer.label).join("+")).sorted().join(" ")
}

test "every group that fits is found once, even if it overlaps another" {
  expect found(lines, "from bv / a^;to a^ / bv") == "B1+G4 B2+G3 G1+B4 G2+B3"
  expect found(lines, "from a> / b>;to b< / a<") == "B1+G1 B2+G2 B3+G3 B4+G4 G1+B2 G3+B4"
  expect found(lines, "from a^ bv;to b^ av") == ""
}

test "a role can be for a boy or a girl" {
  expect found(lines, "from a^ b^;to bv av;girls a") == "G1+B2 G3+B4"
}

test "a picture doesn't fit its mirror image" {
  waves = "G4^ B4v G3^ B3v / B1^ G1v B2^ G2v"
  expect found(waves, "from av b^ cv d^;to a^ bv c^ dv") == ""
  expect found(waves, "from av b^ cv d^;to a^ bv c^ dv;mirror") == "B1+G1+B2+G2 B3+G3+B4+G4"
}

test "a gap has to be clear" {
  expect found(lines, "from a^ . b^;to bv . av") == ""
  expect found(home, "from a> . . b<;to b< . . a>") == "B1+G3 B2+G4 G1+B3 G2+B4"
}

test "the movement turns and travels with the group" {
  groups = find(Square.squared_set(), Dancer.all, defined("from a^ b^;to bv / a>"))
  expect groups[1] == Group {
    line: 2,
    moves: [
      Move { dancer: :boy_2, to: Spot(4, 0, :north), hands: Hands {} },
      Move { dancer: :girl_2, to: Spot(2, 0, :east), hands: Hands {} },
    ],
  }
}
