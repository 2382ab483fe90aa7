import ./drawn { drawn }
import ./formations { lines, quarter_tag, right_diamonds }

fn who(designators: [Designator], picture: Str) -> Text {
  turns = each(0..4)
  walls = HeadWalls.north_and_south.turned(turns)
  named(designators, drawn(picture).turned(turns), walls).map(dancer => dancer.label).join(" ")
}

test "designators narrow each other down" {
  expect who([], lines) == "B1 G1 B2 G2 B3 G3 B4 G4"
  expect who([:heads], lines) == "B1 G1 B3 G3"
  expect who([:sides, :girls], lines) == "G2 G4"
  expect who([:ends, :boys], lines) == "B1 B3"
  expect who([:heads, :sides], lines) == ""
}

test "the centers are the box or the line in the middle" {
  expect who([:centers], lines) == "G1 B2 G3 B4"
  expect who([:centers], quarter_tag) == "B1 G1 B3 G3"
  expect who([:centers], right_diamonds) == "G1 G2 G3 G4"
}

test "a tidal wave has the centers of its two waves" {
  expect who([:centers], "B1^ G4v G1^ B4v B2^ G3v G2^ B3v") == "G1 G2 G3 G4"
}

test "a squared set has no centers or ends" {
  expect named([each(:centers, :ends)], Square.squared_set(), each(HeadWalls.all)) == []
}

test "the new heads stand at the bottom and the top, whichever way anyone faces" {
  chained = each(
    "G2v B3v / B4> . . G1< / G3> . . B2< / B1^ G4^",
    "G2^ B3< / B4v . . G1> / G3^ . . B2< / B1> G4v",
  )
  expect who([:new_heads], chained) == "B1 G2 B3 G4"
  expect who([:new_sides], chained) == "G1 B2 G3 B4"
  expect who([:new_sides, :girls], chained) == "G1 G3"
  expect who([:heads, :new_heads], chained) == "B1 B3"
  expect who([:new_heads, :new_sides], chained) == ""
}

test "there are no new heads or sides unless all eight are on the spots of a squared set" {
  picture = each(
    lines,
    "G3v B3v / B4> G2< / G4> B2< / B1^ G1^",
    "G3v B3v / B4> . . G2< / G4> . B2< . / B1^ G1^",
  )
  expect who([each(:new_heads, :new_sides)], picture) == ""
}
