import ./drawn { drawn }

expect draw(Square.squared_set()) == [
  "    G3v B3v",
  "B4>         G2<",
  "G4>         B2<",
  "    B1^ G1^",
]

test "dancers on half steps get columns and lines of their own" {
  diamonds = drawn("B1> . B2> / G1^ G2v G4^ G3v / B4< . B3<")
  expect draw(diamonds) == [
    "  B1>     B2>",
    "G1^ G2v G4^ G3v",
    "  B4<     B3<",
  ]
  expect draw(diamonds.turned(1)) == [
    "    G1>",
    "B4^     B1v",
    "    G2<",
    "",
    "    G4>",
    "B3^     B2v",
    "    G3<",
  ]
}
