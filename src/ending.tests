import ./drawn { drawn }
import ./formations { double_pass_thru, lines }

// Judges the picture in each of its four rotations.
fn judged(picture: Str) -> Ending { judge(drawn(picture).turned(each(0..4))) }

expect judge(Square.squared_set().turned(each(0..4))) == :resolved

test "partners in order resolve in any formation" {
  expect judged(lines) == :resolved
  expect judged("B4^ G4^ G3v B3v / B1^ G1^ G2v B2v") == :resolved
}

test "partners who aren't side by side, facing the same way, are apart" {
  expect judged("G4v B3v / B4> . . G2< / G3> . . B2< / B1^ G1^") == :apart([3, 4])
  expect judged("G3v B3v / B4> . . G2< / G4> . . B2< / B1> G1<") == :apart([1])
  expect judged("G3v B3v / B4> . . G2< / G4> . . B2< / B1^ G1v") == :apart([1])
  expect judged("G3v B3v / B4> . . G2< / G4> . . B2< / B1> G1>") == :apart([1])
}

test "a girl on her partner's left is half sashayed" {
  expect judged("B3v G3v / B4> . . G2< / G4> . . B2< / G1^ B1^") == :half_sashayed([1, 3])
}

test "couples have to go 1, 2, 3, 4 counterclockwise" {
  expect judged("G3v B3v / B2> . . G4< / G2> . . B4< / B1^ G1^") == :out_of_order
  expect judged("G2v B2v / B4> . . G3< / G4> . . B3< / B1^ G1^") == :out_of_order
}

test "couples who stand one behind another are in no order" {
  expect judged(double_pass_thru) == :out_of_order
}

test "of all the ways to give four places to the couples, only those that count up resolve" {
  // The letters go counterclockwise.
  places = each(
    "Gcv Bcv / Bd> . . Gb< / Gd> . . Bb< / Ba^ Ga^",
    "Gdv Bdv Gcv Bcv / Ba^ Ga^ Bb^ Gb^",
    "Gdv Bdv Bc^ Gc^ / Gav Bav Bb^ Gb^",
  )
  order = [each(1..=4), each(1..=4), each(1..=4), each(1..=4)]
  if Set.of(order).size < 4 { return }

  var picture = copy places
  for index, letter in ["a", "b", "c", "d"] { picture = picture.replace(letter, "{order[index]}") }
  is_in_order = "1234123".contains(order.map(couple => "{couple}").join(""))
  expect judge(drawn(picture)) == if is_in_order { :resolved } else { :out_of_order }
}
