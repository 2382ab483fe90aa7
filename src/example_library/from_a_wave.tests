// The example calls that start both from facing couples and from the wave that those step to.
import ../drawn { drawn }
import ../formations { double_pass_thru, eight_chain, left_waves, lines }
import ../hands { Hands }
import ../mainstream { called }

const from_either: List<Text> = [
  "Pass Thru",
  "Turn Thru",
  "Right and Left Thru",
  "Swing Thru",
  "Spin the Top",
]

// Formations with facing couples, and the word for those couples.
const facing: List<(Text, Text)> = [
  (lines, "All"),
  (lines, "Centers"),
  (eight_chain, "All"),
  ("B4> G3v B3v G2< / G4> B1^ G1^ B2<", "Heads"),
  (double_pass_thru, "Centers"),
]

test "stepping to a wave first changes no ending" {
  (from, who) = facing[each(0..facing.size)]
  call = from_either[each(0..from_either.size)]
  direct = called("{who} {call}", drawn(from))
  stepped = called("{who} Step to a Wave,{who} {call}", drawn(from))
  expect direct.verdict is :finished(_) and stepped.verdict is :finished(_)
  expect stepped.square_after(2) == direct.square_after(1)
}

test "stepping to a wave first hides no hand, and uses none twice" {
  (from, who) = facing[each(0..facing.size)]
  call = from_either[each(0..from_either.size)]
  direct = called("{who} {call}", drawn(from))
  stepped = called("{who} Step to a Wave,{who} {call}", drawn(from))
  for at, used in direct.steps[0].hands {
    if used.first is not none { expect stepped.steps[0].hands[at].first == used.first }
    expect stepped.steps[1].hands[at] == Hands { first: none, last: used.last }
  }
}

test "of those calls, only Swing Thru starts from a left-hand wave" {
  call = from_either[each(0..from_either.size)]
  expect (called(call, drawn(left_waves)).verdict is :finished(_)) == (call == "Swing Thru")
}
