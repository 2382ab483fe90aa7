import ./drawn { drawn }
import ./formations { left_waves, right_waves }
import ./mainstream { called }

const definitions = """
  call Trade
    from a^ b^
    to   bv av
  call Turn Back
    from a^
    to   av
  call Right
    from a^
    to   a^
    hand right
  call Right Left
    from a^
    to   a^
    hands right then left
  call Arch
    from a^ b^
    to   a^ b^
    hand right for a
    hand left for b
  call Hinge
    from a^ bv
    to   a> / b<
  """

fn walked(calls: Str) -> Walk { called(calls, known: library.read(definitions)) }

test "the ending is judged after the last call" {
  expect walked("Turn Back,Turn Back").verdict == :finished(:resolved)
  expect walked("Trade,Trade,Turn Back").verdict == :finished(:half_sashayed([1, 2, 3, 4]))
  expect walked("Trade,Trade,Turn Back").steps.size == 3
}

test "nothing is danced after the first impossible call" {
  result = walked("Trade,Hinge,Trade,Nonsense")
  expect result.verdict is :stopped(:no_group(_))
  expect result.steps == walked("Trade").steps
}

test "a call that isn't in the library stops the sequence too" {
  expect walked("Nonsense,Hinge")
    == Walk { start: Square.squared_set(), steps: [], verdict: :stopped(:unknown) }
}

test "only the dancers who use a hand twice running are reported" {
  result = walked("Right,Arch,Arch")
  expect result.reusing(0, each(Hand.all)) == []
  expect result.reusing(1, :right) == [:boy_1, :boy_2, :boy_3, :boy_4]
  expect result.reusing(1, :left) == []
  expect result.reusing(2, :left) == [:girl_1, :girl_2, :girl_3, :girl_4]
  expect result.verdict == :finished(:resolved) and not result.is_faultless()
}

test "what counts is the last hand of one call and the first of the next" {
  expect walked("Right Left,Right Left,Right").is_faultless()
  expect not walked("Right,Right Left").is_faultless()
}

test "a call with no hands comes between" {
  expect walked("Right,Trade,Trade,Right").is_faultless()
}

// The rest is choreography that callers know by heart, so it checks the example library, the
// breathing and the ending against something other than this program.
const to_a_zero_box = "Heads Square Thru"
const to_zero_lines = "Heads Lead Right,Circle to a Line"

test "well-known sequences resolve" {
  calls = each(
    "{to_a_zero_box},Dosado",
    "{to_a_zero_box},Right and Left Thru,Pass Thru,Trade By,Right and Left Thru,Pass Thru,Trade By",
    "{to_a_zero_box},Swing Thru,Girls Circulate,Boys Trade,Boys Run,Bend the Line",
    "{to_a_zero_box},Right and Left Thru,Pass to the Center,Centers Square Thru 3,Dosado",
    "{to_zero_lines},Star Thru,Square Thru 3",
    "{to_zero_lines},Touch 1/4,All 8 Circulate,Boys Run",
    "{to_zero_lines},Pass Thru,Wheel and Deal,Centers Pass Thru,Star Thru,Pass Thru,Wheel and Deal,Centers Pass Thru,Star Thru",
  )
  expect called("{calls},Allemande Left,Right and Left Grand,Promenade").verdict
    == :finished(:resolved)
}

test "a Turn Thru with the corner leaves everyone with the wrong partner" {
  expect called("{to_zero_lines},Pass the Ocean,Swing Thru,Turn Thru,Allemande Left").verdict
    == :finished(:apart([1, 2, 3, 4]))
}

test "well-known equivalents end alike" {
  (one, other) = each(
    ("Heads Square Thru 2", "Heads Star Thru,Centers Pass Thru"),
    ("Heads Square Thru 4", "Heads Star Thru,Centers Right and Left Thru,Centers Pass Thru"),
    ("Heads Right and Left Thru", "Heads Pass Thru,Heads California Twirl"),
    ("Heads Right and Left Thru", "Heads Flutterwheel,Heads Reverse Flutterwheel"),
    ("Heads Right and Left Thru", "Heads Flutterwheel,Head Ladies Chain"),
    ("{to_a_zero_box},Right and Left Thru", "{to_a_zero_box},Veer Left,Wheel and Deal"),
    ("{to_a_zero_box},Star Thru", "{to_a_zero_box},Touch 1/4,Scoot Back,Boys Run"),
    ("{to_a_zero_box},Step to a Wave,Recycle", "{to_a_zero_box},Flutterwheel"),
  )
  expect mainstream.square_after(one) == mainstream.square_after(other)
}

test "the magic module turns a zero box into zero lines, a quarter turn around" {
  expect mainstream.square_after(
    "{to_a_zero_box},Swing Thru,Girls Circulate,Boys Trade,Boys Run,Bend the Line"
  ) == mainstream.square_after(to_zero_lines).turned(1)
}

test "dancers who stand out stay side by side when a group beside them grows" {
  after = mainstream.square_after(
    "Heads Star Thru,Centers Swing Thru,Head Boys Trade,Extend,Circulate,Girls Hinge,Boys Turn Thru"
  )
  expect after.spot(:girl_3).at.x - after.spot(:girl_2).at.x == 2
}

test "the sides stay together when the centers hinge between them" {
  expect mainstream.square_after("Heads Star Thru,Centers Touch 1/4,Centers Hinge")
    == mainstream.square_after("Heads Star Thru,Centers Step to a Wave,Centers Trade")
}

test "the centers close up to a box when their wave hinges between the sides" {
  expect mainstream.square_after("Heads Pass the Ocean,Centers Hinge,Centers Hinge")
    == mainstream.square_after("Heads Pass the Ocean,Centers Trade")
}

test "the points of diamonds close up when the centers recycle" {
  expect mainstream.square_after("{to_a_zero_box},Swing Thru,Centers Hinge,Centers Recycle")
    == drawn("G3> G2> / B3v B2v / B4^ B1^ / G4< G1<")
}

test "a diamond that's made between the sides can be danced" {
  expect called(
    "Heads Pass the Ocean,Head Girls Hinge,Head Girls U-Turn Back,Heads Diamond Circulate"
  ).verdict is :finished(_)
}

test "a Turn Thru ends with the right hand, even from a wave" {
  result = called("{to_a_zero_box},Step to a Wave,Turn Thru,Centers Right and Left Thru")
  expect result.reusing(3, :right) == [:boy_1, :girl_1, :boy_3, :girl_3]
}

test "a hand that's still held in a wave isn't used again" {
  result =
    called(each("{to_a_zero_box},Touch 1/4,Swing Thru", "{to_a_zero_box},Touch 1/4,Spin the Top"))
  expect result.verdict is :finished(_) and not result.reuses_a_hand()
}

test "from any wave, Swing Thru and Spin the Top start with no hand, and may end with the left" {
  (from, call, ending_left) = each(
    (right_waves, "Swing Thru", "B1 B2 B3 B4"),
    (right_waves, "Spin the Top", "B1 B2 B3 B4"),
    (left_waves, "Swing Thru", "B1 G1 B2 G2 B3 G3 B4 G4"),
  )
  hands = called(call, drawn(from)).steps[0].hands
  for dancer in Dancer.all {
    expect hands[Int(dancer)].first is none
    expect (hands[Int(dancer)].last == :left) == ending_left.contains(dancer.label)
  }
}

test "Swing Thru from facing couples still starts with the right hand" {
  result = called("{to_a_zero_box},Turn Thru,Centers Swing Thru")
  expect result.reusing(2, :right) == [:boy_1, :girl_1, :boy_3, :girl_3]
}

test "the heads can hinge twice at one end of each wave, and end in waves" {
  waves = "Sides Square Thru 2,Swing Thru"
  expect mainstream.square_after("{waves},Heads Hinge,Heads Hinge")
    == mainstream.square_after("{waves},Heads Trade")
}

test "the new heads step into the middle and back out as the heads do" {
  who = each("Heads", "Sides")
  call = each("Right and Left Thru", "Pass Thru", "Square Thru", "Lead Right")
  expect called("New {who} {call}") == called("{who} {call}")
}

test "the head positions stay where couples 1 and 3 started, however the square lay then" {
  calls = library.read("""
    {definitions}
    call Move Along
      from av bv / c> . . d< / e> . . f< / g^ h^
      to   dv fv / b> . . h< / a> . . g< / c^ e^
    """)
  start = Square.squared_set().turned(each(0..4))
  expect walk(start, calls, ["Move Along", "New Heads Trade"])
    == walk(start, calls, ["Move Along", "Sides Trade"])
  expect walk(start, calls, ["Move Along", "New Heads Trade"]).steps.size == 2
}
