// The hands that the example library's calls take, and those that they only keep hold of.
import server/scenarios
import ../drawn { beside, drawn }
import ../formations { left_waves, right_waves }
import ../main { Run, expect_report }
import ../mainstream { called, to_a_zero_box }
import ../square { Dancer }

test "no call starts by taking the hands that two dancers already hold" {
  var retaking = List<Text>()
  for (name, arrangement) in mainstream.arrangements() {
    for one in arrangement.roles {
      for other in arrangement.roles {
        (some(hand), some(other_hand)) = (one.hands.first, other.hands.first) else continue
        if beside(one.start, hand) == other.start.at
            and beside(other.start, other_hand) == one.start.at {
          retaking.push_unique(name)
        }
      }
    }
  }

  expect retaking == []
}

test "if an example call ends with a hand from one formation, it does from all of them" {
  var ends_with_a_hand = Map<Text, Bool>()
  for (name, arrangement) in mainstream.arrangements() {
    has_one = arrangement.roles.any(role => role.hands.last is not none)
    expect ends_with_a_hand.get_or_insert(name, has_one) == has_one
  }
}

test "four ladies chain with the hands that two do" {
  two = called("Heads Ladies Chain").steps[0].hands
  four = called(each("Four Ladies Chain", "Four Ladies Chain 3/4")).steps[0].hands
  for at in 0..8 { expect four[at] == two[at % 2] }
}

test "a Turn Thru ends with the right hand, even from a wave" {
  result = called("{to_a_zero_box},Step to a Wave,Turn Thru,Centers Right and Left Thru")
  expect result.reusing(3, :right) == [:boy_1, :girl_1, :boy_3, :girl_3]
}

test "a hand that's still held in a wave isn't used again" {
  result =
    called(each("{to_a_zero_box},Touch 1/4,Swing Thru", "{to_a_zero_box},Touch 1/4,Spin the Top"))
  expect result.verdict is :finished(_) and not result.reuses_a_hand()
}

test "from any wave, Swing Thru and Spin the Top start with no hand, and may end with the left" {
  (from, call, ending_left) = each(
    (right_waves, "Swing Thru", "B1 B2 B3 B4"),
    (right_waves, "Spin the Top", "B1 B2 B3 B4"),
    (left_waves, "Swing Thru", "B1 G1 B2 G2 B3 G3 B4 G4"),
  )
  hands = called(call, drawn(from)).steps[0].hands
  for dancer in Dancer.all {
    expect hands[Int(dancer)].first is none
    expect (hands[Int(dancer)].last == :left) == ending_left.contains(dancer.label)
  }
}

test "Swing Thru from facing couples still starts with the right hand" {
  result = called("{to_a_zero_box},Turn Thru,Centers Swing Thru")
  expect result.reusing(2, :right) == [:boy_1, :girl_1, :boy_3, :girl_3]
}

test "a twirl isn't reported for the call before it, but the call after it may be" with scenarios {
  input = """
    sequence Twirl
      Heads Star Thru
      Heads California Twirl
      Dosado
      Allemande Left
    sequence The other way round
      Heads Pass Thru
      Heads California Twirl
      Heads Star Thru
      Heads Pass Thru
      Allemande Left
    """
  expect_report(Run { input }, 1, """
    Twirl (line 1): resolves
    The other way round (line 6): resolves, but uses a hand twice running
      line 9, Heads Star Thru: left hand twice running for G1, G3
      line 9, Heads Star Thru: right hand twice running for B1, B3

              G1v B1v
          B4>         G2<
          G4>         B2<
              B3^ G3^

    2 sequences checked, 1 with problems
    """)
}

test "a get-out may follow Star Thru with a twirl" with scenarios {
  list = "Heads California Twirl\nDosado\nlast: Allemande Left\n"
  input = "sequence Star\n  Heads Star Thru\n"
  expect_report(Run { input, list }, 1, """
    Star (line 1): doesn't resolve
      at the end, partners are apart in couples 1, 3

          B4> B1> G1< G2<
          G4> G3> B3< B2<

      get-out 1:
        Heads California Twirl
        Dosado
        Allemande Left

    1 sequence checked, 1 with problems
    """)
}

test "stepping to a wave takes the right hand, and a Swing Thru after it takes none"
    with scenarios {
  input = """
    sequence Right, right
      Heads Slide Thru
      Centers Square Thru 3
      Step to a Wave
      Boys Trade
      Recycle
      Allemande Left
    sequence Held
      Heads Square Thru 4
      Step to a Wave
      Swing Thru
      Swing Thru
      Girls Trade
      Recycle
      Allemande Left
    """
  expect_report(Run { input }, 1, """
    Right, right (line 1): resolves, but uses a hand twice running
      line 4, Step to a Wave: right hand twice running for B1, G1, B3, G3

          B4> G3< B3> G2<
          G4> B1< G1> B2<

    Held (line 8): resolves
    2 sequences checked, 1 with problems
    """)
}
