// The room that's made for a call that's drawn off center, as the report shows it.
import server/scenarios
import ../main { Run, expect_report }
import ../mainstream

const off_center = """
  call Fold
    from  a^ b^
    to    . av / . b^ / . .
    named a
    mirror
    from  a^ bv
    to    . av / . bv / . .
    named a
    mirror
  call Step Ahead
    from  a^
    to    a^ / . / .
  """

test "facing lines back away to let the ends or the centers fold in" with scenarios {
  input = """
    sequence Fold
      Heads Lead Right
      Circle to a Line
      Ends Fold
      U-Turn Back
      Allemande Left
    sequence Ends
      Heads Lead Right
      Circle to a Line
      Ends Fold
    sequence Centers
      Heads Lead Right
      Circle to a Line
      Centers Fold
    """
  expect_report(Run { input, calls: mainstream.text_with(off_center) }, 1, """
    Fold (line 1): resolves
    Ends (line 7): doesn't resolve
      at the end, partners are apart in couples 1, 2, 3, 4

          G3> B3< G2> B2<
          B4> G4< B1> G1<

    Centers (line 11): doesn't resolve
      at the end, partners are apart in couples 1, 2, 3, 4

          B3> G3< B2> G2<
          G4> B4< G1> B1<

    3 sequences checked, 2 with problems
    """)
}

test "pairs that fold from waves stay offset, and dancers who walk onto others collide"
    with scenarios {
  input = """
    sequence Offset
      Heads Square Thru 4
      Swing Thru
      Girls Fold
    sequence Bump
      Heads Square Thru 4
      Heads Step Ahead
    """
  expect_report(Run { input, calls: mainstream.text_with(off_center) }, 1, """
    Offset (line 1): doesn't resolve
      at the end, partners are apart in couples 1, 2, 3, 4

              B1< G3< B2< G2<
          G4> B4> G1> B3>

    Bump (line 5): stops at an impossible call
      line 7, Heads Step Ahead: impossible: all eight dancers would collide

          B4> G3< B3> G2<
          G4> B1< G1> B2<

    2 sequences checked, 2 with problems
    """)
}

test "the sides back away to let the ends of a wave fold in, and the pairs stay offset"
    with scenarios {
  input = "sequence Ocean\nHeads Pass the Ocean\nHead Boys Fold"
  expect_report(Run { input, calls: mainstream.text_with(off_center) }, 1, """
    Ocean (line 1): doesn't resolve
      at the end, partners are apart in couples 1, 3

          B4>     G1< B1< G2<
          G4> B3> G3>     B2<

    1 sequence checked, 1 with problems
    """)
}
