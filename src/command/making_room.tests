// Where the making of room leaves the dancers, as the report shows it.
import server/scenarios
import ../main { Run, expect_report }
import ../mainstream

const off_center = """
  call Fold
    from  a^ b^
    to    . av / . b^ / . .
    named a
    mirror
    from  a^ bv
    to    . av / . bv / . .
    named a
    mirror
  call Step Ahead
    from  a^
    to    a^ / . / .
  call Wheel Away
    from  a^ b^ c^ d^
    to    a> / b> / c> / d> / . / .
  """

test "facing lines back away to let the ends or the centers fold in" with scenarios {
  input = """
    sequence Fold
      Heads Lead Right
      Circle to a Line
      Ends Fold
      U-Turn Back
      Allemande Left
    sequence Ends
      Heads Lead Right
      Circle to a Line
      Ends Fold
    sequence Centers
      Heads Lead Right
      Circle to a Line
      Centers Fold
    """
  expect_report(Run { input, calls: mainstream.text_with(off_center) }, 1, """
    Fold (line 1): resolves
    Ends (line 7): doesn't resolve
      at the end, partners are apart in couples 1, 2, 3, 4

          G3> B3< G2> B2<
          B4> G4< B1> G1<

    Centers (line 11): doesn't resolve
      at the end, partners are apart in couples 1, 2, 3, 4

          B3> G3< B2> G2<
          G4> B4< G1> B1<

    3 sequences checked, 2 with problems
    """)
}

test "pairs that fold from waves stay offset, and dancers who walk onto others collide"
    with scenarios {
  input = """
    sequence Offset
      Heads Square Thru 4
      Swing Thru
      Girls Fold
    sequence Bump
      Heads Square Thru 4
      Heads Step Ahead
    """
  expect_report(Run { input, calls: mainstream.text_with(off_center) }, 1, """
    Offset (line 1): doesn't resolve
      at the end, partners are apart in couples 1, 2, 3, 4

              B1< G3< B2< G2<
          G4> B4> G1> B3>

    Bump (line 5): stops at an impossible call
      line 7, Heads Step Ahead: impossible: all eight dancers would collide

          B4> G3< B3> G2<
          G4> B1< G1> B2<

    2 sequences checked, 2 with problems
    """)
}

test "the sides back away for a fold from a wave, but nobody does if no dancer stays put"
    with scenarios {
  input = """
    sequence Ocean
      Heads Pass the Ocean
      Head Boys Fold
    sequence Nobody stays put
      Heads Lead Right
      Circle to a Line
      Wheel Away
    """
  expect_report(Run { input, calls: mainstream.text_with(off_center) }, 1, """
    Ocean (line 1): doesn't resolve
      at the end, partners are apart in couples 1, 3

          B4>     G1< B1< G2<
          G4> B3> G3>     B2<

    Nobody stays put (line 4): stops at an impossible call
      line 7, Wheel Away: impossible: B1, G1, B3, G3 would collide

          B3> G2<
          G3> B2<
          B4> G1<
          G4> B1<

    2 sequences checked, 2 with problems
    """)
}

test "point-to-point diamonds have no centers, and two routes may leave the outsides apart"
    with scenarios {
  input = """
    sequence Point to point
      Heads Square Thru
      Pass the Ocean
      Centers Hinge
      Centers Trade
    sequence By a trade
      Heads Lead Right
      Circle to a Line
      Centers Pass the Ocean
      Centers Trade
      Ends Pass Thru
    sequence By two hinges
      Heads Lead Right
      Circle to a Line
      Centers Pass the Ocean
      Centers Hinge
      Centers Hinge
      Ends Pass Thru
    sequence Diamonds
      Heads Square Thru
      Swing Thru
      Centers Hinge
    """
  expect_report(Run { input }, 1, """
    Point to point (line 1): stops at an impossible call
      line 5, Centers Trade: impossible: it names nobody in this formation

              G4<         G1<
          B1^     B4v B2^     B3v
              G3>         G2>

    By a trade (line 6): doesn't resolve
      at the end, partners are apart in couples 1, 2, 3, 4

              G2< B3>
          B2^ G1v G3^ B4v
              B1< G4>

    By two hinges (line 12): stops at an impossible call
      line 18, Ends Pass Thru: impossible: no starting arrangement fits B1, G2, B3, G4

            B3>     G2<
          B2^ G1v G3^ B4v
            G4>     B1<

    Diamonds (line 19): doesn't resolve
      at the end, partners are apart in couples 1, 2, 3, 4

            G3>     G2>
          B1v B4^ B2v B3^
            G4<     G1<

    4 sequences checked, 4 with problems
    """)
}
