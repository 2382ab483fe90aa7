// The hands that the example library's calls take, and those that they only keep hold of.
import server/scenarios
import ../main { Run, expect_report }

test "a twirl isn't reported for the call before it, but the call after it may be" with scenarios {
  input = """
    sequence Twirl
      Heads Star Thru
      Heads California Twirl
      Dosado
      Allemande Left
    sequence The other way round
      Heads Pass Thru
      Heads California Twirl
      Heads Star Thru
      Heads Pass Thru
      Allemande Left
    """
  expect_report(Run { input }, 1, """
    Twirl (line 1): resolves
    The other way round (line 6): resolves, but uses a hand twice running
      line 9, Heads Star Thru: left hand twice running for G1, G3
      line 9, Heads Star Thru: right hand twice running for B1, B3

              G1v B1v
          B4>         G2<
          G4>         B2<
              B3^ G3^

    2 sequences checked, 1 with problems
    """)
}

test "a get-out may follow Star Thru with a twirl" with scenarios {
  list = "Heads California Twirl\nDosado\nlast: Allemande Left\n"
  input = "sequence Star\n  Heads Star Thru\n"
  expect_report(Run { input, list }, 1, """
    Star (line 1): doesn't resolve
      at the end, partners are apart in couples 1, 3

          B4> B1> G1< G2<
          G4> G3> B3< B2<

      get-out 1:
        Heads California Twirl
        Dosado
        Allemande Left

    1 sequence checked, 1 with problems
    """)
}

test "stepping to a wave takes the right hand, and a Swing Thru after it takes none"
    with scenarios {
  input = """
    sequence Right, right
      Heads Slide Thru
      Centers Square Thru 3
      Step to a Wave
      Boys Trade
      Recycle
      Allemande Left
    sequence Held
      Heads Square Thru 4
      Step to a Wave
      Swing Thru
      Swing Thru
      Girls Trade
      Recycle
      Allemande Left
    """
  expect_report(Run { input }, 1, """
    Right, right (line 1): resolves, but uses a hand twice running
      line 4, Step to a Wave: right hand twice running for B1, G1, B3, G3

          B4> G3< B3> G2<
          G4> B1< G1> B2<

    Held (line 8): resolves
    2 sequences checked, 1 with problems
    """)
}
