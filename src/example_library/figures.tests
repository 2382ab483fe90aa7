// Choreography that callers know by heart, which checks the example library, the breathing and the
// ending against something other than this program.
import server/scenarios
import ../main { Run, expect_report }

test "everyday figures resolve" with scenarios {
  input = """
    sequence Singing call
      Heads Square Thru 4
      Swing Thru
      Spin the Top
      Right and Left Thru
      Square Thru 3
      Allemande Left
    sequence Step thru
      Heads Square Thru 4
      Step to a Wave
      Pass Thru
      Trade By
      Pass Thru
      Trade By
      Allemande Left
    sequence Grand
      Heads Square Thru 4
      Swing Thru
      Girls Circulate
      Boys Trade
      Right and Left Grand
    sequence Top
      Heads Spin the Top
      Heads Turn Thru
      Slide Thru
      Flutterwheel
      Allemande Left
    sequence Lines out
      Heads Lead Right
      Circle to a Line
      U-Turn Back
      Allemande Left
    """
  expect_report(Run { input }, 0, """
    Singing call (line 1): resolves
    Step thru (line 8): resolves
    Grand (line 16): resolves
    Top (line 22): resolves
    Lines out (line 28): resolves
    5 sequences checked, 0 with problems
    """)
}

test "left-hand waves, and waves with the girls in the middle, stay impossible" with scenarios {
  input = """
    sequence Left-hand waves
      Heads Square Thru 4
      Step to a Wave
      U-Turn Back
      Right and Left Thru
    sequence Girls in the middle
      Heads Square Thru 4
      Step to a Wave
      Right and Left Grand
    """
  expect_report(Run { input }, 1, """
    Left-hand waves (line 1): stops at an impossible call
      line 5, Right and Left Thru: impossible: no starting arrangement fits all eight dancers

          B4< B3<
          G3> G2>
          G4< G1<
          B1> B2>

    Girls in the middle (line 6): stops at an impossible call
      line 9, Right and Left Grand: impossible: no starting arrangement fits all eight dancers

          B4> B3>
          G3< G2<
          G4> G1>
          B1< B2<

    2 sequences checked, 2 with problems
    """)
}

test "the heads separate whether or not they're named again, and the sides can't for them"
    with scenarios {
  input = """
    sequence Separate
      Heads Pass Thru
      Separate Around One to a Line
      Star Thru
      Zoom
      Centers Pass Thru
      Allemande Left
    sequence Said again
      Heads Pass Thru
      Heads Separate Around One to a Line
      Star Thru
      Zoom
      Centers Pass Thru
      Allemande Left
    sequence Wrong four
      Heads Pass Thru
      Sides Separate Around One to a Line
    """
  expect_report(Run { input }, 1, """
    Separate (line 1): resolves
    Said again (line 8): resolves
    Wrong four (line 15): stops at an impossible call
      line 17, Sides Separate Around One to a Line: impossible: no starting arrangement fits B2, G2, B4, G4

              B1^ G1^
          B4>         G2<
          G4>         B2<
              G3v B3v

    3 sequences checked, 1 with problems
    """)
}
