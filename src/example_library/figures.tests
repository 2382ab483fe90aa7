// Choreography that callers know by heart, which checks the example library, the breathing and the
// ending against something other than this program.
import server/scenarios
import ../main { Run, expect_report }
import ../mainstream { called, square_after, to_a_zero_box, to_zero_lines }

test "well-known sequences resolve" {
  calls = each(
    "{to_a_zero_box},Dosado",
    "{to_a_zero_box},Right and Left Thru,Pass Thru,Trade By,Right and Left Thru,Pass Thru,Trade By",
    "{to_a_zero_box},Swing Thru,Girls Circulate,Boys Trade,Boys Run,Bend the Line",
    "{to_a_zero_box},Right and Left Thru,Pass to the Center,Centers Square Thru 3,Dosado",
    "{to_zero_lines},Star Thru,Square Thru 3",
    "{to_zero_lines},Touch 1/4,All 8 Circulate,Boys Run",
    "{to_zero_lines},Pass Thru,Wheel and Deal,Centers Pass Thru,Star Thru,Pass Thru,Wheel and Deal,Centers Pass Thru,Star Thru",
  )
  expect called("{calls},Allemande Left,Right and Left Grand,Promenade").verdict
    == :finished(:resolved)
}

test "a Turn Thru with the corner leaves everyone with the wrong partner" {
  expect called("{to_zero_lines},Pass the Ocean,Swing Thru,Turn Thru,Allemande Left").verdict
    == :finished(:apart([1, 2, 3, 4]))
}

test "the magic module turns a zero box into zero lines, a quarter turn around" {
  expect square_after(
    "{to_a_zero_box},Swing Thru,Girls Circulate,Boys Trade,Boys Run,Bend the Line"
  ) == square_after(to_zero_lines).turned(1)
}

test "everyday figures resolve" with scenarios {
  input = """
    sequence Singing call
      Heads Square Thru 4
      Swing Thru
      Spin the Top
      Right and Left Thru
      Square Thru 3
      Allemande Left
    sequence Step thru
      Heads Square Thru 4
      Step to a Wave
      Pass Thru
      Trade By
      Pass Thru
      Trade By
      Allemande Left
    sequence Grand
      Heads Square Thru 4
      Swing Thru
      Girls Circulate
      Boys Trade
      Right and Left Grand
    sequence Top
      Heads Spin the Top
      Heads Turn Thru
      Slide Thru
      Flutterwheel
      Allemande Left
    sequence Lines out
      Heads Lead Right
      Circle to a Line
      U-Turn Back
      Allemande Left
    """
  expect_report(Run { input }, 0, """
    Singing call (line 1): resolves
    Step thru (line 8): resolves
    Grand (line 16): resolves
    Top (line 22): resolves
    Lines out (line 28): resolves
    5 sequences checked, 0 with problems
    """)
}

test "left-hand waves, and waves with the girls in the middle, stay impossible" with scenarios {
  input = """
    sequence Left-hand waves
      Heads Square Thru 4
      Step to a Wave
      U-Turn Back
      Right and Left Thru
    sequence Girls in the middle
      Heads Square Thru 4
      Step to a Wave
      Right and Left Grand
    """
  expect_report(Run { input }, 1, """
    Left-hand waves (line 1): stops at an impossible call
      line 5, Right and Left Thru: impossible: no starting arrangement fits all eight dancers

          B4< B3<
          G3> G2>
          G4< G1<
          B1> B2>

    Girls in the middle (line 6): stops at an impossible call
      line 9, Right and Left Grand: impossible: no starting arrangement fits all eight dancers

          B4> B3>
          G3< G2<
          G4> G1>
          B1< B2<

    2 sequences checked, 2 with problems
    """)
}

test "the heads separate whether or not they're named again, and the sides can't for them"
    with scenarios {
  input = """
    sequence Separate
      Heads Pass Thru
      Separate Around One to a Line
      Star Thru
      Zoom
      Centers Pass Thru
      Allemande Left
    sequence Said again
      Heads Pass Thru
      Heads Separate Around One to a Line
      Star Thru
      Zoom
      Centers Pass Thru
      Allemande Left
    sequence Wrong four
      Heads Pass Thru
      Sides Separate Around One to a Line
    """
  expect_report(Run { input }, 1, """
    Separate (line 1): resolves
    Said again (line 8): resolves
    Wrong four (line 15): stops at an impossible call
      line 17, Sides Separate Around One to a Line: impossible: no starting arrangement fits B2, G2, B4, G4

              B1^ G1^
          B4>         G2<
          G4>         B2<
              G3v B3v

    3 sequences checked, 1 with problems
    """)
}
