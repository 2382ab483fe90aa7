// Sequences that name the new heads or sides.
import server/scenarios
import ../main { Run, expect_report }

test "the new sides may open a sequence after the ladies chain 3/4" with scenarios {
  input = """
    sequence Corners
      Four Ladies Chain 3/4
      New Sides Lead Right
      Flutterwheel
      Allemande Left
    """
  expect_report(Run { input, options: "--steps" }, 0, """
    Corners (line 1): resolves
      after line 2, Four Ladies Chain 3/4:

              G2v B3v
          B4>         G1<
          G3>         B2<
              B1^ G4^

      after line 3, New Sides Lead Right:

          G2v B3v
          B2^ G1^
          G3v B4v
          B1^ G4^

      after line 4, Flutterwheel:

          G2v B2v
          B3^ G1^
          G3v B1v
          B4^ G4^

      after line 5, Allemande Left:

              G2v B2v
          B3>         G1<
          G3>         B1<
              B4^ G4^

    1 sequence checked, 0 with problems
    """)
}

test "the new heads can square thru where the original heads can't" with scenarios {
  input = """
    sequence New
      Four Ladies Chain 3/4
      New Heads Square Thru 4
      Circle to a Line
      Flutterwheel
      Allemande Left
    sequence Original
      Four Ladies Chain 3/4
      Heads Square Thru 4
    """
  expect_report(Run { input }, 1, """
    New (line 1): resolves
    Original (line 7): stops at an impossible call
      line 9, Heads Square Thru 4: impossible: no starting arrangement fits B1, G1, B3, G3

              G2v B3v
          B4>         G1<
          G3>         B2<
              B1^ G4^

    2 sequences checked, 1 with problems
    """)
}

test "the new words go with any case and spacing, and with the other words" with scenarios {
  input = """
    sequence From home
      new  HEADS half sashay
      Heads Half Sashay
    sequence Combined
      Four Ladies Chain 3/4
      New Head Ladies Chain
      New Side Girls U-Turn Back
      Heads New Heads U-Turn Back
    """
  expect_report(Run { input, options: "--steps" }, 1, """
    From home (line 1): resolves
      after line 2, new HEADS half sashay:

              B3v G3v
          B4>         G2<
          G4>         B2<
              G1^ B1^

      after line 3, Heads Half Sashay:

              G3v B3v
          B4>         G2<
          G4>         B2<
              B1^ G1^

    Combined (line 4): doesn't resolve
      after line 5, Four Ladies Chain 3/4:

              G2v B3v
          B4>         G1<
          G3>         B2<
              B1^ G4^

      after line 6, New Head Ladies Chain:

              G4v B3v
          B4>         G1<
          G3>         B2<
              B1^ G2^

      after line 7, New Side Girls U-Turn Back:

              G4v B3v
          B4>         G1>
          G3<         B2<
              B1^ G2^

      after line 8, Heads New Heads U-Turn Back:

              G4v B3^
          B4>         G1>
          G3<         B2<
              B1v G2^

      at the end, partners are apart in couples 1, 2, 3, 4

              G4v B3^
          B4>         G1>
          G3<         B2<
              B1v G2^

    2 sequences checked, 1 with problems
    """)
}

test "the new heads are still the new heads when they face out" with scenarios {
  input = """
    sequence Facing out
      Four Ladies Chain 3/4
      New Heads Pass Thru
      New Heads Separate Around One to a Line
    """
  expect_report(Run { input, options: "--steps" }, 1, """
    Facing out (line 1): doesn't resolve
      after line 2, Four Ladies Chain 3/4:

              G2v B3v
          B4>         G1<
          G3>         B2<
              B1^ G4^

      after line 3, New Heads Pass Thru:

              B1^ G4^
          B4>         G1<
          G3>         B2<
              G2v B3v

      after line 4, New Heads Separate Around One to a Line:

          B4> G1<
          B1> G4<
          G2> B3<
          G3> B2<

      at the end, partners are apart in couples 1, 2, 3, 4

          B4> G1<
          B1> G4<
          G2> B3<
          G3> B2<

    1 sequence checked, 1 with problems
    """)
}

test "the new words name nobody outside a squared set" with scenarios {
  input = """
    sequence Boxes
      Heads Lead Right
      New Sides U-Turn Back
    sequence Lines
      Heads Lead Right
      Circle to a Line
      New Heads U-Turn Back
    """
  expect_report(Run { input }, 1, """
    Boxes (line 1): stops at an impossible call
      line 3, New Sides U-Turn Back: impossible: it names nobody in this formation

          B4> G3< B1> G2<
          G4> B3< G1> B2<

    Lines (line 4): stops at an impossible call
      line 7, New Heads U-Turn Back: impossible: it names nobody in this formation

          B3> G2<
          G3> B2<
          B4> G1<
          G4> B1<

    2 sequences checked, 2 with problems
    """)
}

test "the new heads may use a hand twice running" with scenarios {
  input = """
    sequence Left, left
      Four Ladies Chain 3/4
      New Heads Star Thru
    """
  expect_report(Run { input }, 1, """
    Left, left (line 1): doesn't resolve
      line 3, New Heads Star Thru: left hand twice running for G2, G4

              G2v B3v
          B4>         G1<
          G3>         B2<
              B1^ G4^

      at the end, partners are apart in couples 1, 2, 3, 4

          B4> B1> G4< G1<
          G3> G2> B3< B2<

    1 sequence checked, 1 with problems
    """)
}

test "a misplaced \"new\" is an unknown call, and nobody is both a new head and a new side"
    with scenarios {
  input = """
    sequence Alone
      New Pass Thru
    sequence Other word
      New Boys Pass Thru
    sequence Said again
      New Heads New Heads Pass Thru
    sequence Both
      New Heads New Sides Pass Thru
    """
  expect_report(Run { input }, 1, """
    Alone (line 1): stops at an unknown call
      line 2, New Pass Thru: not in the library

              G3v B3v
          B4>         G2<
          G4>         B2<
              B1^ G1^

    Other word (line 3): stops at an unknown call
      line 4, New Boys Pass Thru: not in the library

              G3v B3v
          B4>         G2<
          G4>         B2<
              B1^ G1^

    Said again (line 5): stops at an unknown call
      line 6, New Heads New Heads Pass Thru: not in the library

              G3v B3v
          B4>         G2<
          G4>         B2<
              B1^ G1^

    Both (line 7): stops at an impossible call
      line 8, New Heads New Sides Pass Thru: impossible: it names nobody in this formation

              G3v B3v
          B4>         G2<
          G4>         B2<
              B1^ G1^

    4 sequences checked, 4 with problems
    """)
}

test "a get-out names the new heads or the new sides by where the couples stand" with scenarios {
  list = "New Heads Ladies Chain\nNew Sides Ladies Chain\n"
  input = """
    sequence At home
      Heads Ladies Chain
    sequence A quarter around
      Heads Lead Right
      Circle to a Line
      Allemande Left
      Heads Ladies Chain
    """
  expect_report(Run { input, list }, 1, """
    At home (line 1): doesn't resolve
      at the end, partners are apart in couples 1, 3

              G1v B3v
          B4>         G2<
          G4>         B2<
              B1^ G3^

      get-out 1:
        New Heads Ladies Chain

    A quarter around (line 3): doesn't resolve
      at the end, partners are apart in couples 1, 3

              G2v B2v
          B3>         G3<
          G1>         B1<
              B4^ G4^

      get-out 1:
        New Sides Ladies Chain

    2 sequences checked, 2 with problems
    """)
}
