// The get-outs that --get-out adds to a report.
import server/scenarios { run_command, write_file }
import ../main { Run, expect_report, with_tool }
import ../mainstream

test "only a sequence that doesn't resolve gets a get-out" with scenarios {
  list = "Veer Left\nCircle to a Line\nPass Thru\nlast: Allemande Left\n"
  input = """
    sequence Lost
      Heads Lead Right
    sequence Fine
      Heads Lead Right
      Circle to a Line
    sequence Stuck
      Heads Lead Right
      Veer Left
      Pass Thru
    """

  // This one doesn't start from a wave.
  calls = mainstream.text_with("call Pass Thru\nfrom bv / a^\nto a^ / bv")
  expect_report(Run { input, calls, list }, 1, """
    Lost (line 1): doesn't resolve
      at the end, partners are together, but the couples are out of order

          B4> G3< B1> G2<
          G4> B3< G1> B2<

      get-out 1:
        Circle to a Line
        Allemande Left

    Fine (line 3): resolves
    Stuck (line 6): stops at an impossible call
      line 9, Pass Thru: impossible: no starting arrangement fits all eight dancers

          B4> B1>
          G4> G1>
          G3< G2<
          B3< B2<

    3 sequences checked, 2 with problems
    """)
}

test "the first three get-outs are printed, as the list spells them" with scenarios {
  list = """
    # What the class knows
    LAST:  allemande   left

    Bend the Line   # flows best
    California Twirl
    Partner Trade
    Trade
    Slide Thru
    """
  input = "sequence Facing out\n  Heads Square Thru 4\n  Slide Thru\n  Pass Thru\n"
  expect_report(Run { input, list }, 1, """
    Facing out (line 1): doesn't resolve
      at the end, partners are apart in couples 1, 2, 3, 4

          B1^ G4^ B2^ G1^
          G3v B4v G2v B3v

      get-out 1:
        Bend the Line
        Slide Thru
        allemande left

      get-out 2:
        California Twirl
        Slide Thru
        allemande left

      get-out 3:
        Partner Trade
        Slide Thru
        allemande left

    1 sequence checked, 1 with problems
    """)
}

test "a get-out doesn't start with the hand that the sequence ended with" with scenarios {
  list = """
    Right and Left Thru
    Star Thru
    Slide Thru
    Pass Thru
    Square Thru 3
    Partner Trade
    last: Allemande Left
    """
  input = """
    sequence Left hand busy
      Heads Square Thru 4
    sequence Corner lines
      Heads Square Thru 4
      Slide Thru
    """

  // This one doesn't start from lines.
  calls = mainstream.text_with("""
    call Allemande Left
      from  a> b< c> d< / e> f< g> h<
      to    bv cv / a> . . d< / e> . . h< / f^ g^
      boys a c f h
      hand left
      from  a< b> c< d> / e< f> g< h>
      to    av bv / e> . . c< / f> . . d< / g^ h^
      boys b d e g
      hand left
    """)
  expect_report(Run { input, calls, list }, 1, """
    Left hand busy (line 1): doesn't resolve
      at the end, partners are apart in couples 1, 3

          B4> G3< B3> G2<
          G4> B1< G1> B2<

      get-out 1:
        Square Thru 3
        Partner Trade
        Allemande Left

      get-out 2:
        Partner Trade
        Partner Trade
        Allemande Left

    Corner lines (line 3): doesn't resolve
      at the end, partners are apart in couples 1, 2, 3, 4

          G3v B4v G2v B3v
          B1^ G4^ B2^ G1^

      get-out 1:
        Right and Left Thru
        Slide Thru
        Allemande Left

    2 sequences checked, 2 with problems
    """)
}

test "--steps doesn't draw a get-out, which any call may end if none is marked" with scenarios {
  list = "Sides Ladies Chain\nHeads Right and Left Thru\nHeads Ladies Chain\n"
  input = "sequence Chained\n  Heads Ladies Chain\n"
  expect_report(Run { input, list, options: "--steps" }, 1, """
    Chained (line 1): doesn't resolve
      after line 2, Heads Ladies Chain:

              G1v B3v
          B4>         G2<
          G4>         B2<
              B1^ G3^

      at the end, partners are apart in couples 1, 3

              G1v B3v
          B4>         G2<
          G4>         B2<
              B1^ G3^

      get-out 1:
        Heads Ladies Chain

    1 sequence checked, 1 with problems
    """)
}

test "a get-out that's over the limit isn't found" with scenarios {
  list = "Pass Thru\nCircle to a Line\nlast: Allemande Left\n"
  input = "sequence Too far\n  Heads Lead Right\n"
  expect_report(Run { input, list, options: "--within 1" }, 1, """
    Too far (line 1): doesn't resolve
      at the end, partners are together, but the couples are out of order

          B4> G3< B1> G2<
          G4> B3< G1> B2<

      no get-out within 1 call

    1 sequence checked, 1 with problems
    """)
}

test "a sequence that used a hand twice still gets a get-out, and it has no ambiguous call"
    with scenarios {
  list = "Muddle\nSlide Thru\nlast: Allemande Left\n"
  input = "sequence Two rights\n  Heads Square Thru 4\n  Star Thru\n  Right and Left Thru\n"
  calls = mainstream.text_with("""
    call Muddle
      from  bv / a^
      to    a> / b>
      boys a
      girls b
      from  bv / a^
      to    a^ / bv
    """)
  expect_report(Run { input, calls, list, options: "--within 2" }, 1, """
    Two rights (line 1): doesn't resolve
      line 3, Star Thru: left hand twice running for G1, G3

          B4> G3< B3> G2<
          G4> B1< G1> B2<

      line 4, Right and Left Thru: right hand twice running for B1, B2, B3, B4

          G3v B4v G2v B3v
          B1^ G4^ B2^ G1^

      at the end, partners are apart in couples 2, 4

          G4v B1v G1v B2v
          B4^ G3^ B3^ G2^

      get-out 1:
        Slide Thru
        Allemande Left

    1 sequence checked, 1 with problems
    """)
}

test "the limit is 8 calls unless another is given" with scenarios {
  list = "Heads Right and Left Thru\nSides Right and Left Thru\nlast: Allemande Left\n"
  input = "sequence No way home\n  Heads Ladies Chain\n"
  expect_report(Run { input, list }, 1, """
    No way home (line 1): doesn't resolve
      at the end, partners are apart in couples 1, 3

              G1v B3v
          B4>         G2<
          G4>         B2<
              B1^ G3^

      no get-out within 8 calls

    1 sequence checked, 1 with problems
    """)
}

test "a get-out can't send control characters to the terminal" with scenarios {
  with_tool(() => {
    write_file("calls", "call Tu\u{1b}rn\nfrom a^\nto av")
    write_file("list", "Tu\u{1b}rn")
    result = run_command("calls --get-out list", input: "sequence\nTu\u{1b}rn")
    expect result.stdout.contains("  get-out 1:\n    Tu\u{fffd}rn\n\n")
  })
}
