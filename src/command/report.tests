// The words and the diagrams of a report.
import server/scenarios { run_command }
import ../main { Run, definitions, expect_report, with_tool }
import ../mainstream

test "a fault comes with a diagram, and later sequences are still checked" with scenarios {
  input = "sequence A\nTrade\nHinge\nNonsense\nsequence B\nTurn Back\nsequence C\nTrade"
  expect_report(Run { input, calls: definitions }, 1, """
    A (line 1): stops at an impossible call
      line 3, Hinge: impossible: no starting arrangement fits all eight dancers

              B3^ G3^
          G4<         B2>
          B4<         G2>
              G1v B1v

    B (line 5): doesn't resolve
      at the end, the girl is on her partner's left in couples 1, 2, 3, 4

              G3^ B3^
          B4<         G2>
          G4<         B2>
              B1v G1v

    C (line 7): resolves
    3 sequences checked, 2 with problems
    """)
}

test "a hand used twice running is a problem, even if the sequence resolves" with scenarios {
  expect_report(Run { input: "sequence A\nArch\nArch", calls: definitions }, 1, """
    A (line 1): resolves, but uses a hand twice running
      line 3, Arch: left hand twice running for G1, G2, G3, G4
      line 3, Arch: right hand twice running for B1, B2, B3, B4

              B3^ G3^
          G4<         B2>
          B4<         G2>
              G1v B1v

    1 sequence checked, 1 with problems
    """)
}

test "--steps draws each call that's danced" with scenarios {
  expect_report(Run { input: "sequence\nTrade", calls: definitions, options: "- --steps" }, 0, """
    Sequence 1 (line 1): resolves
      after line 2, Trade:

              B3^ G3^
          G4<         B2>
          B4<         G2>
              G1v B1v

    1 sequence checked, 0 with problems
    """)
}

test "each way of stopping has its own words" with scenarios {
  (call, words) = each(
    (
      "Forward",
      "impossible call\n  line 2, Forward: impossible: all eight dancers would collide\n",
    ),
    ("Hi\u{1b}nge", "unknown call\n  line 2, Hi\u{fffd}nge: not in the library\n"),
    ("Centers Trade", "Centers Trade: impossible: it names nobody in this formation\n"),
    ("Head Boys Lopsided", "as B1 (library line 24), B3 (library line 24), with a picture turned"),
    ("Muddle", "ambiguous call\n  line 2, Muddle: ambiguous: it fits in conflicting ways\n"),
    ("Muddle", "\n    either B1+G1 (library line 14), B2+G2 (library line 14), "),
    ("Muddle", "B3+G3 (library line 14), B4+G4 (library line 16)\n\n"),
  )
  with_tool(() => {
    result = run_command("calls", input: "sequence\n{call}")
    expect result.exit_code == 1 and result.stdout.contains(words)
  })
}

test "a report lists two ways that conflict, or says that the groups can't all dance"
    with scenarios {
  calls = mainstream.text_with("""
    call Run
      from  a^ b^
      to    b^ av
      named a
      mirror
    call Turn Aside
      from  a^
      to    a>
      mirror
    call Threes Turn Back
      from  a^ b^ c^
      to    av bv cv
    """)
  input = """
    sequence Which way
      Heads Lead Right
      Circle to a Line
      Side Boys Run
    sequence Mirrored
      Head Boys Turn Aside
    sequence Left over
      Heads Lead Right
      Circle to a Line
      Threes Turn Back
    """
  expect_report(Run { input, calls }, 1, """
    Which way (line 1): stops at an ambiguous call
      line 4, Side Boys Run: ambiguous: it fits in conflicting ways
        either B2+G2 (library line 2), B4+G4 (library line 2)
        or     B2+G2 (library line 2), G3+B4 (library line 2)

          B3> G2<
          G3> B2<
          B4> G1<
          G4> B1<

    Mirrored (line 5): stops at an ambiguous call
      line 6, Head Boys Turn Aside: ambiguous: it fits in conflicting ways
        as B1 (library line 7), B3 (library line 7), with a picture turned or mirrored differently

              G3v B3v
          B4>         G2<
          G4>         B2<
              B1^ G1^

    Left over (line 7): stops at an impossible call
      line 10, Threes Turn Back: impossible: the groups that fit can't all dance at once

          B3> G2<
          G3> B2<
          B4> G1<
          G4> B1<

    3 sequences checked, 3 with problems
    """)
}

test "those who can have to be somebody, and to be able to dance at once" with scenarios {
  calls = mainstream.text_with("""
    call Partner Trade
      from  a^ b^
      to    bv av
    """)
  input = """
    sequence Centers only
      Heads Star Thru
      Those Who Can Pass Thru
      Allemande Left
    sequence Nobody can
      Those Who Can Pass Thru
    sequence Three in a row
      Heads Lead Right
      Circle to a Line
      End Girls Face Right
      Those Who Can Partner Trade
    """
  expect_report(Run { input, calls }, 1, """
    Centers only (line 1): doesn't resolve
      at the end, partners are together, but the couples are out of order

              G1v B1v
          B4>         G2<
          G4>         B2<
              B3^ G3^

    Nobody can (line 5): stops at an impossible call
      line 6, Those Who Can Pass Thru: impossible: no starting arrangement fits all eight dancers

              G3v B3v
          B4>         G2<
          G4>         B2<
              B1^ G1^

    Three in a row (line 7): stops at an ambiguous call
      line 11, Those Who Can Partner Trade: ambiguous: it fits in conflicting ways
        either B1+G1 (library line 2)
        or     G1+B2 (library line 2)

          B3> G2^
          G3> B2<
          B4> G1<
          G4v B1<

    3 sequences checked, 3 with problems
    """)
}

test "a wrong ending says what's wrong, and a sequence with no title gets a number" with scenarios {
  input = """
    sequence
      Sides Half Sashay
    sequence
      Heads Lead Right
    sequence
      Partner Trade
    """
  expect_report(Run { input }, 1, """
    Sequence 1 (line 1): doesn't resolve
      at the end, the girl is on her partner's left in couples 2, 4

              G3v B3v
          G4>         B2<
          B4>         G2<
              B1^ G1^

    Sequence 2 (line 3): doesn't resolve
      at the end, partners are together, but the couples are out of order

          B4> G3< B1> G2<
          G4> B3< G1> B2<

    Sequence 3 (line 5): resolves
    3 sequences checked, 2 with problems
    """)
}
