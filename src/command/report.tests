// The words and the diagrams of a report.
import server/scenarios { run_command }
import ../main { Run, definitions, expect_report, with_tool }

test "a fault comes with a diagram, and later sequences are still checked" with scenarios {
  input = "sequence A\nTrade\nHinge\nNonsense\nsequence B\nTurn Back\nsequence C\nTrade"
  expect_report(Run { input, calls: definitions }, 1, """
    A (line 1): stops at an impossible call
      line 3, Hinge: impossible: no starting arrangement fits all eight dancers

              B3^ G3^
          G4<         B2>
          B4<         G2>
              G1v B1v

    B (line 5): doesn't resolve
      at the end, the girl is on her partner's left in couples 1, 2, 3, 4

              G3^ B3^
          B4<         G2>
          G4<         B2>
              B1v G1v

    C (line 7): resolves
    3 sequences checked, 2 with problems
    """)
}

test "a hand used twice running is a problem, even if the sequence resolves" with scenarios {
  expect_report(Run { input: "sequence A\nArch\nArch", calls: definitions }, 1, """
    A (line 1): resolves, but uses a hand twice running
      line 3, Arch: left hand twice running for G1, G2, G3, G4
      line 3, Arch: right hand twice running for B1, B2, B3, B4

              B3^ G3^
          G4<         B2>
          B4<         G2>
              G1v B1v

    1 sequence checked, 1 with problems
    """)
}

test "--steps draws each call that's danced" with scenarios {
  expect_report(Run { input: "sequence\nTrade", calls: definitions, options: "- --steps" }, 0, """
    Sequence 1 (line 1): resolves
      after line 2, Trade:

              B3^ G3^
          G4<         B2>
          B4<         G2>
              G1v B1v

    1 sequence checked, 0 with problems
    """)
}

test "each way of stopping has its own words" with scenarios {
  (call, words) = each(
    (
      "Forward",
      "impossible call\n  line 2, Forward: impossible: all eight dancers would collide\n",
    ),
    ("Hi\u{1b}nge", "unknown call\n  line 2, Hi\u{fffd}nge: not in the library\n"),
    ("Centers Trade", "Centers Trade: impossible: it names nobody in this formation\n"),
    ("Head Boys Lopsided", "as B1 (library line 24), B3 (library line 24), with a picture turned"),
    ("Muddle", "ambiguous call\n  line 2, Muddle: ambiguous: it fits in conflicting ways\n"),
    ("Muddle", "\n    either B1+G1 (library line 14), B2+G2 (library line 14), "),
    ("Muddle", "B3+G3 (library line 14), B4+G4 (library line 16)\n\n"),
  )
  with_tool(() => {
    result = run_command("calls", input: "sequence\n{call}")
    expect result.exit_code == 1 and result.stdout.contains(words)
  })
}
