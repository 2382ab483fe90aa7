// These tests run the real main on a simulated machine.
import random { Rng }
import server/scenarios { CommandResult, run_command, write_file }
import ./cue
import ./dance
import ./mainstream
import ./model_get_out
import ./model_report

const definitions = """
  call Trade
    from a^ b^
    to   bv av
  call Turn Back
    from a^
    to   av
  call Hinge
    from a^ bv
    to   a> / b<
  call Forward
    from a^
    to   a^ / . / .
  call Muddle
    from a^ b^
    to   bv av
    from a^ b^
    to   av bv
  call Arch
    from a^ b^
    to   bv av
    hand right for a
    hand left for b
  call Lopsided
    from a^
    to   a>
    mirror
  """

fn with_tool(scene: fn()) {
  files = [
    ("calls", definitions),
    ("good", "sequence Twice\nTrade\nTrade"),
    ("bad", "call X\nfrom a"),
  ]
  scenarios.run(main, autostart: false, files: files.map(x => (x.0, x.1.bytes)), scene)
}

// What the command is given. The sequences come from standard input.
data Run {
  input: Text,
  calls: Text = mainstream.text,
  list: Text? = none,  // the calls for --get-out
  options: Text = "",
}

fn Run.result(self) -> CommandResult {
  write_file("calls", @calls)
  list = @list else return run_command("calls {@options}", input: @input)
  write_file("list", list)
  run_command("calls --get-out list {@options}", input: @input)
}

fn expect_report(run: Run, exit_code: u8, report: Str) {
  with_tool(() => {
    expect run.result() == CommandResult { exit_code, stdout: "{report}\n" }
  })
}

test "a sequence that resolves takes one line" with scenarios {
  run = Run { input: "", calls: definitions, options: "good" }
  expect_report(run, 0, "Twice (line 1): resolves\n1 sequence checked, 0 with problems")
}

test "a fault comes with a diagram, and later sequences are still checked" with scenarios {
  input = "sequence A\nTrade\nHinge\nNonsense\nsequence B\nTurn Back\nsequence C\nTrade"
  expect_report(Run { input, calls: definitions }, 1, """
    A (line 1): stops at an impossible call
      line 3, Hinge: impossible: no starting arrangement fits all eight dancers

              B3^ G3^
          G4<         B2>
          B4<         G2>
              G1v B1v

    B (line 5): doesn't resolve
      at the end, the girl is on her partner's left in couples 1, 2, 3, 4

              G3^ B3^
          B4<         G2>
          G4<         B2>
              B1v G1v

    C (line 7): resolves
    3 sequences checked, 2 with problems
    """)
}

test "a hand used twice running is a problem, even if the sequence resolves" with scenarios {
  expect_report(Run { input: "sequence A\nArch\nArch", calls: definitions }, 1, """
    A (line 1): resolves, but uses a hand twice running
      line 3, Arch: left hand twice running for G1, G2, G3, G4
      line 3, Arch: right hand twice running for B1, B2, B3, B4

              B3^ G3^
          G4<         B2>
          B4<         G2>
              G1v B1v

    1 sequence checked, 1 with problems
    """)
}

test "--steps draws each call that's danced" with scenarios {
  expect_report(Run { input: "sequence\nTrade", calls: definitions, options: "- --steps" }, 0, """
    Sequence 1 (line 1): resolves
      after line 2, Trade:

              B3^ G3^
          G4<         B2>
          B4<         G2>
              G1v B1v

    1 sequence checked, 0 with problems
    """)
}

test "each way of stopping has its own words" with scenarios {
  (call, words) = each(
    (
      "Forward",
      "impossible call\n  line 2, Forward: impossible: all eight dancers would collide\n",
    ),
    ("Hi\u{1b}nge", "unknown call\n  line 2, Hi\u{fffd}nge: not in the library\n"),
    ("Centers Trade", "Centers Trade: impossible: it names nobody in this formation\n"),
    ("Head Boys Lopsided", "as B1 (library line 24), B3 (library line 24), with a picture turned"),
    ("Muddle", "ambiguous call\n  line 2, Muddle: ambiguous: it fits in conflicting ways\n"),
    ("Muddle", "\n    either B1+G1 (library line 14), B2+G2 (library line 14), "),
    ("Muddle", "B3+G3 (library line 14), B4+G4 (library line 16)\n\n"),
  )
  with_tool(() => {
    result = run_command("calls", input: "sequence\n{call}")
    expect result.exit_code == 1 and result.stdout.contains(words)
  })
}

test "a file that can't be read or understood gives 2, and no report" with scenarios {
  (arguments, message) = each(
    ("nowhere good", "nowhere: no such file or folder"),
    ("calls bad", "bad, line 1: expected a line that starts with \"sequence\""),
    ("good good", "good, line 1: expected a line that starts with \"call\""),
    ("calls", "standard input, line 1: there are no sequences"),
  )
  with_tool(() => {
    expect run_command(arguments)
      == CommandResult { exit_code: 2, stderr: "squarecheck: {message}\n" }
  })
}

// Calls to go with the example library's, for the faults that real calls seldom have.
const misfits = """
  call Forward
    from a^
    to   a^ / . / .
  call Muddle
    from a^ b^
    to   bv av
    from a^ b^
    to   av bv
  call Threes
    from c> . . / . a^ b^
    to   a> . . / . b^ c^
  """

// Most of the calls can be danced, and many leave the square resolved.
fn random_calls(edit rng: Rng, calls: Library) -> List<Text> {
  who = [
    "", "", "", "", "Heads ", "Heads ", "Sides ", "Boys ", "Centers ", "Those Who Can ",
    "New Heads ", "New Sides ",
  ]
  names = [
    "California Twirl",
    "Allemande Left",
    "Four Ladies Chain 3/4",
    "Right and Left Thru",
    "Half Sashay",
    "Square Thru",
    "Star Thru",
    "Pass Thru",
    "Pass the Ocean",
    "Swing Thru",
    "Hinge",
    "Run",
    "Trade",
    "Forward",
    "Muddle",
    "Threes",
    "Nonsense",
  ]
  var spoken = List<Text>(), square = Square.squared_set()
  for _ in 0..=rng.below(6) {
    loop {
      call = "{who[rng.below(who.size)]}{names[rng.below(names.size)]}"
      outcome = cue.understand(call, calls)
        .map(understood => dance.perform(square, :north_and_south, understood))
      if outcome is some(:danced(step)) {
        square = step.after
      } else if rng.below(30) > 0 {
        continue
      }

      spoken.push(call)
      break
    }
  }

  spoken
}

// Checks a file of random sequences, and returns the report. It asks for get-outs if there's a
// list.
fn checked_against_the_model(edit rng: Rng, count: Int, list: [Text] = [], limit: Int = 1) -> Text {
  library_text = mainstream.text_with(misfits)
  calls = library.read(library_text)
  shows_steps = rng.below(2) == 0
  var input = "", expected = "", line = 1, faulty = 0
  for number in 1..=count {
    spoken = random_calls(edit rng, calls)
    input.add("sequence\n{spoken.join("\n")}\n")
    model = model_report.expected(spoken, line, calls, shows_steps)
    expected.add("Sequence {number} (line {line}): {model.headline}\n{model.details}")
    if list.size > 0 and model.headline == "doesn't resolve" {
      expected.add(model_get_out.printed(model_get_out.expected(calls, spoken, list, limit), limit))
    }

    if model.headline != "resolves" { faulty += 1 }
    line += 1 + spoken.size
  }

  noun = if count == 1 { "sequence" } else { "sequences" }
  expected.add("{count.with_commas()} {noun} checked, {faulty} with problems\n")
  var run = Run { input, calls: library_text, options: if shows_steps { "--steps" } else { "" } }
  if list.size > 0 {
    run.list = list.join("\n")
    run.options.add(" --within {limit}")
  }

  with_tool(() => {
    result = run.result()
    ways = ["    either ", "    or ", "    as "]
    printed = result.stdout.lines().filter(one => not ways.any(start => one.starts_with(start)))
    expect printed == expected.lines()
    expect result.exit_code == (if faulty == 0 { 0 } else { 1 }) and result.stderr == ""
  })

  expected
}

test "the whole report and the exit code agree with the model" (seed: u32) with scenarios {
  var rng = random.new(seed)
  count = 1 + rng.below(3)
  _ = checked_against_the_model(edit rng, count)
}

test "they agree on a long file that has every kind of fault" with scenarios {
  var rng = random.new(1)
  printed = checked_against_the_model(edit rng, 1500)
  for words in [
    ": resolves\n", "resolves, but", "left hand", "right hand", "not in the library", "conflicting",
    "names nobody", "no starting", "can't all", "collide", "are apart", "partner's left",
    "out of order",
  ] {
    expect printed.contains(words)
  }
}

test "a file that isn't UTF-8 gives 2" with scenarios {
  with_tool(() => {
    latin_1: List<u8> = ['#', 0xe9]
    write_file("good", latin_1)
    expect run_command("calls good")
      == CommandResult { exit_code: 2, stderr: "squarecheck: good: the text isn't UTF-8\n" }
  })
}

const short_list: List<Text> = [
  "Half Sashay",
  "Muddle",
  "California Twirl",
  "Boys Run",
  "Heads Half Sashay",
  "Star Thru",
  "Right and Left Thru",
  "Centers Pass Thru",
  "Forward",
  "Trade",
]

test "asking for get-outs adds the model's to the report, and changes nothing else" (seed: u32)
    with scenarios {
  var rng = random.new(seed), list = copy short_list
  if rng.below(2) == 0 { list.extend(["last: Allemande Left", "last: Trade"]) }
  rng.shuffle(edit list)
  limit = 1 + rng.below(3)
  _ = checked_against_the_model(edit rng, 3, list, limit)
}

test "so it does on a long file that has every kind of headline" with scenarios {
  var rng = random.new(2)
  printed = checked_against_the_model(edit rng, 200, short_list, 2)
  for words in [
    ": resolves\n",
    "resolves, but",
    "stops at",
    "get-out 3:",
    "no get-out within 2 calls",
  ] {
    expect printed.contains(words)
  }
}

test "get-outs don't change the exit code of a file that needs none" with scenarios {
  with_tool(() => {
    write_file("list", "Trade")
    expect run_command("calls good --get-out list --within {each(1, 12)}")
      == run_command("calls good")
  })
}

test "a mistake in the list gives 2, even if no sequence needs a get-out" with scenarios {
  with_tool(() => {
    write_file("list", "Trade\n\nlast: Alamand Left\n")
    (list, message) = each(
      ("list", "list, line 3: \"Alamand Left\" isn't in the library"),
      ("nowhere", "nowhere: no such file or folder"),
    )
    expect run_command("calls good --get-out {list}")
      == CommandResult { exit_code: 2, stderr: "squarecheck: {message}\n" }
  })
}

test "--within needs --get-out, and a number from 1 to 12" with scenarios {
  with_tool(() => {
    write_file("list", "Trade")
    options = each(
      "--within 8",
      "--get-out list --within 0",
      "--get-out list --within 13",
      "--get-out list --within many",
    )
    result = run_command("calls good {options}")
    expect result.exit_code == 2 and result.stdout == "" and result.stderr.contains("--within")
  })
}

test "a get-out can't send control characters to the terminal" with scenarios {
  with_tool(() => {
    write_file("calls", "call Tu\u{1b}rn\nfrom a^\nto av")
    write_file("list", "Tu\u{1b}rn")
    result = run_command("calls --get-out list", input: "sequence\nTu\u{1b}rn")
    expect result.stdout.contains("  get-out 1:\n    Tu\u{fffd}rn\n\n")
  })
}

test "only a sequence that doesn't resolve gets a get-out" with scenarios {
  list = "Veer Left\nCircle to a Line\nPass Thru\nlast: Allemande Left\n"
  input = """
    sequence Lost
      Heads Lead Right
    sequence Fine
      Heads Lead Right
      Circle to a Line
    sequence Stuck
      Heads Lead Right
      Veer Left
      Pass Thru
    """

  // This one doesn't start from a wave.
  calls = mainstream.text_with("call Pass Thru\nfrom bv / a^\nto a^ / bv")
  expect_report(Run { input, calls, list }, 1, """
    Lost (line 1): doesn't resolve
      at the end, partners are together, but the couples are out of order

          B4> G3< B1> G2<
          G4> B3< G1> B2<

      get-out 1:
        Circle to a Line
        Allemande Left

    Fine (line 3): resolves
    Stuck (line 6): stops at an impossible call
      line 9, Pass Thru: impossible: no starting arrangement fits all eight dancers

          B4> B1>
          G4> G1>
          G3< G2<
          B3< B2<

    3 sequences checked, 2 with problems
    """)
}

test "the first three get-outs are printed, as the list spells them" with scenarios {
  list = """
    # What the class knows
    LAST:  allemande   left

    Bend the Line   # flows best
    California Twirl
    Partner Trade
    Trade
    Slide Thru
    """
  input = "sequence Facing out\n  Heads Square Thru 4\n  Slide Thru\n  Pass Thru\n"
  expect_report(Run { input, list }, 1, """
    Facing out (line 1): doesn't resolve
      at the end, partners are apart in couples 1, 2, 3, 4

          B1^ G4^ B2^ G1^
          G3v B4v G2v B3v

      get-out 1:
        Bend the Line
        Slide Thru
        allemande left

      get-out 2:
        California Twirl
        Slide Thru
        allemande left

      get-out 3:
        Partner Trade
        Slide Thru
        allemande left

    1 sequence checked, 1 with problems
    """)
}

test "a get-out doesn't start with the hand that the sequence ended with" with scenarios {
  list = """
    Right and Left Thru
    Star Thru
    Slide Thru
    Pass Thru
    Square Thru 3
    Partner Trade
    last: Allemande Left
    """
  input = """
    sequence Left hand busy
      Heads Square Thru 4
    sequence Corner lines
      Heads Square Thru 4
      Slide Thru
    """

  // This one doesn't start from lines.
  calls = mainstream.text_with("""
    call Allemande Left
      from  a> b< c> d< / e> f< g> h<
      to    bv cv / a> . . d< / e> . . h< / f^ g^
      boys a c f h
      hand left
      from  a< b> c< d> / e< f> g< h>
      to    av bv / e> . . c< / f> . . d< / g^ h^
      boys b d e g
      hand left
    """)
  expect_report(Run { input, calls, list }, 1, """
    Left hand busy (line 1): doesn't resolve
      at the end, partners are apart in couples 1, 3

          B4> G3< B3> G2<
          G4> B1< G1> B2<

      get-out 1:
        Square Thru 3
        Partner Trade
        Allemande Left

      get-out 2:
        Partner Trade
        Partner Trade
        Allemande Left

    Corner lines (line 3): doesn't resolve
      at the end, partners are apart in couples 1, 2, 3, 4

          G3v B4v G2v B3v
          B1^ G4^ B2^ G1^

      get-out 1:
        Right and Left Thru
        Slide Thru
        Allemande Left

    2 sequences checked, 2 with problems
    """)
}

test "--steps doesn't draw a get-out, which any call may end if none is marked" with scenarios {
  list = "Sides Ladies Chain\nHeads Right and Left Thru\nHeads Ladies Chain\n"
  input = "sequence Chained\n  Heads Ladies Chain\n"
  expect_report(Run { input, list, options: "--steps" }, 1, """
    Chained (line 1): doesn't resolve
      after line 2, Heads Ladies Chain:

              G1v B3v
          B4>         G2<
          G4>         B2<
              B1^ G3^

      at the end, partners are apart in couples 1, 3

              G1v B3v
          B4>         G2<
          G4>         B2<
              B1^ G3^

      get-out 1:
        Heads Ladies Chain

    1 sequence checked, 1 with problems
    """)
}

test "a get-out that's over the limit isn't found" with scenarios {
  list = "Pass Thru\nCircle to a Line\nlast: Allemande Left\n"
  input = "sequence Too far\n  Heads Lead Right\n"
  expect_report(Run { input, list, options: "--within 1" }, 1, """
    Too far (line 1): doesn't resolve
      at the end, partners are together, but the couples are out of order

          B4> G3< B1> G2<
          G4> B3< G1> B2<

      no get-out within 1 call

    1 sequence checked, 1 with problems
    """)
}

test "a sequence that used a hand twice still gets a get-out, and it has no ambiguous call"
    with scenarios {
  list = "Muddle\nSlide Thru\nlast: Allemande Left\n"
  input = "sequence Two rights\n  Heads Square Thru 4\n  Star Thru\n  Right and Left Thru\n"
  calls = mainstream.text_with("""
    call Muddle
      from  bv / a^
      to    a> / b>
      boys a
      girls b
      from  bv / a^
      to    a^ / bv
    """)
  expect_report(Run { input, calls, list, options: "--within 2" }, 1, """
    Two rights (line 1): doesn't resolve
      line 3, Star Thru: left hand twice running for G1, G3

          B4> G3< B3> G2<
          G4> B1< G1> B2<

      line 4, Right and Left Thru: right hand twice running for B1, B2, B3, B4

          G3v B4v G2v B3v
          B1^ G4^ B2^ G1^

      at the end, partners are apart in couples 2, 4

          G4v B1v G1v B2v
          B4^ G3^ B3^ G2^

      get-out 1:
        Slide Thru
        Allemande Left

    1 sequence checked, 1 with problems
    """)
}

test "the limit is 8 calls unless another is given" with scenarios {
  list = "Heads Right and Left Thru\nSides Right and Left Thru\nlast: Allemande Left\n"
  input = "sequence No way home\n  Heads Ladies Chain\n"
  expect_report(Run { input, list }, 1, """
    No way home (line 1): doesn't resolve
      at the end, partners are apart in couples 1, 3

              G1v B3v
          B4>         G2<
          G4>         B2<
              B1^ G3^

      no get-out within 8 calls

    1 sequence checked, 1 with problems
    """)
}

test "the new sides may open a sequence after the ladies chain 3/4" with scenarios {
  input = """
    sequence Corners
      Four Ladies Chain 3/4
      New Sides Lead Right
      Flutterwheel
      Allemande Left
    """
  expect_report(Run { input, options: "--steps" }, 0, """
    Corners (line 1): resolves
      after line 2, Four Ladies Chain 3/4:

              G2v B3v
          B4>         G1<
          G3>         B2<
              B1^ G4^

      after line 3, New Sides Lead Right:

          G2v B3v
          B2^ G1^
          G3v B4v
          B1^ G4^

      after line 4, Flutterwheel:

          G2v B2v
          B3^ G1^
          G3v B1v
          B4^ G4^

      after line 5, Allemande Left:

              G2v B2v
          B3>         G1<
          G3>         B1<
              B4^ G4^

    1 sequence checked, 0 with problems
    """)
}

test "the new heads can square thru where the original heads can't" with scenarios {
  input = """
    sequence New
      Four Ladies Chain 3/4
      New Heads Square Thru 4
      Circle to a Line
      Flutterwheel
      Allemande Left
    sequence Original
      Four Ladies Chain 3/4
      Heads Square Thru 4
    """
  expect_report(Run { input }, 1, """
    New (line 1): resolves
    Original (line 7): stops at an impossible call
      line 9, Heads Square Thru 4: impossible: no starting arrangement fits B1, G1, B3, G3

              G2v B3v
          B4>         G1<
          G3>         B2<
              B1^ G4^

    2 sequences checked, 1 with problems
    """)
}

test "the new words go with any case and spacing, and with the other words" with scenarios {
  input = """
    sequence From home
      new  HEADS half sashay
      Heads Half Sashay
    sequence Combined
      Four Ladies Chain 3/4
      New Head Ladies Chain
      New Side Girls U-Turn Back
      Heads New Heads U-Turn Back
    """
  expect_report(Run { input, options: "--steps" }, 1, """
    From home (line 1): resolves
      after line 2, new HEADS half sashay:

              B3v G3v
          B4>         G2<
          G4>         B2<
              G1^ B1^

      after line 3, Heads Half Sashay:

              G3v B3v
          B4>         G2<
          G4>         B2<
              B1^ G1^

    Combined (line 4): doesn't resolve
      after line 5, Four Ladies Chain 3/4:

              G2v B3v
          B4>         G1<
          G3>         B2<
              B1^ G4^

      after line 6, New Head Ladies Chain:

              G4v B3v
          B4>         G1<
          G3>         B2<
              B1^ G2^

      after line 7, New Side Girls U-Turn Back:

              G4v B3v
          B4>         G1>
          G3<         B2<
              B1^ G2^

      after line 8, Heads New Heads U-Turn Back:

              G4v B3^
          B4>         G1>
          G3<         B2<
              B1v G2^

      at the end, partners are apart in couples 1, 2, 3, 4

              G4v B3^
          B4>         G1>
          G3<         B2<
              B1v G2^

    2 sequences checked, 1 with problems
    """)
}

test "the new heads are still the new heads when they face out" with scenarios {
  input = """
    sequence Facing out
      Four Ladies Chain 3/4
      New Heads Pass Thru
      New Heads Separate Around One to a Line
    """
  expect_report(Run { input, options: "--steps" }, 1, """
    Facing out (line 1): doesn't resolve
      after line 2, Four Ladies Chain 3/4:

              G2v B3v
          B4>         G1<
          G3>         B2<
              B1^ G4^

      after line 3, New Heads Pass Thru:

              B1^ G4^
          B4>         G1<
          G3>         B2<
              G2v B3v

      after line 4, New Heads Separate Around One to a Line:

          B4> G1<
          B1> G4<
          G2> B3<
          G3> B2<

      at the end, partners are apart in couples 1, 2, 3, 4

          B4> G1<
          B1> G4<
          G2> B3<
          G3> B2<

    1 sequence checked, 1 with problems
    """)
}

test "the new words name nobody outside a squared set" with scenarios {
  input = """
    sequence Boxes
      Heads Lead Right
      New Sides U-Turn Back
    sequence Lines
      Heads Lead Right
      Circle to a Line
      New Heads U-Turn Back
    """
  expect_report(Run { input }, 1, """
    Boxes (line 1): stops at an impossible call
      line 3, New Sides U-Turn Back: impossible: it names nobody in this formation

          B4> G3< B1> G2<
          G4> B3< G1> B2<

    Lines (line 4): stops at an impossible call
      line 7, New Heads U-Turn Back: impossible: it names nobody in this formation

          B3> G2<
          G3> B2<
          B4> G1<
          G4> B1<

    2 sequences checked, 2 with problems
    """)
}

test "the new heads may use a hand twice running" with scenarios {
  input = """
    sequence Left, left
      Four Ladies Chain 3/4
      New Heads Star Thru
    """
  expect_report(Run { input }, 1, """
    Left, left (line 1): doesn't resolve
      line 3, New Heads Star Thru: left hand twice running for G2, G4

              G2v B3v
          B4>         G1<
          G3>         B2<
              B1^ G4^

      at the end, partners are apart in couples 1, 2, 3, 4

          B4> B1> G4< G1<
          G3> G2> B3< B2<

    1 sequence checked, 1 with problems
    """)
}

test "a misplaced \"new\" is an unknown call, and nobody is both a new head and a new side"
    with scenarios {
  input = """
    sequence Alone
      New Pass Thru
    sequence Other word
      New Boys Pass Thru
    sequence Said again
      New Heads New Heads Pass Thru
    sequence Both
      New Heads New Sides Pass Thru
    """
  expect_report(Run { input }, 1, """
    Alone (line 1): stops at an unknown call
      line 2, New Pass Thru: not in the library

              G3v B3v
          B4>         G2<
          G4>         B2<
              B1^ G1^

    Other word (line 3): stops at an unknown call
      line 4, New Boys Pass Thru: not in the library

              G3v B3v
          B4>         G2<
          G4>         B2<
              B1^ G1^

    Said again (line 5): stops at an unknown call
      line 6, New Heads New Heads Pass Thru: not in the library

              G3v B3v
          B4>         G2<
          G4>         B2<
              B1^ G1^

    Both (line 7): stops at an impossible call
      line 8, New Heads New Sides Pass Thru: impossible: it names nobody in this formation

              G3v B3v
          B4>         G2<
          G4>         B2<
              B1^ G1^

    4 sequences checked, 4 with problems
    """)
}

test "everyday figures resolve" with scenarios {
  input = """
    sequence Singing call
      Heads Square Thru 4
      Swing Thru
      Spin the Top
      Right and Left Thru
      Square Thru 3
      Allemande Left
    sequence Step thru
      Heads Square Thru 4
      Step to a Wave
      Pass Thru
      Trade By
      Pass Thru
      Trade By
      Allemande Left
    sequence Grand
      Heads Square Thru 4
      Swing Thru
      Girls Circulate
      Boys Trade
      Right and Left Grand
    sequence Top
      Heads Spin the Top
      Heads Turn Thru
      Slide Thru
      Flutterwheel
      Allemande Left
    sequence Lines out
      Heads Lead Right
      Circle to a Line
      U-Turn Back
      Allemande Left
    """
  expect_report(Run { input }, 0, """
    Singing call (line 1): resolves
    Step thru (line 8): resolves
    Grand (line 16): resolves
    Top (line 22): resolves
    Lines out (line 28): resolves
    5 sequences checked, 0 with problems
    """)
}

test "left-hand waves, and waves with the girls in the middle, stay impossible" with scenarios {
  input = """
    sequence Left-hand waves
      Heads Square Thru 4
      Step to a Wave
      U-Turn Back
      Right and Left Thru
    sequence Girls in the middle
      Heads Square Thru 4
      Step to a Wave
      Right and Left Grand
    """
  expect_report(Run { input }, 1, """
    Left-hand waves (line 1): stops at an impossible call
      line 5, Right and Left Thru: impossible: no starting arrangement fits all eight dancers

          B4< B3<
          G3> G2>
          G4< G1<
          B1> B2>

    Girls in the middle (line 6): stops at an impossible call
      line 9, Right and Left Grand: impossible: no starting arrangement fits all eight dancers

          B4> B3>
          G3< G2<
          G4> G1>
          B1< B2<

    2 sequences checked, 2 with problems
    """)
}

test "a twirl isn't reported for the call before it, but the call after it may be" with scenarios {
  input = """
    sequence Twirl
      Heads Star Thru
      Heads California Twirl
      Dosado
      Allemande Left
    sequence The other way round
      Heads Pass Thru
      Heads California Twirl
      Heads Star Thru
      Heads Pass Thru
      Allemande Left
    """
  expect_report(Run { input }, 1, """
    Twirl (line 1): resolves
    The other way round (line 6): resolves, but uses a hand twice running
      line 9, Heads Star Thru: left hand twice running for G1, G3
      line 9, Heads Star Thru: right hand twice running for B1, B3

              G1v B1v
          B4>         G2<
          G4>         B2<
              B3^ G3^

    2 sequences checked, 1 with problems
    """)
}

test "a get-out may follow Star Thru with a twirl" with scenarios {
  list = "Heads California Twirl\nDosado\nlast: Allemande Left\n"
  input = "sequence Star\n  Heads Star Thru\n"
  expect_report(Run { input, list }, 1, """
    Star (line 1): doesn't resolve
      at the end, partners are apart in couples 1, 3

          B4> B1> G1< G2<
          G4> G3> B3< B2<

      get-out 1:
        Heads California Twirl
        Dosado
        Allemande Left

    1 sequence checked, 1 with problems
    """)
}

test "the heads separate whether or not they're named again, and the sides can't for them"
    with scenarios {
  input = """
    sequence Separate
      Heads Pass Thru
      Separate Around One to a Line
      Star Thru
      Zoom
      Centers Pass Thru
      Allemande Left
    sequence Said again
      Heads Pass Thru
      Heads Separate Around One to a Line
      Star Thru
      Zoom
      Centers Pass Thru
      Allemande Left
    sequence Wrong four
      Heads Pass Thru
      Sides Separate Around One to a Line
    """
  expect_report(Run { input }, 1, """
    Separate (line 1): resolves
    Said again (line 8): resolves
    Wrong four (line 15): stops at an impossible call
      line 17, Sides Separate Around One to a Line: impossible: no starting arrangement fits B2, G2, B4, G4

              B1^ G1^
          B4>         G2<
          G4>         B2<
              G3v B3v

    3 sequences checked, 1 with problems
    """)
}

test "stepping to a wave takes the right hand, and a Swing Thru after it takes none"
    with scenarios {
  input = """
    sequence Right, right
      Heads Slide Thru
      Centers Square Thru 3
      Step to a Wave
      Boys Trade
      Recycle
      Allemande Left
    sequence Held
      Heads Square Thru 4
      Step to a Wave
      Swing Thru
      Swing Thru
      Girls Trade
      Recycle
      Allemande Left
    """
  expect_report(Run { input }, 1, """
    Right, right (line 1): resolves, but uses a hand twice running
      line 4, Step to a Wave: right hand twice running for B1, G1, B3, G3

          B4> G3< B3> G2<
          G4> B1< G1> B2<

    Held (line 8): resolves
    2 sequences checked, 1 with problems
    """)
}

// Calls that are drawn off center.
const off_center = """
  call Fold
    from  a^ b^
    to    . av / . b^ / . .
    named a
    mirror
    from  a^ bv
    to    . av / . bv / . .
    named a
    mirror
  call Step Ahead
    from  a^
    to    a^ / . / .
  """

test "facing lines back away to let the ends or the centers fold in" with scenarios {
  input = """
    sequence Fold
      Heads Lead Right
      Circle to a Line
      Ends Fold
      U-Turn Back
      Allemande Left
    sequence Ends
      Heads Lead Right
      Circle to a Line
      Ends Fold
    sequence Centers
      Heads Lead Right
      Circle to a Line
      Centers Fold
    """
  expect_report(Run { input, calls: mainstream.text_with(off_center) }, 1, """
    Fold (line 1): resolves
    Ends (line 7): doesn't resolve
      at the end, partners are apart in couples 1, 2, 3, 4

          G3> B3< G2> B2<
          B4> G4< B1> G1<

    Centers (line 11): doesn't resolve
      at the end, partners are apart in couples 1, 2, 3, 4

          B3> G3< B2> G2<
          G4> B4< G1> B1<

    3 sequences checked, 2 with problems
    """)
}

test "pairs that fold from waves stay offset, and dancers who walk onto others collide"
    with scenarios {
  input = """
    sequence Offset
      Heads Square Thru 4
      Swing Thru
      Girls Fold
    sequence Bump
      Heads Square Thru 4
      Heads Step Ahead
    """
  expect_report(Run { input, calls: mainstream.text_with(off_center) }, 1, """
    Offset (line 1): doesn't resolve
      at the end, partners are apart in couples 1, 2, 3, 4

              B1< G3< B2< G2<
          G4> B4> G1> B3>

    Bump (line 5): stops at an impossible call
      line 7, Heads Step Ahead: impossible: all eight dancers would collide

          B4> G3< B3> G2<
          G4> B1< G1> B2<

    2 sequences checked, 2 with problems
    """)
}

test "the sides back away to let the ends of a wave fold in, and the pairs stay offset"
    with scenarios {
  input = "sequence Ocean\nHeads Pass the Ocean\nHead Boys Fold"
  expect_report(Run { input, calls: mainstream.text_with(off_center) }, 1, """
    Ocean (line 1): doesn't resolve
      at the end, partners are apart in couples 1, 3

          B4>     G1< B1< G2<
          G4> B3> G3>     B2<

    1 sequence checked, 1 with problems
    """)
}
