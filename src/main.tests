// Tests of the command line, the files and the exit codes. The helpers run the real main on a
// simulated machine, for the tests in command/ and example_library/ too.
import server/scenarios { CommandResult, run_command, write_file }
import ./mainstream

pub const definitions = """
  call Trade
    from a^ b^
    to   bv av
  call Turn Back
    from a^
    to   av
  call Hinge
    from a^ bv
    to   a> / b<
  call Forward
    from a^
    to   a^ / . / .
  call Muddle
    from a^ b^
    to   bv av
    from a^ b^
    to   av bv
  call Arch
    from a^ b^
    to   bv av
    hand right for a
    hand left for b
  call Lopsided
    from a^
    to   a>
    mirror
  """

// The machine has a library in "calls", a sequence that resolves in "good", and a mistake in "bad".
pub fn with_tool(scene: fn()) {
  files = [
    ("calls", definitions),
    ("good", "sequence Twice\nTrade\nTrade"),
    ("bad", "call X\nfrom a"),
  ]
  scenarios.run(main, autostart: false, files: files.map(x => (x.0, x.1.bytes)), scene)
}

// What the command is given. The sequences come from standard input.
pub data Run {
  input: Text,
  calls: Text = mainstream.text,
  list: Text? = none,  // the calls for --get-out
  options: Text = "",
}

pub fn Run.result(self) -> CommandResult {
  write_file("calls", @calls)
  list = @list else return run_command("calls {@options}", input: @input)
  write_file("list", list)
  run_command("calls --get-out list {@options}", input: @input)
}

pub fn expect_report(run: Run, exit_code: u8, report: Str) {
  with_tool(() => {
    expect run.result() == CommandResult { exit_code, stdout: "{report}\n" }
  })
}

test "a sequence that resolves takes one line" with scenarios {
  run = Run { input: "", calls: definitions, options: "good" }
  expect_report(run, 0, "Twice (line 1): resolves\n1 sequence checked, 0 with problems")
}

test "a file that can't be read or understood gives 2, and no report" with scenarios {
  (arguments, message) = each(
    ("nowhere good", "nowhere: no such file or folder"),
    ("calls bad", "bad, line 1: expected a line that starts with \"sequence\""),
    ("good good", "good, line 1: expected a line that starts with \"call\""),
    ("calls", "standard input, line 1: there are no sequences"),
  )
  with_tool(() => {
    expect run_command(arguments)
      == CommandResult { exit_code: 2, stderr: "squarecheck: {message}\n" }
  })
}

test "nothing is checked if there's a mistake further down a file" with scenarios {
  trade = "call Trade\n  from  a^ b^\n  to    bv av\n"
  (calls, input, message) = each(
    (
      "{trade}\ncall Hinge\n  from  a^ bv\n  to    a> / c<\n",
      "sequence Fine\n  Trade\n",
      "calls, line 7: \"from\" and \"to\" need the same dancers",
    ),
    (
      "{trade}",
      "sequence Fine\n  Trade\nsequence Empty\n  # to be written\nsequence Fine too\n  Trade\n",
      "standard input, line 3: the sequence has no calls",
    ),
  )
  with_tool(() => {
    expect Run { input, calls }.result()
      == CommandResult { exit_code: 2, stderr: "squarecheck: {message}\n" }
  })
}

test "a file that isn't UTF-8 gives 2" with scenarios {
  with_tool(() => {
    latin_1: List<u8> = ['#', 0xe9]
    write_file("good", latin_1)
    expect run_command("calls good")
      == CommandResult { exit_code: 2, stderr: "squarecheck: good: the text isn't UTF-8\n" }
  })
}

test "get-outs don't change the exit code of a file that needs none" with scenarios {
  with_tool(() => {
    write_file("list", "Trade")
    expect run_command("calls good --get-out list --within {each(1, 12)}")
      == run_command("calls good")
  })
}

test "a mistake in the list gives 2, even if no sequence needs a get-out" with scenarios {
  with_tool(() => {
    write_file("list", "Trade\n\nlast: Alamand Left\n")
    (list, message) = each(
      ("list", "list, line 3: \"Alamand Left\" isn't in the library"),
      ("nowhere", "nowhere: no such file or folder"),
    )
    expect run_command("calls good --get-out {list}")
      == CommandResult { exit_code: 2, stderr: "squarecheck: {message}\n" }
  })
}

test "--within needs --get-out, and a number from 1 to 12" with scenarios {
  with_tool(() => {
    write_file("list", "Trade")
    options = each(
      "--within 8",
      "--get-out list --within 0",
      "--get-out list --within 13",
      "--get-out list --within many",
    )
    result = run_command("calls good {options}")
    expect result.exit_code == 2 and result.stdout == "" and result.stderr.contains("--within")
  })
}
