const definitions = """
  call Run, Trade, Promenade, Promenade Home, Passé, Sequence Break
    from a^
    to   av
  """

fn listed(text: Str) -> Repertoire { read(text, library.read(definitions)) }

fn spellings(choices: [Choice]) -> Text { choices.map(choice => choice.spoken).join(",") }

test "calls keep the list's order and spelling, less spacing, comments and \"last:\"" {
  known = listed("# Tonight\nLAST:  promenade   home\n\n  Boys\tRun # easy\r\nTrade\nlast: Trade")
  expect spellings(known.choices(is_last: false)) == "Boys Run,Trade"
  expect spellings(known.choices(is_last: true)) == "promenade home,Trade"
  expect known.plain[0].cue.designators == [:boys]
}

test "without a finishing call, any call may come last" {
  expect spellings(listed("Trade\nRun").choices(each(false, true))) == "Trade,Run"
}

test "a list may have only finishing calls" {
  expect listed("last: Trade").choices(is_last: false).is_empty()
}

test "two names for one call aren't a repeat" {
  expect listed("Promenade\nPromenade Home\nBoys Run\nMen Run").plain.size == 4
}

test "each mistake is reported with its line" {
  (text, line, message) = each(
    ("Run\n\nRum", 3, "\"Rum\" isn't in the library"),
    ("Run\nlast: Boys", 2, "\"Boys\" isn't in the library"),
    ("last:Run", 1, "\"last:Run\" isn't in the library"),
    ("last: last: Run", 1, "\"last: Run\" isn't in the library"),
    ("Run\nLast: # Trade", 2, "expected a call after \"last:\""),
    ("Boys Run\nTrade\n boys   RUN # again", 3, "this repeats line 1"),
    ("Run\nlast: Run\nLAST:  run", 3, "this repeats line 2"),
    ("Passé\nPASSÉ", 2, "this repeats line 1"),
    ("", 1, "there are no calls"),
    ("\n# nothing yet\n", 1, "there are no calls"),
  )
  expect listed(text) fails mistake and mistake == Mistake { line, message }
}

test "a call that would start a new sequence is a mistake, even if the library has it" {
  expect listed(each("Run\nSequence Break", "Run\nlast: SEQUENCE Break")) fails Mistake {
    line: 2,
    ..,
  }

  expect listed("Boys Sequence Break").plain.size == 1
}
