// Reads the caller's sequences: a title line, and then a call on each line.
import ./source { Mistake }

pub data Sequence { line: Int, title: Text, calls: List<Text>, call_lines: List<Int> }
  where calls.size == call_lines.size

pub fn read(text: Str) -> List<Sequence> {
  var sequences = List<Sequence>()
  for section in source.sections(source.lines_of(text), "sequence") {
    line = section.heading.number
    if section.body.is_empty() { fail Mistake { line, message: "the sequence has no calls" } }

    title = section.heading.rest().join(" ")
    sequences.push(Sequence {
      line,
      title: if title.is_empty() { "Sequence {sequences.size + 1}" } else { title },
      calls: section.body.map(call => call.words.join(" ")),
      call_lines: section.body.map(call => call.number),
    })
  }

  if sequences.is_empty() { fail Mistake { line: 1, message: "there are no sequences" } }
  sequences
}

expect read("Sequence An opener\n  Pass  Thru # out\n\n  Trade\nsequence\nTrade") == [
  Sequence { line: 1, title: "An opener", calls: ["Pass Thru", "Trade"], call_lines: [2, 4] },
  Sequence { line: 5, title: "Sequence 2", calls: ["Trade"], call_lines: [6] },
]

expect read("# nothing") fails Mistake { line: 1, message: "there are no sequences" }

expect read("sequence\nsequence\nTrade") fails Mistake {
  line: 1,
  message: "the sequence has no calls",
}

expect read("\nTrade") fails Mistake { line: 2, .. }
