// Reads the get-out list: the calls that the dancers know, one on each line.
import unicode
import ./cue { Cue }
import ./library { Library }
import ./source { Line, Mistake }

// One line of the list. `spoken` is the call as the list spells it.
pub data Choice { spoken: Text, cue: Cue }

// Both kinds of line are in the list's order.
pub data Repertoire { plain: List<Choice>, finishing: List<Choice> }

// Returns the calls that may come at one place in a get-out.
pub fn Repertoire.choices(self, is_last: Bool) -> [Choice] {
  if is_last and not @finishing.is_empty() { @finishing } else { @plain }
}

pub fn Repertoire.needs_walls(self) -> Bool {
  @plain.any(choice => choice.cue.needs_walls())
    or @finishing.any(choice => choice.cue.needs_walls())
}

// Tells whether the call means the same when it's written in a sequence.
pub spec fn Choice.is_understood(self, library: Library) -> Bool {
  cue.understand(@spoken, library) returns _ and cue.understand(@spoken, library) == @cue
}

fn choice_of(words: [Text], line: Int, library: Library) -> Choice {
  if words.is_empty() {
    fail Mistake { line, message: "expected a call after \"last:\"" }
  }

  if words[0].lower_ascii() == "sequence" {
    fail Mistake { line, message: "a call can't start with \"sequence\", which starts a new one" }
  }

  spoken = words.join(" ")
  understood = cue.understand(spoken, library)
    else fail Mistake { line, message: "\"{spoken}\" isn't in the library" }
  Choice { spoken, cue: understood }
}

pub fn read(text: Str, library: Library) -> Repertoire {
  claim if succeeds {
    (every choice in result.plain { choice.is_understood(library) })
      and every choice in result.finishing { choice.is_understood(library) }
  }

  lines = source.lines_of(text)
  if lines.is_empty() { fail Mistake { line: 1, message: "there are no calls" } }

  var known = Repertoire { plain: [], finishing: [] }, seen = Map<Text, Int>()
  for line in lines {
    key = unicode.name_key(line.words.join(" "))
    if seen.get(key) is some(earlier) {
      fail Mistake { line: line.number, message: "this repeats line {earlier}" }
    }

    seen[key] = line.number
    if line.keyword() == "last:" {
      known.finishing.push(choice_of(line.rest(), line.number, library))
    } else {
      known.plain.push(choice_of(line.words, line.number, library))
    }
  }

  known
}
