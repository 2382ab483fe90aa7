// Understands one line of a sequence.
import ./designator { Designator }
import ./library { Call, Library }

pub data Cue { designators: List<Designator>, call: Frozen<Call> }

// The longest name in the library wins, so "Head Ladies Chain" is "Ladies Chain" for the heads,
// even though "ladies" is a designator too.
pub fn understand(spoken: Str, library: Library) -> Cue? {
  words = spoken.words().list()
  var designators = List<Designator>()
  for index, word in words {
    if library.find(words[index..].join(" ")) is some(call) { return Cue { designators, call } }

    next = try designator.from_word(word.lower_ascii())
    if designators.has(next) { return none }
    designators.push(next)
  }

  none
}
