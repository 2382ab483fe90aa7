// Understands one line of a sequence.
import ./designator { Designator }
import ./library { Call, Library }

pub data Cue {
  designators: List<Designator>,
  call: Frozen<Call>,
  those_who_can: Bool = false,  // whether dancers who are in no group may stand still
}

// Tells whether the call is for the new heads or sides, so that the head walls matter to it.
pub fn Cue.needs_walls(self) -> Bool {
  @designators.has(:new_heads) or @designators.has(:new_sides)
}

// Returns the designator that the words begin with, and how many of them it takes.
fn designator_at_start(words: [Text]) -> (Designator, Int)? {
  if words is ["new", word, ..] { return (try designator.from_word_after_new(word), 2) }
  (try designator.from_word(words[0]), 1)
}

// The longest name in the library wins, so "Head Ladies Chain" is "Ladies Chain" for the heads,
// even though "ladies" is a designator too.
pub fn understand(spoken: Str, library: Library) -> Cue? {
  words = spoken.lower_ascii().words().map(word => copy word)
  var designators = List<Designator>(), those_who_can = false, at = 0
  while at < words.size {
    if library.find(words[at..].join(" ")) is some(call) {
      return Cue { designators, call, those_who_can }
    }

    if not those_who_can and words[at..] is ["those", "who", "can", ..] {
      those_who_can = true
      at += 3
    } else {
      (next, word_count) = try designator_at_start(words[at..])
      if designators.has(next) { return none }
      designators.push(next)
      at += word_count
    }
  }

  none
}
