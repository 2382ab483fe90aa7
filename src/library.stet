// The caller's definitions of his calls.
import unicode
import ./arrangement { Arrangement }
import ./source { Line, Mistake }

pub data Call { arrangements: List<Arrangement> }

pub type Library { calls: Map<Text, Frozen<Call>> }

fn key_of(name: Str) -> Text { unicode.name_key(unicode.words(name).join(" ")) }

// Case and spacing don't matter.
pub fn Library.find(self, name: Str) -> Frozen<Call>? { @calls.get(key_of(name)) }

fn Library.define(edit self, heading: Line, call: Frozen<Call>) {
  names = heading.rest().join(" ")
  for name in names.split(',') {
    key = key_of(name)
    if key.is_empty() {
      fail Mistake { line: heading.number, message: "the call needs a name" }
    }

    if @calls.has(key) {
      fail Mistake { line: heading.number, message: "\"{name.trim()}\" is already defined" }
    }

    @calls[key] = call
  }
}

pub fn read(text: Str) -> Library {
  var library = Library { calls: Map() }
  for definition in source.sections(source.lines_of(text), "call") {
    var arrangements = List<Arrangement>()
    for section in source.sections(definition.body, "from") {
      arrangements.append(arrangement.read(section))
    }

    if arrangements.is_empty() {
      fail Mistake { line: definition.heading.number, message: "the call needs a \"from\" picture" }
    }

    library.define(definition.heading, Frozen.of(Call { arrangements }))
  }

  library
}
