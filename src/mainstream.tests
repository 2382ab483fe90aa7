// The example library, for tests that dance real calls.
import ./arrangement { Arrangement }
import ./library { Library }
import ./square { Square }
import ./walk { Walk }

pub const text: [u8] = embed "../examples/calls.txt"

pub fn mainstream() -> Library {
  library.read(text.utf8_lossy()) catch e { panic("line {e.line}: {e.message}") }
}

// Returns every arrangement in it, each with its call's first name.
pub fn arrangements() -> List<(Text, Arrangement)> {
  calls = mainstream()
  var all = List<(Text, Arrangement)>()
  for line in text.utf8_lossy().lines() {
    names = line.strip_prefix("call ") else continue
    (name, _) = names.cut(',')
    call = calls.find(name) else panic("the call isn't defined")
    for arrangement in call.arrangements { all.push((name, arrangement)) }
  }

  all
}

// Walks calls that have commas between them, from a squared set.
pub fn called(calls: Str) -> Walk {
  walk.walk(Square.squared_set(), mainstream(), calls.split(',').map(call => copy call))
}
