// The example library, for tests that dance real calls.
import ./library { Library }
import ./square { Square }
import ./walk { Walk }

pub const text: [u8] = embed "../examples/calls.txt"

pub fn mainstream() -> Library {
  library.read(text.utf8_lossy()) catch e { panic("line {e.line}: {e.message}") }
}

// Walks calls that have commas between them, from a squared set.
pub fn called(calls: Str) -> Walk {
  walk.walk(Square.squared_set(), mainstream(), calls.split(',').map(call => copy call))
}
