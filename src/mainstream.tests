// The example library, for tests that dance real calls.
import ./arrangement { Arrangement }
import ./library { Library }
import ./square { Square }
import ./walk { Walk }

pub const text: Str = embed "../examples/calls.txt"

// Returns the text of a library that has a test's own calls, and then the example calls. One whose
// "call" line is the same as an example's takes its place.
pub fn text_with(own: Str) -> Text {
  var all = "{own}\n", is_replaced = false
  for line in text.lines() {
    if line.starts_with("call ") { is_replaced = own.lines().has(line) }
    if not is_replaced { all.add("{line}\n") }
  }

  all
}

// Calls to go with the example library's, for the faults that real calls seldom have.
pub const misfits = """
  call Forward
    from a^
    to   a^ / . / .
  call Muddle
    from a^ b^
    to   bv av
    from a^ b^
    to   av bv
  call Threes
    from c> . . / . a^ b^
    to   a> . . / . b^ c^
  """

pub fn mainstream() -> Library {
  library.read(text) catch e { panic("line {e.line}: {e.message}") }
}

// Returns every arrangement in it, each with its call's first name.
pub fn arrangements() -> List<(Text, Arrangement)> {
  calls = mainstream()
  var all = List<(Text, Arrangement)>()
  for line in text.lines() {
    names = line.strip_prefix("call ") else continue
    (name, _) = names.cut(',')
    call = calls.find(name) else panic("the call isn't defined")
    for arrangement in call.arrangements { all.push((name, arrangement)) }
  }

  all
}

// Openers that callers know, from a squared set.
pub const to_a_zero_box = "Heads Square Thru"
pub const to_zero_lines = "Heads Lead Right,Circle to a Line"

// Walks calls that have commas between them.
pub fn called(
  calls: Str,
  from: Square = Square.squared_set(),
  known: Library = mainstream(),
) -> Walk {
  walk.walk(from, known, calls.split(',').map(call => copy call))
}

// The same, for calls that all have to be danced.
pub fn square_after(calls: Str, from: Square = Square.squared_set()) -> Square {
  result = called(calls, from)
  expect result.verdict is :finished(_)
  result.square_after(result.steps.size)
}
