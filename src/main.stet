// squarecheck LIBRARY [SEQUENCES] [--steps] [--get-out LIST [--within N]]
//
// Exits with 0 if every sequence is faultless, 1 if any isn't, 2 if a file can't be read or
// understood, and 3 if the report couldn't be written.
import cli
import io
import system
import ./get_out { Finder, Limit }
import ./library { Library }
import ./repertoire
import ./report
import ./sequences { Sequence }
import ./source { Mistake }
import ./square { Square }
import ./walk

const default_limit: Limit = 8

// Walks eight dancers through square dance sequences, and reports impossible or ambiguous calls, a
// hand used twice running, and wrong endings.
data Options {
  library: cli.File,           // the definitions of the calls
  sequences: cli.FileOrDash?,  // the sequences to check, or else standard input
  steps: Bool,                 // draw the square after every call
  get_out: cli.File?,          // find get-outs, from the calls in this list
  limit: Limit?,               // the most calls in a get-out, or else 8
} where limit is none or get_out is not none, "--within needs --get-out"

Options is cli.Cli {
  library as "LIBRARY",
  sequences as "SEQUENCES",
  steps as "-s --steps",
  get_out as "--get-out LIST",
  limit as "--within N"
}

data BadInput { message: Text }

// Reads and parses a file, or standard input if there's none.
fn load<T: Owned>(path: Path?, parse: fn(Str) -> T fails Mistake) -> T {
  name: Text = if path is some(named) { "{named}" } else { "standard input" }
  bytes = io.reader_or_stdin(path).read_all() catch e {
    fail BadInput { message: "{e.unquoted()}" }
  }

  text = bytes.utf8() else fail BadInput { message: "{name}: the text isn't UTF-8" }
  parse(text) catch mistake {
    fail BadInput { message: "{name}, line {mistake.line}: {mistake.message}" }
  }
}

// Prints the report, and returns how many sequences have problems.
fn check_all(calls: Library, written: [Sequence], shows_steps: Bool, edit finder: Finder?) -> Int {
  claim if succeeds {
    (result == 0) == every sequence in written {
      walk.walk(Square.squared_set(), calls, sequence.calls).is_faultless()
    }
  }

  var faulty = 0
  io.with_stdout(print => {
    for sequence in written {
      walked = walk.walk(Square.squared_set(), calls, sequence.calls)
      if not walked.is_faultless() { faulty += 1 }
      print(report.of_sequence(sequence, walked, shows_steps))
      if walked.is_unresolved() and edit finder is some(searching) {
        print(report.of_get_outs(searching.find(walked), searching.limit))
      }
    }

    print(report.summary(written.size, faulty))
  })

  faulty
}

fn complain(exit_code: u8, message: Str) -> u8 {
  io.report(exit_code, "squarecheck: {system.unquoted_line(message)}")
}

fn main() -> u8 {
  claim every check_all returned faulty {
    result == if faulty == 0 { 0 } else { 1 }
  }

  claim if check_all failed _ { result == 3 }
  claim if load failed _ { result == 2 and check_all never called }

  // Only --help gives 0 or 1 with nothing checked.
  claim if result <= 1 { check_all returned _ or cli.read failed _ }

  options = cli.read<Options>("squarecheck") catch e { return cli.report(e) }
  calls = load(options.library.path(), library.read) catch e { return complain(2, e.message) }
  written = load(options.sequences?.path(), sequences.read) catch e {
    return complain(2, e.message)
  }

  var finder: Finder? = none
  if options.get_out is some(list) {
    known = load(list.path(), text => repertoire.read(text, calls)) catch e {
      return complain(2, e.message)
    }

    finder = Finder(known, options.limit else default_limit)
  }

  faulty = check_all(calls, written, options.steps, edit finder) catch e {
    return complain(3, "the report is incomplete: {e.unquoted()}")
  }

  if faulty == 0 { 0 } else { 1 }
}
