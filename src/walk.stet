// Walks the dancers through a sequence.
import ./dance { Outcome, Refusal }
import ./ending { Ending }
import ./library { Library }
import ./square { Square }

pub type Verdict = finished(Ending) | stopped(Refusal)

// There's a square for the start, and one after each call that was danced.
pub data Walk { squares: List<Square>, verdict: Verdict } where squares.size > 0

fn attempt(before: Square, library: Library, spoken: Str) -> Outcome {
  call = library.find(spoken) else return :refused(:unknown)
  dance.perform(before, call)
}

pub fn walk(start: Square, library: Library, calls: [Text]) -> Walk {
  var squares: List<Square> = [start]
  for index, spoken in calls {
    match attempt(squares[index], library, spoken) {
      :danced(after) => squares.push(after)
      :refused(refusal) => return Walk { squares, verdict: :stopped(refusal) }
    }
  }

  verdict: Verdict = :finished(ending.judge(squares[calls.size]))
  Walk { squares, verdict }
}

pub fn Walk.is_faultless(self) -> Bool { @verdict is :finished(:resolved) }
