// Walks the dancers through a sequence.
part proofs/walk

import ./cue
import ./dance { Outcome, Refusal, Step }
import ./designator { HeadWalls }
import ./ending { Ending }
import ./floor { Turns }
import ./hands { Hand }
import ./library { Library }
import ./square { Dancer, Square }

pub type Verdict = finished(Ending) | stopped(Refusal)

// There's a step for each call that was danced.
pub data Walk { start: Square, steps: List<Step>, verdict: Verdict }

fn square_after(start: Square, steps: [Step]) -> Square {
  if steps.is_empty() { start } else { steps[steps.size - 1].after }
}

// Returns the square after the first `count` calls.
pub fn Walk.square_after(self, count: Int) -> Square { square_after(@start, @steps[..count]) }

fn attempt(before: Square, walls: HeadWalls, library: Library, spoken: Str) -> Outcome {
  // A call that's understood is refused only when `perform` refuses it.
  claim match cue.understand(spoken, library) {
    some(meant) => result == dance.perform(before, walls, meant)
    none => result is :refused(:unknown)
  }

  understood = cue.understand(spoken, library) else return :refused(:unknown)
  dance.perform(before, walls, understood)
}

spec fn gives(
  before: Square,
  walls: HeadWalls,
  library: Library,
  spoken: Str,
  outcome: Outcome,
) -> Bool {
  attempt(before, walls, library, spoken) returns _
    and attempt(before, walls, library, spoken) == outcome
}

pub spec fn are_danced(start: Square, library: Library, calls: [Text], steps: [Step]) -> Bool {
  steps.size <= calls.size and every i in 0..steps.size {
    before = if i == 0 { start } else { steps[i - 1].after }
    gives(before, HeadWalls.of(start), library, calls[i], :danced(steps[i]))
  }
}

pub spec fn is_verdict(
  last: Square,
  walls: HeadWalls,
  library: Library,
  undanced: [Text],
  verdict: Verdict,
) -> Bool {
  match verdict {
    :stopped(refusal) =>
      undanced.size > 0 and gives(last, walls, library, undanced[0], :refused(refusal))
    :finished(judged) =>
      undanced.size == 0 and ending.judge(last) returns _ and ending.judge(last) == judged
  }
}

pub fn walk(start: Square, library: Library, calls: [Text]) -> Walk {
  // Each step is the next call, danced from where the one before left off.
  claim result.start == start and are_danced(start, library, calls, result.steps)

  // The walk stops only at a call that's refused. Otherwise the ending is judged after the last.
  claim is_verdict(
    square_after(start, result.steps),
    HeadWalls.of(start),
    library,
    calls[result.steps.size..],
    result.verdict,
  )

  var steps = List<Step>()
  for spoken in calls {
    match attempt(square_after(start, steps), HeadWalls.of(start), library, spoken) {
      :danced(step) => steps.push(step)
      :refused(refusal) => return Walk { start, steps, verdict: :stopped(refusal) }
    }
  }

  verdict: Verdict = :finished(ending.judge(square_after(start, steps)))
  Walk { start, steps, verdict }
}

pub spec fn Walk.reuses(self, index: Int, dancer: Dancer, hand: Hand) -> Bool {
  1 <= index < @steps.size
    and @steps[index - 1].hands[Int(dancer)].last == hand
    and @steps[index].hands[Int(dancer)].first == hand
}

// Returns the dancers who start the call at `index` with this hand, having just ended one with it.
pub fn Walk.reusing(self, index: Int, hand: Hand) -> List<Dancer> {
  require 0 <= index < @steps.size
  claim every dancer: Dancer { result.has(dancer) == @reuses(index, dancer, hand) }

  if index == 0 { return [] }
  before = @steps[index - 1].hands
  next = @steps[index].hands
  Dancer.all.filter(dancer => hands.reused(before[Int(dancer)], next[Int(dancer)]) == hand)
}

pub spec fn Walk.has_a_reuse(self) -> Bool {
  any index in 0..@steps.size {
    any hand in Hand.all {
      any dancer in Dancer.all { @reuses(index, dancer, hand) }
    }
  }
}

pub fn Walk.reuses_a_hand(self) -> Bool {
  claim result == @has_a_reuse()

  for index in 0..@steps.size {
    if Hand.all.any(hand => not @reusing(index, hand).is_empty()) { return true }
  }

  false
}

pub fn Walk.is_faultless(self) -> Bool {
  claim result == (@verdict is :finished(:resolved) and not @has_a_reuse())

  @verdict is :finished(:resolved) and not @reuses_a_hand()
}

// Tells whether every call was danced, and the ending is wrong.
pub fn Walk.is_unresolved(self) -> Bool {
  @verdict is :finished(judged) and judged is not :resolved
}
