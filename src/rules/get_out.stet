// What counts as a get-out, in the terms that the claims use.
part of get_out

// Tells whether the calls can be danced in turn, with no hand twice running, and then resolve.
// `used` has the hands of the call before them.
spec fn leads_home(square: Square, walls: HeadWalls, used: [Hands; 8], calls: [Choice]) -> Bool {
  if calls.size == 0 { return ending.is_resolved(square) }
  dance.perform(square, walls, calls[0].cue) returns _
    and dance.perform(square, walls, calls[0].cue) is :danced(step)
    and (every at in 0..8 {
      used[at].last is none or used[at].last != step.hands[at].first
    })
    and leads_home(step.after, walls, step.hands, calls[1..])
}

// Tells whether each call is a plain line, except that the last is a finishing call if the list
// has any.
spec fn are_listed(known: Repertoire, calls: [Choice]) -> Bool {
  calls.size > 0 and every at in 0..calls.size {
    if at == calls.size - 1 and known.finishing.size > 0 {
      known.finishing.has(calls[at])
    } else {
      known.plain.has(calls[at])
    }
  }
}

spec fn is_get_out(known: Repertoire, walked: Walk, calls: [Choice]) -> Bool {
  are_listed(known, calls) and match walked.steps.last() {
    some(step) => leads_home(step.after, HeadWalls.of(walked.start), step.hands, calls)
    none => leads_home(walked.start, HeadWalls.of(walked.start), [Hands {}; 8], calls)
  }
}

// Tells whether the walk resolves, and nobody uses a hand twice running from this call on.
spec fn is_faultless_from(walked: Walk, first: Int) -> Bool {
  walked.verdict is :finished(:resolved) and every index in 0..walked.steps.size {
    every hand in Hand.all {
      every dancer in Dancer.all { index < first or not walked.reuses(index, dancer, hand) }
    }
  }
}

// Tells whether the sequence ends with these calls, as the list spells them.
spec fn ends_with(library: Library, spoken: [Text], calls: [Choice]) -> Bool {
  calls.size <= spoken.size and every at in 0..calls.size {
    spoken[spoken.size - calls.size + at] == calls[at].spoken and calls[at].is_understood(library)
  }
}
