// What counts as a get-out, in the terms that the claims use.
part of get_out

// Tells whether the calls can be danced in turn, with no hand twice running, and then resolve.
// `used` has the hands of the call before them.
spec fn leads_home(square: Square, used: [Hands; 8], calls: [Choice]) -> Bool {
  if calls.size == 0 { return ending.is_resolved(square) }
  dance.perform(square, calls[0].cue) returns _
    and dance.perform(square, calls[0].cue) is :danced(step)
    and (every at in 0..8 {
      used[at].last is none or used[at].last != step.hands[at].first
    })
    and leads_home(step.after, step.hands, calls[1..])
}

// Tells whether each call is a plain line, except that the last is a finishing call if the list
// has any.
spec fn are_listed(known: Repertoire, calls: [Choice]) -> Bool {
  calls.size > 0 and every at in 0..calls.size {
    if at == calls.size - 1 and known.finishing.size > 0 {
      known.finishing.has(calls[at])
    } else {
      known.plain.has(calls[at])
    }
  }
}

spec fn is_get_out(known: Repertoire, walked: Walk, calls: [Choice]) -> Bool {
  are_listed(known, calls) and match walked.steps.last() {
    some(step) => leads_home(step.after, step.hands, calls)
    none => leads_home(walked.start, [Hands {}; 8], calls)
  }
}
