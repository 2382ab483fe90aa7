// What the search takes for a get-out is just what the checker would pass, were it added to the end
// of the sequence.
part of get_out

spec fn is_walk_of(library: Library, spoken: [Text], walked: Walk) -> Bool {
  walk.are_danced(walked.start, library, spoken, walked.steps)
    and walk.is_verdict(
      square_before(walked, walked.steps.size),
      HeadWalls.of(walked.start),
      library,
      spoken[walked.steps.size..],
      walked.verdict,
    )
}

spec fn square_before(walked: Walk, index: Int) -> Square {
  if 0 < index <= walked.steps.size { walked.steps[index - 1].after } else { walked.start }
}

spec fn hands_before(walked: Walk, index: Int) -> [Hands; 8] {
  if 0 < index <= walked.steps.size { walked.steps[index - 1].hands } else { [Hands {}; 8] }
}

proof fn walks_start_alike(
  start: Square,
  library: Library,
  sequence: [Text],
  longer: [Text],
  steps: [Step],
  more_steps: [Step],
  count: Size,
) {
  require count <= steps.size, walk.are_danced(start, library, sequence, steps)
  require count <= more_steps.size, walk.are_danced(start, library, longer, more_steps)
  require every at in 0..count { longer[at] == sequence[at] }
  claim every at in 0..count { more_steps[at] == steps[at] }

  if count > 0 {
    walks_start_alike(start, library, sequence, longer, steps, more_steps, count - 1)
  }
}

proof fn the_rest_leads_home(library: Library, spoken: [Text], walked: Walk, calls: [Choice]) {
  spec first = spoken.size - calls.size
  spec walls = HeadWalls.of(walked.start)

  require is_walk_of(library, spoken, walked), ends_with(library, spoken, calls)
  require first <= walked.steps.size

  claim leads_home(square_before(walked, first), walls, hands_before(walked, first), calls)
    == is_faultless_from(walked, first)

  if calls.size > 0 {
    prove spoken[first] == calls[0].spoken and calls[0].is_understood(library)
    if first < walked.steps.size {
      the_rest_leads_home(library, spoken, walked, calls[1..])
      prove dance.perform(square_before(walked, first), walls, calls[0].cue) returns _
      prove dance.perform(square_before(walked, first), walls, calls[0].cue)
        == :danced(walked.steps[first])
    }
  }
}

pub proof fn a_get_out_is_what_resolves_the_sequence(
  library: Library,
  known: Repertoire,
  sequence: [Text],
  calls: [Choice],
  longer: [Text],
) {
  require longer.size == sequence.size + calls.size
  require longer[..sequence.size] == sequence, ends_with(library, longer, calls)
  require walk.walk(Square.squared_set(), library, sequence) returns _
  require walk.walk(Square.squared_set(), library, longer) returns _

  spec before = walk.walk(Square.squared_set(), library, sequence)
  spec after = walk.walk(Square.squared_set(), library, longer)

  require before.verdict is :finished(_)

  claim is_get_out(known, before, calls)
    == (are_listed(known, calls) and is_faultless_from(after, sequence.size))

  // The sequence's own calls are danced as they were, so they have no new problem either.
  claim after.steps.size >= sequence.size and after.steps[..sequence.size] == before.steps

  count = min(before.steps.size, after.steps.size)
  walks_start_alike(before.start, library, sequence, longer, before.steps, after.steps, count)
  the_rest_leads_home(library, longer, after, calls)
}
