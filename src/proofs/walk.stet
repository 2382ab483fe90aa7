// Turning the whole square doesn't change a sequence's verdict.
part of walk

proof fn turning_changes_no_attempt(
  before: Square,
  walls: HeadWalls,
  library: Library,
  spoken: Str,
  turns: Turns,
) {
  require attempt(before, walls, library, spoken) returns _
  require attempt(before.turned(turns), walls.turned(turns), library, spoken) returns _
  claim attempt(before.turned(turns), walls.turned(turns), library, spoken)
    == attempt(before, walls, library, spoken).turned(turns)

  if cue.understand(spoken, library) is some(understood) {
    dance.turning_changes_no_call(before, walls, understood, turns)
  }
}

proof fn walks_stay_in_step(
  start: Square,
  library: Library,
  calls: [Text],
  turns: Turns,
  straight: [Step],
  turned: [Step],
  count: Size,
) {
  require count <= straight.size, are_danced(start, library, calls, straight)
  require count <= turned.size, are_danced(start.turned(turns), library, calls, turned)
  claim every i in 0..count {
    turned[i].after == straight[i].after.turned(turns) and turned[i].hands == straight[i].hands
  }

  if count > 0 {
    walks_stay_in_step(start, library, calls, turns, straight, turned, count - 1)
    before = if count == 1 { start } else { straight[count - 2].after }
    turning_changes_no_attempt(before, HeadWalls.of(start), library, calls[count - 1], turns)
  }
}

// The verdict includes the reason for it, and the dancers that it names.
pub proof fn turning_changes_no_verdict(
  start: Square,
  library: Library,
  calls: [Text],
  turns: Turns,
) {
  require walk(start, library, calls) returns _, walk(start.turned(turns), library, calls) returns _

  spec straight = walk(start, library, calls)
  spec turned = walk(start.turned(turns), library, calls)
  claim turned.verdict == straight.verdict and turned.steps.size == straight.steps.size
  claim every i in 0..straight.steps.size { turned.steps[i].hands == straight.steps[i].hands }

  count = min(straight.steps.size, turned.steps.size)
  walks_stay_in_step(start, library, calls, turns, straight.steps, turned.steps, count)
  before = if count == 0 { start } else { straight.steps[count - 1].after }
  if count < calls.size {
    turning_changes_no_attempt(before, HeadWalls.of(start), library, calls[count], turns)
  } else {
    ending.turning_changes_no_ending(before, turns)
  }
}
