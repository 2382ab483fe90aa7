// Turning the whole square doesn't change a call.
part of dance

pub proof fn turning_changes_no_call(before: Square, walls: HeadWalls, cue: Cue, turns: Turns) {
  require perform(before, walls, cue) returns _,
    perform(before.turned(turns), walls.turned(turns), cue) returns _
  claim perform(before.turned(turns), walls.turned(turns), cue)
    == perform(before, walls, cue).turned(turns)

  facing = before.spot(:boy_1).facing
  turned_facing = before.turned(turns).spot(:boy_1).facing
  prove turned_facing == facing.turned(turns)
  prove (turns + turned_facing.turns_to(:north)) % 4 == facing.turns_to(:north)

  // Both calls are worked out on the very same square.
  square.turns_add_up(before, turns, turned_facing.turns_to(:north))
  to_north = facing.turns_to(:north)
  if dance_as_it_lies(before.turned(to_north), walls.turned(to_north), cue) is :danced(step) {
    square.turns_add_up(step.after, Facing.north.turns_to(facing), turns)
  }
}

pub proof fn turning_stalls_no_call(before: Square, walls: HeadWalls, cue: Cue, turns: Turns) {
  require perform(before, walls, cue) returns _
  claim perform(before.turned(turns), walls.turned(turns), cue) returns _

  turned_facing = before.turned(turns).spot(:boy_1).facing
  square.turns_add_up(before, turns, turned_facing.turns_to(:north))
}
