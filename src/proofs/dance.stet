// Turning the whole square doesn't change a call, and the head walls matter only to the new heads
// and sides.
part of dance

proof fn turning_calls_on_the_same_dancers(
  before: Square,
  walls: HeadWalls,
  cue: Cue,
  turns: Turns,
) {
  require called_on(before, walls, cue) returns _
  claim called_on(before.turned(turns), walls.turned(turns), cue) returns _
  claim identical(
    called_on(before.turned(turns), walls.turned(turns), cue),
    called_on(before, walls, cue),
  )

  to_north = before.turned(turns).turns_to_north()
  square.turns_add_up(before, turns, to_north)
  prove walls.turned(turns).turned(to_north) == walls.turned((turns + to_north) % 4)
}

pub proof fn turning_changes_no_call(before: Square, walls: HeadWalls, cue: Cue, turns: Turns) {
  require perform(before, walls, cue) returns _,
    perform(before.turned(turns), walls.turned(turns), cue) returns _
  claim perform(before.turned(turns), walls.turned(turns), cue)
    == perform(before, walls, cue).turned(turns)

  to_north = before.turns_to_north()
  turned_to_north = before.turned(turns).turns_to_north()
  prove (turns + turned_to_north) % 4 == to_north

  // Both calls are worked out on the very same square.
  square.turns_add_up(before, turns, turned_to_north)
  turning_calls_on_the_same_dancers(before, walls, cue, turns)
  named = called_on(before, walls, cue)
  if dance_as_it_lies(before.turned(to_north), named, cue) is :danced(step) {
    square.turns_add_up(step.after, (4 - to_north) % 4, turns)
  }
}

pub proof fn turning_stalls_no_call(before: Square, walls: HeadWalls, cue: Cue, turns: Turns) {
  require perform(before, walls, cue) returns _
  claim perform(before.turned(turns), walls.turned(turns), cue) returns _

  square.turns_add_up(before, turns, before.turned(turns).turns_to_north())
}

pub proof fn the_walls_change_no_other_call(
  before: Square,
  walls: HeadWalls,
  other: HeadWalls,
  cue: Cue,
) {
  require not cue.needs_walls(), perform(before, walls, cue) returns _
  claim perform(before, other, cue) returns _
  claim perform(before, other, cue) == perform(before, walls, cue)

  to_north = before.turns_to_north()
  designator.the_walls_matter_to_no_other_words(
    cue.designators,
    before.turned(to_north),
    walls.turned(to_north),
    other.turned(to_north),
  )
}

pub proof fn the_new_heads_are_at_the_head_positions(before: Square, cue: Cue, dancer: Dancer) {
  require called_on(before, HeadWalls.of(Square.squared_set()), cue) returns _

  spec is_called = called_on(before, HeadWalls.of(Square.squared_set()), cue).has(dancer)

  claim if cue.designators is [:new_heads] { is_called == designator.is_a_new_head(dancer, before) }
  claim if cue.designators is [:new_sides] { is_called == designator.is_a_new_side(dancer, before) }

  // No other word brings in anybody else.
  claim if is_called and cue.designators.has(:new_heads) {
    designator.is_a_new_head(dancer, before)
  }

  claim if is_called and cue.designators.has(:new_sides) {
    designator.is_a_new_side(dancer, before)
  }

  designator.turning_keeps_the_new_heads(before, before.turns_to_north(), dancer)
}
