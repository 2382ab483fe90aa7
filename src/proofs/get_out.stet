// The search misses no get-out, and makes none up.
part of get_out

spec fn gets_out(known: Repertoire, from: Position, calls: [Choice]) -> Bool {
  are_listed(known, calls) and leads_home(from.square, :north_and_south, from.used, calls)
}

// Tells whether dancing the call from the square has the lead's hands and ending.
spec fn is_lead(known: Repertoire, square: Square, choice: Choice, lead: Lead) -> Bool {
  opaque
  dance.perform(square, :north_and_south, choice.cue) returns _
    and dance.perform(square, :north_and_south, choice.cue) is :danced(step)
    and lead.hands == step.hands
    and lead.to == position_of(known, step.after, :north_and_south, step.hands)
}

spec fn can_lead(square: Square, choice: Choice, is_last: Bool) -> Bool {
  dance.perform(square, :north_and_south, choice.cue) returns _
    and dance.perform(square, :north_and_south, choice.cue) is :danced(step)
    and if is_last { ending.is_resolved(step.after) }
}

// Tells whether these are the leads of the first `count` choices.
spec fn are_leads(
  square: Square,
  known: Repertoire,
  is_last: Bool,
  count: Int,
  leads: [Lead],
) -> Bool {
  choices = known.choices(is_last)
  (every lead in leads {
    0 <= lead.choice < choices.size
      and is_lead(known, square, choices[lead.choice], lead)
      and if is_last { ending.is_resolved(lead.to.square) }
  })
    and every index in 0..choices.size {
      if index < count and can_lead(square, choices[index], is_last) {
        any lead in leads { lead.choice == index }
      }
    }
}

spec fn are_all_leads(square: Square, known: Repertoire, is_last: Bool, leads: [Lead]) -> Bool {
  opaque
  are_leads(square, known, is_last, known.choices(is_last).size, leads)
}

spec fn is_dead_end(known: Repertoire, from: Position, length: Int) -> Bool {
  opaque
  every calls: GetOut { not (calls.size == length and gets_out(known, from, calls)) }
}

// Only the last hands matter, and not how the square lies.
proof fn turning_changes_no_get_out(
  square: Square,
  walls: HeadWalls,
  used: [Hands; 8],
  alike: [Hands; 8],
  calls: [Choice],
  turns: Turns,
) {
  require leads_home(square, walls, used, calls),
    every at in 0..8 { alike[at].last == used[at].last }
  claim leads_home(square.turned(turns), walls.turned(turns), alike, calls)

  if calls.size == 0 {
    ending.turning_resolves_nothing(square, turns)
  } else if dance.perform(square, walls, calls[0].cue) is :danced(step) {
    // The turned call comes to an end too, so that needn't be supposed.
    dance.turning_stalls_no_call(square, walls, calls[0].cue, turns)
    dance.turning_changes_no_call(square, walls, calls[0].cue, turns)
    turning_changes_no_get_out(step.after, walls, step.hands, step.hands, calls[1..], turns)
  }
}

proof fn the_walls_change_no_other_get_out(
  square: Square,
  walls: HeadWalls,
  other: HeadWalls,
  used: [Hands; 8],
  calls: [Choice],
) {
  require leads_home(square, walls, used, calls), every call in calls { not call.cue.needs_walls() }
  claim leads_home(square, other, used, calls)

  if calls.size > 0 and dance.perform(square, walls, calls[0].cue) is :danced(step) {
    dance.the_walls_change_no_other_call(square, walls, other, calls[0].cue)
    the_walls_change_no_other_get_out(step.after, walls, other, step.hands, calls[1..])
  }
}

spec fn are_known(known: Repertoire, calls: [Choice]) -> Bool {
  every call in calls { known.plain.has(call) or known.finishing.has(call) }
}

proof fn a_position_has_all_that_matters(
  known: Repertoire,
  square: Square,
  walls: HeadWalls,
  used: [Hands; 8],
  calls: [Choice],
) {
  spec position = position_of(known, square, walls, used)

  require are_known(known, calls)

  claim leads_home(position.square, :north_and_south, position.used, calls)
    == leads_home(square, walls, used, calls)

  turns = turns_to_position(known, square, walls)
  if leads_home(square, walls, used, calls) {
    turning_changes_no_get_out(square, walls, used, position.used, calls, turns)
    if not known.needs_walls() {
      the_walls_change_no_other_get_out(
        position.square,
        walls.turned(turns),
        :north_and_south,
        position.used,
        calls,
      )
    }
  }

  if leads_home(position.square, :north_and_south, position.used, calls) {
    back = (4 - turns) % 4
    turning_changes_no_get_out(position.square, :north_and_south, position.used, used, calls, back)
    prove identical(position.square.turned(back), square)
    if not known.needs_walls() {
      the_walls_change_no_other_get_out(
        square,
        HeadWalls.north_and_south.turned(back),
        walls,
        used,
        calls,
      )
    }
  }
}

// A get-out is a lead, and then a get-out from where that ends.
proof fn one_call_at_a_time(known: Repertoire, from: Position, lead: Lead, calls: [Choice]) {
  require calls.size > 0, is_lead(known, from.square, calls[0], lead)
  claim gets_out(known, from, calls)
    == (known.choices(calls.size == 1).has(calls[0])
      and lead.can_follow(from)
      and if calls.size == 1 {
        ending.is_resolved(lead.to.square)
      } else {
        gets_out(known, lead.to, calls[1..])
      })

  if are_known(known, calls[1..])
      and dance.perform(from.square, :north_and_south, calls[0].cue) is :danced(step) {
    a_position_has_all_that_matters(known, step.after, :north_and_south, step.hands, calls[1..])
  }
}

spec fn leads_nowhere(known: Repertoire, from: Position, lead: Lead, length: Int) -> Bool {
  not lead.can_follow(from) or (length > 1 and is_dead_end(known, lead.to, length - 1))
}

proof fn no_lead_is_missed(known: Repertoire, from: Position, leads: [Lead], calls: [Choice]) {
  require are_all_leads(from.square, known, calls.size == 1, leads)
  require gets_out(known, from, calls), calls.size <= 12
  claim any lead in leads { not leads_nowhere(known, from, lead, calls.size) }

  choices = known.choices(calls.size == 1)
  if choices.find(calls[0]) is some(index)
      and leads.first_where(lead => lead.choice == index) is some(lead) {
    one_call_at_a_time(known, from, lead, calls)
  }
}

proof fn no_lead_means_no_get_out(known: Repertoire, from: Position, leads: [Lead], length: Limit) {
  require are_all_leads(from.square, known, length == 1, leads)
  require every lead in leads { leads_nowhere(known, from, lead, length) }
  claim is_dead_end(known, from, length)

  prove every calls: GetOut { not (calls.size == length and gets_out(known, from, calls)) } by {
    if calls.size == length and gets_out(known, from, calls) {
      no_lead_is_missed(known, from, leads, calls)
    }
  }
}
