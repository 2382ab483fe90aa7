// When a call may be danced and when it may be refused, in the terms that the claims use.
part of dance

// Tells whether these groups fit, share no dancer, and each take in somebody who has to dance.
spec fn can_go_together(way: [Group], dancing: [Dancer], fitting: [Group]) -> Bool {
  are_separate(way) and every group in way {
    fitting.has(group) and any dancer in dancing { group.has(dancer) }
  }
}

// Tells whether they take in everyone who has to dance, too.
spec fn is_way(way: [Group], dancing: [Dancer], fitting: [Group]) -> Bool {
  can_go_together(way, dancing, fitting) and every dancer in dancing { is_in(dancer, way) }
}

spec fn has_effect(before: Square, way: Way, effect: Effect) -> Bool {
  opaque
  effect_of(before, way) returns _ and effect_of(before, way) == effect
}

spec fn are_same_groups(one: [Group], other: [Group]) -> Bool {
  (every group in one { other.has(group) }) and every group in other { one.has(group) }
}

// A way's groups can be listed in any order.
spec fn comes_to(before: Square, way: Way, effect: Effect) -> Bool {
  any listed: Way {
    are_same_groups(listed, way) and has_effect(before, listed, effect)
  }
}

spec fn conflict(before: Square, one: Way, other: Way) -> Bool {
  any effect: Effect {
    any rival: Effect {
      has_effect(before, one, effect) and has_effect(before, other, rival) and effect != rival
    }
  }
}

spec fn all_come_to(before: Square, dancing: [Dancer], fitting: [Group], effect: Effect) -> Bool {
  every way: Way {
    if is_way(way, dancing, fitting) { comes_to(before, way, effect) }
  }
}

spec fn want_the_same_dancer(refusal: Refusal, fitting: [Group]) -> Bool {
  refusal is :ambiguous([one], [other])
    and fitting.has(one)
    and fitting.has(other)
    and one != other
    and share_a_dancer(one, other)
}

// Tells whether this is the right outcome, given the groups that fit.
spec fn is_due(
  before: Square,
  named: [Dancer],
  fitting: [Group],
  those_who_can: Bool,
  outcome: Outcome,
) -> Bool {
  opaque
  able = named.filter(dancer => is_in(dancer, fitting))
  idle = named.filter(dancer => not is_in(dancer, fitting))
  if able.size == 0 or (idle.size > 0 and not those_who_can) {
    return outcome is :refused(:no_group(listed)) and listed == idle
  }

  if every way: Way { not is_way(way, able, fitting) } {
    return outcome is :refused(refusal)
      and if those_who_can { want_the_same_dancer(refusal, fitting) } else { refusal is :no_split }
  }

  match outcome {
    :danced(step) =>
      all_come_to(before, able, fitting, Effect { spots: step.after.spots, hands: step.hands })
    :refused(:collision(listed)) => listed.size > 0 and any effect: Effect {
      all_come_to(before, able, fitting, effect) and every dancer in Dancer.all {
        listed.has(dancer) == square.collides(effect.spots, dancer)
      }
    }
    :refused(:ambiguous(one, other)) =>
      is_way(one, able, fitting) and is_way(other, able, fitting) and conflict(before, one, other)
    :refused(:unknown | :nobody | :no_group(_) | :no_split) => false
  }
}

spec fn is_due_in_place(before: Square, named: [Dancer], cue: Cue, outcome: Outcome) -> Bool {
  groups.find(before, named, cue.call) returns _
    and is_due(before, named, groups.find(before, named, cue.call), cue.those_who_can, outcome)
}

// The named dancers dance in the middle, and then step back out if they can.
spec fn is_due_in_the_middle(
  before: Square,
  middle: Square,
  named: [Dancer],
  cue: Cue,
  outcome: Outcome,
) -> Bool {
  :danced(step) = outcome else return is_due_in_place(middle, named, cue, outcome)
  entry = before.spots[Int(named[0])].facing
  any inside: Square {
    is_due_in_place(middle, named, cue, :danced(Step { after: inside, hands: step.hands }))
      and stepping.step_out(inside, named, entry) returns _
      and step.after == (stepping.step_out(inside, named, entry) else inside)
  }
}

// Dancers step into the middle only if there's no way to dance the call where they stand.
spec fn is_due_as_it_lies(before: Square, named: [Dancer], cue: Cue, outcome: Outcome) -> Bool {
  if named.size == 0 { return outcome is :refused(:nobody) }
  any in_place: Outcome {
    is_due_in_place(before, named, cue, in_place)
      and if in_place is :refused(:no_group(_) | :no_split) {
        stepping.step_in(before, named) returns _ and match stepping.step_in(before, named) {
          some(middle) => is_due_in_the_middle(before, middle, named, cue, outcome)
          none => outcome == in_place
        }
      } else {
        outcome == in_place
      }
  }
}
