// Dances one call.
part rules/dance, proofs/dance, proofs/search

import ./breathing
import ./cue { Cue }
import ./designator { HeadWalls }
import ./floor { Turns }
import ./groups { Group, are_separate, is_in, share_a_dancer }
import ./hands { Hands }
import ./square { Dancer, Spots, Square }
import ./stepping

// Groups that share no dancer, and between them take in everyone who has to dance.
pub type Way = List<Group>

// Why a call can't be danced.
pub type Refusal =
  | unknown                 // the library has no such call
  | nobody                  // the designators name no dancer
  | no_group(List<Dancer>)  // these dancers are in no group that fits
  | no_split                // each dancer is in some group, but they can't all be in one at once
  | collision(List<Dancer>)
  | ambiguous(Way, Way)

// A call that has been danced. The hands are in the order of `Dancer.all`.
pub data Step { after: Square, hands: [Hands; 8] }

pub type Outcome = danced(Step) | refused(Refusal)

// What comes of one way. Two ways conflict if they differ in this, however they group the dancers.
data Effect { spots: Spots, hands: [Hands; 8] }

fn effect_of(before: Square, way: Way) -> Effect {
  claim result.spots == breathing.move(before, way)

  // Each dancer uses the hands of their own move, and one who stands out uses none.
  claim every dancer: Dancer {
    hands = result.hands[Int(dancer)]
    if is_in(dancer, way) {
      any group in way {
        any move in group.moves { move.dancer == dancer and move.hands == hands }
      }
    } else {
      hands == Hands {}
    }
  }

  var hands = [Hands {}; 8]
  for group in way {
    for move in group.moves { hands[Int(move.dancer)] = move.hands }
  }

  Effect { spots: breathing.move(before, way), hands }
}

// Whether each dancer is in a group that has been chosen, in the order of `Dancer.all`.
type Taken = [Bool; 8]

fn with_group(taken: Taken, group: Group) -> Taken {
  claim every dancer: Dancer {
    result[Int(dancer)] == (taken[Int(dancer)] or group.has(dancer))
  }

  var more = taken
  for move in group.moves { more[Int(move.dancer)] = true }
  more
}

fn is_free(taken: Taken, group: Group) -> Bool {
  claim result == every dancer in Dancer.all { not (group.has(dancer) and taken[Int(dancer)]) }

  group.moves.all(move => not taken[Int(move.dancer)])
}

// A search for the ways to dance a call. It ends at the first two that conflict.
type Search {
  chosen: Way = [],
  first: (Way, Effect)? = none,
  rival: Way? = none,
  // Sets of dancers whose groups leave no way to take in the rest.
  dead_ends: Set<Taken> = Set(),
}

fn Search.note_way(edit self, before: Square) {
  claim identical(@chosen, old @chosen) and identical(@dead_ends, old @dead_ends)
  claim if (old @first) is none {
    @rival == old @rival
      and @first is some((way, effect))
      and way == @chosen
      and has_effect(before, way, effect)
  }

  claim if (old @first) is some((way, effect)) {
    @first == old @first
      and if has_effect(before, way, effect) {
        (@rival == old @rival and has_effect(before, @chosen, effect))
          or (@rival == @chosen and conflict(before, way, @chosen))
      }
  }

  effect = effect_of(before, @chosen)
  match @first {
    none => @first = (@chosen, effect)
    some((_, first_effect)) => if effect != first_effect { @rival = @chosen }
  }
}

// Tries each way of adding to the chosen groups, whose dancers are `taken`. Returns whether there
// was any.
fn Search.extend(
  edit self,
  before: Square,
  dancing: [Dancer],
  fitting: [Group],
  taken: Taken,
) -> Bool {
  proved require @rival is none and @is_sound(before, dancing, fitting)
  proved require can_go_together(@chosen, dancing, fitting) and are_taken(@chosen, taken)
  claim @is_sound(before, dancing, fitting) and @follows(old self)
  claim if @rival is not none { result }

  // A set of dancers is a dead end only if no way goes through it.
  claim every way: Way {
    if is_way(way, dancing, fitting) and respects(way, taken) { result }
  }

  // No way that has the chosen groups is missed.
  claim every way: Way {
    if is_way(way, dancing, fitting) and includes(way, @chosen) { @has_met(before, way) }
  }

  next = dancing.first_where(dancer => not taken[Int(dancer)]) else {
    @note_way(before)
    proof nothing_can_be_added(@chosen, dancing, fitting)
    return true
  }

  proof chosen_are_respected(@chosen, taken)
  if @dead_ends.has(taken) { return false }

  var has_way = false
  for at, group in fitting {
    invariant @rival is none and @is_sound(before, dancing, fitting) and @follows(old self)
    invariant every way: Way {
      if is_way(way, dancing, fitting)
          and respects(way, taken)
          and uses_one_of(way, next, fitting, at) {
        has_way and if includes(way, @chosen) { @has_met(before, way) }
      }
    }

    if not group.has(next) or not is_free(taken, group) { continue }
    more = with_group(taken, group)
    proof one_more_goes_together(@chosen, group, dancing, fitting)
    proof one_more_is_respected(group, taken, more)
    @chosen.push(group)
    if @extend(before, dancing, fitting, more) { has_way = true }
    _ = @chosen.pop()
    if @rival is not none { break }
  }

  if not has_way { @dead_ends.add(taken) }
  has_way
}

// If those who can dance can't all do so at once, then two of their groups want the same dancer.
fn rivalry(fitting: [Group]) -> Refusal {
  claim want_the_same_dancer(result, fitting)

  for index, one in fitting {
    for other in fitting[index + 1..] {
      is_overlapping = one.moves.any(move => other.has(move.dancer))
      if is_overlapping and one.dancers() != other.dancers() { return :ambiguous([one], [other]) }
    }
  }

  panic("groups that never partly overlap can take in all their dancers at once")
}

fn dance_in_place(before: Square, named: [Dancer], cue: Cue) -> Outcome {
  claim is_due_in_place(before, named, cue, result)

  fitting = groups.find(before, named, cue.call)
  able = named.filter(dancer => fitting.any(group => group.has(dancer)))
  if able.is_empty() or (able.size < named.size and not cue.those_who_can) {
    return :refused(:no_group(named.filter(dancer => not able.has(dancer))))
  }

  var search = Search {}
  _ = search.extend(before, able, fitting, [false; 8])
  (way, effect) =
    search.first else return :refused(if cue.those_who_can { rivalry(fitting) } else { :no_split })

  if search.rival is some(rival) { return :refused(:ambiguous(way, rival)) }

  after = Square.of(effect.spots) else return :refused(:collision(square.colliding(effect.spots)))
  :danced(Step { after, hands: effect.hands })
}

// Returns none if the named dancers can't step into the middle.
fn dance_in_the_middle(before: Square, named: [Dancer], cue: Cue) -> Outcome? {
  claim match stepping.step_in(before, named) {
    some(middle) =>
      result is some(outcome) and is_due_in_the_middle(before, middle, named, cue, outcome)
    none => result is none
  }

  outcome = dance_in_place(try stepping.step_in(before, named), named, cue)
  :danced(step) = outcome else return outcome
  after = stepping.step_out(step.after, named, before.spot(named[0]).facing) else step.after
  :danced(Step { ..step, after })
}

fn dance_as_it_lies(before: Square, named: [Dancer], cue: Cue) -> Outcome {
  claim is_due_as_it_lies(before, named, cue, result)

  if named.is_empty() { return :refused(:nobody) }

  in_place = dance_in_place(before, named, cue)
  if in_place is :refused(:no_group(_) | :no_split) {
    return dance_in_the_middle(before, named, cue) else in_place
  }

  in_place
}

pub fn Outcome.turned(self, turns: Turns) -> Outcome {
  :danced(step) = self else return self
  :danced(Step { after: step.after.turned(turns), hands: step.hands })
}

// Returns the dancers whom the call is for. They're picked with the square turned as in `perform`.
fn called_on(before: Square, walls: HeadWalls, cue: Cue) -> List<Dancer> {
  to_north = before.turns_to_north()
  designator.named(cue.designators, before.turned(to_north), walls.turned(to_north))
}

// Every call is worked out with the square turned so that boy 1 faces north. So whatever the
// matching and the breathing do, the way that the square lies in the hall can't affect them.
pub fn perform(before: Square, walls: HeadWalls, cue: Cue) -> Outcome {
  // The call is danced, impossible or ambiguous just as the rules in rules/dance.stet say.
  spec to_north = before.spot(:boy_1).facing.turns_to(:north)
  claim is_due_as_it_lies(
    before.turned(to_north),
    called_on(before, walls, cue),
    cue,
    result.turned(to_north),
  )

  turns = before.turns_to_north()
  dance_as_it_lies(before.turned(turns), called_on(before, walls, cue), cue).turned((4 - turns) % 4)
}
