// Finds the shortest ways to bring everyone home from where a sequence ended.
//
// It tries get-outs of one call, then of two, and so on, each time in the list's order. There are
// far fewer squares than ways to reach them, so it remembers what it learns about each square.
part rules/get_out, proofs/get_out, proofs/adding_calls

import ./cue
import ./dance { Step }
import ./designator { HeadWalls }
import ./ending
import ./floor { Turns }
import ./hands { Hand, Hands }
import ./library { Library }
import ./repertoire { Choice, Repertoire }
import ./square { Dancer, Square }
import ./walk { Walk }

const most_offered = 3

// The most calls that a get-out may have.
pub type Limit = Int where 1 <= it <= 12

pub type GetOut = List<Choice>

// All that matters to the calls that come next. `used` has the hands of the call before. The head
// walls are taken to be the north and the south.
data Position { square: Square, used: [Hands; 8] }

// How the square lies makes no difference, so long as its head walls turn with it. So boy 1 is made
// to face north, or else east if that's what brings them to the north and the south. That doubles
// the positions, so it's only done for a list that needs the walls.
fn turns_to_position(known: Repertoire, square: Square, walls: HeadWalls) -> Turns {
  to_north = square.turns_to_north()
  if walls.turned(to_north) is :north_and_south or not known.needs_walls() { return to_north }
  (to_north + 1) % 4
}

// The hands that the call before started with make no difference, so only the last are kept.
fn position_of(known: Repertoire, square: Square, walls: HeadWalls, used: [Hands; 8]) -> Position {
  var last_only = used
  for at in 0..8 { last_only[at].first = none }
  Position { square: square.turned(turns_to_position(known, square, walls)), used: last_only }
}

// A call that can be danced from some square. `choice` is its index in `Repertoire.choices`.
data Lead { choice: Int, hands: [Hands; 8], to: Position }

// Tells whether nobody would use a hand twice running.
fn Lead.can_follow(self, from: Position) -> Bool {
  every at in 0..8 { hands.reused(from.used[at], @hands[at]) is none }
}

// Returns the calls that can be danced from the square. A last call has to resolve it, too.
fn leads_from(square: Square, known: Repertoire, is_last: Bool) -> List<Lead> {
  claim are_all_leads(square, known, is_last, result)

  var leads = List<Lead>()
  for index, choice in known.choices(is_last) {
    invariant are_leads(square, known, is_last, index, leads)

    :danced(step) = dance.perform(square, :north_and_south, choice.cue) else continue
    if is_last and ending.judge(step.after) is not :resolved { continue }
    proof ending.turning_resolves_nothing(
      step.after,
      turns_to_position(known, step.after, :north_and_south),
    )
    to = position_of(known, step.after, :north_and_south, step.hands)
    leads.push(Lead { choice: index, hands: step.hands, to })
  }

  leads
}

// What a finder learns from one sequence speeds up the next.
pub type Finder {
  known: Repertoire,
  pub readonly limit: Limit,
  // The answers of `leads_from`.
  leads: Map<(Square, Bool), Frozen<List<Lead>>> = Map(),
  // Positions, each with a number of calls that no get-out from there has.
  dead_ends: Set<(Position, Int)> = Set(),
}
  claim every key, leads in @leads { are_all_leads(key.0, @known, key.1, leads) }
  claim every dead_end in @dead_ends { is_dead_end(@known, dead_end.0, dead_end.1) }

pub fn Finder.new(known: Repertoire, limit: Limit) -> Finder { Finder { known, limit } }

fn Finder.leads_from(edit self, square: Square, is_last: Bool) -> Frozen<List<Lead>> {
  claim are_all_leads(square, @known, is_last, result)

  if @leads.get((square, is_last)) is some(leads) { return leads }
  leads = Frozen.of(leads_from(square, @known, is_last))
  @leads[(square, is_last)] = leads
  leads
}

// Returns the first few get-outs that have exactly `length` calls.
fn Finder.search(edit self, from: Position, length: Limit) -> List<GetOut> {
  claim @known == old @known and @limit == old @limit
  claim every calls in result { calls.size == length and gets_out(@known, from, calls) }
  claim if result.is_empty() { is_dead_end(@known, from, length) }
  claim result.size <= 3

  var found = List<GetOut>()
  if @dead_ends.has((from, length)) { return found }

  is_last = length == 1
  leads = @leads_from(from.square, is_last)
  for at, lead in leads {
    invariant @known == old @known and @limit == old @limit and found.size < 3
    invariant every calls in found { calls.size == length and gets_out(@known, from, calls) }
    invariant if found.is_empty() {
      every earlier in leads[..at] { leads_nowhere(@known, from, earlier, length) }
    }

    if not lead.can_follow(from) { continue }
    rests: List<GetOut> = if is_last { [[]] } else { @search(lead.to, length - 1) }
    for rest in rests {
      calls: GetOut = [@known.choices(is_last)[lead.choice]] + rest
      prove calls[1..] == rest
      proof one_call_at_a_time(@known, from, lead, calls)
      found.push(calls)
      if found.size == most_offered { return found }
    }
  }

  if found.is_empty() {
    proof no_lead_means_no_get_out(@known, from, leads, length)
    @dead_ends.add((from, length))
  }

  found
}

// Returns the first few of the shortest get-outs from where the walk ended, in the list's order.
pub fn Finder.find(edit self, walked: Walk) -> List<GetOut> {
  claim @known == old @known and @limit == old @limit
  claim result.size <= 3
    and every calls in result { calls.size <= @limit and is_get_out(@known, walked, calls) }

  // If the list has any get-out within the limit, some are found, and none of them is longer.
  claim every other: GetOut {
    if other.size <= @limit and is_get_out(@known, walked, other) {
      result.size > 0 and every calls in result { calls.size <= other.size }
    }
  }

  used = walked.steps.last()?.hands else [Hands {}; 8]
  walls = HeadWalls.of(walked.start)
  last = walked.square_after(walked.steps.size)
  from = position_of(@known, last, walls, used)
  prove every calls: GetOut {
    is_get_out(@known, walked, calls) == gets_out(@known, from, calls)
  } by {
    if are_listed(@known, calls) {
      a_position_has_all_that_matters(@known, last, walls, used, calls)
    }
  }

  for length in 1..@limit + 1 {
    // This is why the first get-outs that are found are the shortest.
    invariant every shorter in 1..length { is_dead_end(@known, from, shorter) }

    found = @search(from, length)
    if not found.is_empty() { return found }
  }

  []
}
