// Moves groups of dancers, and lets the square breathe as real dancers do: it spreads out to make
// room for a group that has changed shape, and closes up any space that's left empty.
//
// East-west and north-south are worked out separately, and always by distance from the middle, so
// that no direction is treated differently from another.
part rules/breathing, proofs/making_room, proofs/squeezing, proofs/closing_up

import ./floor { Point, Spot, step }
import ./groups { Group, Move, are_separate, is_in }
import ./square { Dancer, Spots, Square }

type Axis = x | y

fn Axis.of(self, point: Point) -> Int {
  match self {
    :x => point.x
    :y => point.y
  }
}

fn Axis.point(self, place: Int) -> Point {
  match self {
    :x => Point { x: place, y: 0 }
    :y => Point { x: 0, y: place }
  }
}

// Tells whether `other` is a step further along, and both have their shoulders on the axis.
fn Axis.has_side_by_side(self, one: Spot, other: Spot) -> Bool {
  other.at == one.at.plus(@point(step))
    and [one, other].all(spot => (spot.facing is :north | :south) == (self is :x))
}

// Joins what was worked out for each axis. Both start from the same spots, so neither is favored.
fn combined(east_west: Spots, north_south: Spots) -> Spots {
  claim slide_along(:y, east_west, result)
  claim every i in 0..8 { result[i].at.y == north_south[i].at.y }

  var spots = east_west
  for at in 0..8 { spots[at].at.y = north_south[at].at.y }
  spots
}

// The strip of floor that some dancers take up, along one axis.
data Span { low: Int, high: Int } where low < high

fn span_of(spots: Spots, dancers: [Dancer], axis: Axis) -> Span {
  places = dancers.map(dancer => axis.of(spots[Int(dancer)].at))
  low = places.min() else panic("a group has dancers")
  high = places.max() else panic("a group has dancers")
  Span { low: low - step / 2, high: high + step / 2 }
}

fn Span.width(self) -> Int { @high - @low }

fn Span.is_half_a_step_below(self, other: Span) -> Bool {
  @low + 1 == other.low and @high + 1 == other.high
}

// The room that a team gets if it pivots, and so may grow all on one side.
type PivotRoom =
  | usual        // its new width is shared between its two sides, as any other team's is
  | whole_reach  // each side gets as much as the team reaches out on either
  | centered     // it gets the usual room, once it's centered where it started

// What becomes of lone dancers who stand side by side.
type Neighbors = kept_together | free_to_part

// The ways of making room, in the order that they're tried. The usual room comes first because
// pairs that fold from waves already fit past each other.
table Try             | pivot_room: PivotRoom | neighbors: Neighbors {
  usual               | :usual                | :kept_together
  usual_parting       | :usual                | :free_to_part
  whole_reach         | :whole_reach          | :kept_together
  whole_reach_parting | :whole_reach          | :free_to_part
  centered            | :centered             | :kept_together
  centered_parting    | :centered             | :free_to_part
}

type Growth = Int where it >= 0

// The span that a group started in, and how much more room the group needs on each side of it.
data Lane { span: Span, growth: Growth, has_one_dancer: Bool }

fn Lane.flipped(self) -> Lane {
  Lane { ..self, span: Span { low: -@span.high, high: -@span.low } }
}

// Groups that start level with each other stay level, so they all get the most that any one needs.
fn shared_growth(lanes: [Lane], span: Span) -> Int {
  claim result == most_growth(lanes, span)

  var growth = 0
  for lane in lanes {
    if lane.span == span { growth = max(growth, lane.growth) }
  }

  growth
}

// Returns how far a span that's wholly above the middle has to go, to grow without crossing the
// middle and to leave room for each lane that's nearer it. It also keeps ahead of a lone dancer
// who's only half a step nearer, so that dancers who stand still never pass each other.
fn push_up(lanes: [Lane], span: Span) -> Int {
  claim result == pushed(lanes, span, lanes.size)

  growth = shared_growth(lanes, span)
  var farthest = max(growth - span.low, 0)
  for at, inner in lanes {
    invariant farthest == pushed(lanes, span, at)

    if 0 < inner.span.high <= span.low {
      inner_push = if inner.span.low >= 0 { push_up(lanes, inner.span) } else { 0 }
      farthest = max(farthest, inner_push + inner.growth + growth)
    } else if inner.has_one_dancer
        and inner.span.low >= 0
        and inner.span.is_half_a_step_below(span) {
      farthest = max(farthest, push_up(lanes, inner.span))
    }
  }

  farthest
}

// A lane that lies across the middle stays where it is.
fn push(lanes: [Lane], flipped: [Lane], index: Int) -> Int {
  require 0 <= index < lanes.size, flipped.size == lanes.size
  claim result == pushed_either_way(lanes, flipped, index)

  if lanes[index].span.low >= 0 {
    push_up(lanes, lanes[index].span)
  } else if lanes[index].span.high <= 0 {
    -push_up(flipped, flipped[index].span)
  } else {
    0
  }
}

// Returns the places where the shoulders of two lone dancers meet.
fn joints_of(teams: [List<Dancer>], spots: Spots, axis: Axis) -> List<Int> {
  claim are_joints(result, teams, spots, axis)

  alone = teams.filter(team => team.size == 1).map(team => spots[Int(team[0])])
  alone
    .filter(one => alone.any(other => axis.has_side_by_side(one, other)))
    .map(one => axis.of(one.at) + step / 2)
}

// Follows dancers who are side by side toward the middle, and returns where they end.
fn anchor(joints: [Int], place: Int) -> Int {
  claim result == anchored(joints, place)

  inward = place - place.sign()
  if place != 0 and (joints.has(place) or joints.has(inward)) {
    anchor(joints, inward)
  } else {
    place
  }
}

// Lone dancers who are side by side share the lane of the innermost, so that nothing parts them.
fn lane_of(
  team: [Dancer],
  joints: [Int],
  before: Spots,
  pictured: Spots,
  axis: Axis,
  attempt: Try,
) -> Lane {
  claim if team is [dancer] {
    result.span.low == anchored(joints, axis.of(before[Int(dancer)].at)) - 1
      and result.span.high == result.span.low + 2
      and result.has_one_dancer
  }

  if team is [dancer] {
    place = anchor(joints, axis.of(before[Int(dancer)].at))
    span = Span { low: place - step / 2, high: place + step / 2 }
    return Lane { span, growth: 0, has_one_dancer: true }
  }

  span = span_of(before, team, axis)
  end = span_of(pictured, team, axis)
  growth = if attempt.pivot_room is :whole_reach and pivots(team, before, pictured) {
    max(span.low - end.low, end.high - span.high)
  } else {
    (end.width() - span.width()).ceil_div(2)
  }

  Lane { span, growth: max(growth, 0), has_one_dancer: false }
}

// Each team is pushed as a whole, so it keeps the shape that its picture gave it.
fn spread_along(
  axis: Axis,
  pictured: Spots,
  before: Spots,
  teams: [List<Dancer>],
  attempt: Try,
) -> Spots {
  claim slide_along(axis, pictured, result)
  claim if are_teams(teams) { stay_whole(teams, pictured, result, axis) }
  claim if are_teams(teams) { loners_spread_out(teams, before, pictured, result, axis) }
  claim if are_teams(teams) and attempt.neighbors is :kept_together {
    neighbors_stay_together(teams, before, pictured, result, axis)
  }

  joints: List<Int> = match attempt.neighbors {
    :kept_together => joints_of(teams, before, axis)
    :free_to_part => []
  }

  lanes = teams.map(team => lane_of(team, joints, before, pictured, axis, attempt))
  flipped = lanes.map(lane => lane.flipped())
  var spots = pictured
  for index, team in teams {
    shift = axis.point(push(lanes, flipped, index))
    for at, dancer in team {
      invariant are_pushed(pictured, spots, axis, teams, lanes, flipped, index)
      invariant are_shifted(
        pictured,
        spots,
        axis,
        team[..at],
        pushed_either_way(lanes, flipped, index),
      )

      spots[Int(dancer)].at = pictured[Int(dancer)].at.plus(shift)
    }
  }

  proof narrow_lanes_stay_in_order(lanes, flipped)
  proof anchors_stay_in_order(joints, before, axis)
  spots
}

// Returns where one try leaves everyone, even if some collide.
fn spread_out(pictured: Spots, before: Spots, teams: [List<Dancer>], attempt: Try) -> Spots {
  claim face_alike(pictured, result)
  claim if are_teams(teams) { is_spread_out(teams, before, pictured, result) }
  claim if are_teams(teams) and attempt.neighbors is :kept_together {
    every axis in Axis.all {
      neighbors_stay_together(teams, before, pictured, result, axis)
    }
  }

  redrawn = if attempt.pivot_room is :centered {
    centered(pictured, before, teams)
  } else {
    pictured
  }

  combined(
    spread_along(:x, redrawn, before, teams, attempt),
    spread_along(:y, redrawn, before, teams, attempt),
  )
}

fn corner_of(spots: Spots, team: [Dancer]) -> Point {
  Point { x: span_of(spots, team, :x).low, y: span_of(spots, team, :y).low }
}

// Which dancer stands where within the team makes no difference to its shape.
fn changes_shape(team: [Dancer], before: Spots, pictured: Spots) -> Bool {
  slide = corner_of(pictured, team).minus(corner_of(before, team))
  team.any(one => team.all(other => pictured[Int(other)].at != before[Int(one)].at.plus(slide)))
}

// Tells whether the team changes shape around a dancer who stays put, as in Fold.
fn pivots(team: [Dancer], before: Spots, pictured: Spots) -> Bool {
  team.size > 1
    and team.any(dancer => pictured[Int(dancer)].at == before[Int(dancer)].at)
    and changes_shape(team, before, pictured)
}

// Returns how far the team's middle has moved, in whole half steps.
fn drift(team: [Dancer], before: Spots, pictured: Spots, axis: Axis) -> Int {
  start = span_of(before, team, axis)
  end = span_of(pictured, team, axis)
  (end.low + end.high - start.low - start.high) / 2
}

// Returns where everyone would be if the teams that pivot had centered pictures.
fn centered(pictured: Spots, before: Spots, teams: [List<Dancer>]) -> Spots {
  claim face_alike(pictured, result)
  claim if are_teams(teams) { is_spread_out(teams, before, pictured, result) }

  var spots = pictured
  for index, team in teams {
    invariant are_centered(pictured, spots, teams, index)
    invariant if are_teams(teams) and index < teams.size {
      every one in teams[index] { spots[Int(one)] == pictured[Int(one)] }
    }

    if not pivots(team, before, pictured) { continue }
    shift = Point { x: -drift(team, before, pictured, :x), y: -drift(team, before, pictured, :y) }
    for at, dancer in team {
      invariant are_centered(pictured, spots, teams, index)
      invariant every axis in Axis.all {
        are_shifted(pictured, spots, axis, team[..at], axis.of(shift))
      }

      spots[Int(dancer)].at = pictured[Int(dancer)].at.plus(shift)
    }
  }

  spots
}

// Takes the first try in which nobody collides. If there's none, it takes the last with the usual
// room, so that's where the collision is reported.
fn with_room(pictured: Spots, before: Spots, teams: [List<Dancer>]) -> Spots {
  claim face_alike(pictured, result)
  claim if are_teams(teams) { is_spread_out(teams, before, pictured, result) }
  claim spread_out(pictured, before, teams, :usual) returns _
  spec first_try = spread_out(pictured, before, teams, :usual)
  claim if are_all_clear(first_try) { result == first_try }

  var crowded = pictured
  for at, attempt in Try.all {
    invariant if at > 0 {
      spread_out(pictured, before, teams, :usual) returns _ and not are_all_clear(first_try)
    }

    invariant face_alike(pictured, crowded)
    invariant if are_teams(teams) { is_spread_out(teams, before, pictured, crowded) }

    // With no team that pivots, the remaining tries would only repeat the usual ones.
    if attempt is :whole_reach and not teams.any(team => pivots(team, before, pictured)) { break }

    spots = spread_out(pictured, before, teams, attempt)
    if Square.of(spots) is not none { return spots }
    if attempt.pivot_room is :usual { crowded = spots }
  }

  crowded
}

// Returns how much of the floor between the middle and `place` has nobody on it.
fn empty_below(places: [Int], place: Int) -> Int {
  proved require places.is_sorted() and places.has(place) and place >= 0
  claim result == empty_strips(places, place)

  var empty = 0, taken_up_to = 0
  for at, other in places {
    invariant taken_up_to == if at == 0 { 0 } else { max(places[at - 1] + 1, 0) }
    invariant empty == empty_strips(places, taken_up_to)

    if other > place { break }
    proof strips_add_up(places, taken_up_to, max(other - 1, taken_up_to))
    empty += max(other - step / 2 - taken_up_to, 0)
    taken_up_to = max(taken_up_to, other + step / 2)
  }

  empty
}

fn close_up(edit spots: Spots, axis: Axis) {
  claim slide_along(axis, old spots, spots) and keep_their_shape(Dancer.all, old spots, spots, axis)

  places = spots.map(spot => axis.of(spot.at)).sorted()
  flipped = places.map(place => -place).reversed()
  prove every i in 0..8 {
    places.has(axis.of(spots[i].at)) and flipped.has(-axis.of(spots[i].at))
  }

  for at in 0..8 {
    place = axis.of(spots[at].at)
    shift = if place > 0 { -empty_below(places, place) } else { empty_below(flipped, -place) }
    spots[at].at = spots[at].at.plus(axis.point(shift))
  }

  proof closing_keeps_every_shape(old spots, spots, axis, places, flipped)
}

// Returns the half steps of floor that teams have given up by getting narrower. Each is given by
// its distance from the middle, and the farthest comes first.
fn vacated(before: Spots, after: Spots, teams: [List<Dancer>], axis: Axis) -> List<Int> {
  var strips = Set<Int>()
  for team in teams {
    span = span_of(after, team, axis)
    for spare in 0..(span_of(before, team, axis).width() - span.width()) / 2 {
      for low in [span.high + spare, span.low - spare - 1] { strips.add(max(low, -low - 1)) }
    }
  }

  strips.keys().sorted().reversed()
}

// Moves everyone who's at least `reach` from the middle half a step toward it.
fn drawn_in(spots: Spots, axis: Axis, reach: Int) -> Spots {
  claim are_drawn_in(spots, result, axis, reach)

  var nearer = spots
  for at in 0..8 {
    place = axis.of(spots[at].at)
    if place.abs() >= reach { nearer[at].at = spots[at].at.minus(axis.point(place.sign())) }
  }

  nearer
}

fn offset(spots: Spots, axis: Axis, one: Dancer, other: Dancer) -> Int {
  claim result == distance(spots, axis, Int(one), Int(other))

  axis.of(spots[Int(other)].at) - axis.of(spots[Int(one)].at)
}

// Tells whether each team is whole, lone dancers are in the same order, and nobody collides.
fn is_harmless(from: Spots, to: Spots, teams: [List<Dancer>], axis: Axis) -> Bool {
  claim if result {
    stay_whole(teams, from, to, axis) and loners_stay_in_order(teams, from, to, axis)
  }

  for team in teams {
    if team.any(one => offset(to, axis, team[0], one) != offset(from, axis, team[0], one)) {
      return false
    }

    for other in teams {
      if team is [one]
          and other is [two]
          and offset(to, axis, one, two).sign() != offset(from, axis, one, two).sign() {
        return false
      }
    }
  }

  square.colliding(to).is_empty()
}

// Takes out the vacated floor along one axis. Dancers who stand elsewhere on a strip of it come in
// too if they can, and otherwise they stay while those beyond them come in.
fn squeezed(spots: Spots, before: Spots, teams: [List<Dancer>], axis: Axis) -> Spots {
  claim slide_along(axis, spots, result) and only_tighten(teams, spots, result, axis)

  var tighter = spots
  for strip in vacated(before, spots, teams, axis) {
    for reach in strip..strip + step + 1 {
      nearer = drawn_in(tighter, axis, reach)
      if is_harmless(tighter, nearer, teams, axis) {
        tighter = nearer
        break
      }
    }
  }

  tighter
}

// Closes up around the teams that got narrower, even where others stand in the same rows or files.
fn squeeze(edit spots: Spots, before: Spots, teams: [List<Dancer>]) {
  claim is_squeezed(teams, old spots, spots)

  tighter = combined(squeezed(spots, before, teams, :x), squeezed(spots, before, teams, :y))
  if Square.of(tighter) is some(clear) { spots = clear.spots }
}

// Returns where the pictures alone would put everyone.
fn placed(square: Square, moving: [Group]) -> Spots {
  claim are_placed(square, result, moving, moving.size)

  var spots = square.spots
  for index, group in moving {
    for at, one in group.moves {
      invariant are_placed(square, spots, moving, index) and is_placed(spots, group.moves[..at])

      prove group.has(one.dancer)
      spots[Int(one.dancer)] = one.to
    }
  }

  spots
}

// Each group is a team, and so is each dancer who stands out.
fn teams_of(moving: [Group]) -> List<List<Dancer>> {
  claim are_teams_of(result, moving, 8)

  var teams = moving.map(group => group.dancers())
  for at, dancer in Dancer.all {
    invariant are_teams_of(teams, moving, at)

    if not moving.any(group => group.has(dancer)) { teams.push([dancer]) }
  }

  teams
}

// Returns where everyone stands after these groups, which share no dancer, have moved. Breathing
// only makes room for a change of shape, so dancers who walk into each other still collide.
pub fn move(square: Square, moving: [Group]) -> Spots {
  // Each group ends in the shape of its picture, less any empty floor that has closed up.
  claim if are_separate(moving) {
    every group in moving { has_shape(result, group) }
  }

  // Dancers who stand out don't turn, or pass each other.
  claim every dancer: Dancer {
    is_in(dancer, moving) or result[Int(dancer)].facing == square.spot(dancer).facing
  }

  claim every one: Dancer {
    every other: Dancer {
      if are_separate(moving) and not is_in(one, moving) and not is_in(other, moving) {
        keep_order(square.spots, result, one, other)
      }
    }
  }

  // Two of them who are shoulder to shoulder stay so, unless that would make somebody collide.
  spec unparted = spread_out(placed(square, moving), square.spots, teams_of(moving), :usual)
  claim every one: Dancer {
    every other: Dancer {
      if are_separate(moving)
          and not is_in(one, moving)
          and not is_in(other, moving)
          and are_all_clear(unparted) {
        stay_side_by_side(square.spots, result, one, other)
      }
    }
  }

  pictured = placed(square, moving)
  teams = teams_of(moving)
  var spots = with_room(pictured, square.spots, teams)
  spec roomy = spots
  squeeze(edit spots, square.spots, teams)
  spec tight = spots
  close_up(edit spots, :x)
  close_up(edit spots, :y)
  prove is_closed_up(tight, spots)
  prove every i in 0..moving.size {
    if are_separate(moving) { has_shape(spots, moving[i]) }
  } by {
    breathing_keeps_the_shape(moving[i], teams, i, square.spots, pictured, roomy, tight, spots)
  }

  prove every one in Dancer.all {
    every other in Dancer.all {
      if are_separate(moving) and not is_in(one, moving) and not is_in(other, moving) {
        keep_order(square.spots, spots, one, other)
          and if are_all_clear(unparted) { stay_side_by_side(square.spots, spots, one, other) }
      }
    }
  } by {
    breathing_keeps_the_order(one, other, teams, square.spots, pictured, roomy, tight, spots)
  }

  spots
}
