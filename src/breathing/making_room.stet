// The first step of breathing: pushes teams apart, so that those that have changed shape fit.
part of breathing

// The room that a team gets if it pivots, and so may grow all on one side.
type PivotRoom =
  | usual        // its new width is shared between its two sides, as any other team's is
  | whole_reach  // each side gets as much as the team reaches out on either
  | centered     // it gets the usual room, once it's centered where it started

// What becomes of lone dancers who stand side by side.
type Neighbors = kept_together | free_to_part

// The ways of making room, in the order that they're tried. The usual room comes first because
// pairs that fold from waves already fit past each other.
table Try             | pivot_room: PivotRoom | neighbors: Neighbors {
  usual               | :usual                | :kept_together
  usual_parting       | :usual                | :free_to_part
  whole_reach         | :whole_reach          | :kept_together
  whole_reach_parting | :whole_reach          | :free_to_part
  centered            | :centered             | :kept_together
  centered_parting    | :centered             | :free_to_part
}

// Takes the first try in which nobody collides. If there's none, it takes the last with the usual
// room, so that's where the collision is reported.
fn with_room(pictured: Spots, before: Spots, teams: [List<Dancer>]) -> Spots {
  claim face_alike(pictured, result)
  claim if are_teams(teams) { is_spread_out(teams, before, pictured, result) }
  claim spread_out(pictured, before, teams, :usual) returns _
  spec first_try = spread_out(pictured, before, teams, :usual)
  claim if are_all_clear(first_try) { result == first_try }

  var crowded = pictured
  for attempt in Try.all {
    // With no team that pivots, the remaining tries would only repeat the usual ones.
    if attempt is :whole_reach and not teams.any(team => pivots(team, before, pictured)) { break }

    spots = spread_out(pictured, before, teams, attempt)
    if Square.of(spots) is not none { return spots }
    if attempt.pivot_room is :usual { crowded = spots }
  }

  crowded
}

// Returns where one try leaves everyone, even if some collide.
fn spread_out(pictured: Spots, before: Spots, teams: [List<Dancer>], attempt: Try) -> Spots {
  claim face_alike(pictured, result)
  claim if are_teams(teams) { is_spread_out(teams, before, pictured, result) }
  claim if are_teams(teams) and attempt.neighbors is :kept_together {
    every axis in Axis.all {
      neighbors_stay_together(teams, before, pictured, result, axis)
    }
  }

  redrawn = if attempt.pivot_room is :centered {
    centered(pictured, before, teams)
  } else {
    pictured
  }

  combined(
    spread_along(:x, redrawn, before, teams, attempt),
    spread_along(:y, redrawn, before, teams, attempt),
  )
}

// Each team is pushed as a whole, so it keeps the shape that its picture gave it.
fn spread_along(
  axis: Axis,
  pictured: Spots,
  before: Spots,
  teams: [List<Dancer>],
  attempt: Try,
) -> Spots {
  claim slide_along(axis, pictured, result)
  claim if are_teams(teams) { stay_whole(teams, pictured, result, axis) }
  claim if are_teams(teams) { loners_spread_out(teams, before, pictured, result, axis) }
  claim if are_teams(teams) and attempt.neighbors is :kept_together {
    neighbors_stay_together(teams, before, pictured, result, axis)
  }

  joints: List<Int> = match attempt.neighbors {
    :kept_together => joints_of(teams, before, axis)
    :free_to_part => []
  }

  lanes = teams.map(team => lane_of(team, joints, before, pictured, axis, attempt))
  flipped = lanes.map(lane => lane.flipped())
  var spots = pictured
  for index, team in teams {
    shift = axis.point(push(lanes, flipped, index))
    for at, dancer in team {
      invariant are_pushed(pictured, spots, axis, teams, lanes, flipped, index)
      invariant are_shifted(
        pictured,
        spots,
        axis,
        team[..at],
        pushed_either_way(lanes, flipped, index),
      )

      spots[Int(dancer)].at = pictured[Int(dancer)].at.plus(shift)
    }
  }

  proof narrow_lanes_stay_in_order(lanes, flipped)
  proof anchors_stay_in_order(joints, before, axis)
  spots
}

type Growth = Int where it >= 0

// The span that a group started in, and how much more room the group needs on each side of it.
data Lane { span: Span, growth: Growth, has_one_dancer: Bool }

fn Lane.flipped(self) -> Lane {
  Lane { ..self, span: Span { low: -@span.high, high: -@span.low } }
}

// Groups that start level with each other stay level, so they all get the most that any one needs.
fn shared_growth(lanes: [Lane], span: Span) -> Int {
  claim result == most_growth(lanes, span)

  var growth = 0
  for lane in lanes {
    if lane.span == span { growth = max(growth, lane.growth) }
  }

  growth
}

fn Span.is_half_a_step_below(self, other: Span) -> Bool {
  @low + 1 == other.low and @high + 1 == other.high
}

// Returns how far a span that's wholly above the middle has to go, to grow without crossing the
// middle and to leave room for each lane that's nearer it. It also keeps ahead of a lone dancer
// who's only half a step nearer, so that dancers who stand still never pass each other.
fn push_up(lanes: [Lane], span: Span) -> Int {
  claim result == pushed(lanes, span, lanes.size)

  growth = shared_growth(lanes, span)
  var farthest = max(growth - span.low, 0)
  for at, inner in lanes {
    invariant farthest == pushed(lanes, span, at)

    if 0 < inner.span.high <= span.low {
      inner_push = if inner.span.low >= 0 { push_up(lanes, inner.span) } else { 0 }
      farthest = max(farthest, inner_push + inner.growth + growth)
    } else if inner.has_one_dancer
        and inner.span.low >= 0
        and inner.span.is_half_a_step_below(span) {
      farthest = max(farthest, push_up(lanes, inner.span))
    }
  }

  farthest
}

// A lane that lies across the middle stays where it is.
fn push(lanes: [Lane], flipped: [Lane], index: Int) -> Int {
  require 0 <= index < lanes.size, flipped.size == lanes.size
  claim result == pushed_either_way(lanes, flipped, index)

  if lanes[index].span.low >= 0 {
    push_up(lanes, lanes[index].span)
  } else if lanes[index].span.high <= 0 {
    -push_up(flipped, flipped[index].span)
  } else {
    0
  }
}

// Tells whether `other` is a step further along, and both have their shoulders on the axis.
fn Axis.has_side_by_side(self, one: Spot, other: Spot) -> Bool {
  other.at == one.at.plus(@point(step))
    and [one, other].all(spot => (spot.facing is :north | :south) == (self is :x))
}

// Returns the places where the shoulders of two lone dancers meet.
fn joints_of(teams: [List<Dancer>], spots: Spots, axis: Axis) -> List<Int> {
  claim are_joints(result, teams, spots, axis)

  alone = teams.filter(team => team.size == 1).map(team => spots[Int(team[0])])
  alone
    .filter(one => alone.any(other => axis.has_side_by_side(one, other)))
    .map(one => axis.of(one.at) + step / 2)
}

// Follows dancers who are side by side toward the middle, and returns where they end.
fn anchor(joints: [Int], place: Int) -> Int {
  claim result == anchored(joints, place)

  inward = place - place.sign()
  if place != 0 and (joints.has(place) or joints.has(inward)) {
    anchor(joints, inward)
  } else {
    place
  }
}

// Lone dancers who are side by side share the lane of the innermost, so that nothing parts them.
fn lane_of(
  team: [Dancer],
  joints: [Int],
  before: Spots,
  pictured: Spots,
  axis: Axis,
  attempt: Try,
) -> Lane {
  claim if team is [dancer] {
    result.span.low == anchored(joints, axis.of(before[Int(dancer)].at)) - 1
      and result.span.high == result.span.low + 2
      and result.has_one_dancer
  }

  if team is [dancer] {
    place = anchor(joints, axis.of(before[Int(dancer)].at))
    span = Span { low: place - step / 2, high: place + step / 2 }
    return Lane { span, growth: 0, has_one_dancer: true }
  }

  span = span_of(before, team, axis)
  end = span_of(pictured, team, axis)
  growth = if attempt.pivot_room is :whole_reach and pivots(team, before, pictured) {
    max(span.low - end.low, end.high - span.high)
  } else {
    (end.width() - span.width()).ceil_div(2)
  }

  Lane { span, growth: max(growth, 0), has_one_dancer: false }
}

fn corner_of(spots: Spots, team: [Dancer]) -> Point {
  Point { x: span_of(spots, team, :x).low, y: span_of(spots, team, :y).low }
}

// Which dancer stands where within the team makes no difference to its shape.
fn changes_shape(team: [Dancer], before: Spots, pictured: Spots) -> Bool {
  slide = corner_of(pictured, team).minus(corner_of(before, team))
  team.any(one => team.all(other => pictured[Int(other)].at != before[Int(one)].at.plus(slide)))
}

// Tells whether the team changes shape around a dancer who stays put, as in Fold.
fn pivots(team: [Dancer], before: Spots, pictured: Spots) -> Bool {
  team.size > 1
    and team.any(dancer => pictured[Int(dancer)].at == before[Int(dancer)].at)
    and changes_shape(team, before, pictured)
}

// Returns how far the team's middle has moved, in whole half steps.
fn drift(team: [Dancer], before: Spots, pictured: Spots, axis: Axis) -> Int {
  start = span_of(before, team, axis)
  end = span_of(pictured, team, axis)
  (end.low + end.high - start.low - start.high) / 2
}

// Returns where everyone would be if the teams that pivot had centered pictures.
fn centered(pictured: Spots, before: Spots, teams: [List<Dancer>]) -> Spots {
  claim face_alike(pictured, result)
  claim if are_teams(teams) { is_spread_out(teams, before, pictured, result) }

  var spots = pictured
  for index, team in teams {
    invariant are_centered(pictured, spots, teams, index)
    invariant if are_teams(teams) and index < teams.size {
      every one in teams[index] { spots[Int(one)] == pictured[Int(one)] }
    }

    if not pivots(team, before, pictured) { continue }
    shift = Point { x: -drift(team, before, pictured, :x), y: -drift(team, before, pictured, :y) }
    for at, dancer in team {
      invariant are_centered(pictured, spots, teams, index)
      invariant every axis in Axis.all {
        are_shifted(pictured, spots, axis, team[..at], axis.of(shift))
      }

      spots[Int(dancer)].at = pictured[Int(dancer)].at.plus(shift)
    }
  }

  spots
}
