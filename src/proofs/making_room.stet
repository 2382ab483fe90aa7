// Making room moves each team as a whole, and keeps dancers who stand out in order.
part of breathing

spec fn most_growth(lanes: [Lane], span: Span) -> Int {
  claim result >= 0

  last = lanes.last() else return 0
  max(most_growth(lanes[..lanes.size - 1], span), if last.span == span { last.growth } else { 0 })
}

spec fn is_just_below(inner: Span, span: Span) -> Bool {
  inner.low + 1 == span.low and inner.high + 1 == span.high
}

// How far the first `count` lanes push a span that's above the middle.
spec fn pushed(lanes: [Lane], span: Span, count: Int) -> Int {
  claim result >= 0
  decreases (max(span.low, 0), count)

  if not (0 < count <= lanes.size) { return max(most_growth(lanes, span) - span.low, 0) }
  inner = lanes[count - 1]
  so_far = pushed(lanes, span, count - 1)
  if 0 < inner.span.high <= span.low {
    inner_push = if inner.span.low >= 0 { pushed(lanes, inner.span, lanes.size) } else { 0 }
    max(so_far, inner_push + inner.growth + most_growth(lanes, span))
  } else if inner.has_one_dancer and inner.span.low >= 0 and is_just_below(inner.span, span) {
    max(so_far, pushed(lanes, inner.span, lanes.size))
  } else {
    so_far
  }
}

spec fn pushed_either_way(lanes: [Lane], flipped: [Lane], index: Int) -> Int {
  if not (0 <= index < lanes.size and index < flipped.size) { return 0 }
  if lanes[index].span.low >= 0 { return pushed(lanes, lanes[index].span, lanes.size) }
  if lanes[index].span.high <= 0 { -pushed(flipped, flipped[index].span, flipped.size) } else { 0 }
}

spec fn is_lone(lane: Lane) -> Bool { lane.has_one_dancer and lane.span.high == lane.span.low + 2 }

spec fn are_flipped(one: Lane, other: Lane) -> Bool {
  other.span.low == -one.span.high
    and other.span.high == -one.span.low
    and other.has_one_dancer == one.has_one_dancer
}

proof fn outer_lane_goes_further(lanes: [Lane], index: Int, span: Span, count: Int) {
  require 0 <= index < count <= lanes.size, lanes[index].span.low >= 0, lanes[index].has_one_dancer
  require lanes[index].span.high <= span.low or is_just_below(lanes[index].span, span)
  claim pushed(lanes, span, count) >= pushed(lanes, lanes[index].span, lanes.size)

  if index < count - 1 { outer_lane_goes_further(lanes, index, span, count - 1) }
}

proof fn two_narrow_lanes_stay_in_order(lanes: [Lane], flipped: [Lane], i: Int, j: Int) {
  require 0 <= i < lanes.size, 0 <= j < lanes.size, flipped.size == lanes.size
  require every k in 0..lanes.size { are_flipped(lanes[k], flipped[k]) }

  require is_lone(lanes[i]), is_lone(lanes[j])
  require lanes[i].span.low <= lanes[j].span.low
  claim pushed_either_way(lanes, flipped, i) <= pushed_either_way(lanes, flipped, j)

  if lanes[i].span.low == lanes[j].span.low { return }
  if lanes[i].span.low >= 0 { outer_lane_goes_further(lanes, i, lanes[j].span, lanes.size) }
  if lanes[j].span.high <= 0 {
    outer_lane_goes_further(flipped, j, flipped[i].span, lanes.size)
  }
}

spec fn are_shifted(before: Spots, after: Spots, axis: Axis, team: [Dancer], shift: Int) -> Bool {
  every dancer in team {
    axis.of(after[Int(dancer)].at) == axis.of(before[Int(dancer)].at) + shift
  }
}

proof fn narrow_lanes_stay_in_order(lanes: [Lane], flipped: [Lane]) {
  require flipped.size == lanes.size
  require every k in 0..lanes.size { are_flipped(lanes[k], flipped[k]) }

  claim every i in 0..lanes.size {
    every j in 0..lanes.size {
      if is_lone(lanes[i]) and is_lone(lanes[j]) and lanes[i].span.low <= lanes[j].span.low {
        pushed_either_way(lanes, flipped, i) <= pushed_either_way(lanes, flipped, j)
      }
    }
  } by {
    two_narrow_lanes_stay_in_order(lanes, flipped, i, j)
  }
}

spec fn loners_spread_out(
  teams: [List<Dancer>],
  before: Spots,
  from: Spots,
  to: Spots,
  axis: Axis,
) -> Bool {
  every one in teams {
    every other in teams {
      if one.size == 1
          and other.size == 1
          and distance(before, axis, Int(one[0]), Int(other[0])) >= 0 {
        distance(to, axis, Int(one[0]), Int(other[0]))
          >= distance(from, axis, Int(one[0]), Int(other[0]))
      }
    }
  }
}

spec fn anchored(joints: [Int], place: Int) -> Int {
  claim min(place, 0) <= result <= max(place, 0)
  decreases max(place, -place)

  if place > 0 and (joints.has(place) or joints.has(place - 1)) {
    anchored(joints, place - 1)
  } else if place < 0 and (joints.has(place) or joints.has(place + 1)) {
    anchored(joints, place + 1)
  } else {
    place
  }
}

proof fn two_anchors_stay_in_order(joints: [Int], low: Int, high: Int) {
  require low <= high
  claim anchored(joints, low) <= anchored(joints, high)
  decreases high - low

  if low < high { two_anchors_stay_in_order(joints, low, high - 1) }
}

proof fn anchors_stay_in_order(joints: [Int], spots: Spots, axis: Axis) {
  claim every i in 0..8 {
    every j in 0..8 {
      one = axis.of(spots[i].at)
      other = axis.of(spots[j].at)
      (one > other or anchored(joints, one) <= anchored(joints, other))
        and if other == one + 2 and joints.has(one + 1) {
          anchored(joints, one) == anchored(joints, other)
        }
    }
  } by {
    if axis.of(spots[i].at) <= axis.of(spots[j].at) {
      two_anchors_stay_in_order(joints, axis.of(spots[i].at), axis.of(spots[j].at))
    }
  }
}

spec fn are_neighbors(spots: Spots, axis: Axis, one: Dancer, other: Dancer) -> Bool {
  is_beside(spots[Int(one)], spots[Int(other)]) and distance(spots, axis, Int(one), Int(other)) == 2
}

spec fn are_joints(joints: [Int], teams: [List<Dancer>], spots: Spots, axis: Axis) -> Bool {
  every one in teams {
    every other in teams {
      if one.size == 1 and other.size == 1 and are_neighbors(spots, axis, one[0], other[0]) {
        joints.has(axis.of(spots[Int(one[0])].at) + 1)
      }
    }
  }
}

spec fn neighbors_stay_together(
  teams: [List<Dancer>],
  before: Spots,
  from: Spots,
  to: Spots,
  axis: Axis,
) -> Bool {
  every one in teams {
    every other in teams {
      if one.size == 1 and other.size == 1 and are_neighbors(before, axis, one[0], other[0]) {
        distance(to, axis, Int(one[0]), Int(other[0]))
          == distance(from, axis, Int(one[0]), Int(other[0]))
      }
    }
  }
}

// Tells whether the first `count` teams have been pushed.
spec fn are_pushed(
  from: Spots,
  to: Spots,
  axis: Axis,
  teams: [List<Dancer>],
  lanes: [Lane],
  flipped: [Lane],
  count: Int,
) -> Bool {
  slide_along(axis, from, to) and every i in 0..teams.size {
    if i < count and are_teams(teams) {
      are_shifted(from, to, axis, teams[i], pushed_either_way(lanes, flipped, i))
    }
  }
}

spec fn is_spread_out(teams: [List<Dancer>], before: Spots, from: Spots, to: Spots) -> Bool {
  every axis in Axis.all {
    stay_whole(teams, from, to, axis) and loners_spread_out(teams, before, from, to, axis)
  }
}

// Tells whether the first `count` teams have moved as wholes, and no lone dancer has moved.
spec fn are_centered(from: Spots, to: Spots, teams: [List<Dancer>], count: Int) -> Bool {
  face_alike(from, to) and every i in 0..teams.size {
    if are_teams(teams) and i != count {
      every one in teams[i] {
        if i > count or teams[i].size == 1 {
          to[Int(one)] == from[Int(one)]
        } else {
          every other in teams[i] {
            distance(to, :x, Int(one), Int(other)) == distance(from, :x, Int(one), Int(other))
              and distance(to, :y, Int(one), Int(other)) == distance(from, :y, Int(one), Int(other))
          }
        }
      }
    }
  }
}
