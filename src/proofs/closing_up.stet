// Closing up only takes out empty floor, so it keeps every shape.
part of breathing

// A strip is the half step of floor from `strip` to `strip + 1`.
spec fn is_covered(places: [Int], strip: Int) -> Bool {
  any place in places { place - 1 <= strip <= place }
}

spec fn empty_strips(places: [Int], to: Int) -> Int {
  claim 0 <= result <= max(to, 0)

  if to <= 0 {
    0
  } else {
    empty_strips(places, to - 1) + if is_covered(places, to - 1) { 0 } else { 1 }
  }
}

proof fn strips_add_up(places: [Int], from: Int, to: Int) {
  require 0 <= from <= to
  claim 0 <= empty_strips(places, to) - empty_strips(places, from) <= to - from
  claim if every strip in from..to { not is_covered(places, strip) } {
    empty_strips(places, to) - empty_strips(places, from) == to - from
  }

  decreases to - from

  if from < to { strips_add_up(places, from, to - 1) }
}

proof fn neighbors_leave_room(places: [Int], near: Int, far: Int) {
  require 0 <= near <= far, places.has(near), places.has(far)
  claim 0 <= empty_strips(places, far) - empty_strips(places, near) <= max(far - near - 2, 0)
  claim empty_strips(places, far) <= max(far - 1, 0)
  prove is_covered(places, near) and is_covered(places, far - 1)
}

spec fn closed(places: [Int], flipped: [Int], place: Int) -> Int {
  if place > 0 {
    place - empty_strips(places, place)
  } else {
    place + empty_strips(flipped, -place)
  }
}

proof fn closing_keeps_shape(places: [Int], flipped: [Int], one: Int, other: Int) {
  require places.has(one), places.has(other), flipped.has(-one), flipped.has(-other)
  claim is_same_but_for_gaps(
    other - one,
    closed(places, flipped, other) - closed(places, flipped, one),
  )

  low = min(one, other)
  high = max(one, other)
  if low >= 0 {
    neighbors_leave_room(places, low, high)
  } else if high <= 0 {
    neighbors_leave_room(flipped, -high, -low)
  } else {
    // On opposite sides, one stops at least half a step short of the middle.
    neighbors_leave_room(places, high, high)

    // So does the other.
    neighbors_leave_room(flipped, -low, -low)
  }
}

spec fn keep_their_shape(dancers: [Dancer], from: Spots, to: Spots, axis: Axis) -> Bool {
  every one in dancers {
    every other in dancers {
      is_same_but_for_gaps(
        distance(from, axis, Int(one), Int(other)),
        distance(to, axis, Int(one), Int(other)),
      )
    }
  }
}

// Tells whether just the first `count` dancers have closed up.
spec fn are_closed_up(
  from: Spots,
  to: Spots,
  axis: Axis,
  places: [Int],
  flipped: [Int],
  count: Int,
) -> Bool {
  slide_along(axis, from, to) and every i in 0..8 {
    place = axis.of(from[i].at)
    axis.of(to[i].at) == if i < count { closed(places, flipped, place) } else { place }
  }
}

proof fn closing_keeps_every_shape(
  from: Spots,
  to: Spots,
  axis: Axis,
  places: [Int],
  flipped: [Int],
) {
  require every i in 0..8 {
    places.has(axis.of(from[i].at)) and flipped.has(-axis.of(from[i].at))
  }

  require are_closed_up(from, to, axis, places, flipped, 8)
  claim keep_their_shape(Dancer.all, from, to, axis)

  prove every i in 0..8 {
    every j in 0..8 {
      is_same_but_for_gaps(distance(from, axis, i, j), distance(to, axis, i, j))
    }
  } by {
    closing_keeps_shape(places, flipped, axis.of(from[i].at), axis.of(from[j].at))
  }
}

spec fn is_closed_up(from: Spots, to: Spots) -> Bool {
  face_alike(from, to) and every axis in Axis.all { keep_their_shape(Dancer.all, from, to, axis) }
}
