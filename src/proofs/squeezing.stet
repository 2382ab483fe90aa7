// Squeezing moves each team as a whole, and only brings lone dancers nearer each other.
part of breathing

spec fn are_drawn_in(from: Spots, to: Spots, axis: Axis, reach: Int) -> Bool {
  slide_along(axis, from, to) and every i in 0..8 {
    place = axis.of(from[i].at)
    is_drawn_in = place != 0 and max(place, -place) >= reach
    axis.of(to[i].at)
      == if not is_drawn_in { place } else if place > 0 { place - 1 } else { place + 1 }
  }
}

spec fn loners_stay_in_order(teams: [List<Dancer>], from: Spots, to: Spots, axis: Axis) -> Bool {
  every one in teams {
    every other in teams {
      if one.size == 1 and other.size == 1 {
        is_same_way_round(
          distance(from, axis, Int(one[0]), Int(other[0])),
          distance(to, axis, Int(one[0]), Int(other[0])),
        )
      }
    }
  }
}

spec fn nobody_parts(from: Spots, to: Spots, axis: Axis) -> Bool {
  every i in 0..8 {
    every j in 0..8 {
      if distance(from, axis, i, j) >= 0 {
        0 <= distance(to, axis, i, j) <= distance(from, axis, i, j)
      }
    }
  }
}

spec fn only_tighten(teams: [List<Dancer>], from: Spots, to: Spots, axis: Axis) -> Bool {
  stay_whole(teams, from, to, axis)
    and loners_stay_in_order(teams, from, to, axis)
    and nobody_parts(from, to, axis)
}

spec fn is_squeezed(teams: [List<Dancer>], from: Spots, to: Spots) -> Bool {
  face_alike(from, to)
    and (every axis in Axis.all { only_tighten(teams, from, to, axis) })
    and (to == from or are_all_clear(to))
}
