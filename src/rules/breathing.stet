// What breathing may do to the dancers, in the terms that the claims use.
part of breathing

// Tells whether a distance between two dancers is still the same way round. Dancers who were level
// stay level.
spec fn is_same_way_round(was: Int, now: Int) -> Bool {
  (now > 0) == (was > 0) and (now < 0) == (was < 0)
}

// Tells whether it's unchanged, unless there was more than a step to close up.
spec fn is_same_but_for_gaps(was: Int, now: Int) -> Bool {
  if was >= 0 { min(was, 2) <= now <= was } else { was <= now <= max(was, -2) }
}

// Tells whether the dancers face as their picture says, and stand as it does relative to each
// other.
spec fn has_shape(spots: Spots, group: Group) -> Bool {
  every one in group.moves {
    here = spots[Int(one.dancer)]
    here.facing == one.to.facing and every other in group.moves {
      there = spots[Int(other.dancer)]
      is_same_but_for_gaps(other.to.at.x - one.to.at.x, there.at.x - here.at.x)
        and is_same_but_for_gaps(other.to.at.y - one.to.at.y, there.at.y - here.at.y)
    }
  }
}

// Tells whether neither of two dancers has passed the other or drawn level, along either axis.
spec fn stay_in_order(before: Spots, after: Spots, one: Dancer, other: Dancer) -> Bool {
  is_same_way_round(
    before[Int(other)].at.x - before[Int(one)].at.x,
    after[Int(other)].at.x - after[Int(one)].at.x,
  )
    and is_same_way_round(
      before[Int(other)].at.y - before[Int(one)].at.y,
      after[Int(other)].at.y - after[Int(one)].at.y,
    )
}

// Tells whether `other` is just to the east or the north, as a partner or as the next in a wave.
spec fn is_beside(one: Spot, other: Spot) -> Bool {
  east = other.at.x - one.at.x
  north = other.at.y - one.at.y
  if one.facing is :north | :south {
    other.facing is :north | :south and east == 2 and north == 0
  } else {
    other.facing is :east | :west and east == 0 and north == 2
  }
}

spec fn stay_side_by_side(before: Spots, after: Spots, one: Dancer, other: Dancer) -> Bool {
  if is_beside(before[Int(one)], before[Int(other)]) {
    is_beside(after[Int(one)], after[Int(other)])
  }
}

spec fn are_all_clear(spots: Spots) -> Bool {
  every i in 0..8 {
    every j in 0..8 { i == j or floor.are_clear(spots[i].at, spots[j].at) }
  }
}
