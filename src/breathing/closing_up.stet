// The last step of breathing: takes out each row and file that has nobody in it.
part of breathing

// Returns how much of the floor between the middle and `place` has nobody on it.
fn empty_below(places: [Int], place: Int) -> Int {
  proved require places.is_sorted() and places.has(place) and place >= 0
  claim result == empty_strips(places, place)

  var empty = 0, taken_up_to = 0
  for at, other in places {
    invariant taken_up_to == if at == 0 { 0 } else { max(places[at - 1] + 1, 0) }
    invariant empty == empty_strips(places, taken_up_to)

    if other > place { break }
    proof strips_add_up(places, taken_up_to, max(other - 1, taken_up_to))
    empty += max(other - step / 2 - taken_up_to, 0)
    taken_up_to = max(taken_up_to, other + step / 2)
  }

  empty
}

fn close_up(edit spots: Spots, axis: Axis) {
  claim slide_along(axis, old spots, spots) and keep_their_shape(Dancer.all, old spots, spots, axis)

  places = spots.map(spot => axis.of(spot.at)).sorted()
  flipped = places.map(place => -place).reversed()
  prove every i in 0..8 {
    places.has(axis.of(spots[i].at)) and flipped.has(-axis.of(spots[i].at))
  }

  for at in 0..8 {
    place = axis.of(spots[at].at)
    shift = if place > 0 { -empty_below(places, place) } else { empty_below(flipped, -place) }
    spots[at].at = spots[at].at.plus(axis.point(shift))
  }

  proof closing_keeps_every_shape(old spots, spots, axis, places, flipped)
}
