// The second step of breathing: takes back the floor that teams have left by getting narrower.
part of breathing

// Returns the half steps of floor that teams have given up by getting narrower. Each is given by
// its distance from the middle, and the farthest comes first.
fn vacated(before: Spots, roomy: Spots, teams: [List<Dancer>], axis: Axis) -> List<Int> {
  var strips = Set<Int>()
  for team in teams {
    span = span_of(roomy, team, axis)
    for spare in 0..(span_of(before, team, axis).width() - span.width()) / 2 {
      for low in [span.high + spare, span.low - spare - 1] { strips.add(max(low, -low - 1)) }
    }
  }

  strips.keys().sorted().reversed()
}

// Moves everyone who's at least `reach` from the middle half a step toward it.
fn drawn_in(spots: Spots, axis: Axis, reach: Int) -> Spots {
  claim are_drawn_in(spots, result, axis, reach)

  var nearer = spots
  for at in 0..8 {
    place = axis.of(spots[at].at)
    if place.abs() >= reach { nearer[at].at = spots[at].at.minus(axis.point(place.sign())) }
  }

  nearer
}

fn offset(spots: Spots, axis: Axis, one: Dancer, other: Dancer) -> Int {
  claim result == distance(spots, axis, Int(one), Int(other))

  axis.of(spots[Int(other)].at) - axis.of(spots[Int(one)].at)
}

// Tells whether each team is whole, lone dancers are in the same order, and nobody collides.
fn is_harmless(from: Spots, to: Spots, teams: [List<Dancer>], axis: Axis) -> Bool {
  claim if result {
    stay_whole(teams, from, to, axis) and loners_stay_in_order(teams, from, to, axis)
  }

  for team in teams {
    if team.any(one => offset(to, axis, team[0], one) != offset(from, axis, team[0], one)) {
      return false
    }

    for other in teams {
      if team is [one]
          and other is [two]
          and offset(to, axis, one, two).sign() != offset(from, axis, one, two).sign() {
        return false
      }
    }
  }

  square.colliding(to).is_empty()
}

// Takes out the vacated floor along one axis. Dancers who stand elsewhere on a strip of it come in
// too if they can, and otherwise they stay while those beyond them come in.
fn squeezed_along(axis: Axis, roomy: Spots, before: Spots, teams: [List<Dancer>]) -> Spots {
  claim slide_along(axis, roomy, result) and only_tighten(teams, roomy, result, axis)

  var tighter = roomy
  for strip in vacated(before, roomy, teams, axis) {
    for reach in strip..strip + step + 1 {
      nearer = drawn_in(tighter, axis, reach)
      if is_harmless(tighter, nearer, teams, axis) {
        tighter = nearer
        break
      }
    }
  }

  tighter
}

// Nobody moves if the two axes together would make somebody collide.
fn squeezed(roomy: Spots, before: Spots, teams: [List<Dancer>]) -> Spots {
  claim is_squeezed(teams, roomy, result)

  tight =
    combined(squeezed_along(:x, roomy, before, teams), squeezed_along(:y, roomy, before, teams))
  if Square.of(tight) is some(clear) { clear.spots } else { roomy }
}
