// Moves groups of dancers, and lets the square breathe as real dancers do: it spreads out to make
// room for a group that has changed shape, and closes up any space that's left empty.
//
// East-west and north-south are worked out separately, and always from the middle outward, so that
// no direction is treated differently from another.
import ./floor { Point, step }
import ./groups { Group }
import ./square { Dancer, Spots, Square }

type Axis = x | y

fn Axis.of(self, point: Point) -> Int {
  match self {
    :x => point.x
    :y => point.y
  }
}

fn Axis.point(self, distance: Int) -> Point {
  match self {
    :x => Point { x: distance, y: 0 }
    :y => Point { x: 0, y: distance }
  }
}

// The strip of floor that some dancers take up, along one axis.
data Span { low: Int, high: Int }

fn span_of(spots: Spots, dancers: [Dancer], axis: Axis) -> Span {
  places = dancers.map(dancer => axis.of(spots[Int(dancer)].at))
  low = places.min() else panic("a group has dancers")
  high = places.max() else panic("a group has dancers")
  Span { low: low - step / 2, high: high + step / 2 }
}

fn Span.width(self) -> Int { @high - @low }

// The span that a group started in, and how much more room the group needs on each side of it.
data Lane { span: Span, growth: Int }

fn Lane.flipped(self) -> Lane {
  Lane { span: Span { low: -@span.high, high: -@span.low }, growth: @growth }
}

// Groups that start level with each other stay level, so they all get the most that any one needs.
fn shared_growth(lanes: [Lane], span: Span) -> Int {
  var growth = 0
  for lane in lanes {
    if lane.span == span { growth = max(growth, lane.growth) }
  }

  growth
}

// Returns how far a span that's wholly above the middle has to go, to leave room for itself and for
// each lane that's nearer the middle. It also keeps ahead of a lane like it that's only half a step
// nearer, so that dancers who stand still never pass each other.
fn push_up(lanes: [Lane], span: Span) -> Int {
  var room = 0, to_keep_ahead = 0
  for inner in lanes {
    if 0 < inner.span.high <= span.low {
      inner_push = if inner.span.low >= 0 { push_up(lanes, inner.span) } else { 0 }
      room = max(room, inner_push + inner.growth)
    } else if span.low > 0 and inner.span == (Span { low: span.low - 1, high: span.high - 1 }) {
      to_keep_ahead = push_up(lanes, inner.span)
    }
  }

  max(room + shared_growth(lanes, span), to_keep_ahead)
}

// A lane that lies across the middle stays where it is.
fn push(lanes: [Lane], lane: Lane) -> Int {
  if lane.span.low >= 0 {
    push_up(lanes, lane.span)
  } else if lane.span.high <= 0 {
    -push_up(lanes.map(other => other.flipped()), lane.flipped().span)
  } else {
    0
  }
}

// Each team is pushed as a whole, so it keeps the shape that its picture gave it.
fn make_room(edit spots: Spots, before: Spots, teams: [List<Dancer>], axis: Axis) {
  lanes = teams.map(team => {
    span = span_of(before, team, axis)
    extra_width = max(span_of(spots, team, axis).width() - span.width(), 0)
    Lane { span, growth: extra_width.ceil_div(2) }
  })

  for index, team in teams {
    shift = axis.point(push(lanes, lanes[index]))
    for dancer in team { spots[Int(dancer)].at = spots[Int(dancer)].at.plus(shift) }
  }
}

// Returns how much of the floor between the middle and `place` has nobody on it. `places` are
// sorted.
fn empty_below(places: [Int], place: Int) -> Int {
  var empty = 0, taken_up_to = 0
  for other in places {
    if other > place { break }
    empty += max(other - step / 2 - taken_up_to, 0)
    taken_up_to = max(taken_up_to, other + step / 2)
  }

  empty
}

fn close_up(edit spots: Spots, axis: Axis) {
  places = spots.map(spot => axis.of(spot.at)).sorted()
  flipped = places.map(place => -place).reversed()
  for edit spot in spots {
    place = axis.of(spot.at)
    shift = if place > 0 { -empty_below(places, place) } else { empty_below(flipped, -place) }
    spot.at = spot.at.plus(axis.point(shift))
  }
}

// Returns where everyone stands after these groups, which share no dancer, have moved. Breathing
// only makes room for a change of shape, so dancers who walk into each other still collide.
pub fn move(square: Square, moving: [Group]) -> Spots {
  var spots = square.spots, teams = moving.map(group => group.dancers())
  for group in moving {
    for one in group.moves { spots[Int(one.dancer)] = one.to }
  }

  for dancer in Dancer.all {
    if not moving.any(group => group.has(dancer)) { teams.push([dancer]) }
  }

  for axis in Axis.all {
    make_room(edit spots, square.spots, teams, axis)
    close_up(edit spots, axis)
  }

  spots
}
