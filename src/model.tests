// A slow and obvious account of dancing a call, to compare with the real one. It tries every
// picture at every place and in every rotation, and then every choice of the groups found. It
// shares only the types with the real code.
import ./arrangement { Arrangement }
import ./cue { Cue }
import ./dance { Outcome, Step }
import ./designator { Designator, HeadWalls }
import ./floor { Facing, Point, Spot }
import ./groups { Group, Move }
import ./hands { Hands }
import ./library { Call }
import ./square { Dancer, Spots, Square }

fn laid(spot: Spot, turns: Int, middle: Point) -> Spot {
  var x: Int = spot.at.x, y: Int = spot.at.y
  for _ in 0..turns {
    swap(edit x, edit y)
    y = -y
  }

  Spot(x + middle.x, y + middle.y, Facing.all[(Int(spot.facing) + turns) % 4])
}

fn bump(one: Point, other: Point) -> Bool {
  max((one.x - other.x).abs(), (one.y - other.y).abs()) <= 1
}

fn group_at(
  square: Square,
  named: [Dancer],
  arrangement: Arrangement,
  turns: Int,
  middle: Point,
) -> Group? {
  var moves = List<Move>()
  for role in arrangement.roles {
    dancer = Dancer.all[try square.spots.find(laid(role.start, turns, middle))]
    if role.part is some(part) and part != dancer.part { return none }
    if role.is_named != named.has(dancer) { return none }
    moves.push(Move { dancer, to: laid(role.end, turns, middle), hands: role.hands })
  }

  for gap in arrangement.gaps {
    at = laid(Spot { at: gap, facing: :north }, turns, middle).at
    if named.any(dancer => bump(square.spots[Int(dancer)].at, at)) { return none }
  }

  Group { line: 0, moves: moves.sorted_by(move => Int(move.dancer)) }
}

// The middle of each picture that fits has to be within 7 of the origin.
fn groups_that_fit(square: Square, named: [Dancer], call: Call) -> List<Group> {
  var found = List<Group>()
  for arrangement in call.arrangements {
    for turns in 0..4 {
      for x in -7..=7 {
        for y in -7..=7 {
          found.push_unique(
            group_at(square, named, arrangement, turns, Point { x, y }) else continue
          )
        }
      }
    }
  }

  found
}

fn members(groups: [Group]) -> List<Dancer> {
  groups.flat_map(group => group.moves.map(move => move.dancer))
}

// The floor that a team started on, and how much wider the team has become on each side.
data Claimed { near: Int, far: Int, growth: Int, size: Int }

// Pushes each team on the positive side outward, half a step at a time, until all have room.
fn pushes(teams: [Claimed]) -> List<Int> {
  var pushed: List<Int> = List.filled(teams.size, 0)
  loop {
    cramped = List
        .filled_by(teams.size, index => index)
        .find_where(index => is_cramped(teams, pushed, index))
      else return pushed
    pushed[cramped] += 1
  }
}

fn is_cramped(teams: [Claimed], pushed: [Int], index: Int) -> Bool {
  team = teams[index]
  if team.near < 0 { return false }

  level = teams.filter(other => other.near == team.near and other.far == team.far)
  spare = pushed[index] - (level.map(other => other.growth).max() else 0)
  for at, other in teams {
    is_inside = 0 < other.far <= team.near
    if is_inside and spare < pushed[at] + other.growth { return true }

    is_just_behind = other.size == 1 and other.near == team.near - 1 and other.far == team.far - 1
    if is_just_behind and pushed[index] < pushed[at] { return true }
  }

  team.near + spare < 0
}

fn extent(places: [Int], team: [Dancer]) -> (Int, Int) {
  sorted = team.map(dancer => places[Int(dancer)]).sorted()
  (sorted[0] - 1, sorted[sorted.size - 1] + 1)
}

// Returns where each dancer counts as standing, from west to east. If lone dancers are shoulder to
// shoulder, any lone dancer within their reach counts as standing at its inner end.
fn counted_places(square: Square, teams: [List<Dancer>]) -> List<Int> {
  alone = Dancer.all.filter(dancer => teams.has([dancer]))
  abreast = alone.map(dancer => square.spot(dancer)).filter(spot => spot.facing is :north | :south)
  var places = xs_of(square.spots)
  for _ in abreast {
    for west in abreast {
      if not abreast.any(east => east.at == Point { x: west.at.x + 2, y: west.at.y }) { continue }
      for dancer in alone {
        edit place = places[Int(dancer)]
        if west.at.x <= place <= west.at.x + 2 { place = min(max(0, west.at.x), west.at.x + 2) }
      }
    }
  }

  places
}

// Makes room along one axis. The negative side is done as a mirror image of the positive one.
// Teams that are `reaching` get room for the farthest that any of their dancers goes outside.
fn spread(
  before: [Int],
  pictured: [Int],
  teams: [List<Dancer>],
  reaching: [List<Dancer>],
) -> List<Int> {
  var places = copy pictured
  for side in [1, -1] {
    claimed = teams.map(team => {
      (near, far) = extent(before.map(place => side * place), team)
      (low, high) = extent(pictured, team)
      var growth = max(high - low - (far - near) + 1, 0) / 2
      while reaching.has(team)
          and team.any(
            dancer => not (near - growth < side * pictured[Int(dancer)] < far + growth)
          ) {
        growth += 1
      }

      Claimed { near, far, growth, size: team.size }
    })

    for index, push in pushes(claimed) {
      for dancer in teams[index] { places[Int(dancer)] += side * push }
    }
  }

  places
}

fn have_room(xs: [Int], ys: [Int]) -> Bool {
  every i in 0..8 {
    every j in 0..i {
      not bump(Point { x: xs[i], y: ys[i] }, Point { x: xs[j], y: ys[j] })
    }
  }
}

// Tells whether a team would cover this half step of floor, on either side of the middle, only if
// it were still as wide as before.
fn has_left(team: [Dancer], strip: Int, before: [Int], places: [Int]) -> Bool {
  (near, far) = extent(before, team)
  (low, high) = extent(places, team)
  lost = (far - near - (high - low)) / 2
  [strip, -strip - 1].any(at => low - lost <= at < high + lost and not (low <= at < high))
}

fn keep_together(teams: [List<Dancer>], was: [Int], now: [Int]) -> Bool {
  alone = Dancer.all.filter(dancer => teams.has([dancer])).map(dancer => Int(dancer))
  teams.all(team => Set.of(team.map(dancer => now[Int(dancer)] - was[Int(dancer)])).size == 1)
    and alone.all(i => alone.all(j => (was[i] < was[j]) == (now[i] < now[j])))
}

// Takes out each half step that a team has left, from the outside in, by moving as many dancers as
// can move. `across` has their places on the other axis.
fn tightened(before: [Int], roomy: [Int], across: [Int], teams: [List<Dancer>]) -> List<Int> {
  var places = copy roomy
  for strip in reverse 0..=(roomy.map(place => place.abs()).max() else 0) {
    if not teams.any(team => has_left(team, strip, before, roomy)) { continue }
    choices = [strip, strip + 1, strip + 2].map(
      least => places.map(place => if place.abs() < least { place } else { place - place.sign() })
    )
    possible = choices.filter(now => have_room(now, across) and keep_together(teams, places, now))
    if possible is [most, ..] { places = most }
  }

  places
}

// Takes out each empty half step of floor, from the outside in.
fn closed(open: [Int]) -> List<Int> {
  var places = copy open
  for side in [1, -1] {
    for strip in reverse 0..(places.map(place => side * place).max() else 0) {
      if places.any(place => side * place == strip or side * place == strip + 1) { continue }
      for edit place in places {
        if side * place > strip { place -= side }
      }
    }
  }

  places
}

fn xs_of(spots: Spots) -> List<Int> { spots.map(spot => Int(spot.at.x)) }

fn ys_of(spots: Spots) -> List<Int> { spots.map(spot => Int(spot.at.y)) }

// Tells whether one dancer stays put, and no slide of the whole team gives the spots that it ends
// on.
fn turns_about_one(team: [Dancer], before: Spots, after: Spots) -> Bool {
  starts = team.map(dancer => before[Int(dancer)].at)
  ends = team.map(dancer => after[Int(dancer)].at)
  is_a_slide = ends.any(to => starts.all(start => ends.has(start.plus(to.minus(starts[0])))))
  not is_a_slide and any at in 0..team.size { starts[at] == ends[at] }
}

// Slides each team, half a step at a time, until it's as near its old middle as it can get.
fn brought_back(before: [Int], pictured: [Int], teams: [List<Dancer>]) -> List<Int> {
  var places = copy pictured
  for team in teams {
    (near, far) = extent(before, team)
    loop {
      (low, high) = extent(places, team)
      excess = low + high - near - far
      if excess.abs() < 2 { break }
      for dancer in team { places[Int(dancer)] -= excess.sign() }
    }
  }

  places
}

// Returns the first way of making room in which nobody collides, or else the last of the usual two.
fn with_room(square: Square, pictured: Spots, teams: [List<Dancer>]) -> (List<Int>, List<Int>) {
  turning = teams.filter(team => turns_about_one(team, square.spots, pictured))
  centered_xs = brought_back(xs_of(square.spots), xs_of(pictured), turning)
  centered_ys = brought_back(ys_of(square.spots), ys_of(pictured), turning)
  plans: List<(List<Int>, List<Int>, List<List<Dancer>>)> = [
    (xs_of(pictured), ys_of(pictured), []),
    (xs_of(pictured), ys_of(pictured), turning),
    (centered_xs, centered_ys, []),
  ]
  var tries = List<(List<Int>, List<Int>)>()
  for (xs, ys, reaching) in plans {
    for (from_xs, from_ys) in [
      (counted_places(square, teams), counted_places(turned(square, 1), teams)),
      (xs_of(square.spots), ys_of(square.spots)),
    ] {
      roomy = (spread(from_xs, xs, teams, reaching), spread(from_ys, ys, teams, reaching))
      if have_room(roomy.0, roomy.1) { return roomy }
      tries.push(roomy)
    }
  }

  tries[1]
}

fn ending_of(square: Square, way: [Group]) -> (Spots, [Hands; 8]) {
  var spots = square.spots, hands = [Hands {}; 8]
  for move in way.flat_map(group => group.moves) {
    spots[Int(move.dancer)] = move.to
    hands[Int(move.dancer)] = move.hands
  }

  var teams = way.map(group => members([group]))
  for dancer in Dancer.all.filter(dancer => not members(way).has(dancer)) { teams.push([dancer]) }
  (roomy_xs, roomy_ys) = with_room(square, spots, teams)
  tight_xs = tightened(xs_of(square.spots), roomy_xs, roomy_ys, teams)
  tight_ys = tightened(ys_of(square.spots), roomy_ys, roomy_xs, teams)
  can_tighten = have_room(tight_xs, tight_ys)
  xs = closed(if can_tighten { tight_xs } else { roomy_xs })
  ys = closed(if can_tighten { tight_ys } else { roomy_ys })
  for index in 0..8 { spots[index].at = Point { x: xs[index], y: ys[index] } }
  (spots, hands)
}

fn bumped(spots: Spots) -> List<Dancer> {
  Dancer.all.filter(dancer => spots.count(other => bump(other.at, spots[Int(dancer)].at)) > 1)
}

// The model doesn't say which two ways conflict.
const ambiguous: Outcome = :refused(:ambiguous([], []))

pub fn without_ways(outcome: Outcome) -> Outcome {
  if outcome is :refused(:ambiguous(_, _)) { ambiguous } else { outcome }
}

fn in_place(square: Square, named: [Dancer], cue: Cue) -> Outcome {
  fitting = groups_that_fit(square, named, cue.call)
  idle = named.filter(dancer => not members(fitting).has(dancer))
  if idle == named or (idle.size > 0 and not cue.those_who_can) { return :refused(:no_group(idle)) }

  var choices: List<List<Group>> = [[]]
  for group in fitting {
    with_room =
      choices.filter(chosen => group.moves.all(move => not members(chosen).has(move.dancer)))
    choices.append(with_room.map(chosen => chosen + [group]))
  }

  var endings = List<(Spots, [Hands; 8])>()
  for chosen in choices {
    if named.all(dancer => idle.has(dancer) or members(chosen).has(dancer)) {
      endings.push_unique(ending_of(square, chosen))
    }

    if endings.size > 1 { return ambiguous }
  }

  [(spots, hands)] = endings
    else return if cue.those_who_can { ambiguous } else { :refused(:no_split) }
  if bumped(spots).size > 0 { return :refused(:collision(bumped(spots))) }
  :danced(Step { after: Square.of(spots) else panic("nobody collides"), hands })
}

// Returns the dancers on these points, which are given as x and y in turn, if all four are taken.
fn four_on(square: Square, points: [Int; 8]) -> List<Dancer>? {
  found = Dancer.all.filter(dancer => {
    at = square.spots[Int(dancer)].at
    points.chunks(2).any(point => point[0] == at.x and point[1] == at.y)
  })

  if found.size == 4 { found } else { none }
}

fn centers(square: Square) -> List<Dancer>? {
  if square.spots.all(spot => spot.at.x == 0) or square.spots.all(spot => spot.at.y == 0) {
    in_line = Dancer.all.sorted_by(dancer => square.spot(dancer).at.x + square.spot(dancer).at.y)
    return [in_line[1], in_line[2], in_line[5], in_line[6]]
  }

  four_on(square, [-1, -1, -1, 1, 1, -1, 1, 1])
    else four_on(square, [-3, 0, -1, 0, 1, 0, 3, 0])
    else four_on(square, [0, -3, 0, -1, 0, 1, 0, 3])
}

// Returns the four who stand where couples 1 and 3 started, if all eight are on a squared set's
// spots.
fn new_heads(square: Square, walls: HeadWalls) -> List<Dancer>? {
  bottom_and_top = try four_on(square, [-1, -3, 1, -3, -1, 3, 1, 3])
  left_and_right = try four_on(square, [-3, -1, -3, 1, 3, -1, 3, 1])
  if walls is :north_and_south { bottom_and_top } else { left_and_right }
}

fn answers_to(dancer: Dancer, designator: Designator, square: Square, walls: HeadWalls) -> Bool {
  match designator {
    :everyone => true
    :heads => dancer is :boy_1 | :girl_1 | :boy_3 | :girl_3
    :sides => dancer is :boy_2 | :girl_2 | :boy_4 | :girl_4
    :new_heads => new_heads(square, walls)?.has(dancer) == true
    :new_sides => new_heads(square, walls)?.has(dancer) == false
    :boys => dancer is :boy_1 | :boy_2 | :boy_3 | :boy_4
    :girls => dancer is :girl_1 | :girl_2 | :girl_3 | :girl_4
    :centers => centers(square)?.has(dancer) == true
    :ends => centers(square)?.has(dancer) == false
  }
}

// Dances in the middle, if the named dancers face in from the north and the south of a squared set.
fn from_north_and_south(square: Square, named: [Dancer], cue: Cue) -> Outcome? {
  if four_on(square, [-1, -3, 1, -3, -1, 3, 1, 3]) != copy named { return none }
  if four_on(square, [-3, -1, -3, 1, 3, -1, 3, 1]) is none { return none }

  var spots = square.spots
  for dancer in named {
    edit spot = spots[Int(dancer)]
    if spot.facing != (if spot.at.y < 0 { Facing.north } else { Facing.south }) { return none }
    spot.at.y /= 3
  }

  outcome = in_place(Square.of(spots) else panic("the middle is empty"), named, cue)
  :danced(step) = outcome else return outcome
  if four_on(step.after, [-1, -1, -1, 1, 1, -1, 1, 1]) != copy named { return outcome }
  if four_on(step.after, [-3, -1, -3, 1, 3, -1, 3, 1]) is none { return outcome }
  if named.any(dancer => step.after.spot(dancer).facing is :east | :west) { return outcome }

  spots = copy step.after.spots
  for dancer in named { spots[Int(dancer)].at.y *= 3 }
  :danced(Step { after: Square.of(spots) else panic("their places are empty"), hands: step.hands })
}

fn turned(square: Square, turns: Int) -> Square {
  var spots = square.spots
  for edit spot in spots { spot = laid(spot, turns, Point { x: 0, y: 0 }) }
  Square.of(spots) else panic("turning brings nobody together")
}

pub fn outcome(square: Square, walls: HeadWalls, cue: Cue) -> Outcome {
  named = Dancer.all.filter(
    dancer => cue.designators.all(word => answers_to(dancer, word, square, walls))
  )
  if named.is_empty() { return :refused(:nobody) }

  where_they_stand = in_place(square, named, cue)
  if where_they_stand is not :refused(:no_group(_) | :no_split) { return where_they_stand }

  for turns in 0..=1 {
    inside = from_north_and_south(turned(square, turns), named, cue) else continue
    :danced(step) = inside else return inside
    return :danced(Step { after: turned(step.after, 4 - turns), hands: step.hands })
  }

  where_they_stand
}
