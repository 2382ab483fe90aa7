// Makes up squares and calls of every kind, such that the calls often fit.
import random { Rng }
import ./arrangement { Arrangement, Role }
import ./cue { Cue }
import ./designator { Designator, HeadWalls }
import ./drawn { drawn }
import ./floor { Facing, Point, Spot }
import ./hands { Hand, Hands }
import ./library { Call }
import ./square { Dancer, Square }
import ./stepping

// A dot is an empty spot.
const formations: List<Text> = [
  "xx / x..x / x..x / xx",
  "xx / x..x / x..x / xx",
  "xxxx / xxxx",
  "xxxx / xxxx",
  "xxxxxxxx",
  "xx / xxxx / xx",
  "x.x / xxxx / x.x",
  "x / x.x / xx / x.x / x",
  "x..x / xxxx / x..x",
  "xxx / x.x / xxx",
  "..xxxx / xxxx..",
  "..x / xx / xx / xx / x..",
]

fn one_in(edit rng: Rng, count: Int) -> Bool { rng.below(count) == 0 }

pub fn pick(edit rng: Rng, choices: [Str]) -> Text { copy choices[rng.below(choices.size)] }

fn any_facing(edit rng: Rng) -> Facing { Facing.all[rng.below(4)] }

// The places of a layout, from the top left to the bottom right.
fn places_of(layout: Str) -> List<Point> {
  var places = List<Point>()
  rows = layout.split('/').list()
  for row_index, row in rows {
    for index, mark in row.trim().bytes {
      at = Point { x: 2 * index + 1 - row.trim().size, y: rows.size - 1 - 2 * row_index }
      if mark == 'x' { places.push(at) }
    }
  }

  places
}

// Most are symmetric, as real squares are, and in most the dancers face along one line.
pub fn square(edit rng: Rng) -> Square {
  if one_in(edit rng, 8) { return Square.squared_set().turned(rng.below(4)) }

  places = places_of(formations[rng.below(formations.size)])
  var order: [Int; 4] = [0, 1, 2, 3], spots = [Spot(0, 0, :north); 8]
  rng.shuffle(edit order)
  line = any_facing(edit rng)
  is_tidy = not one_in(edit rng, 3)
  for index, place in order {
    facing = if is_tidy { line.turned(2 * rng.below(2)) } else { any_facing(edit rng) }
    spots[index] = Spot { at: places[place], facing }.turned(2 * rng.below(2))
    spots[index + 4] = spots[index].turned(2)
  }

  if one_in(edit rng, 8) { spots[rng.below(8)].facing = any_facing(edit rng) }
  if one_in(edit rng, 8) { rng.shuffle(edit spots) }
  (Square.of(spots) else panic("the formation's dancers collide")).turned(rng.below(4))
}

// Shapes for a group to end in, by its size.
const shapes: List<List<Text>> = [
  ["x", "x.", "x / . / ."],
  ["xx", "x.x", "x. / .x", "xx.."],
  ["xxx", "x / xx", "xx / x."],
  ["xxxx", "xx / xx", "x / xx / x", ".xx / xx.", "x..x / x..x"],
  ["xxxxx", "xx / xxx"],
  ["xxxxxx", "xxx / xxx"],
  ["xxx / xxxx"],
  formations,
]

fn any_hand(edit rng: Rng) -> Hand? {
  if one_in(edit rng, 3) { none } else { Hand.all[rng.below(2)] }
}

// Draws some dancers who stand near each other as the "from" picture.
fn arrangement(edit rng: Rng, square: Square, named: [Dancer], line: Int) -> Arrangement {
  first = named[rng.below(named.size)]
  around = square.spot(first).at
  var pool = if one_in(edit rng, 4) { Dancer.all.map(dancer => dancer) } else { copy named }
  rng.shuffle(edit pool)
  pool.sort_by(dancer => {
    offset = square.spot(dancer).at.minus(around)
    offset.x.abs() + offset.y.abs()
  })

  sizes = [1, 1, 2, 2, 2, 2, 2, 3, 4, 4, 4, 4, 5, 6, 7, 8]
  team = pool.first_items(sizes[rng.below(sizes.size)])
  middle = Point {
    x: team.sum(dancer => square.spot(dancer).at.x) / team.size,
    y: team.sum(dancer => square.spot(dancer).at.y) / team.size,
  }

  starts =
    team.map(dancer => Spot { ..square.spot(dancer), at: square.spot(dancer).at.minus(middle) })
  var ends = starts.map(start => start.at)
  if not one_in(edit rng, 3) {
    choices = shapes[team.size - 1]
    turns = rng.below(4)
    ends = places_of(choices[rng.below(choices.size)]).map(place => place.turned(turns))
  }

  rng.shuffle(edit ends)
  if one_in(edit rng, 4) {
    // The picture is drawn around a dancer who stays put.
    shift = starts[0].at.minus(ends[0])
    ends = ends.map(end => end.plus(shift))
  }

  has_parts = not one_in(edit rng, 2)
  has_hands = one_in(edit rng, 4)
  var roles = List<Role>()
  for index, dancer in team {
    roles.push(Role {
      start: starts[index],
      end: Spot { at: ends[index], facing: any_facing(edit rng) },
      part: if has_parts { dancer.part } else { none },
      hands: if has_hands {
        Hands { first: any_hand(edit rng), last: any_hand(edit rng) }
      } else {
        Hands {}
      },
      is_named: named.has(dancer),
    })
  }

  gap = Point { x: rng.below(9) - 4, y: rng.below(9) - 4 }
  Arrangement { line, roles, gaps: if one_in(edit rng, 6) { [gap] } else { [] } }
}

pub fn cue(edit rng: Rng, square: Square, walls: HeadWalls) -> Cue {
  var designators = List<Designator>()
  for _ in 0..[0, 1, 1, 1, 2][rng.below(5)] {
    designators.push(Designator.all[rng.below(Designator.all.size)])
  }

  // Few other choices could step into the middle.
  fours: [Designator; 4] = [:heads, :sides, :new_heads, :new_sides]
  couples: List<Designator> = [fours[rng.below(4)]]
  may_step_in = stepping.step_in(square, designator.named(couples, square, walls)) is not none
  if may_step_in and not one_in(edit rng, 3) { designators = couples }

  var named = designator.named(designators, square, walls)
  if named.is_empty() { named = [:boy_1] }

  var arrangements = List<Arrangement>()
  for line in 0..=rng.below(3) {
    drawn_from = if one_in(edit rng, 4) {
      square
    } else {
      stepping.step_in(square, named) else square
    }

    arrangements.push(arrangement(edit rng, drawn_from, named, line))
  }

  Cue { designators, call: Frozen.of(Call { arrangements }), those_who_can: one_in(edit rng, 3) }
}

// The dancers face only north or south, so that pictures often fit, and overlap.
pub fn tidy_square(edit rng: Rng) -> Square {
  var labels = Dancer.all.map(dancer => dancer.label), picture = ""
  rng.shuffle(edit labels)
  arrows = pick(edit rng, ["^^^^^^^^", "vvvv^^^^", "^v^v^v^v", "^^vv^^vv", "vv^^vv^^", "^vv^^vv^"])
  layout = pick(edit rng, ["xxxx/xxxx", "xx/xx/xx/xx", "xxxxxxxx", "xx/xxxx/xx"])
  var placed = 0
  for mark in layout.bytes {
    if mark == '/' {
      picture.add("/ ")
    } else {
      picture.add("{labels[placed]}{Char(arrows[placed])} ")
      placed += 1
    }
  }

  drawn(picture)
}

// Returns the text of a call for two dancers, as `defined` reads it. It's not drawn to fit a
// square.
pub fn definition(edit rng: Rng) -> Text {
  var definition = ""
  for _ in 0..1 + rng.below(3) {
    from = pick(edit rng, ["a^ b^", "a^ bv", "av b^", "bv / a^", "a^ / b^", "a^ . b^", "a^ . . bv"])
    to = pick(edit rng, ["bv av", "b^ av", "a> / b<", "a^ / bv", "b^ a^", "a^ . b^", "a^ b^ . ."])
    extra = pick(edit rng, ["", "", "", "mirror", "named a", "boys a", "hand left for a"])
    definition.add("from {from};to {to};{extra};")
  }

  definition
}
