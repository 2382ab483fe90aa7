import random { Rng }
import ./designator
import ./drawn { defined, drawn }
import ./formations {
  double_pass_thru, eight_chain, lines, quarter_tag, right_diamonds, right_waves,
}
import ./made_up
import ./mainstream { called, mainstream, square_after, to_a_zero_box }
import ./walk

// Moves every group that fits, in each rotation of the square.
fn expect_move(from: Str, definition: Str, to: Str) {
  turns = each(0..4)
  before = drawn(from).turned(turns)
  expect move(before, groups.find(before, Dancer.all, defined(definition)))
    == drawn(to).turned(turns).spots
}

// It asks for a boy so that the middle four of facing lines aren't a third group.
const step_to_a_wave = "from cv dv / a^ b^;to a^ cv b^ dv;boys a"

test "groups that grow toward each other spread out" {
  expect_move(lines, step_to_a_wave, "B1^ G4v G1^ B4v B2^ G3v G2^ B3v")
}

test "space that's left empty closes up" { expect_move(eight_chain, step_to_a_wave, right_waves) }

test "a group that grows in the middle pushes only those who are in its way" {
  expect_move(
    quarter_tag,
    "from a^ bv c^ dv;to bv dv / a^ c^",
    "B4v G4v / B3v B1v / G1^ G3^ / G2^ B2^",
  )
  expect_move("B4v G4v / B3v B1v / G1^ G3^ / G2^ B2^", step_to_a_wave, quarter_tag)
}

test "dancers who stand still stay level with the group beside them" {
  expect_move(
    "B1> B2> / G1< G2< / G4> G3> / B4< B3<",
    "from a< / b>;to av b^;girls a b",
    "B1> . B2> / G1v G4^ G2v G3^ / B4< . B3<",
  )
}

test "a formation with dancers on half steps keeps its shape" {
  expect_move(right_diamonds, "from a^;to av", "B1< . B2< / G1v G2^ G4v G3^ / B4> . B3>")
}

test "a dancer who stands still isn't overtaken by one who's half a step nearer the middle" {
  turns = each(0..4)
  before = drawn(". . B1> / G2v B2> / G1^ G3v / B4< G4^ / B3< . .").turned(turns)
  spots = move(before, groups.find(before, Dancer.all, defined("from bv / a^;to a^ bv;girls a b")))
  boys: [Dancer; 4] = [:boy_3, :boy_4, :boy_2, :boy_1]
  expect boys.map(boy => spots[Int(boy)].at.turned((4 - turns) % 4).x) == [-3, -2, 2, 3]
}

test "a dancer who's in the way makes room, even if level with two who are side by side" {
  turns = each(0..4)
  before = drawn(". . G1> G4< / B4> B3v B1^ B2< / G2> G3< . .").turned(turns)
  spots = move(before, groups.find(before, Dancer.all, defined("from av b^;to b< / a>;boys a b")))
  expect square.colliding(spots) == []
}

test "a group in the middle always gets its room, however the others stand around it" {
  changes = [
    ("av b^", "b< / a>"),
    ("a^ bv c^ dv", "b> / a< / d> / c<"),
    ("a^ bv c^ dv", "bv av / d^ c^"),
    ("cv dv / a^ b^", "a^ cv b^ dv"),
  ]
  var rng = random.new(1), tried = 0
  for _ in 0..20_000 {
    (from, to) = changes[rng.below(changes.size)]
    roles = defined("from {from};to {to}").arrangements[0].roles
    var spots = [Spot(0, 0, :north); 8], moves = List<Move>()
    for edit spot in spots {
      spot = Spot(rng.below(11) - 5, 2 * rng.below(5) - 4, floor.Facing.all[rng.below(4)])
    }

    turns = rng.below(4)
    for index, role in roles {
      spots[index] = role.start.turned(turns)
      moves.push(Move { dancer: Dancer.all[index], to: role.end.turned(turns), hands: role.hands })
    }

    before = Square.of(spots) else continue
    expect square.colliding(move(before, [Group { line: 1, moves }])) == []
    tried += 1
  }

  expect tried > 1000
}

// Returns some groups of a made-up call that share no dancer.
fn made_up_way(edit rng: Rng, before: Square) -> List<Group> {
  cue = made_up.cue(edit rng, before, :north_and_south)
  named = designator.named(cue.designators, before, :north_and_south)
  var way = List<Group>()
  for group in groups.find(before, named, cue.call) {
    if not way.any(other => other.moves.any(one => group.has(one.dancer))) { way.push(group) }
  }

  way
}

fn Group.starts(self, before: Square) -> List<Point> {
  @moves.map(one => before.spot(one.dancer).at)
}

fn Group.ends(self) -> List<Point> { @moves.map(one => one.to.at) }

fn Group.shifted(self, shift: Point) -> Group {
  moves = @moves.map(one => Move { ..one, to: Spot { ..one.to, at: one.to.at.plus(shift) } })
  Group { ..self, moves }
}

// Returns the group as it would end if its picture were drawn so that one dancer stays put.
fn Group.around_one(self, edit rng: Rng, before: Square) -> Group {
  at = rng.below(@moves.size)
  @shifted(@starts(before)[at].minus(@ends()[at]))
}

fn twice_the_middle(points: [Point]) -> Point {
  xs = points.map(point => point.x).sorted()
  ys = points.map(point => point.y).sorted()
  Point { x: xs[0] + xs[xs.size - 1], y: ys[0] + ys[ys.size - 1] }
}

// Returns none if the middle would fall between two half steps.
fn Group.as_if_centered(self, before: Square) -> Group? {
  twice = twice_the_middle(@starts(before)).minus(twice_the_middle(@ends()))
  if twice.x % 2 != 0 or twice.y % 2 != 0 { return none }
  @shifted(Point { x: twice.x / 2, y: twice.y / 2 })
}

fn Group.keeps_its_shape(self, before: Square) -> Bool {
  centered = @as_if_centered(before) else return false
  Set.of(centered.ends()) == Set.of(@starts(before))
}

test "a group that changes shape around a dancer who stays put gets its room if a centered one does" {
  var rng = random.new(1), tried = 0
  for _ in 0..20_000 {
    before = made_up.square(edit rng)
    var centered = List<Group>(), off_center = List<Group>()
    for group in made_up_way(edit rng, before) {
      if group.keeps_its_shape(before) {
        centered.push(group)
        off_center.push(group)
      } else if group.as_if_centered(before) is some(middling) {
        centered.push(middling)
        off_center.push(group.around_one(edit rng, before))
      }
    }

    if off_center == centered or Square.of(move(before, centered)) is none { continue }
    expect square.colliding(move(before, off_center)) == []
    tried += 1
  }

  expect tried > 2000
}

test "groups that keep their shape get no room, even if a dancer stays put" {
  var rng = random.new(1), collided = 0
  for _ in 0..25_000 {
    before = made_up.square(edit rng)
    var way = List<Group>(), pictured = copy before.spots
    for group in made_up_way(edit rng, before) {
      if not group.keeps_its_shape(before) { continue }
      walking = if rng.below(2) == 0 { group } else { group.around_one(edit rng, before) }
      for one in walking.moves { pictured[Int(one.dancer)] = one.to }
      way.push(walking)
    }

    expect square.colliding(move(before, way)) == square.colliding(pictured)
    if Square.of(pictured) is none { collided += 1 }
  }

  expect collided > 1000
}

// The rest dance real calls, and go by where callers know that those leave the square.

test "dancers who stand out stay side by side when a group beside them grows" {
  after = square_after(
    "Heads Star Thru,Centers Swing Thru,Head Boys Trade,Extend,Circulate,Girls Hinge,Boys Turn Thru"
  )
  expect after.spot(:girl_3).at.x - after.spot(:girl_2).at.x == 2
}

test "the sides stay together when the centers hinge between them" {
  expect square_after("Heads Star Thru,Centers Touch 1/4,Centers Hinge")
    == square_after("Heads Star Thru,Centers Step to a Wave,Centers Trade")
}

test "the centers close up to a box when their wave hinges between the sides" {
  expect square_after("Heads Pass the Ocean,Centers Hinge,Centers Hinge")
    == square_after("Heads Pass the Ocean,Centers Trade")
}

test "the points of diamonds close up when the centers recycle" {
  expect square_after("{to_a_zero_box},Swing Thru,Centers Hinge,Centers Recycle")
    == drawn("G3> G2> / B3v B2v / B4^ B1^ / G4< G1<")
}

test "a diamond that's made between the sides can be danced" {
  expect called(
    "Heads Pass the Ocean,Head Girls Hinge,Head Girls U-Turn Back,Heads Diamond Circulate"
  ).verdict is :finished(_)
}

test "the heads can hinge twice at one end of each wave, and end in waves" {
  waves = "Sides Square Thru 2,Swing Thru"
  expect square_after("{waves},Heads Hinge,Heads Hinge") == square_after("{waves},Heads Trade")
}

// Lists how many half steps the dancers stand from the middle, whichever way the square lies.
fn floor_plan(square: Square) -> Text {
  plans = [square, square.turned(1)].map(lying => {
    distances = Set.of(lying.spots.map(spot => "{spot.at.x.abs()},{spot.at.y.abs()}"))
    distances.keys().sorted().join(" ")
  })

  plans.min() else panic("there are two")
}

test "whatever the heads do between the sides, the square is in a formation that callers know" {
  calls = mainstream()
  var spoken = List<Text>()
  for who in ["Heads", "Head Boys", "Head Girls"] {
    for name in [
      "Face Right", "Trade", "Hinge", "Turn Thru", "Veer Left", "Step to a Wave", "Pass the Ocean",
      "Spin the Top", "Recycle", "Bend the Line", "Wheel and Deal", "Flip the Diamond",
    ] {
      spoken.push("{who} {name}")
    }
  }

  var reached: List<Square> = [square_after("Heads Star Thru")], at = 0
  var seen = Set.of(reached.map(square => square.spots)), plans = Set<Text>()
  while at < reached.size {
    for call in spoken {
      result = walk.walk(reached[at], calls, [call])
      expect result.verdict is not :stopped(:collision(_))
      [danced] = result.steps else continue
      if seen.add(danced.after.spots) { reached.push(danced.after) }
      plans.add(floor_plan(danced.after))
    }

    at += 1
  }

  expect plans == Set.of([
    floor_plan(drawn(double_pass_thru)),
    floor_plan(drawn(quarter_tag)),
    "0,1 0,3 1,5",  // a line, with a couple at each end
    "0,1 1,3 2,0",  // a diamond, with a couple beside each center
    "0,1 2,0 4,1",  // a diamond, with a couple beyond each point
  ])
}
