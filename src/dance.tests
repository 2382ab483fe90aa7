import random { Rng }
import ./designator { Designator }
import ./drawn { defined, drawn }
import ./floor { Facing, Spot }
import ./formations { double_pass_thru, eight_chain, home, lines }
import ./made_up { pick }
import ./mainstream { mainstream }
import ./model

const trade = "from a^ b^;to bv av"

fn tried(picture: Str, definition: Str, designators: List<Designator> = []) -> Outcome {
  perform(drawn(picture), :north_and_south, Cue { designators, call: defined(definition) })
}

fn ends_as(picture: Str) -> Outcome {
  :danced(Step { after: drawn(picture), hands: [Hands {}; 8] })
}

test "groups are chosen so that everyone dances" {
  expect tried(lines, trade) == ends_as("B4^ G4^ B3^ G3^ / G1v B1v G2v B2v")
}

test "a call is impossible if it has nothing for some dancers to do" {
  expect tried(double_pass_thru, "from bv / a^;to a^ / bv")
    == :refused(:no_group([:boy_2, :girl_2, :boy_4, :girl_4]))
}

test "a call is impossible if its groups can't all dance at once" {
  expect tried(lines, "from a^ b^ c^;to cv bv av") == :refused(:no_split)
}

test "a call is impossible if dancers walk into each other" {
  expect tried(home, "from a^;to a^ / . / .")
    == :refused(:collision(Dancer.all.map(dancer => dancer)))
}

test "two arrangements that end differently make a call ambiguous" {
  outcome = tried(lines, "{trade};from bv / a^;to a^ / bv")
  expect outcome is :refused(:ambiguous(one, other))
    and one.all(group => group.line == 2)
    and other.any(group => group.line == 4)
}

test "so does one picture that fits the same dancers both ways up" {
  expect tried(lines, "from bv / a^;to av / bv") is :refused(:ambiguous(_, _))
}

test "so do two arrangements that differ only in a hand" {
  expect tried(lines, "{trade};{trade};hand left for a") is :refused(:ambiguous(_, _))
}

test "ways that end alike don't conflict" {
  expect tried(lines, "{trade};from a^ b^ c^ d^;to bv av dv cv") == tried(lines, trade)
}

test "a group that fits, but would strand other dancers, is no conflict" {
  expect tried(lines, "{trade};from a^ b^ c^;to av bv cv") == tried(lines, trade)
}

test "only the dancers who are named move" {
  expect tried(lines, trade, [:heads]) == ends_as("G4v B4v B3^ G3^ / G1v B1v B2^ G2^")
  expect tried(lines, trade, [:boys]) == :refused(:no_group([:boy_1, :boy_2, :boy_3, :boy_4]))
  expect tried(lines, trade, [:heads, :sides]) == :refused(:nobody)
}

test "dancers who aren't named may stand in a gap" {
  expect tried(lines, "from a^ . . b^;to bv . . av", [:ends])
    == ends_as("B3^ B4v G3v G4^ / G2v G1^ B2^ B1v")
}

const run = "from a^ b^;to b^ av;named a;mirror"

test "a picture can take in dancers who aren't named" {
  expect tried(lines, run, [:boys]) == ends_as("B4^ G4v B3^ G3v / G1^ B1v G2^ B2v")
  expect tried(lines, run) is :refused(:no_group(_))
}

test "a dancer who could run either way makes the call ambiguous" {
  expect tried(lines, run, [:sides, :boys]) is :refused(:ambiguous(_, _))
}

test "two dancers can't run around the same one" {
  expect tried("B1^ G1^ B2^ G2> / G4< B4v G3v B3v", run, [:boys]) == :refused(:no_split)
}

const pass_thru = "from bv / a^;to a^ / bv"
const star_thru = "from bv / a^;to a> / b>;boys a;girls b"

test "from a squared set, dancers who end facing their own walls step back out" {
  expect tried(home, pass_thru, [:heads])
    == ends_as("B1^ G1^ / B4> . . G2< / G4> . . B2< / G3v B3v")
  expect tried(home, pass_thru, [:sides])
    == ends_as("G3v B3v / G2< . . B4> / B2< . . G4> / B1^ G1^")
}

test "dancers who end facing the other walls stay in the middle" {
  expect tried(home, star_thru, [:heads]) == ends_as("B4> B1> G1< G2< / G4> G3> B3< B2<")
}

test "dancers stay in the middle if the others have left the sides" {
  to_the_corners =
    "from c> av bv d< / e> g^ h^ f<;to c> . . d< / av bv / g^ h^ / e> . . f<;named a b g h"
  expect tried(home, to_the_corners, [:heads])
    == ends_as("B4> . . G2< / G3v B3v / B1^ G1^ / G4> . . B2<")
}

test "only two couples who face each other step in" {
  expect tried(home, pass_thru, each([], [:boys], [:heads, :boys])) is :refused(:no_group(_))
  expect tried("G3^ B3^ / B4> . . G2< / G4> . . B2< / B1v G1v", pass_thru, [:heads])
    is :refused(:no_group(_))
}

fn those_who_can(picture: Str, definition: Str) -> Outcome {
  perform(drawn(picture), :north_and_south, Cue {
    designators: [],
    call: defined(definition),
    those_who_can: true,
  })
}

test "those who can dance do, and the others stand still" {
  expect those_who_can(double_pass_thru, pass_thru) == ends_as(eight_chain)
}

test "those who can has to be somebody" {
  expect those_who_can(home, pass_thru) is :refused(:no_group(_))
}

test "those who can is ambiguous if two groups want the same dancer" {
  expect those_who_can("B1^ G1^ B2^ G2> / G4< B4v G3v B3v", trade)
      is :refused(:ambiguous([one], [other]))
    and one.dancers() == [:boy_1, :girl_1]
    and other.dancers() == [:girl_1, :boy_2]
}

table kind_of(outcome: Outcome) -> Str {
  :danced(_)                 => "danced"
  :refused(:unknown)         => "unknown"
  :refused(:nobody)          => "nobody"
  :refused(:no_group(_))     => "no group"
  :refused(:no_split)        => "no split"
  :refused(:collision(_))    => "collision"
  :refused(:ambiguous(_, _)) => "ambiguous"
}

test "the search agrees with trying every way" {
  var rng = random.new(1), seen = Map<Text, Int>()
  for _ in 0..2000 {
    before = made_up.tidy_square(edit rng).turned(rng.below(4))
    call = defined(made_up.definition(edit rng))
    who: [Designator; 6] = [:everyone, :everyone, :everyone, :heads, :boys, :girls]
    designators: List<Designator> = [who[rng.below(6)]]
    outcome = perform(before, :north_and_south, Cue { designators, call })
    expect model.without_ways(outcome)
      == model.outcome(before, :north_and_south, Cue { designators, call })
    seen.increment(kind_of(outcome))
  }

  expect ["no group", "danced", "collision", "ambiguous"].all(kind => seen[kind] >= 10)
}

// Tells whether there's no empty floor between the dancers, from west to east.
fn is_closed_up(square: Square) -> Bool {
  places = square.spots.map(spot => spot.at.x).sorted()
  every index in 1..8 { places[index] - places[index - 1] <= 2 }
}

fn checked_against_the_model(before: Square, walls: HeadWalls, cue: Cue) -> Outcome {
  outcome = perform(before, walls, cue)
  expect model.without_ways(outcome) == model.outcome(before, walls, cue)
  if outcome is :danced(step) {
    expect is_closed_up(step.after) and is_closed_up(step.after.turned(1))
    expect is_symmetric(step.after) or not is_symmetric(before)
  }

  outcome
}

test "made-up calls agree with the model, and leave the square closed up" (
  seed: u32,
  walls: HeadWalls,
) {
  var rng = random.new(seed)
  before = made_up.square(edit rng)
  _ = checked_against_the_model(before, walls, made_up.cue(edit rng, before, walls))
}

// Names what a case puts to use.
fn features_of(before: Square, walls: HeadWalls, cue: Cue) -> Set<Text> {
  var features = Set.of(cue.designators.map(designator => copy designator.name))
  if cue.those_who_can { features.add("those who can") }

  named = designator.named(cue.designators, before, walls)
  for group in groups.find(before, named, cue.call) { features.add("group of {group.moves.size}") }

  has_no_way = dance_in_place(before, named, cue) is :refused(:no_group(_) | :no_split)
  if has_no_way and stepping.step_in(before, named) is not none { features.add("stepping in") }
  features
}

test "they agree on every kind of call, whether it's danced, impossible or ambiguous" {
  var rng = random.new(3), seen = Map<(Text, Text), Int>()
  for _ in 0..10_000 {
    before = made_up.square(edit rng)
    walls = HeadWalls.all[rng.below(2)]
    cue = made_up.cue(edit rng, before, walls)
    outcome = checked_against_the_model(before, walls, cue)
    for feature in features_of(before, walls, cue) {
      seen.increment((copy kind_of(outcome), feature))
    }
  }

  features = [
    "heads", "sides", "new_heads", "new_sides", "boys", "girls", "centers", "ends", "those who can",
    "stepping in", "group of 1", "group of 2", "group of 3", "group of 4", "group of 8",
  ]
  for feature in features {
    for kind in ["danced", "ambiguous"] { expect seen[(copy kind, copy feature)] >= 10 }
  }

  for kind in ["nobody", "no group", "no split", "collision"] {
    expect seen.any((key, count) => key.0 == kind and count >= 10)
  }
}

// Tells whether each dancer mirrors the one from the opposite couple, through the middle.
fn is_symmetric(square: Square) -> Bool {
  every index in 0..4 { square.spots[index].turned(2) == square.spots[index + 4] }
}

test "real calls keep the square symmetric and compact, and work alike in every rotation" {
  calls = mainstream()
  who = ["", "", "", "Heads", "Sides", "Boys", "Girls", "Centers", "Ends", "Those Who Can"]
  names = [
    "Pass Thru", "Slide Thru", "Touch 1/4", "Hinge", "Trade", "Run", "Square Thru", "Veer Left",
    "Step to a Wave", "Pass the Ocean", "Swing Thru", "Spin the Top", "Recycle", "Bend the Line",
    "Wheel and Deal", "Circulate", "Flip the Diamond", "Extend", "U-Turn Back", "Face Left",
  ]
  var rng = random.new(2), danced = 0
  for _ in 0..100 {
    var before = Square.squared_set()
    for _ in 0..100 {
      spoken =
        cue.understand("{pick(edit rng, who)} {pick(edit rng, names)}", calls) else panic("unknown")
      outcome = perform(before, :north_and_south, spoken)
      turns = rng.below(4)
      turned = before.turned(turns)
      walls = HeadWalls.north_and_south.turned(turns)

      // This would hold trivially of `perform`, which always turns the square the same way first.
      named = designator.named(spoken.designators, turned, walls)
      match (dance_as_it_lies(turned, named, spoken), perform(turned, walls, spoken)) {
        (:refused(:ambiguous(_, _)), other) => expect other is :refused(:ambiguous(_, _))
        (one, other) => expect one == other
      }

      expect outcome is not :refused(:collision(_))
      :danced(step) = outcome else continue
      expect is_symmetric(step.after)
      expect step.after.spots.all(spot => spot.at.x.abs() <= 7 and spot.at.y.abs() <= 7)
      before = step.after
      danced += 1
    }
  }

  expect danced > 1000
}

test "from any two rows of four, two hinges come to a trade, wherever the heads stand" {
  hinge = Cue { designators: [:heads], call: defined("from a^ bv;to a> / b<;mirror") }
  swap_places = Cue { designators: [:heads], call: defined("from a^ bv;to b^ av;mirror") }
  places = each(
    [-3, -1, 1, 3],
    [-3, 1, -1, 3],
    [-3, 3, -1, 1],
    [-1, 1, -3, 3],
    [-1, 3, -3, 1],
    [1, 3, -3, -1],
  )
  var hinged = 0
  for facings in 0..256 {
    var spots = [Spot(0, 0, :north); 8]
    for index, x in places {
      spots[index] = Spot(x, 1, Facing.all[(facings >> (2 * index)) % 4])
      spots[index + 4] = spots[index].turned(2)
    }

    before = Square.of(spots) else panic("each has a place")
    :danced(halfway) = perform(before, :north_and_south, hinge) else continue
    expect perform(halfway.after, :north_and_south, hinge)
      == perform(before, :north_and_south, swap_places)
    hinged += 1
  }

  // Heads who have one of the sides between them have nobody to hinge with.
  expect (hinged == 0) == (places[1] - places[0] == 4)
}
