import random { Rng }
import ./library { Library }
import ./mainstream { called, mainstream }
import ./model_get_out

fn spelled(found: [GetOut]) -> List<List<Text>> {
  found.map(calls => calls.map(choice => choice.spoken))
}

// The sequence, the list and each get-out have commas between their calls.
fn get_outs(sequence: Str, list: Str, limit: Limit = 8) -> List<Text> {
  var finder = Finder(repertoire.read(list.replace(",", "\n"), mainstream()), limit)
  spelled(finder.find(called(sequence))).map(calls => calls.join(","))
}

test "only the shortest get-outs are offered, and the first three in the list's order" {
  expect get_outs("U-Turn Back", "Dosado,Face Left,Face Right,U-Turn Back") == ["U-Turn Back"]
  expect get_outs("U-Turn Back", "Face Right,Face Left,Half Sashay") == ["Half Sashay"]
  expect get_outs("Face Left", "Boys Face Left,Girls Face Right,Boys Face Right,Girls Face Left")
    == ["Girls Face Right,Boys Face Right", "Boys Face Right,Girls Face Right"]
  expect get_outs("Face Left", "Men Face Right,Girls Face Right,Boys Face Right") == [
    "Men Face Right,Girls Face Right",
    "Girls Face Right,Men Face Right",
    "Girls Face Right,Boys Face Right",
  ]
}

test "a get-out may have as many calls as the limit, and no more" {
  expect get_outs("Face Left", "Face Left", 3) == ["Face Left,Face Left,Face Left"]
  expect get_outs("Face Left", "Face Left", 2) == []
}

test "a finishing call comes last and nowhere else, even if the square resolves sooner" {
  expect get_outs("Face Left", "last: Promenade,Face Right") == ["Face Right,Promenade"]
  expect get_outs("U-Turn Back", "last: Face Right") == []
  expect get_outs("U-Turn Back", "last: Face Right,Face Right") == ["Face Right,Face Right"]
}

test "a call that only frees a hand may be needed" {
  expect get_outs("Heads Square Thru", "last: Allemande Left", 12) == []
  expect get_outs("Heads Square Thru", "Dosado,last: Allemande Left") == ["Dosado,Allemande Left"]
}

test "a get-out may follow Touch 1/4 with a call that keeps the hand" {
  waves = "Heads Square Thru,Right and Left Thru,Touch 1/4"
  expect get_outs(waves, "Swing Thru,Boys Run,Slide Thru,last: Allemande Left")
    == ["Swing Thru,Swing Thru,Boys Run,Slide Thru,Slide Thru,Slide Thru,Allemande Left"]
}

test "a get-out may end from lines facing out, or from waves" {
  expect get_outs("Heads Square Thru,Touch 1/4", "Boys Run,Slide Thru,last: Allemande Left")
    == ["Boys Run,Allemande Left"]
  waves = "Heads Square Thru,Swing Thru"
  expect get_outs(waves, "Girls Circulate,Boys Trade,last: Right and Left Grand") == [
    "Girls Circulate,Boys Trade,Right and Left Grand",
    "Boys Trade,Girls Circulate,Right and Left Grand",
  ]
}

test "a get-out goes by the head positions, wherever boy 1 has got to" {
  list = "New Heads Ladies Chain,New Sides Ladies Chain"
  expect get_outs("Heads Ladies Chain", list) == ["New Heads Ladies Chain"]

  // These calls leave couples 1 and 3 at the side positions.
  around = "Heads Lead Right,Circle to a Line,Allemande Left"
  expect called(around).steps[2].after.spot(:boy_1).facing is :east | :west
  expect get_outs("{around},Heads Ladies Chain", list) == ["New Sides Ladies Chain"]
}

test "so it does when only a finishing call names the new heads or sides" {
  sequence = "Heads Lead Right,Circle to a Line,Allemande Left,Heads Half Sashay,Face Left"
  list = "Face Right,last: New Heads Half Sashay,last: New Sides Half Sashay"
  expect get_outs(sequence, list) == ["Face Right,New Sides Half Sashay"]
}

test "a list that names neither has one position for a square, however it lies" {
  known = repertoire.read("Heads Ladies Chain\nlast: Promenade", mainstream())
  square = Square.squared_set().turned(each(0..4))
  expect position_of(known, square, each(HeadWalls.all), [Hands {}; 8]).square
    == Square.squared_set()
}

const vocabulary: List<Text> = [
  "Heads Square Thru",
  "Sides Lead Right",
  "Heads Ladies Chain",
  "Heads Star Thru",
  "Four Ladies Chain 3/4",
  "New Head Ladies Chain",
  "New Sides Lead Right",
  "New Heads Half Sashay",
  "Pass Thru",
  "Right and Left Thru",
  "Star Thru",
  "Slide Thru",
  "California Twirl",
  "Trade",
  "Half Sashay",
  "U-Turn Back",
  "Face Left",
  "Boys Run",
  "Centers Pass Thru",
  "Those Who Can Square Thru 3",
  "Touch 1/4",
  "Swing Thru",
  "Bend the Line",
  "Circle to a Line",
  "Trade By",
  "Allemande Left",
  "Promenade",
  "Muddle",
  "Forward",
]

fn random_sequence(edit rng: Rng, calls: Library) -> List<Text> {
  var sequence = List<Text>()
  length = 1 + rng.below(4)
  while sequence.size < length {
    longer = sequence + [vocabulary[rng.below(vocabulary.size)]]
    if walk.walk(Square.squared_set(), calls, longer).verdict is :finished(_) { sequence = longer }
  }

  sequence
}

// Has one finder look for several sequences' get-outs, so that what it remembers is tried too.
// Returns the number of get-outs for each, and their length.
fn checked_against_the_model(edit rng: Rng, calls: Library) -> List<(Int, Int)> {
  var lines = List<Text>()
  for _ in 0..=rng.below(14) { lines.push_unique(vocabulary[rng.below(vocabulary.size)]) }
  for _ in 0..rng.below(3) {
    finishing = if rng.below(2) == 0 { "Allemande Left" } else { lines[rng.below(lines.size)] }
    lines.push_unique("last: {finishing.trim_prefix("last: ")}")
  }

  rng.shuffle(edit lines)
  limit = min(1 + rng.below(6), 4)
  var finder = Finder(repertoire.read(lines.join("\n"), calls), limit), kinds = List<(Int, Int)>()
  for _ in 0..3 {
    sequence = random_sequence(edit rng, calls)
    found = finder.find(walk.walk(Square.squared_set(), calls, sequence))
    expect spelled(found) == model_get_out.expected(calls, sequence, lines, limit)
    kinds.push((found.size, found.first()?.size else 0))
  }

  kinds
}

fn with_misfits() -> Library { library.read(mainstream.text_with(mainstream.misfits)) }

test "the get-outs agree with the model's" (seed: u32) {
  var rng = random.new(seed)
  _ = checked_against_the_model(edit rng, with_misfits())
}

test "they agree on searches that find each number of get-outs, and each length" {
  calls = with_misfits()
  var rng = random.new(1), kinds = Set<(Int, Int)>()
  for _ in 0..150 { kinds.extend(checked_against_the_model(edit rng, calls)) }
  expect Set.of(kinds.map(kind => kind.0)) == Set.of([0, 1, 2, 3])
  expect Set.of(kinds.map(kind => kind.1)) == Set.of([0, 1, 2, 3, 4])
}
