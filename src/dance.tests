import ./designator { Designator }
import ./drawn { defined, drawn }

const lines = "G4v B4v G3v B3v / B1^ G1^ B2^ G2^"
const trade = "from a^ b^;to bv av"

fn tried(picture: Str, definition: Str, designators: List<Designator> = []) -> Outcome {
  perform(drawn(picture), Cue { designators, call: defined(definition) })
}

fn ends_as(picture: Str) -> Outcome {
  :danced(Step { after: drawn(picture), hands: [Hands {}; 8] })
}

test "groups are chosen so that everyone dances" {
  expect tried(lines, trade) == ends_as("B4^ G4^ B3^ G3^ / G1v B1v G2v B2v")
}

test "a call is impossible if it has nothing for some dancers to do" {
  expect tried("G4v B4v / G3v B3v / B1^ G1^ / B2^ G2^", "from bv / a^;to a^ / bv")
    == :refused(:no_group([:boy_2, :girl_2, :boy_4, :girl_4]))
}

test "a call is impossible if its groups can't all dance at once" {
  expect tried(lines, "from a^ b^ c^;to cv bv av") == :refused(:no_split)
}

test "a call is impossible if dancers walk into each other" {
  expect tried("G3v B3v / B4> . . G2< / G4> . . B2< / B1^ G1^", "from a^;to a^ / . / .")
    == :refused(:collision(Dancer.all.map(dancer => dancer)))
}

test "two arrangements that end differently make a call ambiguous" {
  outcome = tried(lines, "{trade};from bv / a^;to a^ / bv")
  expect outcome is :refused(:ambiguous(one, other))
    and one.all(group => group.line == 2)
    and other.any(group => group.line == 4)
}

test "so does one picture that fits the same dancers both ways up" {
  expect tried(lines, "from bv / a^;to av / bv") is :refused(:ambiguous(_, _))
}

test "so do two arrangements that differ only in a hand" {
  expect tried(lines, "{trade};{trade};hand left for a") is :refused(:ambiguous(_, _))
}

test "ways that end alike don't conflict" {
  expect tried(lines, "{trade};from a^ b^ c^ d^;to bv av dv cv") == tried(lines, trade)
}

test "a group that fits, but would strand other dancers, is no conflict" {
  expect tried(lines, "{trade};from a^ b^ c^;to av bv cv") == tried(lines, trade)
}

test "only the dancers who are named move" {
  expect tried(lines, trade, [:heads]) == ends_as("G4v B4v B3^ G3^ / G1v B1v B2^ G2^")
  expect tried(lines, trade, [:boys]) == :refused(:no_group([:boy_1, :boy_2, :boy_3, :boy_4]))
  expect tried(lines, trade, [:heads, :sides]) == :refused(:nobody)
}

test "dancers who aren't named may stand in a gap" {
  expect tried(lines, "from a^ . . b^;to bv . . av", [:ends])
    == ends_as("B3^ B4v G3v G4^ / G2v G1^ B2^ B1v")
}

const run = "from a^ b^;to b^ av;named a;mirror"

test "a picture can take in dancers who aren't named" {
  expect tried(lines, run, [:boys]) == ends_as("B4^ G4v B3^ G3v / G1^ B1v G2^ B2v")
  expect tried(lines, run) is :refused(:no_group(_))
}

test "a dancer who could run either way makes the call ambiguous" {
  expect tried(lines, run, [:sides, :boys]) is :refused(:ambiguous(_, _))
}

test "two dancers can't run around the same one" {
  expect tried("B1^ G1^ B2^ G2> / G4< B4v G3v B3v", run, [:boys]) == :refused(:no_split)
}

const home = "G3v B3v / B4> . . G2< / G4> . . B2< / B1^ G1^"
const pass_thru = "from bv / a^;to a^ / bv"
const star_thru = "from bv / a^;to a> / b>;boys a;girls b"

test "from a squared set, dancers who end facing their own walls step back out" {
  expect tried(home, pass_thru, [:heads])
    == ends_as("B1^ G1^ / B4> . . G2< / G4> . . B2< / G3v B3v")
  expect tried(home, pass_thru, [:sides])
    == ends_as("G3v B3v / G2< . . B4> / B2< . . G4> / B1^ G1^")
}

test "dancers who end facing the other walls stay in the middle" {
  expect tried(home, star_thru, [:heads]) == ends_as("B4> B1> G1< G2< / G4> G3> B3< B2<")
}

test "only two couples who face each other step in" {
  expect tried(home, pass_thru, each([], [:boys], [:heads, :boys])) is :refused(:no_group(_))
  expect tried("G3^ B3^ / B4> . . G2< / G4> . . B2< / B1v G1v", pass_thru, [:heads])
    is :refused(:no_group(_))
}

fn those_who_can(picture: Str, definition: Str) -> Outcome {
  perform(drawn(picture), Cue { designators: [], call: defined(definition), those_who_can: true })
}

test "those who can dance do, and the others stand still" {
  expect those_who_can("G4v B4v / G3v B3v / B1^ G1^ / B2^ G2^", pass_thru)
    == ends_as("G4v B4v / B1^ G1^ / G3v B3v / B2^ G2^")
}

test "those who can has to be somebody" {
  expect those_who_can(home, pass_thru) is :refused(:no_group(_))
}

test "those who can is ambiguous if two groups want the same dancer" {
  expect those_who_can("B1^ G1^ B2^ G2> / G4< B4v G3v B3v", trade)
      is :refused(:ambiguous([one], [other]))
    and one.dancers() == [:boy_1, :girl_1]
    and other.dancers() == [:girl_1, :boy_2]
}
