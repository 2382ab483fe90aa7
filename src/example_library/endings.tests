// Dances the calls of the example library. The endings come from what each call means to a dancer.
import random { Rng }
import ../drawn { beside, drawn }
import ../floor { Spot }
import ../formations {
  double_pass_thru, eight_chain, home, left_two_faced, left_waves, lines, quarter_tag,
  right_diamonds, right_two_faced, right_waves,
}
import ../mainstream { called, square_after, to_a_zero_box }
import ../square { Dancer, Square }

// Dances calls that have commas between them, in each rotation of the square.
fn expect_ending(from: Str, calls: Str, to: Str) {
  turns = each(0..4)
  expect square_after(calls, drawn(from).turned(turns)) == drawn(to).turned(turns)
}

test "Face Right turns each dancer a quarter, on the spot" {
  expect_ending(home, "Face Right", "G3< B3< / B4v . . G2^ / G4v . . B2^ / B1> G1>")
}

test "Partner Trade leaves a couple facing the other way, on each other's spots" {
  expect_ending(lines, "Partner Trade", "B4^ G4^ B3^ G3^ / G1v B1v G2v B2v")
}

test "Zoom puts the leaders behind the trailers" {
  expect_ending(double_pass_thru, "Zoom", "G3v B3v / G4v B4v / B2^ G2^ / B1^ G1^")
}

test "Veer Right ends in two-faced lines, with left shoulders together" {
  expect_ending(eight_chain, "Veer Right", left_two_faced)
}

test "Double Pass Thru passes two dancers, and the leaders still lead" {
  expect_ending(double_pass_thru, "Double Pass Thru", "B1^ G1^ / B2^ G2^ / G4v B4v / G3v B3v")
}

test "Box Circulate moves each dancer one place around their own box" {
  (from, to) = each(
    (right_waves, "B2^ B1v G2^ G1v / G3^ G4v B3^ B4v"),
    (left_waves, "B1v B2^ G1v G2^ / G4v G3^ B4v B3^"),
  )
  expect_ending(from, each("Box Circulate", "Split Circulate"), to)
}

test "Diamond Circulate swaps the points and the centers" {
  (from, to) = each(
    (right_diamonds, "G1> . G4> / B4^ B1v B3^ B2v / G2< . G3<"),
    ("B1< . B2< / G1v G2^ G4v G3^ / B4> . B3>", "G2< . G3< / B1v B4^ B2v B3^ / G1> . G4>"),
  )
  expect_ending(from, "Diamond Circulate", to)
}

test "Couples Circulate moves each couple one place, and the ends stay ends" {
  (from, to) = each(
    (right_two_faced, "B2^ G2^ G1v B1v / B3^ G3^ G4v B4v"),
    (left_two_faced, "G1v B1v B2^ G2^ / G4v B4v B3^ G3^"),
  )
  expect_ending(from, "Couples Circulate", to)
}

test "Ferris Wheel brings the couples who faced in to the middle" {
  (from, to) = each(
    (right_two_faced, "G1v B1v / G2v B2v / B4^ G4^ / B3^ G3^"),
    (left_two_faced, "G1v B1v / G2v B2v / B4^ G4^ / B3^ G3^"),
  )
  expect_ending(from, "Ferris Wheel", to)
}

test "Separate Around One to a Line ends between the dancers who stood still" {
  (who, others, to) = each(
    ("Heads", "Sides", "B4> G2< / B1> G1< / G3> B3< / G4> B2<"),
    ("Sides", "Heads", "G3v G2v B4v B3v / B1^ B2^ G4^ G1^"),
  )
  expect_ending(home, "{who} Pass Thru,{each(who, "")} Separate Around One to a Line", to)
  expect called("{who} Pass Thru,{others} Separate Around One to a Line").verdict
    is :stopped(:no_group(_))
}

test "Four Ladies Chain takes each girl across, and 3/4 takes her to the boy on her right" {
  expect_ending(home, "Four Ladies Chain", "G1v B3v / B4> . . G4< / G2> . . B2< / B1^ G3^")
  expect_ending(home, "Four Ladies Chain 3/4", "G2v B3v / B4> . . G1< / G3> . . B2< / B1^ G4^")
}

test "Half Sashay swaps partners without turning them" {
  expect_ending(lines, "Half Sashay", "B4v G4v B3v G3v / G1^ B1^ G2^ B2^")
}

test "the arrangements that no well-known sequence checks end as they should" {
  same_sexes_facing = "B4v G4v B3v G3v / B1^ G1^ B2^ G2^"
  two_faced = "G4^ B4^ G3v B3v / B1^ G1^ B2v G2v"
  (from, call, to) = each(
    (same_sexes_facing, "Slide Thru", "B1> G1< B2> G2< / B4< G4> B3< G3>"),
    (lines, "Turn Thru", "G4^ B4^ G3^ B3^ / B1v G1v B2v G2v"),
    (lines, "Trade", "B4^ G4^ B3^ G3^ / G1v B1v G2v B2v"),
    (lines, "Boys Trade", "G4v B3^ G3v B4^ / B2v G1^ B1v G2^"),
    (lines, "Ends Trade", "B3^ B4v G3v G4^ / G2v G1^ B2^ B1v"),
    (two_faced, "Boys Trade", "G4^ B3^ G3v B4v / B2^ G1^ B1v G2v"),
    (two_faced, "Ends Trade", "B3^ B4^ G3v G4v / G2^ G1^ B2v B1v"),
    (lines, "Boys Run", "B4^ G4v B3^ G3v / G1^ B1v G2^ B2v"),
    (lines, "Bend the Line", "B4> G3< / G4> B3< / B1> G2< / G1> B2<"),
    (left_waves, "Swing Thru", "B4v G4^ G1v B1^ / B3v G3^ G2v B2^"),
    (right_waves, "Spin the Top", "G4> / B1< / B4> / G1< / G3> / B2< / B3> / G2<"),
    (right_waves, "Circulate", "B2^ G1v G2^ B1v / B3^ G4v G3^ B4v"),
    (right_two_faced, "Circulate", "B2^ G2^ G1v B1v / B3^ G3^ G4v B4v"),
    (right_diamonds, "Flip the Diamond", "G1> G4> / B1< B2< / B4> B3> / G2< G3<"),
    (quarter_tag, "Extend", "G1^ B4v G3^ G4v / G2^ B3v B2^ B1v"),
    (home, "Allemande Left", home),
    (
      "G4v B4v B3^ G3^ / G1v B1v B2^ G2^",
      "Promenade",
      "G4v B4v / B1> . . G3< / G1> . . B3< / B2^ G2^",
    ),
  )
  expect_ending(from, call, to)
}

// A slip in one definition shows up as a disagreement with the others.
test "calls that mean the same end alike" {
  box = to_a_zero_box
  waves = "{box},Step to a Wave"
  (start, one, other) = each(
    ("", "Heads Square Thru 2", "Heads Star Thru,Centers Pass Thru"),
    ("", "Heads Square Thru 4", "Heads Star Thru,Centers Right and Left Thru,Centers Pass Thru"),
    ("", "Heads Right and Left Thru", "Heads Pass Thru,Heads California Twirl"),
    ("", "Heads Right and Left Thru", "Heads Flutterwheel,Heads Reverse Flutterwheel"),
    ("", "Heads Right and Left Thru", "Heads Flutterwheel,Head Ladies Chain"),
    (box, "Right and Left Thru", "Veer Left,Wheel and Deal"),
    (box, "Star Thru", "Touch 1/4,Scoot Back,Boys Run"),
    (box, "Step to a Wave,Recycle", "Flutterwheel"),
    (box, "Face Right,Face Right", "U-Turn Back"),
    (box, "Face Right,Face Left", "Dosado"),
    (box, "Partner Trade", "California Twirl"),
    (box, "Partner Trade", "Half Sashay,U-Turn Back"),
    (box, "Slide Thru", "Star Thru"),
    (box, "Slide Thru", "Pass Thru,Boys Face Right,Girls Face Left"),
    (box, "Veer Right,Wheel and Deal", "Right and Left Thru"),
    (box, "Veer Right,Ferris Wheel", "Veer Left,Ferris Wheel"),
    (box, "Veer Left,Couples Circulate", "Veer Left,Ends Circulate,Centers Circulate"),
    ("Heads Star Thru", "Zoom,Zoom", "Face Left,Face Right"),
    ("Heads Star Thru", "Double Pass Thru", "Centers Pass Thru,Pass Thru,Centers Pass Thru"),
    (
      waves,
      "Split Circulate,Split Circulate,Split Circulate,Split Circulate",
      "Face Left,Face Right",
    ),
    (waves, "Hinge,Hinge", "Trade"),
    ("Heads Ladies Chain", "Sides Ladies Chain", "Heads Ladies Chain,Four Ladies Chain"),
    ("Promenade", "Four Ladies Chain 3/4,Four Ladies Chain 3/4", "Four Ladies Chain"),
  )
  from = if start.is_empty() { Square.squared_set() } else { square_after(start) }
  expect square_after(one, from) == square_after(other, from)
}

// Returns the formation with any dancers on its spots, lying any way.
fn shuffled(edit rng: Rng, formation: Str) -> Square {
  var spots = drawn(formation).turned(rng.below(4)).spots
  rng.shuffle(edit spots)
  Square.of(spots) else panic("the spots are the same")
}

fn counterclockwise(square: Square) -> List<Dancer> {
  Dancer.all.sorted_by(dancer => F64(square.spot(dancer).at.y).atan2(F64(square.spot(dancer).at.x)))
}

// Checks that the call is danced just if each boy has a girl. If so, it has to end in a squared
// set, with each beside his girl and the boys in the same order. Returns whether it was danced.
fn gets_home(before: Square, call: Str, girl_of: fn(Dancer) -> Dancer?) -> Bool {
  var couples = List<Dancer>()
  for boy in counterclockwise(before).filter(dancer => dancer.part is :boy) {
    if girl_of(boy) is some(girl) and girl.part is :girl { couples.extend([boy, girl]) }
  }

  result = called(call, before)
  expect (result.verdict is :finished(_)) == (couples.size == 8)
  [step] = result.steps else return false
  expect any turns in 0..4 {
    every at in 0..8 {
      step.after.spot(couples[at]) == drawn(home).turned(turns).spots[at]
    }
  }

  true
}

test "from lines facing out, Allemande Left gives each boy the next girl counterclockwise" {
  var rng = random.new(1), danced = 0
  for _ in 0..1000 {
    before = shuffled(edit rng, "B4^ G4^ B3^ G3^ / G1v B1v G2v B2v")
    ring = counterclockwise(before)
    if gets_home(before, "Allemande Left", boy => ring[(try ring.find(boy) + 1) % 8]) {
      danced += 1
    }
  }

  expect danced >= 20
}

test "from waves, Right and Left Grand gives each center boy the girl at his right hand" {
  var rng = random.new(1), danced = 0
  for _ in 0..1000 {
    before = shuffled(edit rng, right_waves)
    is_danced = gets_home(before, "Right and Left Grand", boy => {
      spot = before.spot(boy)
      if spot.at.x.abs() + spot.at.y.abs() > 2 { return none }
      Dancer.all.first_where(dancer => before.spot(dancer).at == beside(spot, :right))
    })

    if is_danced { danced += 1 }
    expect called("Right and Left Grand", shuffled(edit rng, left_waves)).verdict is :stopped(_)
  }

  expect danced >= 10
}

// Such a picture already says what everyone does, so the caller has no need to.
test "a call that's drawn for all eight can be danced without naming anyone" {
  var refused = List<Text>()
  for (name, arrangement) in mainstream.arrangements() {
    if arrangement.roles.size < 8 { continue }

    var before = [Spot(0, 0, :north); 8], after = [Spot(0, 0, :north); 8]
    for at, role in arrangement.roles.sorted_by(role => role.part is not some(:boy)) {
      dancer = [0, 2, 4, 6, 1, 3, 5, 7][at]  // The boys come first.
      before[dancer] = role.start
      after[dancer] = role.end
    }

    match called(name, Square.of(before) else panic("the picture's dancers collide")).steps {
      [step] => expect step.after.spots == after
      else => refused.push(name)
    }
  }

  expect refused == []
}
