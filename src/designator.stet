// The words that say who is to dance a call, as in "Heads Square Thru".
part rules/designator, proofs/designator

import ./floor { Point, Turns }
import ./square { Dancer, Square }

pub type Designator =
  | everyone
  | heads
  | sides
  | new_heads
  | new_sides
  | boys
  | girls
  | centers
  | ends

pub table from_word(word: Str) -> Designator? {
  "everyone" or "everybody" or "all" => :everyone
  "heads" or "head"                  => :heads
  "sides" or "side"                  => :sides
  "boys" or "men" or "gents"         => :boys
  "girls" or "ladies" or "women"     => :girls
  "centers" or "center" or "centres" or "centre" => :centers
  "ends" or "end" or "outsides"      => :ends
  else                               => none
}

// Reads the word that follows "new".
pub table from_word_after_new(word: Str) -> Designator? {
  "heads" or "head" => :new_heads
  "sides" or "side" => :new_sides
  else              => none
}

// The walls that couples 1 and 3 had their backs to at the start. Calls don't change them, but they
// turn when the whole square does.
pub type HeadWalls = north_and_south | east_and_west

pub fn HeadWalls.of(start: Square) -> HeadWalls {
  if start.spot(:boy_1).facing is :north | :south { :north_and_south } else { :east_and_west }
}

pub fn HeadWalls.turned(self, turns: Turns) -> HeadWalls {
  if turns % 2 == 0 { return self }
  if self is :north_and_south { :east_and_west } else { :north_and_south }
}

// Tells whether a squared set has a spot here, by one of these walls.
fn HeadWalls.have_a_spot(self, at: Point) -> Bool {
  match self {
    :north_and_south => at.x is -1 | 1 and at.y is -3 | 3
    :east_and_west => at.x is -3 | 3 and at.y is -1 | 1
  }
}

// Which way the dancers face doesn't matter.
fn is_squared(square: Square) -> Bool {
  square.spots.all(spot => HeadWalls.all.any(walls => walls.have_a_spot(spot.at)))
}

// A shape has the dancers whose distances from the middle, along it and across it, are listed.
const box: List<(Int, Int)> = [(1, 1)]
const line: List<(Int, Int)> = [(1, 0), (3, 0)]
const middles_of_a_long_line: List<(Int, Int)> = [(3, 0), (5, 0)]

// Returns the four dancers who make the shape, whichever way it lies.
fn four_in(shape: [(Int, Int)], square: Square) -> List<Dancer>? {
  for turns in 0..=1 {
    inside = Dancer.all.filter(dancer => {
      at = square.spot(dancer).at.turned(turns)
      shape.has((at.x.abs(), at.y.abs()))
    })

    if inside.size == 4 { return inside }
  }

  none
}

// Where all eight are in one line, callers mean the centers of each half. A squared set has none.
fn centers_of(square: Square) -> List<Dancer>? {
  if square.spots.all(spot => spot.at.x == 0) or square.spots.all(spot => spot.at.y == 0) {
    return four_in(middles_of_a_long_line, square)
  }

  four_in(box, square) else four_in(line, square)
}

fn Designator.names(self, dancer: Dancer, square: Square, walls: HeadWalls) -> Bool {
  match self {
    :everyone => true
    :heads => dancer.couple is 1 | 3
    :sides => dancer.couple is 2 | 4
    :new_heads => is_squared(square) and walls.have_a_spot(square.spot(dancer).at)
    :new_sides => is_squared(square) and not walls.have_a_spot(square.spot(dancer).at)
    :boys => dancer.part is :boy
    :girls => dancer.part is :girl
    :centers => centers_of(square) is some(centers) and centers.has(dancer)
    :ends => centers_of(square) is some(centers) and not centers.has(dancer)
  }
}

// Returns the dancers who answer to all of the designators.
pub fn named(designators: [Designator], square: Square, walls: HeadWalls) -> List<Dancer> {
  Dancer.all.filter(
    dancer => designators.all(designator => designator.names(dancer, square, walls))
  )
}
