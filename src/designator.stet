// The words that say who is to dance a call, as in "Heads Square Thru".
import ./square { Dancer, Square }

pub type Designator = everyone | heads | sides | boys | girls | centers | ends

pub table from_word(word: Str) -> Designator? {
  "everyone" or "everybody" or "all" => :everyone
  "heads" or "head"                  => :heads
  "sides" or "side"                  => :sides
  "boys" or "men" or "gents"         => :boys
  "girls" or "ladies" or "women"     => :girls
  "centers" or "center" or "centres" or "centre" => :centers
  "ends" or "end" or "outsides"      => :ends
  else                               => none
}

// A shape has the dancers whose distances from the middle, along it and across it, are listed.
const box: List<(Int, Int)> = [(1, 1)]
const line: List<(Int, Int)> = [(1, 0), (3, 0)]
const middles_of_a_long_line: List<(Int, Int)> = [(3, 0), (5, 0)]

// Returns the four dancers who make the shape, whichever way it lies.
fn four_in(shape: [(Int, Int)], square: Square) -> List<Dancer>? {
  for turns in 0..=1 {
    inside = Dancer.all.filter(dancer => {
      at = square.spot(dancer).at.turned(turns)
      shape.has((at.x.abs(), at.y.abs()))
    })

    if inside.size == 4 { return inside }
  }

  none
}

// Where all eight are in one line, callers mean the centers of each half. A squared set has none.
fn centers_of(square: Square) -> List<Dancer>? {
  if square.spots.all(spot => spot.at.x == 0) or square.spots.all(spot => spot.at.y == 0) {
    return four_in(middles_of_a_long_line, square)
  }

  four_in(box, square) else four_in(line, square)
}

fn Designator.names(self, dancer: Dancer, square: Square) -> Bool {
  match self {
    :everyone => true
    :heads => dancer.couple is 1 | 3
    :sides => dancer.couple is 2 | 4
    :boys => dancer.part is :boy
    :girls => dancer.part is :girl
    :centers => centers_of(square) is some(centers) and centers.has(dancer)
    :ends => centers_of(square) is some(centers) and not centers.has(dancer)
  }
}

// Returns the dancers who answer to all of the designators.
pub fn named(designators: [Designator], square: Square) -> List<Dancer> {
  Dancer.all.filter(dancer => designators.all(designator => designator.names(dancer, square)))
}
