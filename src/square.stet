// The eight dancers, and where they stand.
import ./floor { Spot, Turns }

pub type Part = boy | girl

pub table Dancer | label: Str | part: Part | couple: Int {
  boy_1          | "B1"       | :boy       | 1
  girl_1         | "G1"       | :girl      | 1
  boy_2          | "B2"       | :boy       | 2
  girl_2         | "G2"       | :girl      | 2
  boy_3          | "B3"       | :boy       | 3
  girl_3         | "G3"       | :girl      | 3
  boy_4          | "B4"       | :boy       | 4
  girl_4         | "G4"       | :girl      | 4
}

// A spot for each dancer, in the order of `Dancer.all`.
pub type Spots = [Spot; 8]

pub spec fn collides(spots: Spots, dancer: Dancer) -> Bool {
  any other in Dancer.all {
    other != dancer and not floor.are_clear(spots[Int(other)].at, spots[Int(dancer)].at)
  }
}

pub type Square { pub readonly spots: Spots }
  // No two dancers are ever in the same place, or within half a step of it.
  claim every i in 0..8 {
    every j in 0..i { floor.are_clear(@spots[i].at, @spots[j].at) }
  }

// Returns the dancers who overlap somebody else.
pub fn colliding(spots: Spots) -> List<Dancer> {
  claim every dancer: Dancer { result.has(dancer) == collides(spots, dancer) }

  Dancer.all.filter(dancer => {
    Dancer.all.any(
      other => other != dancer and spots[Int(other)].at.overlaps(spots[Int(dancer)].at)
    )
  })
}

// Returns none if any dancers collide.
pub fn Square.of(spots: Spots) -> Square? {
  claim (result is none) == any dancer in Dancer.all { collides(spots, dancer) }
  claim if result is some(square) { square.spots == spots }

  if colliding(spots).is_empty() { Square { spots } } else { none }
}

// Couple 1 have their backs to the caller, in the south, and the others follow counterclockwise.
pub fn Square.squared_set() -> Square {
  Square {
    spots: [
      Spot(-1, -3, :north),
      Spot(1, -3, :north),
      Spot(3, -1, :west),
      Spot(3, 1, :west),
      Spot(1, 3, :south),
      Spot(-1, 3, :south),
      Spot(-3, 1, :east),
      Spot(-3, -1, :east),
    ],
  }
}

pub fn Square.spot(self, dancer: Dancer) -> Spot { @spots[Int(dancer)] }

pub fn Square.turned(self, turns: Turns) -> Square {
  claim every i in 0..8 { result.spots[i] == @spots[i].turned(turns) }

  var spots = @spots
  for index in 0..8 { spots[index] = @spots[index].turned(turns) }
  Square { spots }
}

// Returns the turn of the whole square that makes boy 1 face north.
pub fn Square.turns_to_north(self) -> Turns { @spot(:boy_1).facing.turns_to(:north) }

pub proof fn turns_add_up(square: Square, first: Turns, second: Turns) {
  claim identical(square.turned(first).turned(second), square.turned((first + second) % 4))
}

test "dancers who overlap make no square" {
  var spots = Square.squared_set().spots
  expect Square.of(spots) == Square.squared_set()

  spots[0] = Spot(each(0, 1), each(-3, -2), :south)
  expect colliding(spots) == [:boy_1, :girl_1]
  expect Square.of(spots) is none
}

test "a quarter turn takes each couple to the place of the one before" {
  home = Square.squared_set()
  at = each(0..8)
  expect home.turned(1).spots[at] == home.spots[(at + 6) % 8]
}
