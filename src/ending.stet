// Judges the formation that a sequence ends in.
part proofs/ending

import ./floor { Point, Spot, Turns, step }
import ./square { Square }

// Couples are numbered from 1.
pub type Couple = Int where 1 <= it <= 4

pub type Ending =
  | resolved
  | apart(List<Couple>)
  | half_sashayed(List<Couple>)  // side by side, but with the girl on the boy's left
  | out_of_order

const couples: [Couple; 4] = [1, 2, 3, 4]

fn boy_of(square: Square, couple: Couple) -> Spot { square.spots[2 * couple - 2] }

fn girl_of(square: Square, couple: Couple) -> Spot { square.spots[2 * couple - 1] }

// Tells whether `other` is at the dancer's right hand, and faces the same way.
fn has_on_right(dancer: Spot, other: Spot) -> Bool {
  to_the_right = Point { x: step, y: 0 }.turned(Int(dancer.facing))
  other.facing == dancer.facing and other.at == dancer.at.plus(to_the_right)
}

fn is_normal(square: Square, couple: Couple) -> Bool {
  has_on_right(boy_of(square, couple), girl_of(square, couple))
}

fn is_half_sashayed(square: Square, couple: Couple) -> Bool {
  has_on_right(girl_of(square, couple), boy_of(square, couple))
}

// Points from the middle of the square to the middle of the couple.
fn bearing(square: Square, couple: Couple) -> Point {
  boy_of(square, couple).at.plus(girl_of(square, couple).at)
}

// Tells whether the next couple is less than half a turn further counterclockwise.
fn is_followed_in_order(square: Square, couple: Couple) -> Bool {
  here = bearing(square, couple)
  next = bearing(square, couple % 4 + 1)
  here.x * next.y > here.y * next.x
}

spec fn stands_as_a_couple(boy: Spot, girl: Spot) -> Bool {
  east = girl.at.x - boy.at.x
  north = girl.at.y - boy.at.y
  boy.facing == girl.facing and match boy.facing {
    :north => east == 2 and north == 0
    :east => east == 0 and north == -2
    :south => east == -2 and north == 0
    :west => east == 0 and north == 2
  }
}

spec fn is_paired(square: Square, couple: Couple) -> Bool {
  stands_as_a_couple(square.spots[2 * couple - 2], square.spots[2 * couple - 1])
}

spec fn is_reversed(square: Square, couple: Couple) -> Bool {
  stands_as_a_couple(square.spots[2 * couple - 1], square.spots[2 * couple - 2])
}

spec fn is_apart(square: Square, couple: Couple) -> Bool {
  not is_paired(square, couple) and not is_reversed(square, couple)
}

// Tells whether someone in the middle turns left to look from one couple to another, counted
// from 0.
spec fn turns_left(square: Square, from: Int, to: Int) -> Bool {
  x = square.spots[2 * from].at.x + square.spots[2 * from + 1].at.x
  y = square.spots[2 * from].at.y + square.spots[2 * from + 1].at.y
  next_x = square.spots[2 * to].at.x + square.spots[2 * to + 1].at.x
  next_y = square.spots[2 * to].at.y + square.spots[2 * to + 1].at.y
  x * next_y > y * next_x
}

pub spec fn is_resolved(square: Square) -> Bool {
  every couple in couples {
    is_paired(square, couple) and turns_left(square, couple - 1, couple % 4)
  }
}

pub fn judge(square: Square) -> Ending {
  claim (result is :resolved) == is_resolved(square)
  claim (result is :apart(_)) == any couple in couples { is_apart(square, couple) }
  claim (result is :out_of_order or result is :resolved)
    == every couple in couples { is_paired(square, couple) }
  claim if result is :apart(listed) { listed == couples.filter(couple => is_apart(square, couple)) }
  claim if result is :half_sashayed(listed) {
    listed == couples.filter(couple => is_reversed(square, couple))
  }

  apart =
    couples.filter(couple => not is_normal(square, couple) and not is_half_sashayed(square, couple))
  if not apart.is_empty() { return :apart(apart) }

  half_sashayed = couples.filter(couple => is_half_sashayed(square, couple))
  if not half_sashayed.is_empty() { return :half_sashayed(half_sashayed) }

  if couples.all(couple => is_followed_in_order(square, couple)) {
    :resolved
  } else {
    :out_of_order
  }
}
