// Judges the formation that a sequence ends in.
import ./floor { Point, Spot, step }
import ./square { Square }

// Couples are numbered from 1.
pub type Couple = Int where 1 <= it <= 4

pub type Ending =
  | resolved
  | apart(List<Couple>)
  | half_sashayed(List<Couple>)  // side by side, but with the girl on the boy's left
  | out_of_order

const couples: [Couple; 4] = [1, 2, 3, 4]

fn boy_of(square: Square, couple: Couple) -> Spot { square.spots[2 * couple - 2] }

fn girl_of(square: Square, couple: Couple) -> Spot { square.spots[2 * couple - 1] }

// Tells whether `other` is at the dancer's right hand, and faces the same way.
fn has_on_right(dancer: Spot, other: Spot) -> Bool {
  to_the_right = Point { x: step, y: 0 }.turned(Int(dancer.facing))
  other.facing == dancer.facing and other.at == dancer.at.plus(to_the_right)
}

fn is_normal(square: Square, couple: Couple) -> Bool {
  has_on_right(boy_of(square, couple), girl_of(square, couple))
}

fn is_half_sashayed(square: Square, couple: Couple) -> Bool {
  has_on_right(girl_of(square, couple), boy_of(square, couple))
}

// Points from the middle of the square to the middle of the couple.
fn bearing(square: Square, couple: Couple) -> Point {
  boy_of(square, couple).at.plus(girl_of(square, couple).at)
}

// Tells whether the next couple is less than half a turn further counterclockwise.
fn is_followed_in_order(square: Square, couple: Couple) -> Bool {
  here = bearing(square, couple)
  next = bearing(square, couple % 4 + 1)
  here.x * next.y > here.y * next.x
}

pub fn judge(square: Square) -> Ending {
  apart =
    couples.filter(couple => not is_normal(square, couple) and not is_half_sashayed(square, couple))
  if not apart.is_empty() { return :apart(apart) }

  half_sashayed = couples.filter(couple => is_half_sashayed(square, couple))
  if not half_sashayed.is_empty() { return :half_sashayed(half_sashayed) }

  if couples.all(couple => is_followed_in_order(square, couple)) {
    :resolved
  } else {
    :out_of_order
  }
}
