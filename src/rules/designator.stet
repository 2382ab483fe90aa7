// Who the new heads and sides are, in the terms that the claims use.
part of designator

spec fn is_where_couple_started(at: Point, couple: Int) -> Bool {
  home = Square.squared_set().spots
  at == home[2 * couple - 2].at or at == home[2 * couple - 1].at
}

spec fn is_a_head_position(at: Point) -> Bool {
  is_where_couple_started(at, 1) or is_where_couple_started(at, 3)
}

spec fn is_a_side_position(at: Point) -> Bool {
  is_where_couple_started(at, 2) or is_where_couple_started(at, 4)
}

spec fn is_a_squared_set(square: Square) -> Bool {
  every i in 0..8 {
    is_a_head_position(square.spots[i].at) or is_a_side_position(square.spots[i].at)
  }
}

pub spec fn is_a_new_head(dancer: Dancer, square: Square) -> Bool {
  is_a_squared_set(square) and is_a_head_position(square.spot(dancer).at)
}

pub spec fn is_a_new_side(dancer: Dancer, square: Square) -> Bool {
  is_a_squared_set(square) and not is_a_head_position(square.spot(dancer).at)
}
