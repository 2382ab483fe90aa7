// The new heads and sides go by where the couples started, and no other words do.
part of designator

pub proof fn the_walls_matter_to_no_other_words(
  designators: [Designator],
  square: Square,
  walls: HeadWalls,
  other: HeadWalls,
) {
  require not designators.has(:new_heads), not designators.has(:new_sides)
  require named(designators, square, walls) returns _
  claim named(designators, square, other) returns _
  claim identical(named(designators, square, other), named(designators, square, walls))

  filter_same(
    Dancer.all,
    dancer => designators.all(designator => designator.names(dancer, square, other)),
    dancer => designators.all(designator => designator.names(dancer, square, walls)),
  )
}

pub proof fn turning_keeps_the_new_heads(square: Square, turns: Turns, dancer: Dancer) {
  spec walls = HeadWalls.north_and_south.turned(turns)
  claim Designator.new_heads.names(dancer, square.turned(turns), walls)
    == is_a_new_head(dancer, square)
  claim Designator.new_sides.names(dancer, square.turned(turns), walls)
    == is_a_new_side(dancer, square)
}
