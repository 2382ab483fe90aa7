// Only the new heads and sides go by the head walls.
part of designator

pub proof fn the_walls_matter_to_no_other_words(
  designators: [Designator],
  square: Square,
  walls: HeadWalls,
  other: HeadWalls,
) {
  require not designators.has(:new_heads), not designators.has(:new_sides)
  require named(designators, square, walls) returns _
  claim named(designators, square, other) returns _
  claim identical(named(designators, square, other), named(designators, square, walls))

  filter_same(
    Dancer.all,
    dancer => designators.all(designator => designator.names(dancer, square, other)),
    dancer => designators.all(designator => designator.names(dancer, square, walls)),
  )
}
