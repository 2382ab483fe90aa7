// There's always room to step into the middle.
part of stepping

proof fn nobody_collides_stepping_in(
  square: Square,
  inside: [Spot; 8],
  named: [Dancer],
  entry: Facing,
) {
  require every i in 0..8 {
    is_ready(square.spots[i], named.has(Dancer.all[i]), entry)
      and is_a_step(inside[i], square.spots[i], named.has(Dancer.all[i]), entry)
  }

  claim every i in 0..8 {
    every j in 0..8 { i == j or floor.are_clear(inside[i].at, inside[j].at) }
  }
}
