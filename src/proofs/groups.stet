// What the search for groups has found so far.
part of groups

// Tells whether the groups include every fit of the arrangement in which its first role falls to
// one of the first `count` dancers.
spec fn has_all(
  square: Square,
  named: [Dancer],
  arrangement: Arrangement,
  count: Int,
  groups: [Group],
) -> Bool {
  every placement: Placement {
    if fits(square, named, arrangement, placement)
        and not (any at in 0..8 {
          at >= count and placement.lays(arrangement.roles[0].start, square.spots[at])
        }) {
      any group in groups { gives(square, named, arrangement, placement, group.moves) }
    }
  }
}
