// The search misses no way to dance a call, and makes none up.
part of dance

// Tells whether each of the way's groups is either wholly taken or wholly free.
spec fn respects(way: [Group], taken: Taken) -> Bool {
  every group in way {
    every one in Dancer.all {
      every other in Dancer.all {
        if group.has(one) and group.has(other) { taken[Int(one)] == taken[Int(other)] }
      }
    }
  }
}

spec fn are_taken(chosen: [Group], taken: Taken) -> Bool {
  every dancer in Dancer.all { taken[Int(dancer)] == is_in(dancer, chosen) }
}

// Tells whether all that the search has noted is true.
spec fn Search.is_sound(self, before: Square, dancing: [Dancer], fitting: [Group]) -> Bool {
  are_dead_ends(@dead_ends, dancing, fitting)
    and (if @first is some((way, effect)) {
      is_way(way, dancing, fitting) and has_effect(before, way, effect)
    })
    and (if @rival is some(rival) {
      is_way(rival, dancing, fitting) and @first is some((way, _)) and conflict(before, way, rival)
    })
}

// Tells whether the search is back at the same choices, and has kept any first way.
spec fn Search.follows(self, earlier: Search) -> Bool {
  @chosen == earlier.chosen and (earlier.first is none or @first == earlier.first)
}

spec fn are_dead_ends(dead_ends: Set<Taken>, dancing: [Dancer], fitting: [Group]) -> Bool {
  every taken in dead_ends {
    every way: Way { not (is_way(way, dancing, fitting) and respects(way, taken)) }
  }
}

// Tells whether the search has nothing more to learn from this way.
spec fn Search.has_met(self, before: Square, way: Way) -> Bool {
  @rival is not none or (@first is some((_, effect)) and comes_to(before, way, effect))
}

spec fn includes(way: [Group], chosen: [Group]) -> Bool {
  every group in chosen { way.has(group) }
}

// Tells whether the way has `next` in one of the first `count` groups that fit.
spec fn uses_one_of(way: [Group], next: Dancer, fitting: [Group], count: Int) -> Bool {
  any at in 0..fitting.size {
    at < count and way.has(fitting[at]) and fitting[at].has(next)
  }
}

proof fn nothing_can_be_added(chosen: [Group], dancing: [Dancer], fitting: [Group]) {
  require every dancer in dancing { is_in(dancer, chosen) }
  claim every way: Way {
    if is_way(way, dancing, fitting) and includes(way, chosen) { are_same_groups(chosen, way) }
  }
}

proof fn chosen_are_respected(chosen: [Group], taken: Taken) {
  require are_taken(chosen, taken)
  claim every way: Way {
    if are_separate(way) and includes(way, chosen) { respects(way, taken) }
  }
}

proof fn one_more_goes_together(
  chosen: [Group],
  group: Group,
  dancing: [Dancer],
  fitting: [Group],
) {
  require can_go_together(chosen, dancing, fitting), fitting.has(group)
  require any dancer in dancing { group.has(dancer) }
  require every dancer in Dancer.all { not (group.has(dancer) and is_in(dancer, chosen)) }
  claim can_go_together(chosen + [group], dancing, fitting)
  claim every dancer: Dancer {
    is_in(dancer, chosen + [group]) == (is_in(dancer, chosen) or group.has(dancer))
  }
}

proof fn one_more_is_respected(group: Group, taken: Taken, more: Taken) {
  require every dancer: Dancer {
    more[Int(dancer)] == (taken[Int(dancer)] or group.has(dancer))
  }

  claim every way: Way {
    if are_separate(way) and way.has(group) and respects(way, taken) { respects(way, more) }
  }
}
