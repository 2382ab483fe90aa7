// The search misses no way to dance a call, and makes none up.
part of dance

// Tells whether each of the way's groups is either wholly taken or wholly free.
spec fn respects(way: [Group], taken: Taken) -> Bool {
  every group in way {
    every one in Dancer.all {
      every other in Dancer.all {
        if group.has(one) and group.has(other) { taken[Int(one)] == taken[Int(other)] }
      }
    }
  }
}

spec fn Search.is_sound(self, before: Square, dancing: [Dancer], fitting: [Group]) -> Bool {
  (if @first is some((way, effect)) {
    is_way(way, dancing, fitting) and has_effect(before, way, effect)
  })
    and (if @rival is some(rival) {
      is_way(rival, dancing, fitting) and @first is some((way, _)) and conflict(before, way, rival)
    })
}

spec fn are_dead_ends(dead_ends: Set<Taken>, dancing: [Dancer], fitting: [Group]) -> Bool {
  every taken in dead_ends {
    every way: Way { not (is_way(way, dancing, fitting) and respects(way, taken)) }
  }
}

// Tells whether the search has nothing more to learn from this way.
spec fn Search.has_met(self, before: Square, way: Way) -> Bool {
  @rival is not none or (@first is some((_, effect)) and comes_to(before, way, effect))
}

spec fn includes(way: [Group], chosen: [Group]) -> Bool {
  every group in chosen { way.has(group) }
}

// Tells whether the way has `next` in one of the first `count` groups that fit.
spec fn uses_one_of(way: [Group], next: Dancer, fitting: [Group], count: Int) -> Bool {
  any at in 0..fitting.size {
    at < count and way.has(fitting[at]) and fitting[at].has(next)
  }
}

proof fn full_way_is_whole(way: [Group], chosen: [Group], dancing: [Dancer], fitting: [Group]) {
  require is_way(way, dancing, fitting), includes(way, chosen)
  require every dancer in dancing { is_in(dancer, chosen) }
  claim are_same_groups(chosen, way)
}

proof fn chosen_are_respected(way: [Group], chosen: [Group], taken: Taken) {
  require are_separate(way), includes(way, chosen)
  require every dancer: Dancer { taken[Int(dancer)] == is_in(dancer, chosen) }
  claim respects(way, taken)
}

proof fn one_more_goes_together(
  chosen: [Group],
  group: Group,
  dancing: [Dancer],
  fitting: [Group],
) {
  require can_go_together(chosen, dancing, fitting), fitting.has(group)
  require any dancer in dancing { group.has(dancer) }
  require every dancer in Dancer.all { not (group.has(dancer) and is_in(dancer, chosen)) }
  claim can_go_together(chosen + [group], dancing, fitting)
  claim every dancer: Dancer {
    is_in(dancer, chosen + [group]) == (is_in(dancer, chosen) or group.has(dancer))
  }
}

proof fn one_more_is_respected(way: [Group], group: Group, taken: Taken, more: Taken) {
  require are_separate(way), way.has(group), respects(way, taken)
  require every dancer: Dancer {
    more[Int(dancer)] == (taken[Int(dancer)] or group.has(dancer))
  }

  claim respects(way, more)
}
