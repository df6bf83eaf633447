// The definitions and lemmas that show why the search for two ways out misses none.
part of escape

spec fn Candidate.is_shortest(self, map: Network, start: Spot) -> Bool {
  rules.is_route(map.building, start, @route)
    and map.has_none_shorter(@closed, start, @route.length.units)
    and map.has_none_sooner(@closed, start, @route.length.units, @route.steps_before_flight)
}

spec fn Pair.is_shortest(self, map: Network, start: Spot) -> Bool {
  @first.is_shortest(map, start) and @second.is_shortest(map, start)
}

spec fn Pair.allows(self, map: Network, start: Spot, a: Walk, b: Walk) -> Bool {
  map.allows(@first.closed, start, a.spots) and map.allows(@second.closed, start, b.spots)
}

spec fn passes(map: Network, walk: Walk, passage: Passage) -> Bool {
  any spot in walk.spots { map.passage(spot) == passage }
}

// One of the choices allows any two walks that the pair does, unless both use the passage.
spec fn Pair.is_split_into(
  self,
  choices: [Pair],
  map: Network,
  start: Spot,
  passage: Passage,
) -> Bool {
  every a: Walk {
    every b: Walk {
      if @allows(map, start, a, b) and not (passes(map, a, passage) and passes(map, b, passage)) {
        any choice in choices { choice.allows(map, start, a, b) }
      }
    }
  }
}

// Two ways out never both use a staircase, nor an exit where no stairs are needed.
proof fn only_one_can_use(map: Network, start: Spot, shared: [Passage]) {
  require every passage in shared {
    passage is :staircase(_) or not rules.needs_stairs(map.building, start)
  }

  claim every passage in shared {
    every a: Walk {
      every b: Walk {
        if rules.are_two_ways(map.building, start, a.spots, b.spots) {
          not (passes(map, a, passage) and passes(map, b, passage))
        }
      }
    }
  } by {
    if rules.are_two_ways(map.building, start, a.spots, b.spots) {
      two_ways_differ(map, start, a, b, passage)
    }
  }
}

proof fn two_ways_differ(map: Network, start: Spot, a: Walk, b: Walk, passage: Passage) {
  require passage is :staircase(_) or not rules.needs_stairs(map.building, start)
  require rules.are_two_ways(map.building, start, a.spots, b.spots)
  claim not (passes(map, a, passage) and passes(map, b, passage))

  network.tells_exits_apart(map, a.spots[a.spots.size - 1], b.spots[b.spots.size - 1])
}

spec fn has_stairs_of(building: Building, passages: [Passage], spots: [Spot]) -> Bool {
  every spot in spots {
    if building.tile(spot) is :stairs(letter) { passages.has(:staircase(letter)) }
  }
}

// A walk that keeps off another's stairs, and off its exit where that matters, is a second way out.
proof fn avoiding_gives_two_ways(map: Network, start: Spot, a: Walk, b: Walk, taken: [Passage]) {
  require rules.is_escape(map.building, start, a.spots) and map.allows(taken, start, b.spots)
  require has_stairs_of(map.building, taken, a.spots)
  require rules.needs_stairs(map.building, start)
    or (map.passage(a.spots[a.spots.size - 1]) is some(exit) and taken.has(exit))
  claim rules.has_two_ways_out(map.building, start)

  network.tells_exits_apart(map, a.spots[a.spots.size - 1], b.spots[b.spots.size - 1])
  prove every spot in b.spots {
    if map.building.tile(spot) is :stairs(letter) { not taken.has(:staircase(letter)) }
  }
}

proof fn best_is_shortest(map: Network, start: Spot, pairs: [Pair], best: Int) {
  require 0 <= best < pairs.size
  require every pair in pairs { pair.is_shortest(map, start) }
  require every pair in pairs { pairs[best].sort_key() <= pair.sort_key() }
  require every a: Walk {
    every b: Walk {
      if rules.are_two_ways(map.building, start, a.spots, b.spots) {
        any pair in pairs { pair.allows(map, start, a, b) }
      }
    }
  }

  claim rules.are_shortest_two(
    map.building,
    start,
    pairs[best].first.route.spots,
    pairs[best].second.route.spots,
  )
  claim rules.two_leave_soonest(
    map.building,
    start,
    pairs[best].first.route.spots,
    pairs[best].second.route.spots,
  )
}
