// The definitions and lemmas that show why a survey's ways out and shading are right.
part of survey

spec fn Survey.has_no_mistake(self, building: Building) -> Bool {
  (every spot, ways in @ways { ways.are_those_from(building, spot) })
    and every spot in @shaded { not rules.is_within_limit(building, spot) }
}

// The square has its ways out and its shading, if it needs them.
spec fn Survey.covers(self, building: Building, spot: Spot) -> Bool {
  (building.tile(spot) is not :floor or @ways.has(spot))
    and (not rules.can_stand(building, spot)
      or @shaded.has(spot)
      or rules.is_within_limit(building, spot))
}

spec fn floors_touch(building: Building, a: Spot, b: Spot) -> Bool {
  building.tile(a) is :floor
    and building.tile(b) is :floor
    and a.level == b.level
    and is_beside(a.point, b.point)
}

// The walk that starts one square earlier.
spec fn led_in(first: Spot, walk: Walk) -> Walk { Walk { spots: [first] + walk.spots } }

proof fn escape_extends(building: Building, a: Spot, b: Spot, walk: Walk) {
  require floors_touch(building, a, b) and rules.is_escape(building, b, walk.spots)
  claim rules.is_escape(building, a, led_in(a, walk).spots)
  claim rules.has_no_stairs(building, led_in(a, walk).spots)
    == rules.has_no_stairs(building, walk.spots)
}

proof fn neighbor_has_a_way(building: Building, a: Spot, b: Spot) {
  require floors_touch(building, a, b)
  claim if rules.has_no_way_out(building, a) { rules.has_no_way_out(building, b) }
  claim if rules.needs_stairs(building, a) { rules.needs_stairs(building, b) }

  prove every walk: Walk {
    if rules.is_escape(building, b, walk.spots) {
      not rules.has_no_way_out(building, a)
        and not (rules.needs_stairs(building, a) and rules.has_no_stairs(building, walk.spots))
    }
  } by {
    escape_extends(building, a, b, walk)
  }
}

proof fn two_ways_extend(building: Building, a: Spot, b: Spot, first: Walk, second: Walk) {
  require floors_touch(building, a, b)
    and rules.are_two_ways(building, b, first.spots, second.spots)
  claim rules.has_two_ways_out(building, a)

  neighbor_has_a_way(building, b, a)
  prove rules.are_two_ways(building, a, led_in(a, first).spots, led_in(a, second).spots)
}

proof fn neighbor_has_two_ways(building: Building, a: Spot, b: Spot) {
  require floors_touch(building, a, b)
  claim if rules.has_two_ways_out(building, b) { rules.has_two_ways_out(building, a) }

  prove every first: Walk {
    every second: Walk {
      if rules.are_two_ways(building, b, first.spots, second.spots) {
        rules.has_two_ways_out(building, a)
      }
    }
  } by {
    two_ways_extend(building, a, b, first, second)
  }
}

proof fn neighbor_has_same_ways(building: Building, a: Spot, b: Spot, ways: Ways) {
  require floors_touch(building, a, b) and ways.are_those_from(building, a)
  claim ways.are_those_from(building, b)

  neighbor_has_a_way(building, a, b)
  neighbor_has_a_way(building, b, a)
  neighbor_has_two_ways(building, a, b)
  neighbor_has_two_ways(building, b, a)  // Either square can be reached from the other.
}

// The first `count` squares of a room have as many ways out as the one that it was found from.
proof fn room_has_same_ways(
  building: Building,
  start: Spot,
  points: [Point],
  count: Int,
  ways: Ways,
) {
  require 0 <= count <= points.size and ways.are_those_from(building, start)
  require every point in points { building.tile(Spot { ..start, point }) is :floor }
  require spreads_from(start.point, points)
  decreases count
  claim every at in 0..count {
    ways.are_those_from(building, Spot { ..start, point: points[at] })
  }

  if count > 0 {
    room_has_same_ways(building, start, points, count - 1, ways)
    spec last = Spot { ..start, point: points[count - 1] }
    prove every earlier in 0..count - 1 {
      if is_beside(points[earlier], last.point) { ways.are_those_from(building, last) }
    } by {
      neighbor_has_same_ways(building, Spot { ..start, point: points[earlier] }, last, ways)
    }
  }
}
