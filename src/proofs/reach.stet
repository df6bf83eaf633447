// The definitions and lemmas that show why the squares in reach are just those, at the fewest
// steps.
part of reach

spec fn links(building: Building, way: Way, near: Spot, far: Spot) -> Bool {
  if way is :outward {
    rules.is_floor_step(building, near, far)
  } else {
    rules.is_floor_step(building, far, near)
  }
}

spec fn joins(building: Building, way: Way, start: Spot, far: Spot, spots: [Spot]) -> Bool {
  if way is :outward {
    rules.is_floor_walk(building, start, far, spots)
  } else {
    rules.is_floor_walk(building, far, start, spots)
  }
}

// The starts are at 0, and each other count is one more than a neighbor's.
spec fn is_justified(building: Building, starts: [Spot], way: Way, steps: Map<Spot, Int>) -> Bool {
  (every start in starts { steps.get(start) == 0 }) and every far, count in steps {
    count >= 0
      and if count == 0 {
        starts.has(far)
      } else {
        any near: Spot {
          links(building, way, near, far) and steps.get(near) == count - 1
        }
      }
  }
}

// Every neighbor of this square has been counted, at no more than `most`.
spec fn is_settled(
  building: Building,
  way: Way,
  steps: Map<Spot, Int>,
  near: Spot,
  most: Int,
) -> Bool {
  every far: Spot {
    if links(building, way, near, far) { steps.get(far) is some(count) and count <= most }
  }
}

spec fn is_counted(building: Building, starts: [Spot], way: Way, steps: Map<Spot, Int>) -> Bool {
  is_justified(building, starts, way, steps)
    and every near, count in steps { is_settled(building, way, steps, near, count + 1) }
}

proof fn no_walk_is_shorter(
  building: Building,
  start: Spot,
  way: Way,
  steps: Map<Spot, Int>,
  far: Spot,
  spots: [Spot],
) {
  require is_counted(building, [start], way, steps) and joins(building, way, start, far, spots)
  decreases spots.size
  claim steps.get(far) is some(count) and count < spots.size

  last = spots.size - 1
  if last > 0 {
    if way is :outward {
      no_walk_is_shorter(building, start, way, steps, spots[last - 1], spots[..last])
    } else {
      no_walk_is_shorter(building, start, way, steps, spots[1], spots[1..])
    }
  }
}

spec fn has_walk(building: Building, way: Way, start: Spot, far: Spot, count: Int) -> Bool {
  any walk: Walk {
    joins(building, way, start, far, walk.spots) and walk.spots.size == count + 1
  }
}

proof fn walk_extends(
  building: Building,
  way: Way,
  start: Spot,
  near: Spot,
  far: Spot,
  count: Int,
) {
  require has_walk(building, way, start, near, count) and links(building, way, near, far)
  claim has_walk(building, way, start, far, count + 1)

  prove every walk: Walk {
    if joins(building, way, start, near, walk.spots) and walk.spots.size == count + 1 {
      has_walk(building, way, start, far, count + 1)
    }
  } by {
    spec longer = Walk {
      spots: if way is :outward { walk.spots + [far] } else { [far] + walk.spots },
    }

    prove joins(building, way, start, far, longer.spots)
  }
}

proof fn count_has_walk(
  building: Building,
  start: Spot,
  way: Way,
  steps: Map<Spot, Int>,
  far: Spot,
  count: Int,
) {
  require is_justified(building, [start], way, steps) and steps.get(far) == count
  decreases count
  claim has_walk(building, way, start, far, count)

  if count == 0 {
    prove joins(building, way, start, far, Walk { spots: [start] }.spots)
  } else {
    prove every near: Spot {
      if links(building, way, near, far) and steps.get(near) == count - 1 {
        has_walk(building, way, start, far, count)
      }
    } by {
      count_has_walk(building, start, way, steps, near, count - 1)
      walk_extends(building, way, start, near, far, count - 1)
    }
  }
}

// Just the squares that a walk joins to the start are counted, each at its shortest walk.
proof fn counts_are_fewest(building: Building, start: Spot, way: Way, steps: Map<Spot, Int>) {
  require is_counted(building, [start], way, steps)
  claim every far, count in steps { has_walk(building, way, start, far, count) } by {
    count_has_walk(building, start, way, steps, far, count)
  }

  claim every far: Spot {
    every walk: Walk {
      if joins(building, way, start, far, walk.spots) {
        steps.get(far) is some(count) and count < walk.spots.size
      }
    }
  } by {
    no_walk_is_shorter(building, start, way, steps, far, walk.spots)
  }
}
