// The definitions and lemmas that show why the network's measures are the shortest walks.
part of network

// The passage is the one that a square with this tile is part of.
spec fn fits(passage: Passage?, tile: Tile) -> Bool {
  match tile {
    :stairs(letter) => passage == :staircase(letter)
    :exit => passage is some(:exit(_))
    else => passage is none
  }
}

spec fn numbers_every_spot(building: Building, nodes: Map<Spot, Size>, spots: [Spot]) -> Bool {
  (every spot, node in nodes { node < spots.size and spots[node] == spot })
    and every spot: Spot { nodes.has(spot) == rules.can_stand(building, spot) }
}

spec fn Arrival.is_step(self, building: Building, from: Spot, to: Spot) -> Bool {
  @centimetres == rules.step_centimetres(building, from, to)
    and @is_flight == (to.level != from.level)
}

spec fn has_only_real_steps(
  building: Building,
  nodes: Map<Spot, Size>,
  spots: [Spot],
  arrivals: [List<Arrival>],
) -> Bool {
  arrivals.size == spots.size and every node in 0..arrivals.size {
    every arrival in arrivals[node] {
      arrival.from < spots.size
        and nodes.get(spots[node]) == node
        and rules.can_step(building, spots[arrival.from], spots[node])
        and arrival.is_step(building, spots[arrival.from], spots[node])
    }
  }
}

// No step from this square is missing from the graph.
spec fn has_steps_from(
  building: Building,
  nodes: Map<Spot, Size>,
  arrivals: [List<Arrival>],
  from: Spot,
  node: Size,
) -> Bool {
  every to, target in nodes {
    if rules.can_step(building, from, to) {
      target < arrivals.size and any arrival in arrivals[target] {
        arrival.from == node and arrival.is_step(building, from, to)
      }
    }
  }
}

spec fn is_queued(queue: [(Cost, Size)], left: [Cost?], node: Int) -> Bool {
  any entry in queue { entry.1 == node and left[node] == entry.0 }
}

// It would be no better to take this step or flight, and then a walk that costs `rest`.
spec fn Cost.has_no_shortcut(self, length: Int, is_flight: Bool, rest: Cost) -> Bool {
  @centimetres < rest.centimetres + length
    or (@centimetres == rest.centimetres + length
      and @steps_before_flight <= if is_flight { 0 } else { rest.steps_before_flight + 1 })
}

spec fn is_relaxed(is_closed: [Bool], left: [Cost?], arrival: Arrival, rest: Cost) -> Bool {
  is_closed[arrival.from]
    or (left[arrival.from] is some(known)
      and known.has_no_shortcut(arrival.centimetres, arrival.is_flight, rest))
}

// No step to this node would give another node a better walk.
spec fn is_settled(arrivals: [List<Arrival>], is_closed: [Bool], left: [Cost?], node: Int) -> Bool {
  if left[node] is some(rest) {
    every arrival in arrivals[node] { is_relaxed(is_closed, left, arrival, rest) }
  }
}

// Each goal is at 0, and each other length is at least a step more than a neighbor's.
spec fn is_justified(
  arrivals: [List<Arrival>],
  is_goal: [Bool],
  is_closed: [Bool],
  left: [Cost?],
) -> Bool {
  left.size == arrivals.size and every node in 0..arrivals.size {
    if is_goal[node] {
      left[node] == at_exit
    } else if left[node] is some(total) {
      total.centimetres >= 0 and not is_closed[node] and any next in 0..arrivals.size {
        any arrival in arrivals[next] {
          arrival.from == node
            and left[next] is some(rest)
            and rest.centimetres + arrival.centimetres <= total.centimetres
        }
      }
    }
  }
}

spec fn Network.centimetres_left(self, walks: Walks, spot: Spot) -> Int? {
  @cost_left(walks, spot)?.centimetres
}

// The steps before the first flight, of a walk that goes on from its last square at this cost.
pub spec fn steps_before_flight(spots: [Spot], rest: Cost) -> Int {
  rules.steps_before_flight(spots)
    + if rules.is_level(spots) { rest.steps_before_flight } else { 0 }
}

// Open exits are at 0, no step is a shortcut, and every other measured square has a step toward an
// exit. `is_shortest` shows that this makes each length the least.
pub spec fn Network.is_measured(self, closed: [Passage], walks: Walks) -> Bool {
  (every spot: Spot {
    if @building.tile(spot) is :exit and @is_open(closed, spot) {
      @cost_left(walks, spot) == at_exit
    }
  })
    and (every from: Spot {
      every to: Spot {
        if rules.can_step(@building, from, to)
            and @is_open(closed, from)
            and @cost_left(walks, to) is some(rest) {
          @cost_left(walks, from) is some(total)
            and total.has_no_shortcut(
              rules.step_centimetres(@building, from, to),
              to.level != from.level,
              rest,
            )
        }
      }
    })
    and every from: Spot {
      if @centimetres_left(walks, from) is some(total) {
        total >= 0
          and rules.can_stand(@building, from)
          and @is_open(closed, from)
          and (@building.tile(from) is :exit or any to: Spot {
            rules.can_step(@building, from, to)
              and @centimetres_left(walks, to) is some(rest)
              and rest + rules.step_centimetres(@building, from, to) <= total
          })
      }
    }
}

// What was measured for a square is the length of its shortest walk out, and no walk of that length
// leaves the floor sooner than was measured.
pub proof fn is_shortest(network: Network, closed: [Passage], walks: Walks, start: Spot) {
  require network.is_measured(closed, walks)
  claim network.has_none_shorter(closed, start, network.centimetres_left(walks, start))
  claim if network.centimetres_left(walks, start) is some(total) {
    network.has_walk_within(closed, start, total)
  }

  claim if network.cost_left(walks, start) is some(total) {
    network.has_none_sooner(closed, start, total.centimetres, total.steps_before_flight)
  }

  prove every walk: rules.Walk {
    if network.allows(closed, start, walk.spots) {
      network.cost_left(walks, start) is some(total)
        and total.is_no_worse_than(network.building, walk.spots, at_exit)
    }
  } by {
    no_walk_is_better(network, closed, walks, walk.spots, at_exit)
  }

  if network.centimetres_left(walks, start) is some(total) {
    walk_can_be_finished(network, closed, walks, [start], total, total)
  }
}

// It would be no better to take this walk, and then one that costs `rest`.
spec fn Cost.is_no_worse_than(self, building: Building, spots: [Spot], rest: Cost) -> Bool {
  length = rules.centimetres(building, spots) + rest.centimetres
  @centimetres < length
    or (@centimetres == length and @steps_before_flight <= steps_before_flight(spots, rest))
}

// `rest` is what was measured for the walk's last square.
proof fn no_walk_is_better(
  network: Network,
  closed: [Passage],
  walks: Walks,
  spots: [Spot],
  rest: Cost,
) {
  require network.is_measured(closed, walks)
  require spots.size > 0 and rules.is_safe_walk(network.building, spots)
  require every spot in spots { network.is_open(closed, spot) }
  require network.cost_left(walks, spots[spots.size - 1]) == rest
  decreases spots.size
  claim network.cost_left(walks, spots[0]) is some(total)
    and total.is_no_worse_than(network.building, spots, rest)

  last = spots.size - 1
  if last > 0 {
    if network.cost_left(walks, spots[last - 1]) is some(before) {
      no_walk_is_better(network, closed, walks, spots[..last], before)
    }
  }
}

// Each step toward an exit leaves less to walk, so following them gets there.
proof fn walk_can_be_finished(
  network: Network,
  closed: [Passage],
  walks: Walks,
  spots: [Spot],
  rest: Int,
  total: Int,
) {
  require network.is_measured(closed, walks)
  require spots.size > 0 and rules.is_safe_walk(network.building, spots)
  require every spot in spots { network.is_open(closed, spot) }
  require network.centimetres_left(walks, spots[spots.size - 1]) == rest
  require rules.centimetres(network.building, spots) + rest <= total
  decreases rest
  claim network.has_walk_within(closed, spots[0], total)

  here = spots[spots.size - 1]
  if network.building.tile(here) is not :exit {
    prove every to: Spot {
      if rules.can_step(network.building, here, to)
          and network.centimetres_left(walks, to) is some(after)
          and after + rules.step_centimetres(network.building, here, to) <= rest {
        network.has_walk_within(closed, spots[0], total)
      }
    } by {
      walk_can_be_finished(
        network,
        closed,
        walks,
        spots + [to],
        network.centimetres_left(walks, to) else 0,
        total,
      )
    }
  }
}

spec fn is_same_exit(building: Building, a: Spot, b: Spot) -> Bool {
  opaque
  every squares: List<Spot> {
    if rules.has_whole_exits(building, squares) { squares.has(a) == squares.has(b) }
  }
}

// An exit square's name is a square of its own exit, and the squares that touch it have that name.
spec fn names_each_exit(building: Building, names: Map<Spot, Spot>) -> Bool {
  (every spot, name in names { is_same_exit(building, spot, name) }) and every a: Spot {
    every b: Spot {
      if rules.exits_touch(building, a, b) { names.get(a) == names.get(b) }
    }
  }
}

proof fn patch_is_one_exit(building: Building, start: Spot, points: [Point], count: Int) {
  require 0 <= count <= points.size
  require every point in points { building.tile(Spot { ..start, point }) is :exit }
  require spreads_from(start.point, points)

  decreases count
  claim every at in 0..count {
    is_same_exit(building, Spot { ..start, point: points[at] }, start)
  }

  if count > 0 { patch_is_one_exit(building, start, points, count - 1) }
}

// Two exit squares are in the same passage just when they're in the same exit.
pub proof fn tells_exits_apart(network: Network, a: Spot, b: Spot) {
  require network.building.tile(a) is :exit and network.building.tile(b) is :exit
  claim (network.passage(a) != network.passage(b))
    == rules.are_different_exits(network.building, a, b)

  // Each square's passage is its exit's name.
  prove every spot in [a, b] {
    network.exit_names.get(spot) is some(name) and network.passage(spot) == :exit(name)
  }

  names_tell_exits_apart(network.building, network.exit_names, a, b)
}

proof fn names_tell_exits_apart(building: Building, names: Map<Spot, Spot>, a: Spot, b: Spot) {
  require names_each_exit(building, names) and names.has(a) and names.has(b)
  claim (names.get(a) != names.get(b)) == rules.are_different_exits(building, a, b)

  spec namesakes = names.keys().filter(spot => names.get(spot) == names.get(a))
  prove every spot: Spot { namesakes.has(spot) == (names.get(spot) == names.get(a)) }
  prove rules.has_whole_exits(building, namesakes)
}
