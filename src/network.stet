// Where a person can walk, and how far each square is from an exit.
part proofs/network

import ./building { Building, Spot }
import ./floor { Letter, Tile, spreads_from }
import ./geometry { Direction, Point, is_beside }
import ./rules

pub type Move = down | up | walk(Direction)

// Where several moves are as good and none carries straight on, a route takes the first of these.
pub const all_moves: [Move; 6] = [
  :down,
  :up,
  :walk(:north),
  :walk(:south),
  :walk(:east),
  :walk(:west),
]

// What two routes may have in common. Exit squares that touch are one exit, named by one of them.
pub type Passage = staircase(Letter) | exit(Spot)

fn after_move(from: Spot, move: Move) -> Spot {
  match move {
    :down => Spot { ..from, level: from.level - 1 }
    :up => Spot { ..from, level: from.level + 1 }
    :walk(direction) => Spot { ..from, point: from.point.step(direction) }
  }
}

fn can_cross(tile: Tile, direction: Direction) -> Bool {
  match tile {
    :floor | :door | :stairs(_) | :exit => true
    :one_way_door(way) => direction == way
    :outside | :wall | :elevator => false
  }
}

// Returns where the move leads, or none if it can't be made. A walk ends at its first exit.
pub fn try_move(building: Building, from: Spot, move: Move) -> Spot? {
  claim if result is some(to) {
    rules.can_step(building, from, to) and rules.is_move(move, from, to)
  }

  claim every to: Spot {
    if rules.can_step(building, from, to) and rules.is_move(move, from, to) { result == to }
  }

  to = after_move(from, move)
  (here, there) = (building.tile(from), building.tile(to))
  is_allowed = match move {
    :up | :down => here is :stairs(_) and there == here
    :walk(direction) => here != :exit and can_cross(here, direction) and can_cross(there, direction)
  }

  if is_allowed { to } else { none }
}

pub fn centimetres(building: Building, move: Move) -> u32 {
  u32(if move is :walk(_) { building.square.units } else { building.flight.units })
}

// A step to some node, from the node `from`.
data Arrival { from: Size, centimetres: u32, is_flight: Bool }

// The building as a graph, with a node for each square that a person can stand on.
pub type Network {
  pub readonly building: Building,
  nodes: Map<Spot, Size>,
  spots: ProofOnly<List<Spot>>,  // each node's square
  exit_names: ProofOnly<Map<Spot, Spot>>,
  passages: List<Passage?>,       // the staircase or exit that each node is part of
  arrivals: List<List<Arrival>>,  // for each node, the steps that lead to it
}
  claim @passages.size == @spots.size and @arrivals.size == @spots.size
  claim numbers_every_spot(@building, @nodes, @spots)
  claim every node in 0..@spots.size { fits(@passages[node], @building.tile(@spots[node])) }
  claim has_only_real_steps(@building, @nodes, @spots, @arrivals)
  claim every from, node in @nodes { has_steps_from(@building, @nodes, @arrivals, from, node) }
  claim names_each_exit(@building, @exit_names)
  claim every spot, node in @nodes {
    if @building.tile(spot) is :exit {
      @exit_names.get(spot) is some(name) and @passages[node] == :exit(name)
    }
  }

pub fn Network.new(take building: Building) -> Network {
  claim identical(result.building, old building)

  spots = standing_spots(building)
  exit_names = name_exits(building, spots)
  passages = spots.map(spot => passage_at(building, exit_names, spot))
  var nodes = Map<Spot, Size>()
  for node, spot in spots {
    invariant every known, number in nodes { number < spots.size and spots[number] == known }
    invariant every done in spots[..node] { nodes.has(done) }

    nodes[spot] = node
  }

  var arrivals = List.filled(spots.size, List<Arrival>())
  for from, node in nodes {
    invariant arrivals.size == spots.size
    invariant has_only_real_steps(building, nodes, spots, arrivals)
    invariant every done, number in nodes {
      _rest.has(done) or has_steps_from(building, nodes, arrivals, done, number)
    }

    add_steps(edit arrivals, building, nodes, from, node)
  }

  Network {
    building,
    nodes,
    spots: proof_only(spots),
    exit_names: proof_only(exit_names),
    passages,
    arrivals,
  }
}

// Records each step that can be taken from one node.
fn add_steps(
  edit arrivals: List<List<Arrival>>,
  building: Building,
  nodes: Map<Spot, Size>,
  from: Spot,
  node: Size,
) {
  claim arrivals.size == old arrivals.size
  claim every target in 0..arrivals.size {
    every arrival in (old arrivals)[target] { arrivals[target].has(arrival) }
  }

  claim every target in 0..arrivals.size {
    every arrival in arrivals[target] {
      (old arrivals)[target].has(arrival) or any to, number in nodes {
        number == target
          and rules.can_step(building, from, to)
          and arrival.from == node
          and arrival.is_step(building, from, to)
      }
    }
  }

  claim has_steps_from(building, nodes, arrivals, from, node)

  for index, move in all_moves {
    invariant every to, target in nodes {
      if rules.can_step(building, from, to)
          and any done in all_moves[..index] { rules.is_move(done, from, to) } {
        target < arrivals.size and any arrival in arrivals[target] {
          arrival.from == node and arrival.is_step(building, from, to)
        }
      }
    }

    to = try_move(building, from, move) else continue
    target = nodes.get(to) else panic("a move ends where a person can stand")
    arrivals[target].push(Arrival {
      from: node,
      centimetres: centimetres(building, move),
      is_flight: move is :up | :down,
    })
  }
}

fn standing_spots(building: Building) -> List<Spot> {
  claim every spot in result { rules.can_stand(building, spot) }
  claim every spot: Spot {
    if rules.can_stand(building, spot) { result.has(spot) }
  }

  var spots = List<Spot>()
  for level, floor in building.floors {
    for point, tile in floor.tiles {
      invariant every spot: Spot {
        if rules.can_stand(building, spot)
            and (spot.level < level or (spot.level == level and not _rest.has(spot.point))) {
          spots.has(spot)
        }
      }

      if tile is not :outside | :wall | :elevator { spots.push(Spot { level, point }) }
    }
  }

  spots
}

// Gives each exit square the name of its exit.
fn name_exits(building: Building, spots: [Spot]) -> Map<Spot, Spot> {
  claim names_each_exit(building, result)

  var names = Map<Spot, Spot>()
  for spot in spots {
    if building.tile(spot) is not :exit or names.has(spot) { continue }
    name_exit(edit names, building, spot)
  }

  names
}

fn name_exit(edit names: Map<Spot, Spot>, building: Building, name: Spot) {
  proved require building.tile(name) is :exit and names_each_exit(building, names)
  claim names_each_exit(building, names)

  patch = building.floors[name.level].patch(name.point)
  proof patch_is_one_exit(building, name, patch.keys(), patch.size)
  prove every point in patch { is_same_exit(building, Spot { ..name, point }, name) }
  prove every a: Spot {
    every b: Spot {
      if rules.exits_touch(building, a, b) and a.level == name.level {
        patch.has(a.point) == patch.has(b.point)
      }
    }
  }

  for point in patch {
    invariant every spot: Spot {
      names.get(spot)
        == if spot.level == name.level and patch.has(spot.point) and not _rest.has(spot.point) {
          some(name)
        } else {
          (old names).get(spot)
        }
    }

    names[Spot { ..name, point }] = name
  }
}

fn passage_at(building: Building, exit_names: Map<Spot, Spot>, spot: Spot) -> Passage? {
  match building.tile(spot) {
    :stairs(letter) => :staircase(letter)
    :exit => :exit(exit_names[spot])
    else => none
  }
}

pub fn Network.passage(self, spot: Spot) -> Passage? {
  claim fits(result, @building.tile(spot))

  @passages[try @nodes.get(spot)]
}

pub spec fn Network.is_open(self, closed: [Passage], spot: Spot) -> Bool {
  if @passage(spot) is some(passage) { not closed.has(passage) } else { true }
}

// What walks to an exit are compared by. One with no flight counts all its steps as before one.
pub data Cost { centimetres: Int, steps_before_flight: Int }

// The shorter walk is better. Of two that are as short, it's the one that leaves the floor sooner.
pub fn Cost.is_at_most(self, other: Cost) -> Bool {
  (@centimetres, @steps_before_flight) <= (other.centimetres, other.steps_before_flight)
}

// The cost of the same walk, with one more step or flight at its start.
pub fn Cost.from_step_back(self, length: u32, is_flight: Bool) -> Cost {
  Cost {
    centimetres: @centimetres + length,
    steps_before_flight: if is_flight { 0 } else { @steps_before_flight + 1 },
  }
}

const at_exit = Cost { centimetres: 0, steps_before_flight: 0 }

// For each node, the cost of the best walk from there to an exit, or none if there's no way.
pub type Walks { left: List<Cost?> }

pub fn Network.cost_left(self, walks: Walks, spot: Spot) -> Cost? {
  try walks.left.get(try @nodes.get(spot))
}

// Measures every node's walk, by searching backward from all the open exits at once.
pub fn Network.measure(self, closed: [Passage]) -> Walks {
  claim @is_measured(closed, result)

  is_closed = @passages.map(passage => passage is some(part_of) and closed.has(part_of))
  is_goal = List.filled_by(
    @passages.size,
    node => @passages[node] is some(:exit(_)) and not is_closed[node],
  )
  Walks { left: search(@arrivals, is_goal, is_closed) }
}

// Dijkstra's search. It's written out because graph.Search isn't proved to find the least costs.
fn search(arrivals: [List<Arrival>], is_goal: [Bool], is_closed: [Bool]) -> List<Cost?> {
  proved require is_goal.size == arrivals.size and is_closed.size == arrivals.size
  proved require every node in 0..arrivals.size {
    every arrival in arrivals[node] { arrival.from < arrivals.size and arrival.centimetres > 0 }
  }

  claim is_justified(arrivals, is_goal, is_closed, result)
  claim every node in 0..arrivals.size { is_settled(arrivals, is_closed, result, node) }

  var left: List<Cost?> = is_goal.map(is_exit => if is_exit { some(at_exit) } else { none })
  var queue = Heap<(Cost, Size)>()
  for node, is_exit in is_goal {
    invariant every done in 0..node {
      if is_goal[done] { queue.items().has((at_exit, done)) }
    }

    if is_exit { queue.push((at_exit, node), is_nearer) }
  }

  while queue.pop(is_nearer) is some((rest, node)) {
    // Each length is that of a real walk, and a node that could shorten another's is in the queue.
    invariant is_justified(arrivals, is_goal, is_closed, left)
    invariant every other in 0..arrivals.size {
      is_settled(arrivals, is_closed, left, other) or is_queued(queue.items(), left, other)
    }

    if left[node] != rest { continue }
    for index, arrival in arrivals[node] {
      invariant is_justified(arrivals, is_goal, is_closed, left) and left[node] == rest
      invariant every other in 0..arrivals.size {
        other == node
          or is_settled(arrivals, is_closed, left, other)
          or is_queued(queue.items(), left, other)
      }

      invariant every done in arrivals[node][..index] { is_relaxed(is_closed, left, done, rest) }

      total = rest.from_step_back(arrival.centimetres, arrival.is_flight)
      if is_closed[arrival.from]
          or (left[arrival.from] is some(known) and known.is_at_most(total)) {
        continue
      }

      left[arrival.from] = total
      queue.push((total, arrival.from), is_nearer)
    }
  }

  left
}

fn is_nearer(a: (Cost, Size), b: (Cost, Size)) -> Bool { a.0.centimetres < b.0.centimetres }

// The walk leads out from `start`, and keeps out of the closed passages.
pub spec fn Network.allows(self, closed: [Passage], start: Spot, spots: [Spot]) -> Bool {
  rules.is_escape(@building, start, spots) and every spot in spots { @is_open(closed, spot) }
}

// No walk that's allowed is shorter than `least`. If that's none, no walk is allowed at all.
pub spec fn Network.has_none_shorter(self, closed: [Passage], start: Spot, least: Int?) -> Bool {
  every walk: rules.Walk {
    if @allows(closed, start, walk.spots) {
      least is some(total) and total <= rules.centimetres(@building, walk.spots)
    }
  }
}

// No walk that's allowed and has this length leaves its floor in fewer steps.
pub spec fn Network.has_none_sooner(
  self,
  closed: [Passage],
  start: Spot,
  length: Int,
  steps: Int,
) -> Bool {
  every walk: rules.Walk {
    if @allows(closed, start, walk.spots) and rules.centimetres(@building, walk.spots) == length {
      steps <= rules.steps_before_flight(walk.spots)
    }
  }
}

pub spec fn Network.has_walk_within(self, closed: [Passage], start: Spot, most: Int) -> Bool {
  any walk: rules.Walk {
    @allows(closed, start, walk.spots) and rules.centimetres(@building, walk.spots) <= most
  }
}
