// Where a person can walk, and their shortest route to an exit.
import graph
import ./building { Building, Metres, Spot }
import ./floor { Letter, Tile }
import ./geometry { Direction }
import ./rules

pub type Move = down | up | walk(Direction)

// Of two equally short routes, the one that takes the stairs sooner wins.
const all_moves: [Move; 6] = [:down, :up, :walk(:north), :walk(:south), :walk(:east), :walk(:west)]

// What two routes may have in common. Exit squares that touch are one exit, named by one of them.
pub type Passage = staircase(Letter) | exit(Spot)

// `moves[i]` leads from `spots[i]` to the next spot.
pub data Route { spots: List<Spot>, moves: List<Move>, length: Metres }

fn after_move(from: Spot, move: Move) -> Spot {
  match move {
    :down => Spot { ..from, level: from.level - 1 }
    :up => Spot { ..from, level: from.level + 1 }
    :walk(direction) => Spot { ..from, point: from.point.step(direction) }
  }
}

fn can_cross(tile: Tile, direction: Direction) -> Bool {
  match tile {
    :floor | :door | :stairs(_) | :exit => true
    :one_way_door(way) => direction == way
    :outside | :wall | :elevator => false
  }
}

// Returns where the move leads, or none if it can't be made. A walk ends at its first exit.
fn try_move(building: Building, from: Spot, move: Move) -> Spot? {
  claim if result is some(to) {
    rules.can_step(building, from, to) and rules.is_move(move, from, to)
  }

  to = after_move(from, move)
  (here, there) = (building.tile(from), building.tile(to))
  is_allowed = match move {
    :up | :down => here is :stairs(_) and there == here
    :walk(direction) => here != :exit and can_cross(here, direction) and can_cross(there, direction)
  }

  if is_allowed { to } else { none }
}

fn centimetres(building: Building, move: Move) -> u32 {
  u32(if move is :walk(_) { building.square.units } else { building.flight.units })
}

// The building as a graph, with a node for each square that a person can stand on.
type Network {
  nodes: Map<Spot, Size> = Map(),
  passages: List<Passage?> = [],          // the staircase or exit that each node is part of
  arrivals: List<List<graph.Step>> = [],  // for each node, the nodes that lead to it
}

fn Network.new(building: Building) -> Network {
  var network = Network {}
  for level, floor in building.floors {
    for point, tile in floor.tiles {
      spot = Spot { level, point }
      match tile {
        :outside | :wall | :elevator => {}
        :floor | :door | :one_way_door(_) => network.add_node(spot, none)
        :stairs(letter) => network.add_node(spot, :staircase(letter))
        :exit => if not network.nodes.has(spot) {
          for part in floor.patch(point) {
            network.add_node(Spot { level, point: part }, :exit(spot))
          }
        }
      }
    }
  }

  for from, node in network.nodes {
    for move in all_moves {
      to = try_move(building, from, move) else continue
      target = network.nodes.get(to) else panic("a move ends where a person can stand")
      network.arrivals[target].push(graph.Step { to: node, cost: centimetres(building, move) })
    }
  }

  network
}

fn Network.add_node(edit self, spot: Spot, passage: Passage?) {
  @nodes[spot] = @passages.size
  @passages.push(passage)
  @arrivals.push([])
}

// Measures every node's walk, by searching backward from all the open exits at once.
fn Network.measure(self, closed: [Passage]) -> graph.ShortestPaths {
  is_closed = @passages.map(passage => passage is some(part_of) and closed.has(part_of))
  var exits = List<graph.Step>()
  for node, passage in @passages {
    if passage is some(:exit(_)) and not is_closed[node] {
      exits.push(graph.Step { to: node, cost: 0 })
    }
  }

  var search = graph.Search.new(@passages.size)
  search.start(exits)
  while search.next() is some((node, _)) {
    for step in @arrivals[node] {
      if not is_closed[step.to] { _ = search.relax(step) }
    }
  }

  search.paths
}

fn Network.centimetres_left(self, walks: graph.ShortestPaths, spot: Spot) -> Int? {
  walks.cost(try @nodes.get(spot))
}

// Finds routes in one version of a building. It remembers its searches, and is cheap to copy.
pub type Router {
  pub readonly building: Building,
  network: Frozen<Network>,
  walks_by_closed: Map<List<Passage>, Frozen<graph.ShortestPaths>> = Map(),
}

pub fn Router.new(take building: Building) -> Router {
  claim identical(result.building, old building)

  network = Frozen.of(Network.new(building))
  Router { building, network }
}

fn Router.walks(edit self, closed: [Passage]) -> Frozen<graph.ShortestPaths> {
  @walks_by_closed.get_or_insert_by(closed, () => Frozen.of(@network.measure(closed)))
}

// The shortest walk to an exit that uses none of the closed passages, if there is one.
pub fn Router.distance(edit self, from: Spot, closed: [Passage] = []) -> Metres? {
  walks = @walks(closed)
  Metres.units(try @network.centimetres_left(walks.value, from))
}

pub fn Router.shortest_route(edit self, start: Spot, closed: [Passage] = []) -> Route? {
  claim identical(@building, old @building)
  claim if result is some(route) { rules.is_route(@building, start, route) }

  if @building.tile(start) is :elevator | :wall | :outside { return none }
  walks = @walks(closed)
  if @network.centimetres_left(walks.value, start) is none { return none }
  var spots: List<Spot> = [start], moves = List<Move>(), here = start, walked = 0
  while @building.tile(here) != :exit {
    invariant spots.size > 0 and spots[0] == start and spots[spots.size - 1] == here
    invariant rules.is_safe_walk(@building, spots) and rules.are_moves(moves, spots)
    invariant walked == rules.centimetres(@building, spots)

    (move, next) = @next_step(walks.value, here, moves.last())
    moves.push(move)
    spots.push(next)
    walked += centimetres(@building, move)
    here = next
  }

  Route { spots, moves, length: Metres.units(walked) }
}

// The next move of a shortest route. It carries straight on if it can, so routes don't zigzag.
fn Router.next_step(self, walks: graph.ShortestPaths, from: Spot, previous: Move?) -> (Move, Spot) {
  claim try_move(@building, from, result.0) == result.1

  if previous is some(move) and @step_closer(walks, from, move) is some(to) { return (move, to) }
  for move in all_moves {
    if @step_closer(walks, from, move) is some(to) { return (move, to) }
  }

  panic("a square that was reached from an exit has a step that leads back toward it")
}

fn Router.step_closer(self, walks: graph.ShortestPaths, from: Spot, move: Move) -> Spot? {
  to = try try_move(@building, from, move)
  rest = try @network.centimetres_left(walks, to)
  if @network.centimetres_left(walks, from) == rest + centimetres(@building, move) {
    to
  } else {
    none
  }
}

pub fn Router.exit_of(self, route: Route) -> Passage {
  node = @network.nodes.get(route.spots[route.spots.size - 1])
    else panic("the route is from this router")
  @network.passages[node] else panic("a route ends at an exit")
}
