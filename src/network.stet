// Where a person can walk, and how far each square is from an exit.
import graph
import ./building { Building, Spot }
import ./floor { Letter, Tile }
import ./geometry { Direction }
import ./rules

pub type Move = down | up | walk(Direction)

// Of two equally short routes, the one that takes the stairs sooner wins.
pub const all_moves: [Move; 6] = [
  :down,
  :up,
  :walk(:north),
  :walk(:south),
  :walk(:east),
  :walk(:west),
]

// What two routes may have in common. Exit squares that touch are one exit, named by one of them.
pub type Passage = staircase(Letter) | exit(Spot)

fn after_move(from: Spot, move: Move) -> Spot {
  match move {
    :down => Spot { ..from, level: from.level - 1 }
    :up => Spot { ..from, level: from.level + 1 }
    :walk(direction) => Spot { ..from, point: from.point.step(direction) }
  }
}

fn can_cross(tile: Tile, direction: Direction) -> Bool {
  match tile {
    :floor | :door | :stairs(_) | :exit => true
    :one_way_door(way) => direction == way
    :outside | :wall | :elevator => false
  }
}

// Returns where the move leads, or none if it can't be made. A walk ends at its first exit.
pub fn try_move(building: Building, from: Spot, move: Move) -> Spot? {
  claim if result is some(to) {
    rules.can_step(building, from, to) and rules.is_move(move, from, to)
  }

  to = after_move(from, move)
  (here, there) = (building.tile(from), building.tile(to))
  is_allowed = match move {
    :up | :down => here is :stairs(_) and there == here
    :walk(direction) => here != :exit and can_cross(here, direction) and can_cross(there, direction)
  }

  if is_allowed { to } else { none }
}

pub fn centimetres(building: Building, move: Move) -> u32 {
  u32(if move is :walk(_) { building.square.units } else { building.flight.units })
}

// The building as a graph, with a node for each square that a person can stand on.
pub type Network {
  nodes: Map<Spot, Size> = Map(),
  passages: List<Passage?> = [],          // the staircase or exit that each node is part of
  arrivals: List<List<graph.Step>> = [],  // for each node, the nodes that lead to it
}

pub fn Network.new(building: Building) -> Network {
  var network = Network {}
  for level, floor in building.floors {
    for point, tile in floor.tiles {
      spot = Spot { level, point }
      match tile {
        :outside | :wall | :elevator => {}
        :floor | :door | :one_way_door(_) => network.add_node(spot, none)
        :stairs(letter) => network.add_node(spot, :staircase(letter))
        :exit => if not network.nodes.has(spot) {
          for part in floor.patch(point) {
            network.add_node(Spot { level, point: part }, :exit(spot))
          }
        }
      }
    }
  }

  for from, node in network.nodes {
    for move in all_moves {
      to = try_move(building, from, move) else continue
      target = network.nodes.get(to) else panic("a move ends where a person can stand")
      network.arrivals[target].push(graph.Step { to: node, cost: centimetres(building, move) })
    }
  }

  network
}

fn Network.add_node(edit self, spot: Spot, passage: Passage?) {
  @nodes[spot] = @passages.size
  @passages.push(passage)
  @arrivals.push([])
}

// Measures every node's walk, by searching backward from all the open exits at once.
pub fn Network.measure(self, closed: [Passage]) -> graph.ShortestPaths {
  is_closed = @passages.map(passage => passage is some(part_of) and closed.has(part_of))
  var exits = List<graph.Step>()
  for node, passage in @passages {
    if passage is some(:exit(_)) and not is_closed[node] {
      exits.push(graph.Step { to: node, cost: 0 })
    }
  }

  var search = graph.Search.new(@passages.size)
  search.start(exits)
  while search.next() is some((node, _)) {
    for step in @arrivals[node] {
      if not is_closed[step.to] { _ = search.relax(step) }
    }
  }

  search.paths
}

pub fn Network.centimetres_left(self, walks: graph.ShortestPaths, spot: Spot) -> Int? {
  walks.cost(try @nodes.get(spot))
}

pub fn Network.passage(self, spot: Spot) -> Passage? { @passages[try @nodes.get(spot)] }
