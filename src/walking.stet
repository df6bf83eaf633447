// A person's shortest route to an exit. Of routes that are as short, it's the one that leaves their
// floor soonest.
import ./building { Building, Metres, Spot }
import ./network { Move, Network, Passage, Walks, all_moves, centimetres, try_move }
import ./rules

// `moves[i]` leads from `spots[i]` to the next spot.
pub data Route { spots: List<Spot>, moves: List<Move>, length: Metres, steps_before_flight: Int }

pub fn Route.end(self) -> Spot { @spots[@spots.size - 1] }

// Finds routes in one version of a building. It remembers its searches, and is cheap to copy.
pub type Router {
  pub readonly building: Building,
  pub readonly network: Frozen<Network>,
  walks_by_closed: Map<List<Passage>, Frozen<Walks>> = Map(),
}
  claim identical(@network.building, @building)

  // No search that it remembers is out of date.
  claim every closed, walks in @walks_by_closed { @network.is_measured(closed, walks.value) }

pub fn Router.new(take building: Building) -> Router {
  claim identical(result.building, old building)

  network = Frozen.of(Network.new(building))
  Router { building, network }
}

fn Router.walks(edit self, closed: [Passage]) -> Frozen<Walks> {
  claim @network.is_measured(closed, result.value)

  @walks_by_closed.get_or_insert_by(closed, () => Frozen.of(@network.measure(closed)))
}

// The shortest walk to an exit that uses none of the closed passages, if there is one.
pub fn Router.distance(edit self, from: Spot, closed: [Passage] = []) -> Metres? {
  claim @network.has_none_shorter(closed, from, result?.units)
  claim if result is some(length) { @network.has_walk_within(closed, from, length.units) }

  walks = @walks(closed)
  proof network.is_shortest(@network.value, closed, walks.value, from)
  Metres.units((try @network.cost_left(walks.value, from)).centimetres)
}

pub fn Router.shortest_route(edit self, start: Spot, closed: [Passage] = []) -> Route? {
  claim identical(@building, old @building)
  claim if result is some(route) { rules.is_route(@building, start, route) }
  claim if result is some(route) { @network.allows(closed, start, route.spots) }
  claim @network.has_none_shorter(closed, start, result?.length.units)
  claim if result is some(route) {
    @network.has_none_sooner(closed, start, route.length.units, route.steps_before_flight)
  }

  walks = @walks(closed)
  proof network.is_shortest(@network.value, closed, walks.value, start)
  total = try @network.cost_left(walks.value, start)
  var spots: List<Spot> = [start], moves = List<Move>(), here = start, has_left_floor = false
  while @building.tile(here) != :exit {
    invariant spots.size > 0 and spots[0] == start and spots[spots.size - 1] == here
    invariant rules.is_safe_walk(@building, spots) and rules.are_moves(moves, spots)
    invariant every spot in spots { @network.is_open(closed, spot) }
    invariant has_left_floor != rules.is_level(spots)
    invariant @network.cost_left(walks.value, here) is some(rest)
      and rules.centimetres(@building, spots) + rest.centimetres == total.centimetres
      and network.steps_before_flight(spots, rest) == total.steps_before_flight

    (move, next) = @next_step(walks.value, here, moves.last(), has_left_floor)
    has_left_floor = has_left_floor or move is :up | :down
    moves.push(move)
    spots.push(next)
    here = next
  }

  Route {
    spots,
    moves,
    length: Metres.units(total.centimetres),
    steps_before_flight: total.steps_before_flight,
  }
}

// The next move of a shortest route. It carries straight on if it can, so routes don't zigzag.
fn Router.next_step(
  self,
  walks: Walks,
  from: Spot,
  previous: Move?,
  has_left_floor: Bool,
) -> (Move, Spot) {
  claim try_move(@building, from, result.0) == result.1
  claim @step_closer(walks, from, result.0, has_left_floor) == result.1

  if previous is some(move) and @step_closer(walks, from, move, has_left_floor) is some(to) {
    return (move, to)
  }

  for move in all_moves {
    if @step_closer(walks, from, move, has_left_floor) is some(to) { return (move, to) }
  }

  panic("a square that was reached from an exit has a step that leads back toward it")
}

// Where the move leads, if a best route can take it. After the first flight, only length counts.
fn Router.step_closer(self, walks: Walks, from: Spot, move: Move, has_left_floor: Bool) -> Spot? {
  to = try try_move(@building, from, move)
  best = try @network.cost_left(walks, from)
  rest = try @network.cost_left(walks, to)
  cost = rest.from_step_back(centimetres(@building, move), move is :up | :down)
  if cost == best or (has_left_floor and cost.centimetres == best.centimetres) { to } else { none }
}

pub fn Router.exit_of(self, route: Route) -> Passage {
  claim @network.passage(route.end()) == result

  @network.passage(route.end()) else panic("a route ends at an exit")
}
