// Finds two separate ways out. Routes are separate if they share no staircase. From a place that
// can be left without any stairs, they also have to end at different exits.
part proofs/escape

import ./building { Building, Metres, Spot }
import ./floor { Letter }
import ./network { Network, Passage }
import ./rules { Walk }
import ./walking { Route, Router }

pub type Escape = trapped | one_way(Route) | two_ways(Route, Route)

pub fn Escape.routes(self) -> List<Route> {
  match self {
    :trapped => []
    :one_way(only) => [only]
    :two_ways(first, second) => [first, second]
  }
}

// It has as many ways out as the place has. They're the shortest, and of those that are as short,
// they get off the floor soonest.
pub spec fn Escape.is_sound(self, building: Building, start: Spot) -> Bool {
  match self {
    :trapped => rules.has_no_way_out(building, start)
    :one_way(only) => rules.is_route(building, start, only)
      and rules.is_shortest(building, start, only.spots)
      and rules.leaves_soonest(building, start, only.spots)
      and not rules.has_two_ways_out(building, start)
    :two_ways(first, second) => rules.is_route(building, start, first)
      and rules.is_route(building, start, second)
      and rules.are_two_ways(building, start, first.spots, second.spots)
      and rules.are_shortest_two(building, start, first.spots, second.spots)
      and rules.two_leave_soonest(building, start, first.spots, second.spots)
  }
}

// The shortest route that keeps out of the closed passages.
data Candidate { closed: List<Passage>, route: Route }
data Pair { first: Candidate, second: Candidate, shared_count: Size }

fn Pair.new(building: Building, take first: Candidate, take second: Candidate) -> Pair {
  shared_count = shared_staircases(building, first.route, second.route).size
  Pair { first, second, shared_count }
}

type SortKey = (Metres, Metres, Int, Int)

// The least is the best. Both lengths come before how soon either route leaves the floor.
fn Pair.sort_key(self) -> SortKey {
  (first, second) = (@first.route, @second.route)
  (first.length, second.length, first.steps_before_flight, second.steps_before_flight)
}

// The first route is the shortest that leaves a second, and the second is the shortest that's left.
//
// The shortest route of all may use both staircases, so it isn't enough to look for one that avoids
// it. Both routes start as that one. Whenever they share a passage, one or the other has to give it
// up, and both choices are tried, the best first. Of pairs that are as good, the one that shares
// least goes first, or else a tie on each floor would double the work.
pub fn find(edit router: Router, start: Spot) -> Escape {
  claim identical(router.building, old router.building)
  claim result.is_sound(router.building, start)

  shortest = router.shortest_route(start) else return :trapped
  needs_two_exits = has_level_exit(edit router, start)
  unrestricted = Candidate { closed: [], route: shortest }
  var pairs: List<Pair> = [Pair.new(router.building, unrestricted, unrestricted)]
  while pairs.find_min_by(pair => (pair.sort_key(), pair.shared_count)) is some(best) {
    // Each route is the shortest that its closed passages allow.
    invariant every pair in pairs { pair.is_shortest(router.network.value, start) }

    // However the place can be left in two ways, a pair that's still to be tried allows it.
    invariant every a: Walk {
      every b: Walk {
        if rules.are_two_ways(router.building, start, a.spots, b.spots) {
          any pair in pairs { pair.allows(router.network.value, start, a, b) }
        }
      }
    }

    proof best_is_shortest(router.network.value, start, pairs, best)
    pair = pairs.remove(best)
    var shared = shared_staircases(router.building, pair.first.route, pair.second.route)
    exit = router.exit_of(pair.first.route)
    if needs_two_exits and exit == router.exit_of(pair.second.route) { shared.push(exit) }
    proof network.tells_exits_apart(
      router.network.value,
      pair.first.route.end(),
      pair.second.route.end(),
    )
    if shared.is_empty() { return :two_ways(pair.first.route, pair.second.route) }

    proof only_one_can_use(router.network.value, start, shared)
    pairs.append(fewest_choices(edit router, start, pair, shared))
  }

  :one_way(shortest)
}

// Most places have a second way out beside their shortest, which is quicker to see than which two
// are best. If this is false, only `find` can tell.
pub fn shortest_leaves_a_second(edit router: Router, start: Spot) -> Bool {
  claim identical(router.building, old router.building)
  claim if result { rules.has_two_ways_out(router.building, start) }

  first = router.shortest_route(start) else return false
  var taken = staircases(router.building, first).map(letter => Passage.staircase(letter))
  prove has_stairs_of(router.building, taken, first.spots)
  if has_level_exit(edit router, start) { taken.push(router.exit_of(first)) }
  second = router.shortest_route(start, taken) else return false

  proof avoiding_gives_two_ways(
    router.network.value,
    start,
    Walk { spots: first.spots },
    Walk { spots: second.spots },
    taken,
  )
  true
}

// Whether the place can be left without stepping on any stairs.
fn has_level_exit(edit router: Router, start: Spot) -> Bool {
  claim result != rules.needs_stairs(router.building, start)

  prove every spot: Spot {
    router.network.is_open(every_staircase, spot) == (router.building.tile(spot) is not :stairs(_))
  }

  router.distance(start, every_staircase) is not none
}

const every_staircase: List<Passage> =
  List.filled_by(26, index => Passage.staircase(u8('A' + index)))

// A route uses a staircase if it steps on it at all, even just to cross it.
pub fn staircases(building: Building, route: Route) -> List<Letter> {
  claim every spot in route.spots {
    if building.tile(spot) is :stairs(letter) { result.has(letter) }
  }

  var letters = List<Letter>()
  for spot in route.spots {
    if building.tile(spot) is :stairs(letter) { letters.push_unique(letter) }
  }

  letters
}

fn shared_staircases(building: Building, first: Route, second: Route) -> List<Passage> {
  claim if result.is_empty() {
    rules.share_no_staircase(building, first.spots, second.spots)
  }

  claim every passage in result { passage is :staircase(_) }

  others = staircases(building, second)
  staircases(building, first)
    .filter(letter => others.has(letter))
    .map(letter => Passage.staircase(letter))
}

// Settling the passage with the fewest choices ends the search at once if there's no way around it.
// Of those, it settles the one that costs most to give up. Left for later, that cost would have to
// be found again for each way of settling the others.
fn fewest_choices(edit router: Router, start: Spot, pair: Pair, shared: [Passage]) -> List<Pair> {
  proved require pair.is_shortest(router.network.value, start)
  claim identical(router.building, old router.building)
  claim every choice in result { choice.is_shortest(router.network.value, start) }
  claim any passage in shared {
    pair.is_split_into(result, router.network.value, start, passage)
  }

  var fewest = choices(edit router, start, pair, shared[0])
  for passage in shared[1..] {
    others = choices(edit router, start, pair, passage)
    if others.size < fewest.size
        or (others.size == fewest.size and sort_keys(others) > sort_keys(fewest)) {
      fewest = others
    }
  }

  fewest
}

fn sort_keys(pairs: [Pair]) -> List<SortKey> { pairs.map(pair => pair.sort_key()).sorted() }

// The pairs in which one of the two routes gives up the passage.
fn choices(edit router: Router, start: Spot, pair: Pair, passage: Passage) -> List<Pair> {
  proved require pair.is_shortest(router.network.value, start)
  claim identical(router.building, old router.building)
  claim every choice in result { choice.is_shortest(router.network.value, start) }
  claim pair.is_split_into(result, router.network.value, start, passage)

  var pairs = List<Pair>()
  if detour(edit router, start, pair.second, passage) is some(second) {
    pairs.push(Pair.new(router.building, pair.first, second))
  }

  if detour(edit router, start, pair.first, passage) is some(first) {
    pairs.push(Pair.new(router.building, first, pair.second))
  }

  pairs
}

fn detour(edit router: Router, start: Spot, candidate: Candidate, passage: Passage) -> Candidate? {
  claim if result is some(other) { other.is_shortest(router.network.value, start) }
  claim every walk: Walk {
    if router.network.allows(candidate.closed, start, walk.spots)
        and not passes(router.network.value, walk, passage) {
      result is some(other) and router.network.allows(other.closed, start, walk.spots)
    }
  }

  closed = candidate.closed + [passage]
  route = try router.shortest_route(start, closed)
  Candidate { closed, route }
}
