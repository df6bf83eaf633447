import ./escape
import ./samples { random_terrace, sketch, spot }

fn distance(pictures: [Str], from: Spot, closed: [Passage] = []) -> Metres? {
  var router = Router.new(sketch(pictures))
  router.shortest_route(from, closed)?.length
}

test "a walk goes around walls, and never cuts a corner or leaves the building" {
  expect distance([".#*|.#.|..."], spot(0, 0, 0)) == 6
  expect distance([each(".#|#*", ". *")], spot(0, 0, 0)) is none
  expect distance(["*"], spot(0, 0, 0)) == 0
}

test "an elevator is neither ridden nor walked through" {
  expect distance([".%*"], spot(0, 0, 0)) is none
  expect distance(["%*", "%."], spot(1, each(0, 1), 0)) is none
}

test "a one-way door opens from one side only" {
  expect distance([each(".>*", ".|v|*")], spot(0, 0, 0)) == 2
  expect distance([each(".<*", ".^*", ".v*", ".|^|*", ".>| *", ".v| *")], spot(0, 0, 0)) is none
  expect distance(["*>.....*"], spot(0, 2, 0)) == 5
}

test "stairs lead up or down to stairs with the same letter, directly above or below" {
  expect distance(["A.*", "A.", "A."], spot(2, 1, 0)) == 19
  expect distance(["A.", "A*"], spot(0, 1, 0)) == 10
  expect distance([each("B*", ".*", ".A*"), "A."], spot(1, 1, 0)) is none
  expect distance(["A*", "#.", "A."], spot(2, 1, 0)) is none
}

test "distances follow the building's measures" {
  var router = Router.new(Building { ..sketch(["A.*", "A."]), square: 0.5, flight: 6.25 })
  expect router.distance(spot(1, 1, 0)) == 7.75
}

test "a closed staircase is avoided" {
  expect distance(["A*..B", "A...B"], spot(1, 1, 0), [:staircase('A')]) == 14
}

test "a route across a room turns once" {
  var router = Router.new(sketch(["....|....|...*"]))
  route = router.shortest_route(spot(0, 0, 0)) else panic("there's a way")
  expect route.moves == [:walk(:south), :walk(:south), :walk(:east), :walk(:east), :walk(:east)]
}

test "a route turns off for stairs that are as short a way, but only on its first floor" {
  var router = Router.new(sketch(["*A.B", " A.B.C", " A.B.C."]))
  route = router.shortest_route(spot(2, 6, 0)) else panic("there's a way")
  west = Move.walk(:west)
  expect route.moves == [west, :down, west, west, west, west, :down, west]
}

// Each search goes over the whole building and is kept, so they count for both time and memory.
test "two ways down a terrace take no more searches than it has pairs of staircases" (seed: u64) {
  var router = Router.new(random_terrace(seed))
  top = spot(router.building.floors.size - 1, 37, 2)
  expect escape.find(edit router, top) is :two_ways(_, _)
  expect router.walks_by_closed.size <= 24 * 24
}
