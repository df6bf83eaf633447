import ./geometry { Direction, Point }
import ./samples { random_building, sketch, spot }

// The staircases and the length of each route.
fn ways(pictures: [Str], from: Spot) -> List<Text> {
  var router = Router.new(sketch(pictures))
  find(edit router, from).routes().map(route => {
    letters = staircases(router.building, route).map(letter => "{Char(letter)}")
    "{letters.join("")}{route.length.to_int(:down)}"
  })
}

test "two staircases are two ways out, even to one exit" {
  expect ways(["A...B|#*", "A...B"], spot(1, 1, 0)) == ["A11", "B15"]
}

test "one staircase is one way out, however wide it is and however many exits it reaches" {
  expect ways(["*AA*", "#AA#|...."], spot(1, 1, 1)) == ["A10"]
}

test "neither an elevator nor stairs behind a locked door are a second way" {
  expect ways(["A.*%", "A..%"], spot(1, 1, 0)) == ["A11"]
  expect ways(["A.*B", "A.<B"], spot(1, 1, 0)) == ["A11"]
  expect ways(["A*.B", "A.>B"], spot(1, 1, 0)) == ["A10", "B12"]
}

test "a second staircase doesn't count if its way out crosses the first" {
  expect ways(["*A..B", "#A..B"], spot(1, 2, 0)) == ["A10"]
}

test "a shortest route that uses both staircases gives way to two separate ones" {
  floors = ["A#B*|.##.|....", "A.B", "A#B|.#.|..."]
  var router = Router.new(sketch(floors))
  expect router.distance(spot(2, 0, 1)) == 20
  expect ways(floors, spot(2, 0, 1)) == ["B22", "A24"]
}

test "without stairs, a second way needs another exit, and a double door is one exit" {
  expect ways(["*...*"], spot(0, 1, 0)) == ["1", "3"]
  expect ways(["**|.."], spot(0, 0, 1)) == ["1"]
  expect ways(["A.B|...|#*#"], spot(0, 1, 0)) == ["2"]
  expect ways([".*.*"], spot(0, 0, 0)) == ["1"]
  expect ways([".#*"], spot(0, 0, 0)).is_empty()
}

// The rest is a slow model, which calls none of the code that finds routes.

fn model_steps(building: Building, from: Spot) -> List<(Spot, Metres)> {
  var steps = List<(Spot, Metres)>()
  here = building.tile(from)
  if here is :exit { return steps }
  for (dx, dy, way) in [(0, -1, Direction.north), (1, 0, :east), (0, 1, :south), (-1, 0, :west)] {
    to = spot(from.level, from.point.x + dx, from.point.y + dy)
    is_open = [here, building.tile(to)].all(tile => {
      tile is :floor | :door | :exit | :stairs(_) or tile == :one_way_door(way)
    })

    if is_open { steps.push((to, building.square)) }
  }

  for level in [from.level - 1, from.level + 1] {
    to = Spot { ..from, level }
    if here is :stairs(_) and building.tile(to) == here { steps.push((to, building.flight)) }
  }

  steps
}

data ModelRoute { allowed_stairs: Int, exit: Spot, length: Metres, before_flight: Metres }

// The shortest walk to each exit square, for each set of the staircases A to D, given as bits. Of
// walks that are as short, it's the one that goes least far before a flight.
fn model_routes(building: Building, start: Spot) -> List<ModelRoute> {
  var routes = List<ModelRoute>()
  for allowed_stairs in 0..16 {
    var best = Map<Spot, (Metres, Metres)>(), pending = Deque<(Spot, Metres, Metres)>()
    pending.push_back((start, 0, 0))
    while pending.pop_front() is some((here, length, before_flight)) {
      if building.tile(here) is :stairs(letter) and ((allowed_stairs >> (letter - 'A')) & 1) == 0 {
        continue
      }

      if best.get(here) is some(known) and known <= (length, before_flight) { continue }
      best[here] = (length, before_flight)
      for (to, cost) in model_steps(building, here) {
        has_no_flight = before_flight == length and to.level == here.level
        pending.push_back(
          (to, length + cost, if has_no_flight { length + cost } else { before_flight })
        )
      }
    }

    for exit, (length, before_flight) in best {
      if building.tile(exit) is :exit {
        routes.push(ModelRoute { allowed_stairs, exit, length, before_flight })
      }
    }
  }

  routes
}

// The routes' lengths, and then how far each goes before a flight.
fn model_measures(building: Building, start: Spot) -> List<Metres> {
  routes = model_routes(building, start)
  needs_stairs = routes.all(route => route.allowed_stairs != 0)
  var pairs = List<List<Metres>>()
  for a in routes {
    doorway = building.floors[a.exit.level].patch(a.exit.point)
    for b in routes {
      is_same_exit = a.exit.level == b.exit.level and doorway.has(b.exit.point)
      if (a.allowed_stairs & b.allowed_stairs) == 0 and (needs_stairs or not is_same_exit) {
        pairs.push([a.length, b.length, a.before_flight, b.before_flight])
      }
    }
  }

  (length, before_flight) =
    routes.map(route => (route.length, route.before_flight)).min() else return []
  pairs.min() else [length, before_flight]
}

test "the routes are as many, as short and as soon off the floor as a full search finds" (
  seed: u64,
) {
  building = random_building(seed)
  var router = Router.new(building)
  for level, floor in building.floors {
    for point, tile in floor.tiles {
      if tile is not :floor { continue }
      start = Spot { level, point }
      routes = find(edit router, start).routes()
      before_flight = routes.map(route => {
        building.square
          * (route.moves.find_where(move => move is :up | :down) else route.moves.size)
      })

      expect routes.map(route => route.length) + before_flight == model_measures(building, start)
      for route in routes {
        flights = route.moves.count(move => move is :up | :down)
        expect route.length
          == building.flight * flights + building.square * (route.spots.size - 1 - flights)
      }
    }
  }
}
