import ./building { Length }
import ./reach_model
import ./samples {
  linden_court, random_building, sketch, spot, with_equipment_at, with_poster,
  with_random_equipment,
}

fn survey_of(building: Building) -> Survey {
  var router = Router.new(building)
  Survey.new(edit router)
}

fn findings(building: Building) -> List<Text> {
  survey_of(building).findings.map(finding => "{finding.spot.level}: {finding.problem.describe()}")
}

// These distances were counted by hand.
test "the example has a cellar with one staircase, and rooms behind a one-way door" {
  expect findings(linden_court()) == [
    "0: Laundry has only one way out",
    "0: Boiler has only one way out",
    "0: Passage has only one way out",
    "0: Workshop has only one way out",
    "3: Guest room has only one way out",
    "3: East landing has only one way out",
    "3: Library has only one way out",
    "0: Laundry is up to 53 m from an exit",
    "0: Boiler is up to 59 m from an exit",
    "0: Passage is up to 56 m from an exit",
    "0: Workshop is up to 56 m from an exit",
    "2: Flat 1 is up to 46 m from an exit",
    "2: Corridor is up to 43 m from an exit",
    "2: Flat 3 is up to 53 m from an exit",
    "2: Flat 4 is up to 41 m from an exit",
    "3: Flat 5 is up to 56 m from an exit",
    "3: Guest room is up to 42 m from an exit",
    "3: Corridor is up to 51 m from an exit",
    "3: Flat 6 is up to 61 m from an exit",
    "3: Library is up to 49 m from an exit",
  ]
}

test "a place exactly at the limit isn't shaded, and one with no way out is" {
  building = Building { ..sketch(["*..+.#."]), limit: 2 }
  expect survey_of(building).shaded == Set.of([spot(0, 3, 0), spot(0, 4, 0), spot(0, 6, 0)])
  expect findings(building)[0] == "0: An unnamed room has no way out"
}

test "stairs that don't line up are pointed out" {
  expect findings(sketch(["A.*", ".A"])).has("1: Stair A has no stairs directly above or below")
}

test "a poster counts for the nearest staircase that opens onto its room" {
  floor = sketch(["A+....B|##+####|##.####"]).floors[0].value
  expect landing_of(floor, Poster { reader: Point { x: 2, y: 0 }, facing: :south }) == 'A'
  expect landing_of(floor, Poster { reader: Point { x: 4, y: 0 }, facing: :south }) == 'B'
  expect landing_of(floor, Poster { reader: Point { x: 2, y: 2 }, facing: :west }) is none
}

test "only stairs straight behind a poster's own door beat nearer ones" {
  (picture, letter) = each(
    ("A.|#+|#B"[..], 'B'),
    ("A.|#v|#B", 'B'),
    ("A.|#^|#B", 'B'),
    ("A.|##|#B", 'A'),
    ("A.#|#+B|###", 'A'),
    ("A.|#+|#+|#B", 'A'),
  )
  poster = Poster { reader: Point { x: 1, y: 0 }, facing: :south }
  expect landing_of(sketch([picture]).floors[0].value, poster).map(found => Char(found)) == letter
}

test "each landing needs a poster" {
  building = sketch(["A.*|.#*|...", "A.#"])
  expect findings(building).count(line => line.ends_with("has no poster")) == 2
  expect findings(with_poster(building, 1, 1, 0, :east))
      .filter(line => line.ends_with("has no poster"))
    == ["0: The landing of stair A has no poster"]
}

test "every square has the ways out and the shading that its own routes give" (
  seed: u64,
  limit: u8,
) {
  building = Building { ..random_building(seed), limit: Length(1) * (1 + Int(limit) % 20) }
  survey = survey_of(building)
  var router = Router.new(building)
  for level, floor in building.floors {
    for point in floor.tiles.keys().filter(point => floor.tile(point) is :floor) {
      start = Spot { level, point }
      expect survey.ways.get(start) == Ways.all[escape.find(edit router, start).routes().size]
      is_near = router.shortest_route(start) is some(route) and route.length <= building.limit
      expect survey.shaded.has(start) != is_near
    }
  }
}

test "the list of problems has each room's problems, once, with its longest walk" (
  seed: u64,
  limit: u8,
) {
  building = Building { ..random_building(seed), limit: Length(1) * (1 + Int(limit) % 20) }
  found = survey_of(building).findings
  var router = Router.new(building)
  name = "An unnamed room"
  for level, floor in building.floors {
    for point in floor.tiles.keys().filter(point => floor.tile(point) is :floor) {
      room = floor.patch(point).map(part => Spot { level, point: part })
      var expected: List<Problem> = match escape.find(edit router, Spot { level, point }) {
        :trapped => [:no_way_out(name)]
        :one_way(_) => [:one_way_out(name)]
        :two_ways(_, _) => []
      }

      walks = room.filter_map(spot => router.distance(spot))
      if walks.max() is some(longest) and longest > building.limit {
        expected.push(:too_far(name, longest))
      }

      expect found.filter(finding => room.has(finding.spot)).map(finding => finding.problem)
        == expected
    }
  }
}

test "rooms that are short of an extinguisher are listed last, once there's a limit" {
  building = with_equipment_at(
    with_equipment_at(linden_court(), 2, :extinguisher, [(16, 6)]),
    3,
    :extinguisher,
    [(18, 6)],
  )
  expect findings(building) == findings(linden_court())

  limited = Building { ..building, extinguisher_limit: 23 }
  expect survey_of(limited).shaded == survey_of(building).shaded
  expect findings(limited)
    == findings(building) + [
      "0: Laundry has no extinguisher in reach",
      "0: Boiler has no extinguisher in reach",
      "0: Passage has no extinguisher in reach",
      "0: Workshop has no extinguisher in reach",
      "1: Dining room has no extinguisher in reach",
      "1: Kitchen has no extinguisher in reach",
      "1: Hall has no extinguisher in reach",
      "1: Playroom has no extinguisher in reach",
      "1: Lobby has no extinguisher in reach",
      "1: Bicycles has no extinguisher in reach",
      "2: Flat 4 is up to 29 m from an extinguisher",
      "3: Guest room has no extinguisher in reach",
      "3: East landing has no extinguisher in reach",
      "3: Flat 6 is up to 25 m from an extinguisher",
      "3: Library has no extinguisher in reach",
    ]
}

test "a room with no extinguisher is listed before bare landings, even if it has no way out" {
  expect findings(Building { ..sketch(["A.", "A"]), extinguisher_limit: 5 }) == [
    "0: An unnamed room has no way out",
    "0: An unnamed room has no extinguisher in reach",
    "0: The landing of stair A has no poster",
    "1: The landing of stair A has no poster",
  ]
}

test "each room's longest walk to an extinguisher is that of a slow model" (seed: u64, choice: u8) {
  limit = Length(0.5) * (1 + Int(choice) % 10)
  building = Building {
    ..with_random_equipment(random_building(seed), seed, 2 + Int(choice) % 3),
    extinguisher_limit: limit,
  }

  found = survey_of(building).findings
    .filter(finding => finding.problem is :no_extinguisher(_) | :far_from_extinguisher(_, _))
  for level, floor in building.floors {
    model = reach_model.Walks.new(floor.value)
    extinguishers = floor.equipment.keys().filter(point => floor.equipment[point] is :extinguisher)
    for point in floor.tiles.keys().filter(point => floor.tile(point) is :floor) {
      walks = Map.of(floor.patch(point).keys(), from => {
        steps = extinguishers.filter_map(to => model.in_reach(from, to)).min()
        (Spot { level, point: from }, steps.map(count => building.square * count))
      })

      listed = found.filter(finding => walks.has(finding.spot))
      expected: List<Problem> = match walks.filter_map((_, walk) => walk).max() {
        none => [:no_extinguisher("An unnamed room")]
        some(longest) if longest > limit => [:far_from_extinguisher("An unnamed room", longest)]
        some(_) => []
      }

      expect listed.map(finding => finding.problem) == expected
      expect listed.all(finding => walks[finding.spot] == walks.filter_map((_, walk) => walk).max())
    }
  }
}
