import ./reach_model
import ./samples { random_building, sketch, spot }

fn steps(pictures: [Str], from: Spot, to: Spot) -> Int? { squares(sketch(pictures), from).get(to) }

test "a square is in reach through doors and across stairs" {
  expect steps([".+AA."], spot(0, 0, 0), spot(0, 4, 0)) == 4
  expect steps(["."], spot(0, 0, 0), spot(0, 0, 0)) == 0
}

test "nothing is in reach past an exit, an elevator or a lone one-way door, or by another floor" {
  expect steps([each(".*.", ".%.", ".>.", ".<.", ". .")], spot(0, 0, 0), spot(0, 2, 0)) is none
  expect steps([each(".>.|.*.", ".*.|.<.")], spot(0, 0, 0), spot(0, 2, 0)) is none
  expect steps(["A>B", "A.B"], spot(0, 0, 0), spot(each(0, 1), 2, 0)) is none
}

test "the way back from a square in reach may differ, and only the way there is measured" {
  expect steps([".>.|.#.|..."], spot(0, 0, 0), spot(0, 2, 0)) == 2
  expect steps([".<.|.#.|..."], spot(0, 0, 0), spot(0, 2, 0)) == 6
}

test "the squares in reach are those of a slow model" (seed: u64) {
  building = random_building(seed)
  for level, floor in building.floors {
    model = reach_model.Walks.new(floor.value)
    points = floor.tiles.keys()
    for from in points.filter(point => floor.tile(point) is :floor | :stairs(_)) {
      expected = points.filter_map(to => (Spot { level, point: to }, try model.in_reach(from, to)))
      expect squares(building, Spot { level, point: from }) == Map.of_pairs(expected)
    }
  }
}
