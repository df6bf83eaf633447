// Every check of the printed page, on the example and on buildings of many kinds.
import ../building { Building }
import ../floor { Tile }
import ../geometry { Point }
import ../samples {
  linden_court, random_building, sketch, with_every_poster, with_random_equipment,
  with_random_names,
}
import ./checks/posters { expect_true_posters }

test "the example's posters show the drawing as their readers see it" {
  expect_true_posters(linden_court())
}

test "a poster on any wall or door of any building is true to the drawing" (seed: u64) {
  expect_true_posters(with_every_poster(random_building(seed)))
}

// Signs keep their size on paper, so a distant wall, which shrinks the plan, crowds them together.
fn with_distant_wall(take building: Building, x: Int, y: Int) -> Building {
  for edit frozen in building.floors {
    frozen.edit_value(floor => floor.paint([(Point { x, y }, :wall)]))
  }

  building
}

test "a poster is true to the drawing at any scale" (seed: u64, x: i8, y: i8) {
  building = with_distant_wall(random_building(seed), x, y)
  expect_true_posters(with_every_poster(building))
}

test "a poster is true with any names, typed anywhere, at any scale" (seed: u64, x: i8, y: i8) {
  building = with_distant_wall(with_random_names(random_building(seed), seed, 3), x, y)
  expect_true_posters(with_every_poster(building))
}

test "a poster is true with any equipment, at any scale" (
  seed: u64,
  x: i8,
  y: i8,
  is_shrunk: Bool,
) {
  var building = with_random_equipment(with_random_names(random_building(seed), seed, 12), seed, 3)
  if seed % 2 == 0 {
    (building.emergency_number, building.assembly_point) = ("112", "the gate")
  }

  if is_shrunk { building = with_distant_wall(building, x, y) }
  expect_true_posters(with_every_poster(building))
}

// Each staircase shifts between its corner and the square beside it, by way of floors that have
// both.
test "a poster is true in a building whose flights don't line up" (seed: u64, shifts: [u8; 4]) {
  var building = random_building(seed)
  for level in 0..building.floors.size {
    for index, (corner, beside, y) in [(0, 1, 0), (4, 3, 0), (0, 1, 3), (4, 3, 3)] {
      phase = (level + Int(shifts[index])) % 4
      stairs = Tile.stairs(u8('A' + index))
      building.floors[level].edit_value(floor => floor.paint([
        (Point { x: corner, y }, if phase == 0 { Tile.wall } else { stairs }),
        (Point { x: beside, y }, if phase == 2 { Tile.wall } else { stairs }),
      ]))
    }
  }

  expect_true_posters(with_every_poster(building))
}

test "a poster is true when its route changes staircases on every floor" {
  expect_true_posters(with_every_poster(sketch([
    "A.*|##", "A.B|##", "C.B|##", "C.D|##", "E.D|##", "E.F|##", "G.F|##", "G.#|##",
  ])))
}

test "a poster is true when its route comes back to its floor, or crosses a wide staircase" {
  expect_true_posters(
    with_every_poster(sketch(each(["#.A#B.*"[..], "  A.B"], ["*.A#", "  AAA", "   #A.#"])))
  )
}
