import ./geometry { Direction }
import ./samples { at, linden_court, random_building, sketch }

fn sheet_in(building: Building, level: Size, poster: Poster) -> Sheet {
  require level < building.floors.size and building.floors[level].can_hang(poster)

  var router = Router.new(building)
  Sheet.new(edit router, level, poster)
}

fn sheet_at(pictures: [Str], level: Size, reader: Point, facing: Direction) -> Sheet {
  sheet_in(sketch(pictures), level, Poster { reader, facing })
}

test "one corridor gives the same poster, whichever way it was drawn" {
  (picture, reader, facing) = each(
    ("####|%.>*", at(1, 1), Direction.north),
    ("%#|.#|v#|*#", at(0, 1), Direction.east),
    ("*<.%|####", at(2, 0), Direction.south),
    ("#*|#^|#.|#%", at(1, 2), Direction.west),
  )
  sheet = sheet_at([picture], 0, reader, facing)
  expect sheet.here.floor.tile(at(0, -1)) == :wall and sheet.here.floor.tile(at(-1, 0)) == :elevator
  expect sheet.here.floor.tile(at(1, 0)) == :one_way_door(:east)
  expect sheet.here.stretches == [Stretch { rank: :first, points: [at(0, 0), at(1, 0), at(2, 0)] }]
  expect sheet.instructions[0].sentences == ["Turn right.", "Follow the line 2 m to the exit."]
}

test "a poster upstairs has both routes, and the floor that they leave by" {
  sheet = sheet_at(["A*.B", "A..B", "A..B|####"], 2, at(1, 0), :south)
  expect sheet.place() == "Floor 2, by stair A"
  expect sheet.onward.map(plan => plan.floor.name) == ["Floor 0"]
  expect sheet.instructions.map(route => route.sentences) == [
    [
      "Turn right.",
      "Follow the line 1 m to stair A.",
      "Go down 2 floors, to Floor 0.",
      "Follow the line 1 m to the exit.",
    ],
    [
      "Turn left.",
      "Follow the line 2 m to stair B.",
      "Go down 2 floors, to Floor 0.",
      "Follow the line 2 m to the exit.",
    ],
  ]
}

// Each route's length and first sentence.
fn openings(sheet: Sheet) -> List<Text> {
  sheet.instructions.map(route => "{route.length.to_int(:up)} m: {route.sentences[0]}")
}

fn openings_facing_north(picture: Str, reader: Point) -> List<Text> {
  openings(sheet_at([picture], 0, reader, :north))
}

// On Linden Court's Floor 1.
fn openings_facing_south(reader: Point) -> List<Text> {
  openings(sheet_in(linden_court(), 2, Poster { reader, facing: :south }))
}

test "a poster beside a door says to turn toward it" {
  expect openings_facing_south(at(9, 4)) == ["39 m: Turn left.", "50 m: Turn left."]
  expect openings_facing_south(at(11, 4)) == ["39 m: Turn right.", "50 m: Turn right."]
}

test "a first step to one side names that side, wherever the line goes afterwards" {
  expect openings_facing_north("#######|#.....#|#.###.#|#.###.#|#.###.#|#*###*#", at(2, 1))
    == ["5 m: Turn left.", "7 m: Turn right."]
}

test "one or two steps back from the wall aren't called turning around" {
  expect openings_facing_north("#|.|...*", at(0, 1)) == ["4 m: Turn right."]
  expect openings_facing_north("#|.|.|.*", at(0, 1)) == ["3 m: Turn right."]
  expect openings_facing_north("###|#.#|#.#|#.*|###", at(1, 1)) == ["3 m: Turn right."]
}

test "the example's poster across the corridor from a staircase names each route's side" {
  expect openings_facing_south(at(3, 8)) == ["42 m: Turn right.", "45 m: Turn left."]
}

test "three steps back are turning around" {
  expect openings_facing_north("########|#.######|#.######|#.######|#......*|########", at(1, 1))
    == ["9 m: Turn around."]
}

test "stepping back into a door, stairs or an exit is turning around" {
  expect openings_facing_north("#######|#.....#|###+###|*.....#|#######", at(3, 1))
    == ["5 m: Turn around."]
  expect openings_facing_north("#|.|{each("+", "A")}*", at(0, 1)) == ["2 m: Turn around."]
  expect openings_facing_north("#|.|.|{each("+", "A")}*", at(0, 1)) == ["3 m: Turn around."]
  expect openings_facing_north("#|.|v|.*", at(0, 1)) == ["3 m: Turn around."]
  expect openings_facing_north("#|.|*", at(0, 1)) == ["1 m: Turn around."]
}

test "a route that leaves by the poster's own door says so, wherever it goes from there" {
  expect openings_facing_north(each("*|+|."[..], "*|^|.", " |+*|."), at(0, 2))
    == ["2 m: Go through the door ahead."]
  expect openings_facing_north("*|+|.|.|.|*", at(0, 2))
    == ["2 m: Go through the door ahead.", "3 m: Turn around."]
}

test "a poster on the locked side of a door sends nobody through it" {
  expect openings_facing_north("*|{each("v", "<", ">")}|...*", at(0, 2)) == ["3 m: Turn right."]
}

test "the example's cellar poster sends its reader up" {
  var router = Router.new(linden_court())
  sheets = all(edit router)
  expect sheets.map(sheet => sheet.instructions.size) == [1, 2, 2, 2, 2, 2, 1]
  expect sheets[0].instructions[0].sentences.has("Go up 1 floor, to Ground floor.")
}

// The rule in NOTES.md, read off the plan as it's drawn, where the reader is at (0, 0) and up is
// ahead.
fn turn_on_plan(plan: Plan, rank: Rank) -> Text {
  line = plan.stretches.first_where(stretch => stretch.rank == rank) else panic("it has no line")
  if line.points[1] == at(0, -1) { return "Go through the door ahead." }
  for steps_back in 0..=2 {
    way_back = List.filled_by(steps_back + 1, y => at(0, y))
    if way_back.any(point => plan.floor.tile(point) != :floor) { continue }
    start = line.points.first_items(steps_back + 2)
    if start == way_back + [at(-1, steps_back)] { return "Turn left." }
    if start == way_back + [at(1, steps_back)] { return "Turn right." }
  }

  "Turn around."
}

fn expect_turns_match_lines(building: Building, level: Size, facing: Direction) {
  var router = Router.new(building)
  for reader in building.floors[level].tiles.keys() {
    poster = Poster { reader, facing }
    if not building.floors[level].can_hang(poster) { continue }
    sheet = Sheet.new(edit router, level, poster)
    for route in sheet.instructions {
      expect route.sentences[0] == turn_on_plan(sheet.here, route.rank)
    }
  }
}

test "wherever a poster hangs in the example, its first sentences match its lines" {
  building = linden_court()
  expect_turns_match_lines(building, each(0..building.floors.size), each(Direction.all))
}

test "wherever a poster hangs in any building, its first sentences match its lines" (seed: u64) {
  building = random_building(seed)
  for level in 0..building.floors.size {
    for facing in Direction.all { expect_turns_match_lines(building, level, facing) }
  }
}

// This follows the lines across the turned plans, as a reader would.
test "the routes on a poster start at its mark, and keep the rules on its own plans" (
  seed: u64,
  facing: Direction,
) {
  building = random_building(seed)
  level = building.floors.size - 1
  var router = Router.new(building)
  for reader in building.floors[level].tiles.keys() {
    poster = Poster { reader, facing }
    if not building.floors[level].can_hang(poster) { continue }
    sheet = Sheet.new(edit router, level, poster)
    expect sheet.here.floor.tile(at(0, -1))
      == page_tile(poster, building.floors[level].tile(reader.step(facing)))
    expect sheet.here.floor.tile(at(0, -1)) is :wall | :door | :one_way_door(_)

    var stairs_taken_by = Map<Letter, Rank>(), finished = Set<Rank>()
    for plan in [sheet.here] + sheet.onward {
      for stretch in plan.stretches {
        for index, point in stretch.points {
          match plan.floor.tile(point) {
            :one_way_door(way) => {
              expect stretch.points[index - 1].step(way) == point
              expect stretch.points[index + 1] == point.step(way)
            }
            :stairs(letter) =>
              expect stairs_taken_by.get_or_insert(letter, stretch.rank) == stretch.rank
            :exit => finished.add(stretch.rank)
            tile => expect tile is :floor | :door
          }
        }
      }
    }

    for route in sheet.instructions {
      expect finished.has(route.rank)
      expect sheet.here.stretches.any(
        stretch => stretch.rank == route.rank and stretch.points[0] == at(0, 0)
      )
    }
  }
}
