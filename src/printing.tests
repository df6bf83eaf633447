// These tests print a building's posters, read them back from the page, and compare them with the
// drawing.
import ./building { Building, Length, Notice, Spot }
import ./escape
import ./floor { Floor, Poster, Tile }
import ./geometry { Area, Direction, Point }
import ./printing/checks/equipment { expect_true_symbols }
import ./printing/checks/names { expect_readable_names, is_in_room }
import ./printing/checks/plans { meant }
import ./printing/checks/posters { checked_page, expect_true_posters }
import ./printing/checks/signs { expect_no_spills, expect_signs_hide_nothing }
import ./printing/paper { Page, PrintedPlan, Shape, are_apart, is_within, middle_of, square_at }
import ./printing/printout { page_at, pages_of }
import ./samples {
  block, crowded_tower, equipped_court, linden_court, random_building, sketch, with_equipment_at,
  with_every_poster, with_poster, with_posters_where, with_random_equipment, with_random_names,
}
import ./walking { Router }

test "the example's posters show the drawing as their readers see it" {
  expect_true_posters(linden_court())
}

test "a poster on any wall or door of any building is true to the drawing" (seed: u64) {
  expect_true_posters(with_every_poster(random_building(seed)))
}

// Signs keep their size on paper, so a distant wall, which shrinks the plan, crowds them together.
fn with_distant_wall(take building: Building, x: Int, y: Int) -> Building {
  for edit frozen in building.floors {
    frozen.edit_value(floor => floor.paint([(Point { x, y }, :wall)]))
  }

  building
}

test "a poster is true to the drawing at any scale" (seed: u64, x: i8, y: i8) {
  building = with_distant_wall(random_building(seed), x, y)
  expect_true_posters(with_every_poster(building))
}

test "a poster is true with any names, typed anywhere, at any scale" (seed: u64, x: i8, y: i8) {
  building = with_distant_wall(with_random_names(random_building(seed), seed, 3), x, y)
  expect_true_posters(with_every_poster(building))
}

test "a poster is true with any equipment, at any scale" (
  seed: u64,
  x: i8,
  y: i8,
  is_shrunk: Bool,
) {
  var building = with_random_equipment(with_random_names(random_building(seed), seed, 12), seed, 3)
  if seed % 2 == 0 {
    (building.emergency_number, building.assembly_point) = ("112", "the gate")
  }

  if is_shrunk { building = with_distant_wall(building, x, y) }
  expect_true_posters(with_every_poster(building))
}

// Each staircase shifts between its corner and the square beside it, by way of floors that have
// both.
test "a poster is true in a building whose flights don't line up" (seed: u64, shifts: [u8; 4]) {
  var building = random_building(seed)
  for level in 0..building.floors.size {
    for index, (corner, beside, y) in [(0, 1, 0), (4, 3, 0), (0, 1, 3), (4, 3, 3)] {
      phase = (level + Int(shifts[index])) % 4
      stairs = Tile.stairs(u8('A' + index))
      building.floors[level].edit_value(floor => floor.paint([
        (Point { x: corner, y }, if phase == 0 { Tile.wall } else { stairs }),
        (Point { x: beside, y }, if phase == 2 { Tile.wall } else { stairs }),
      ]))
    }
  }

  expect_true_posters(with_every_poster(building))
}

test "a poster is true when its route changes staircases on every floor" {
  expect_true_posters(with_every_poster(sketch([
    "A.*|##", "A.B|##", "C.B|##", "C.D|##", "E.D|##", "E.F|##", "G.F|##", "G.#|##",
  ])))
}

test "a poster is true when its route comes back to its floor, or crosses a wide staircase" {
  expect_true_posters(
    with_every_poster(sketch(each(["#.A#B.*"[..], "  A.B"], ["*.A#", "  AAA", "   #A.#"])))
  )
}

// The reader's own plan, on a poster that's added to the example.
fn example_plan_from(level: Size, x: Int, y: Int, facing: Direction) -> PrintedPlan {
  page_at(with_poster(linden_court(), level, x, y, facing), level, x, y).plans[0]
}

test "the words YOU ARE HERE don't hide the exit or the staircase that a route leads to" {
  (plan, goal) = each(
    (example_plan_from(1, 32, 10, :east), "EXIT"[..]),
    (example_plan_from(0, 5, 4, :south), "A"),
  )
  [(here, _)] = plan.boxes().filter(((_, words)) => words == "YOU ARE HERE") else panic("it's once")
  expect plan.boxes().any(((_, words)) => words == goal)
  expect plan.boxes().all(((box, words)) => words != goal or are_apart(box, here))
}

test "no sign hides the door that a poster hangs on" {
  building =
    with_posters_where(linden_court(), (floor, poster) => floor.tile(poster.ahead()) is not :wall)
  for page in pages_of(building) { expect_signs_hide_nothing(page) }
}

test "a floor has a plan if the directions say to follow the line across its stairs" {
  building = sketch(["*.AA", "  AAAAAA", "      AA..|         #"])
  [page] = pages_of(with_poster(building, 2, 9, 0, :south)) else panic("it has one poster")
  expect page.column(0)[3..5]
    == ["3. Go down 1 floor, to Floor 1.", "4. Follow the line 5 m to stair A."]
  expect page.plans.map(plan => plan.title)
    == ["This floor: Floor 2", "Then: Floor 1", "Then: Floor 0"]
}

test "a poster doesn't send its reader past stairs that are just as short a way" {
  building = with_poster(with_poster(block(), 1, 22, 2, :south), 2, 31, 2, :south)
  expect page_at(building, 1, 22, 2).directions() == [
    "First route, 32 m",
    "1. Turn right.",
    "2. Follow the line 2 m to stair C.",
    "3. Go down 1 floor, to Ground.",
    "4. Follow the line 22 m to the exit.",
    "Second route, 32 m",
    "1. Turn right.",
    "2. Follow the line 12 m to stair B.",
    "3. Go down 1 floor, to Ground.",
    "4. Follow the line 12 m to the exit.",
  ]
  expect page_at(building, 2, 31, 2).directions() == [
    "First route, 49 m",
    "1. Turn around.",
    "2. Follow the line 1 m to stair D.",
    "3. Go down 2 floors, to Ground.",
    "4. Follow the line 32 m to the exit.",
    "Second route, 49 m",
    "1. Turn right.",
    "2. Follow the line 11 m to stair C.",
    "3. Go down 2 floors, to Ground.",
    "4. Follow the line 22 m to the exit.",
  ]
}

test "a poster puts a shorter route before one with nearer stairs" {
  words = page_at(with_poster(block(), 1, 10, 2, :south), 1, 10, 2).directions()
  expect words[0] == "First route, 20 m" and words[2] == "2. Follow the line 10 m to stair A."
  expect words[5] == "Second route, 22 m" and words[7] == "2. Follow the line 2 m to stair B."
}

test "a name that's typed in a corner, or on a route, is printed clear of it in its own room" {
  var building = linden_court()
  for (point, name) in [
    (Point { x: 11, y: 14 }, "Playroom"),
    (Point { x: 5, y: 1 }, "Dining room"),
  ] {
    building.floors[1].edit_value(floor => {
      floor.clear_room_name(point)
      floor.add_room_name(point, name)
    })
  }

  poster = Poster { reader: Point { x: 28, y: 6 }, facing: :north }
  plan = page_at(building, 1, 28, 6).plans[0]
  ground = building.floors[1].value
  for point, name in ground.room_names {
    area = plan.room_name(name) else panic("{name} is printed")
    expect is_in_room(area, poster, ground, point)
    expect plan.route_areas().all(route => are_apart(area, route))
  }
}

test "no route strikes through the name of a narrow corridor" {
  page = page_at(linden_court(), 3, 1, 7)
  area = page.plans[0].room_name(each("Corridor", "East landing")) else panic("it's printed")
  expect page.plans[0].route_areas().all(route => are_apart(area, route))
  expect page.plans[0].all("line").all(line => not line.crosses(area))
  expect page.column(0)[0] == "First route, 49 m" and page.column(1)[0] == "Second route, 54 m"
}

test "a name that's clear where it was typed stays there" {
  poster = Poster { reader: Point { x: 28, y: 6 }, facing: :north }
  (name, x, y) = each(("Playroom"[..], 6, 12), ("Dining room", 10, 2), ("Kitchen", 22, 2))
  area = page_at(linden_court(), 1, 28, 6).plans[0].room_name(name) else panic("it's printed")
  expect area.middle().x == middle_of(Point { x: x - 28, y: y - 6 }).x
  expect meant(poster, square_at(area.middle())) == Point { x, y }
}

// A corridor with an exit, and below it some rooms of one square each. Every room has this name
// after its number.
fn row_of_cupboards(count: Int, name: Str) -> Building {
  var building = sketch([
    "{"##".repeat(count)}|*{"..".repeat(count)}|{"#+".repeat(count)}|{"#.".repeat(count)}#",
  ])
  building.floors[0].edit_value(floor => {
    floor.add_room_name(Point { x: 2 * count - 1, y: 1 }, "Corridor")
    for index in 0..count {
      floor.add_room_name(Point { x: 2 * index + 1, y: 3 }, "{index} {name}")
    }
  })

  with_poster(building, 0, 2 * count - 1, 1, :north)
}

test "names too wide for their rooms are all set aside, with no line through any of them" {
  building = row_of_cupboards(12, "Storeroom")
  expect_true_posters(building)
  plan = pages_of(building)[0].plans[0]
  for _, name in building.floors[0].room_names {
    area = plan.room_name(name) else panic("{name} is printed")
    expect plan.all("line").all(line => not line.crosses(area))
  }
}

test "names are left out only once the plan is full" {
  building = row_of_cupboards(40, "W".repeat(40))
  expect_true_posters(building)
  plan = pages_of(building)[0].plans[0]
  expect 15
    <= building.floors[0].room_names.count((_, name) => plan.room_name(name) is not none)
    < 41
}

test "no sign spills onto another plan, and a full plan leaves out unused staircases first" {
  building = crowded_tower(30)
  poster = building.floors[30].posters[0]
  page = pages_of(building)[0]
  expect page.plans.size == 31
  expect_no_spills(page)
  for index, plan in page.plans {
    expect_readable_names(page, plan, poster, building.floors[30 - index].value)
    expect plan.signs().map(((_, words)) => words).sorted() == match index {
      0 => ["A", "A", "YOU ARE HERE"]
      30 => ["A", "EXIT"]
      else => ["A", "A"]
    }
  }
}

test "no sign spills however small the plans get" {
  expect_no_spills(pages_of(crowded_tower(each(2, 9, 20, 64, 130)))[0])
}

test "a plan with too many exits keeps the signs that its reader needs most" {
  building = sketch([List.filled(40, "*#".repeat(40)).join("|#|") + "|A#.#|..*#"])
  page = page_at(with_poster(building, 0, 1, 80, :north), 0, 1, 80)
  expect_signs_hide_nothing(page)
  signs = page.plans[0].signs()
  expect signs.has((Point { x: 0, y: 0 }, "YOU ARE HERE"))
    and signs.has((Point { x: 1, y: 0 }, "EXIT"))
  expect 100 < signs.size < 1600
}

test "a poster names the nearest equipment of each kind on its own floor" {
  building = equipped_court()
  expect checked_page(building, 1, 28, 6).equipment_sentences() == [
    "Extinguisher: 15 m away, in Kitchen.",
    "Fire alarm: 5 m away, in Hall.",
    "First aid kit: 35 m away, in Playroom.",
  ]
  expect checked_page(building, 1, 1, 7).equipment_sentences() == [
    "Extinguisher: 12 m away, in Hall.",
    "Fire alarm: 31 m away, in Hall.",
    "First aid kit: 17 m away, in Playroom.",
  ]
}

test "a poster on the boiler room's door has it straight ahead, and leaves the others as they were" {
  building = with_poster(linden_court(), 0, 15, 6, :north)
  page = checked_page(building, 0, 15, 6)
  expect page.squares(page.plans[0])[Point { x: 0, y: -1 }] == :door
  expect page.column(0)[..2] == ["First route, 52 m", "1. Turn left."]
  expect page.column(1)[0] == "No second route"

  var pages = pages_of(building)
  expect pages.remove(1) == page and pages == pages_of(linden_court())
}

test "a poster on a flat's door is turned for its reader, and has their routes and equipment" {
  building =
    with_poster(with_equipment_at(linden_court(), 2, :extinguisher, [(16, 6)]), 2, 6, 8, :south)
  page = checked_page(building, 2, 6, 8)
  expect page.column(0)[0] == "First route, 42 m" and page.column(1)[0] == "Second route, 45 m"
  squares = page.squares(page.plans[0])
  expect squares[Point { x: 4, y: 3 }] == :door and squares[Point { x: 4, y: 4 }] == :stairs('A')
  expect page.equipment_sentences() == ["Extinguisher: 12 m away, in Corridor."]
}

test "a poster on the door of a staircase sends its reader through it" {
  page = checked_page(with_poster(linden_court(), 2, 2, 6, :north), 2, 2, 6)
  expect page.column(0)[1] == "1. Go through the door ahead."
  expect page.column(1)[1] == "1. Turn right."
}

test "hanging posters changes no square and no route" (seed: u64) {
  bare = random_building(seed)
  hung = with_every_poster(bare)
  var before = Router.new(bare), after = Router.new(hung)
  for level, floor in bare.floors {
    expect hung.floors[level].tiles == floor.tiles
    for point in floor.tiles.keys() {
      start = Spot { level, point }
      expect escape.find(edit after, start).routes() == escape.find(edit before, start).routes()
    }
  }
}

test "a poster doesn't send its reader through a door that they can't come back through" {
  building = with_equipment_at(linden_court(), 3, :extinguisher, [(20, 7)])
  expect checked_page(building, 3, 1, 7).equipment_sentences().is_empty()
  expect checked_page(building, 3, 29, 8).equipment_sentences()
    == ["Extinguisher: 10 m away, in East landing."]

  page = checked_page(with_equipment_at(building, 3, :extinguisher, [(15, 1)]), 3, 1, 7)
  expect page.equipment_sentences() == ["Extinguisher: 20 m away, in Flat 5."]
  expect page.column(0)[0] == "First route, 49 m" and page.column(1)[0] == "Second route, 54 m"
}

test "the distance to equipment is the walk there, rounded up, whichever way leads back" {
  (way, square, metres) = each(
    (Direction.north, Length(1), 15),
    (Direction.south, Length(1), 39),
    (Direction.south, Length(0.75), 30),
  )
  var building = Building {
    ..with_equipment_at(linden_court(), 1, :extinguisher, [(26, 1)]),
    square,
  }

  building.floors[1].edit_value(floor => floor.paint([(Point { x: 22, y: 5 }, :one_way_door(way))]))
  expect checked_page(building, 1, 28, 6).equipment_sentences()
    == ["Extinguisher: {metres} m away, in Kitchen."]
}

test "of equipment that's as near, a poster names what's higher up, even on stairs or right here" {
  (count, words) =
    each((2, "12 m away, in Playroom"[..]), (3, "5 m away, on stair A"), (4, "right here"))
  building =
    with_equipment_at(linden_court(), 1, :extinguisher, [(10, 4), (6, 14), (1, 4), (1, 7)][..count])
  expect checked_page(building, 1, 1, 7).equipment_sentences() == ["Extinguisher: {words}."]
}

test "an arrowhead that would be on a one-way door moves back along its line" {
  building = with_poster(sketch(["{"#".repeat(60)}|{".".repeat(58)}>*"]), 0, 0, 1, :north)
  arrows = checked_page(building, 0, 0, 1).plans[0].all("polygon")
  expect arrows.map(arrow => arrow.square().x).filter(x => x > 52) == [56, 58]  // 58 is the door
}

test "each symbol points to its equipment's square on the turned plan" {
  page = checked_page(equipped_court(), 1, 1, 7)
  expect page.symbols(page.plans[0])
      .map(symbol => (symbol.meaning, square_at(symbol.points_to)))
      .sorted_by(((_, at)) => at.y)
    == [
      ("First aid kit", Point { x: -7, y: 0 }),
      ("Extinguisher", Point { x: 1, y: 11 }),
      ("Extinguisher", Point { x: 6, y: 25 }),
      ("Fire alarm", Point { x: 0, y: 31 }),
    ]
}

test "a symbol stays on its square, unless a route, a sign or the reader's mark is there" {
  (level, x, y, stays) =
    each((3, 15, 1, true), (3, 20, 7, false), (1, 1, 7, false), (1, 2, 2, false))
  page =
    checked_page(with_equipment_at(linden_court(), level, :extinguisher, [(x, y)]), level, 1, 7)
  [symbol] = page.symbols(page.plans[0]) else panic("there's one")
  expect symbol.box.has(symbol.points_to) == stays
  expect page.plans[0].route_areas().all(route => are_apart(symbol.box, route))
  expect page.plans[0].on_page(symbol.box)
    .grown(90)
    .has(page.plans[0].on_page(Area.at(symbol.points_to)).middle())
}

test "the words YOU ARE HERE don't hide where equipment is" {
  x = each(21..28)
  page = page_at(with_equipment_at(linden_court(), 1, :fire_alarm, [(x, 6)]), 1, 28, 6)
  [symbol] = page.symbols(page.plans[0]) else panic("there's one")
  expect page.plans[0].boxes().all(((box, _)) => box == symbol.box or not box.has(symbol.points_to))
}

test "a floor with too much equipment loses the letters of unused stairs, and then some symbols" {
  building = with_random_equipment(linden_court(), 1, 1)
  poster = building.floors[1].posters[1]
  page = page_at(building, 1, poster.reader.x, poster.reader.y)
  expect 100
    < expect_true_symbols(page, poster, building.floors[1].value)
    < building.floors[1].equipment.size
  expect_signs_hide_nothing(page)
  expect page.plans[0].boxes()
      .map(((_, words)) => words)
      .filter(words => not words.starts_with("picture"))
      .sorted()
    == ["EXIT", "EXIT", "YOU ARE HERE"]
}

test "a one-way door's arrow isn't hidden by the route through it" {
  shapes = checked_page(
    with_equipment_at(linden_court(), 3, :extinguisher, [(20, 7)]),
    3,
    1,
    7,
  ).plans[0].shapes
  at = shapes.find_where(shape => shape.tag.name == "polygon" and shape.value("fill") == "#22272b")
    else panic("the door has an arrow")
  expect shapes[at].square() == Point { x: 0, y: 18 }
  expect shapes[at..].all(shape => shape.tag.name != "polyline")
}

// The words between the header and the line that says which way is up.
fn notices_on(page: Page) -> List<Shape> {
  up = page.sample_for("Up on this plan is straight ahead of you.", "polygon").points()[0].y
  page.shapes.filter(shape => shape.tag.name == "text" and 370 < shape.number("y") < up)
}

test "every poster says whom to call and where to meet, in large letters, if they're set" {
  (emergency_number, call): (Notice, List<Text>) = each(("112", ["Call 112"]), ("", []))
  var building = Building {
    ..linden_court(),
    emergency_number,
    assembly_point: "the linden tree <by the gate>",
  }

  // The cellar's poster has no route.
  building.floors[0].edit_value(floor => floor.paint([(Point { x: 2, y: 5 }, :wall)]))
  expect_true_posters(building)
  for page in pages_of(building) {
    notices = notices_on(page)
    expect notices.map(text => text.words) == call + ["Meet at: the linden tree <by the gate>"]
    expect notices.all(text => text.number("font-size") >= 60)
  }
}

test "with the longest notices, no words overlap and the directions are as they were" {
  text: Text = each(
    "the old linden tree, across the yard and behind the bicycles",
    "W".repeat(60),
    "MOW THE WHOLE WIDE MEADOW".pad_end(60, 'W'),
    "WWWW ".repeat(12).trim_end() + "W",
    "木".repeat(60),
  )
  building = Building { ..equipped_court(), emergency_number: text, assembly_point: text }
  expect_true_posters(building)
  plain = pages_of(linden_court())
  for index, page in pages_of(building) {
    notices = notices_on(page)
    expect notices.map(line => line.words).join("").replace(" ", "")
      == "Call{text}Meetat:{text}".replace(" ", "")
    expect notices.all(line => line.number("font-size") >= 30)
    expect direction_shapes(page) == direction_shapes(plain[index])

    words = page.shapes.filter(shape => shape.tag.name == "text")
    drawn = page.plans.flat_map(plan => {
      plan.boxes().map(((box, _)) => plan.on_page(box)) + [plan.frame]
    })

    for line in words.filter(
      line => notices.has(line) or page.equipment_sentences().has(line.words)
    ) {
      expect is_within(line.letters(), Area { left: 100, top: 380, right: 2000, bottom: 2150 })
      expect words.all(other => other == line or are_apart(line.letters(), other.letters()))
      expect drawn.all(area => are_apart(line.letters(), area))
    }
  }
}

fn direction_shapes(page: Page) -> List<Shape> {
  page.shapes.filter(shape => shape.tag.name == "text" and 2150 < shape.number("y") < 2650)
}
