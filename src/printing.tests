// These tests print a building's posters, read them back from the page, and compare them with the
// drawing. They call none of the code that turns a poster or puts it into words.
import ./building { Building, Length, Notice, Spot }
import ./escape
import ./floor { Equipment, Floor, Poster, Tile }
import ./geometry { Area, Direction, Point }
import ./printing/paper {
  Page, PrintedPlan, Shape, are_apart, is_within, middle_of, read_pages, square_at, width_of,
}
import ./printing/printout { page_at, pages_of, printed }
import ./reach_model
import ./samples {
  block, crowded_tower, with_equipment_at, equipped_court, linden_court, random_building, sketch,
  with_every_poster, with_poster, with_posters_where, with_random_equipment, with_random_names,
}
import ./walking { Route, Router }

// The square of the drawing that a reader takes a square of the page to mean, if their mark is at
// (0, 0), up is straight ahead and right is their right.
fn meant(poster: Poster, square: Point) -> Point {
  (ahead, right) = (-square.y, square.x)
  Point {
    x: poster.reader.x + ahead * poster.facing.dx - right * poster.facing.dy,
    y: poster.reader.y + ahead * poster.facing.dy + right * poster.facing.dx,
  }
}

fn meant_way(poster: Poster, way: Direction) -> Direction {
  poster.reader.direction_to(meant(poster, Point { x: way.dx, y: way.dy }))
    else panic("it's a step")
}

fn expect_floor(page: Page, plan: PrintedPlan, poster: Poster, floor: Floor) {
  squares = page.squares(plan)
  expect floor.tiles == Map.of_pairs(
    squares.map(
      (square, tile) => (
        meant(poster, square),
        if tile is :one_way_door(way) { Tile.one_way_door(meant_way(poster, way)) } else { tile },
      )
    )
  )

  // The frame shows the whole floor.
  in_view = Area.between(
    square_at(Point { x: plan.view.left, y: plan.view.top }),
    square_at(Point { x: plan.view.right, y: plan.view.bottom }),
  )
  expect Area.around(squares.keys()) == in_view

  exits = floor.tiles.keys().filter(point => floor.tile(point) is :exit)
  doorways =
    Set.of(exits.map(point => floor.patch(point).keys().map(part => (part.x, part.y)).min()))
  expect plan.signs().count(((_, words)) => words == "EXIT") == doorways.size
  for exit in exits {
    expect plan.signs().any(((square, words)) => {
      words == "EXIT" and floor.patch(exit).has(meant(poster, square))
    })
  }
}

// The reader's mark is on their own floor alone, and points up the page.
fn expect_mark(page: Page) {
  [mark] = page.plans[0].reader_marks() else panic("there isn't just one mark")
  expect square_at(Point { x: mark.number("cx"), y: mark.number("cy") }) == Point { x: 0, y: 0 }
  expect mark.value("fill") == page.sample_for("You", "circle").value("fill")
  expect page.plans[0].signs().has((Point { x: 0, y: 0 }, "YOU ARE HERE"))
  expect page.plans[0].shapes.last()?.heading() == :north
  expect page.sample_for("Up on this plan is straight ahead of you.", "polygon").heading() == :north
  expect page.plans[1..].all(plan => plan.reader_marks().is_empty())
}

// The plans are between the heading and the directions, and none covers another.
fn expect_plans_apart(page: Page) {
  for index, plan in page.plans {
    frame = plan.frame
    expect 0 < frame.left < frame.right < 2100 and 450 < frame.top < frame.bottom < 2150
    for other in page.plans[..index].map(earlier => earlier.frame) {
      expect other.right < frame.left or other.bottom < frame.top or frame.right < other.left
    }
  }
}

// What a reader needs to see on a plan, apart from its signs: their mark, the routes, the exits and
// the door that the poster hangs on.
fn vital_areas(page: Page, plan: PrintedPlan) -> List<Area> {
  var areas = plan.route_areas() + plan.reader_marks().map(mark => {
    Area.at(Point { x: mark.number("cx"), y: mark.number("cy") }).grown(mark.number("r"))
  })

  for square, tile in page.squares(plan) {
    if tile is :exit { areas.push(Area.at(middle_of(square)).grown(1)) }
    if tile is :door | :one_way_door(_)
        and square == Point { x: 0, y: -1 }
        and not plan.reader_marks().is_empty() {
      areas.push(Area.at(middle_of(square)).grown(499))
    }
  }

  areas
}

// Each sign is on the paper, and hides no other sign, no other plan and nothing vital on its own.
fn expect_signs_hide_nothing(page: Page) {
  for plan in page.plans {
    var needed = vital_areas(page, plan)
    for (box, _) in plan.boxes() {
      expect needed.all(area => are_apart(box, area))
      needed.push(box)

      on_page = plan.on_page(box)
      expect 50 < on_page.left and on_page.right < 2050
      expect 450 < on_page.top and on_page.bottom < 2150
      expect page.plans.all(other => other.frame == plan.frame or are_apart(on_page, other.frame))
    }
  }
}

// Whether an area of a plan lies wholly in the room that has this point of the drawing.
fn is_in_room(area: Area, poster: Poster, floor: Floor, point: Point) -> Bool {
  room = floor.patch(point)
  squares = Area.between(
    square_at(Point { x: area.left, y: area.top }),
    square_at(Point { x: area.right, y: area.bottom }),
  )
  squares.points().all(square => room.has(meant(poster, square)))
}

// Each name is in its own room, or on a background with a line into that room. It's clear of all
// that a reader needs and of the other names, and is left out only if there's no place for it.
fn expect_readable_names(page: Page, plan: PrintedPlan, poster: Poster, floor: Floor) {
  if floor.room_names.is_empty() { return }
  var taken = vital_areas(page, plan) + plan.boxes().map(((box, _)) => box)
  for square, tile in page.squares(plan) {
    if tile is :exit {
      taken.push(Area.between(middle_of(square), middle_of(square)).grown(499))
    }
  }

  var left_out = List<Text>()
  for point, name in floor.room_names {
    letters = plan.room_name(name) else {
      left_out.push(name)
      continue
    }

    background = plan.background(letters)
    area = background else letters
    expect is_within(letters, area) and taken.all(other => are_apart(area, other))
    taken.push(area)
    expect_on_own_part_of_page(page, plan, area)
    expect background is not none or plan.all("line").all(line => not line.crosses(letters))
    if is_in_room(area, poster, floor, point) { continue }

    expect background is not none and plan.all("line").any(line => {
      area.has(line.end("1"))
        and not area.has(line.end("2"))
        and is_in_room(Area.between(line.end("2"), line.end("2")), poster, floor, point)
    })
  }

  for name in left_out { expect not has_place_for(plan, name, taken) }
}

fn expect_on_own_part_of_page(page: Page, plan: PrintedPlan, name: Area) {
  on_page = plan.on_page(name)
  expect is_within(on_page, Area { left: 50, top: 450, right: 2050, bottom: 2150 })
  for other in page.plans.filter(other => other.frame != plan.frame) {
    expect are_apart(on_page, other.frame)
    expect other.boxes().all(((box, _)) => are_apart(on_page, other.on_page(box)))
  }
}

// Whether the name would fit somewhere on the plan, with a wide margin around it.
fn has_place_for(plan: PrintedPlan, name: Str, taken: [Area]) -> Bool {
  size = plan.all("text").map(text => text.number("font-size")).min() else panic("it has a sign")
  needed = Area { left: 0, top: 0, right: width_of(name) * size / 80, bottom: size }.grown(size)
  lines = plan.all("line")
  for x in plan.view.left..plan.view.right by size {
    for y in plan.view.top..plan.view.bottom by size {
      place = needed.moved(x, y)
      if is_within(place, plan.view)
          and taken.all(area => are_apart(place, area))
          and lines.all(line => not line.crosses(place)) {
        return true
      }
    }
  }

  false
}

// A route's lines are those that are drawn like the sample beside its heading.
fn expect_lines(plan: PrintedPlan, sample: Shape, poster: Poster, level: Int, route: Route) {
  var runs = List<List<Point>>()
  for index, spot in route.spots {
    if spot.level != level { continue }
    if index == 0 or route.spots[index - 1].level != level { runs.push([]) }
    runs[runs.size - 1].push(spot.point)
  }

  lines = plan.all("polyline").filter(line => line.stroke() == sample.stroke())
  expect lines.map(line => line.points().map(point => meant(poster, square_at(point)))) == runs

  // Each arrowhead is on a step of the route and points along it.
  arrowheads = plan.all("polygon")
    .filter(arrow => arrow.value("fill") == sample.value("stroke"))
    .map(arrow => (meant(poster, arrow.square()), meant_way(poster, arrow.heading())))
  for (point, way) in arrowheads {
    expect runs.any(run => any i in 1..run.size {
      run[i] == point and run[i - 1].step(way) == point
    })
  }

  // None is on a one-way door. Each line ends with one, unless it would be on such a door there.
  doors = plan.all("polygon")
    .filter(arrow => arrow.value("fill") == "#22272b")
    .map(arrow => Area.at(middle_of(arrow.square())).grown(500))
  for arrow in plan.all("polygon").filter(arrow => arrow.value("fill") == sample.value("stroke")) {
    area = Area.around(arrow.points()) else panic("it has corners")
    expect doors.all(door => are_apart(area, door.grown(-1)))
  }

  for line in lines.filter(line => line.points().size > 1) {
    end = line.points()[line.points().size - 1]
    width = line.number("stroke-width")
    reach = 2 * if line.stroke().1 { width } else { (2 * width).ceil_div(3) }
    expect arrowheads.any(((point, _)) => point == meant(poster, square_at(end)))
      or doors.any(door => not are_apart(Area.at(end).grown(reach), door))
  }
}

// What a route's column has to say, going by its squares alone.
fn words_for(building: Building, title: Str, spots: [Spot]) -> List<Text> {
  var legs = List<Text>(), steps = 0, centimetres = 0
  for index in 1..spots.size {
    here = spots[index]
    climb = here.level - spots[index - 1].level
    steps += 1
    centimetres += if climb == 0 { building.square.units } else { building.flight.units }
    if spots.get(index + 1) is some(next) and next.level - here.level == climb { continue }

    metres = (steps * building.square.units + 99) / 100
    floors =
      "{steps} floor{if steps > 1 { "s" } else { "" }}, to {building.floors[here.level].name}"
    leg: Text = match (climb, building.tile(here)) {
      (0, :stairs(letter)) => "Follow the line {metres} m to stair {Char(letter)}."
      (0, :exit) => "Follow the line {metres} m to the exit."
      (-1, _) => "Go down {floors}."
      (1, _) => "Go up {floors}."
      else => panic("a walk ends at stairs or an exit")
    }

    legs.push("{legs.size + 2}. {leg}")
    steps = 0
  }

  ["{title}, {(centimetres + 99) / 100} m"] + legs
}

// The rule in NOTES.md for the first sentence.
fn turn_for(building: Building, poster: Poster, spots: [Spot]) -> Text {
  if spots[1].point == meant(poster, Point { x: 0, y: -1 }) {
    return "1. Go through the door ahead."
  }

  for back in 0..=2 {
    if spots[back].point != meant(poster, Point { x: 0, y: back }) { break }
    if building.tile(spots[back]) is not :floor { break }
    if spots[back + 1].point == meant(poster, Point { x: -1, y: back }) { return "1. Turn left." }
    if spots[back + 1].point == meant(poster, Point { x: 1, y: back }) { return "1. Turn right." }
  }

  "1. Turn around."
}

fn expect_routes(page: Page, building: Building, levels: [Int], poster: Poster, routes: [Route]) {
  var samples = List<Shape>()
  for index, route in routes {
    var words = words_for(building, ["First route", "Second route"][index], route.spots)
    words.insert(1, turn_for(building, poster, route.spots))
    expect page.column(index) == words

    samples.push(page.sample_for(words[0], "polyline"))
    for at, plan in page.plans {
      expect_lines(plan, samples[index], poster, levels[at], route)
    }
  }

  for plan in page.plans {
    expect plan.all("polyline").all(line => samples.any(sample => sample.stroke() == line.stroke()))
  }

  match samples {
    [] => expect page.column(0).first() == "No way out from here" and page.column(1).is_empty()
    [_] => expect page.column(1).first() == "No second route"
    // They can be told apart in color, and in black and white.
    [first, second, ..] =>
      expect first.stroke().0 != second.stroke().0 and first.stroke().1 != second.stroke().1
  }
}

// How far down the page a square of the drawing is, and how far to the right.
fn reading_order(poster: Poster, point: Point) -> (Int, Int) {
  (east, south) = (point.x - poster.reader.x, point.y - poster.reader.y)
  (dx, dy) = (poster.facing.dx, poster.facing.dy)
  (-(east * dx + south * dy), south * dx - east * dy)
}

const titles: List<(Equipment, Text)> = [
  (:extinguisher, "Extinguisher"),
  (:fire_alarm, "Fire alarm"),
  (:first_aid_kit, "First aid kit"),
]

// The reader's plan alone has symbols. Each points to the middle of a square with that equipment,
// which no other symbol covers. Returns how many there are.
fn expect_true_symbols(page: Page, poster: Poster, floor: Floor) -> Size {
  key = page.equipment_key()
  expect key.map(((_, meaning)) => meaning)
    == titles.filter(((kind, _)) => floor.equipment.values().has(kind)).map(((_, title)) => title)
  expect Set.of(key.map(((picture, _)) => picture)).size == key.size
  expect page.plans[1..].all(plan => page.symbols(plan).is_empty())

  symbols = page.symbols(page.plans[0])
  for symbol in symbols {
    square = square_at(symbol.points_to)
    expect symbol.points_to == middle_of(square)
    expect titles.has((floor.equipment[meant(poster, square)], symbol.meaning))
    expect symbols.all(other => other == symbol or not other.box.has(symbol.points_to))
    on_page = page.plans[0].on_page(symbol.box)
    expect on_page.width() > 52 and on_page.height() > 52
  }

  expect Set.of(symbols.map(symbol => symbol.points_to)).size == symbols.size
  symbols.size
}

// What the poster has to say about equipment, going by the slow model.
fn sentences_for(building: Building, floor: Floor, poster: Poster) -> List<Text> {
  if floor.equipment.is_empty() { return [] }
  model = reach_model.Walks.new(floor)
  titles.filter_map(((wanted, title)) => {
    (steps, point) = try floor.equipment
      .filter_map((at, kind) => {
        if kind == wanted { (try model.in_reach(poster.reader, at), at) } else { none }
      })
      .min_by(((count, at)) => (count, reading_order(poster, at)))
    if point == poster.reader { return "{title}: right here." }
    place: Text = match (floor.tile(point), floor.room_name(floor.patch(point))) {
      (:stairs(letter), _) => ", on stair {Char(letter)}"
      (_, some(name)) => ", in {name}"
      (_, none) => ""
    }

    "{title}: {(steps * building.square.units + 99) / 100} m away{place}."
  })
}

fn expect_page(page: Page, building: Building, level: Size, poster: Poster, routes: [Route]) {
  var levels: List<Int> = [level]
  for route in routes {
    // Every step that isn't a flight has to be on some plan.
    for index in 1..route.spots.size {
      (from, to) = (route.spots[index - 1], route.spots[index])
      if from.point != to.point { levels.push_unique(to.level) }
    }
  }

  expect page.plans.map(plan => plan.title) == levels.map(shown => {
    "{if shown == level { "This floor" } else { "Then" }}: {building.floors[shown].name}"
  })

  for index, plan in page.plans {
    expect_floor(page, plan, poster, building.floors[levels[index]].value)
    expect_readable_names(page, plan, poster, building.floors[levels[index]].value)
  }

  place = building.floors[level].name
  expect page.shapes.any(text => text.words.split_text(" · ").last()?.cut(',').0 == place)
  expect_routes(page, building, levels, poster, routes)
  expect page.equipment_sentences() == sentences_for(building, building.floors[level].value, poster)
  floor = building.floors[level].value
  expect expect_true_symbols(page, poster, floor) == floor.equipment.size
  expect_mark(page)
  expect_plans_apart(page)
  expect_signs_hide_nothing(page)
  expect_no_spills(page)
}

fn expect_true_posters(building: Building) {
  var router = Router.new(building), done = 0
  document = printed(building)
  expect document.crowded == 0
  pages = read_pages(document.html)
  for level, floor in building.floors {
    for poster in floor.posters {
      routes = escape.find(edit router, Spot { level, point: poster.reader }).routes()
      expect_page(pages[done], building, level, poster, routes)
      done += 1
    }
  }

  expect pages.size == done
}

test "the example's posters show the drawing as their readers see it" {
  expect_true_posters(linden_court())
}

test "a poster on any wall or door of any building is true to the drawing" (seed: u64) {
  expect_true_posters(with_every_poster(random_building(seed)))
}

// Signs keep their size on paper, so a distant wall, which shrinks the plan, crowds them together.
fn with_distant_wall(take building: Building, x: Int, y: Int) -> Building {
  for edit frozen in building.floors {
    frozen.edit_value(floor => floor.paint([(Point { x, y }, :wall)]))
  }

  building
}

test "a poster is true to the drawing at any scale" (seed: u64, x: i8, y: i8) {
  building = with_distant_wall(random_building(seed), x, y)
  expect_true_posters(with_every_poster(building))
}

test "a poster is true with any names, typed anywhere, at any scale" (seed: u64, x: i8, y: i8) {
  building = with_distant_wall(with_random_names(random_building(seed), seed, 3), x, y)
  expect_true_posters(with_every_poster(building))
}

test "a poster is true with any equipment, at any scale" (
  seed: u64,
  x: i8,
  y: i8,
  is_shrunk: Bool,
) {
  var building = with_random_equipment(with_random_names(random_building(seed), seed, 12), seed, 3)
  if seed % 2 == 0 {
    (building.emergency_number, building.assembly_point) = ("112", "the gate")
  }

  if is_shrunk { building = with_distant_wall(building, x, y) }
  expect_true_posters(with_every_poster(building))
}

// Each staircase shifts between its corner and the square beside it, by way of floors that have
// both.
test "a poster is true in a building whose flights don't line up" (seed: u64, shifts: [u8; 4]) {
  var building = random_building(seed)
  for level in 0..building.floors.size {
    for index, (corner, beside, y) in [(0, 1, 0), (4, 3, 0), (0, 1, 3), (4, 3, 3)] {
      phase = (level + Int(shifts[index])) % 4
      stairs = Tile.stairs(u8('A' + index))
      building.floors[level].edit_value(floor => floor.paint([
        (Point { x: corner, y }, if phase == 0 { Tile.wall } else { stairs }),
        (Point { x: beside, y }, if phase == 2 { Tile.wall } else { stairs }),
      ]))
    }
  }

  expect_true_posters(with_every_poster(building))
}

test "a poster is true when its route changes staircases on every floor" {
  expect_true_posters(with_every_poster(sketch([
    "A.*|##", "A.B|##", "C.B|##", "C.D|##", "E.D|##", "E.F|##", "G.F|##", "G.#|##",
  ])))
}

test "a poster is true when its route comes back to its floor, or crosses a wide staircase" {
  expect_true_posters(
    with_every_poster(sketch(each(["#.A#B.*"[..], "  A.B"], ["*.A#", "  AAA", "   #A.#"])))
  )
}

// The reader's own plan, on a poster that's added to the example.
fn example_plan_from(level: Size, x: Int, y: Int, facing: Direction) -> PrintedPlan {
  page_at(with_poster(linden_court(), level, x, y, facing), level, x, y).plans[0]
}

test "the words YOU ARE HERE don't hide the exit or the staircase that a route leads to" {
  (plan, goal) = each(
    (example_plan_from(1, 32, 10, :east), "EXIT"[..]),
    (example_plan_from(0, 5, 4, :south), "A"),
  )
  [(here, _)] = plan.boxes().filter(((_, words)) => words == "YOU ARE HERE") else panic("it's once")
  expect plan.boxes().any(((_, words)) => words == goal)
  expect plan.boxes().all(((box, words)) => words != goal or are_apart(box, here))
}

test "no sign hides the door that a poster hangs on" {
  building =
    with_posters_where(linden_court(), (floor, poster) => floor.tile(poster.ahead()) is not :wall)
  for page in pages_of(building) { expect_signs_hide_nothing(page) }
}

test "a floor has a plan if the directions say to follow the line across its stairs" {
  building = sketch(["*.AA", "  AAAAAA", "      AA..|         #"])
  [page] = pages_of(with_poster(building, 2, 9, 0, :south)) else panic("it has one poster")
  expect page.column(0)[3..5]
    == ["3. Go down 1 floor, to Floor 1.", "4. Follow the line 5 m to stair A."]
  expect page.plans.map(plan => plan.title)
    == ["This floor: Floor 2", "Then: Floor 1", "Then: Floor 0"]
}

test "a poster doesn't send its reader past stairs that are just as short a way" {
  building = with_poster(with_poster(block(), 1, 22, 2, :south), 2, 31, 2, :south)
  expect page_at(building, 1, 22, 2).directions() == [
    "First route, 32 m",
    "1. Turn right.",
    "2. Follow the line 2 m to stair C.",
    "3. Go down 1 floor, to Ground.",
    "4. Follow the line 22 m to the exit.",
    "Second route, 32 m",
    "1. Turn right.",
    "2. Follow the line 12 m to stair B.",
    "3. Go down 1 floor, to Ground.",
    "4. Follow the line 12 m to the exit.",
  ]
  expect page_at(building, 2, 31, 2).directions() == [
    "First route, 49 m",
    "1. Turn around.",
    "2. Follow the line 1 m to stair D.",
    "3. Go down 2 floors, to Ground.",
    "4. Follow the line 32 m to the exit.",
    "Second route, 49 m",
    "1. Turn right.",
    "2. Follow the line 11 m to stair C.",
    "3. Go down 2 floors, to Ground.",
    "4. Follow the line 22 m to the exit.",
  ]
}

test "a poster puts a shorter route before one with nearer stairs" {
  words = page_at(with_poster(block(), 1, 10, 2, :south), 1, 10, 2).directions()
  expect words[0] == "First route, 20 m" and words[2] == "2. Follow the line 10 m to stair A."
  expect words[5] == "Second route, 22 m" and words[7] == "2. Follow the line 2 m to stair B."
}

test "a name that's typed in a corner, or on a route, is printed clear of it in its own room" {
  var building = linden_court()
  for (point, name) in [
    (Point { x: 11, y: 14 }, "Playroom"),
    (Point { x: 5, y: 1 }, "Dining room"),
  ] {
    building.floors[1].edit_value(floor => {
      floor.clear_room_name(point)
      floor.add_room_name(point, name)
    })
  }

  poster = Poster { reader: Point { x: 28, y: 6 }, facing: :north }
  plan = page_at(building, 1, 28, 6).plans[0]
  ground = building.floors[1].value
  for point, name in ground.room_names {
    area = plan.room_name(name) else panic("{name} is printed")
    expect is_in_room(area, poster, ground, point)
    expect plan.route_areas().all(route => are_apart(area, route))
  }
}

test "no route strikes through the name of a narrow corridor" {
  page = page_at(linden_court(), 3, 1, 7)
  area = page.plans[0].room_name(each("Corridor", "East landing")) else panic("it's printed")
  expect page.plans[0].route_areas().all(route => are_apart(area, route))
  expect page.plans[0].all("line").all(line => not line.crosses(area))
  expect page.column(0)[0] == "First route, 49 m" and page.column(1)[0] == "Second route, 54 m"
}

test "a name that's clear where it was typed stays there" {
  poster = Poster { reader: Point { x: 28, y: 6 }, facing: :north }
  (name, x, y) = each(("Playroom"[..], 6, 12), ("Dining room", 10, 2), ("Kitchen", 22, 2))
  area = page_at(linden_court(), 1, 28, 6).plans[0].room_name(name) else panic("it's printed")
  expect area.middle().x == middle_of(Point { x: x - 28, y: y - 6 }).x
  expect meant(poster, square_at(area.middle())) == Point { x, y }
}

// A corridor with an exit, and below it some rooms of one square each. Every room has this name
// after its number.
fn row_of_cupboards(count: Int, name: Str) -> Building {
  var building = sketch([
    "{"##".repeat(count)}|*{"..".repeat(count)}|{"#+".repeat(count)}|{"#.".repeat(count)}#",
  ])
  building.floors[0].edit_value(floor => {
    floor.add_room_name(Point { x: 2 * count - 1, y: 1 }, "Corridor")
    for index in 0..count {
      floor.add_room_name(Point { x: 2 * index + 1, y: 3 }, "{index} {name}")
    }
  })

  with_poster(building, 0, 2 * count - 1, 1, :north)
}

test "names too wide for their rooms are all set aside, with no line through any of them" {
  building = row_of_cupboards(12, "Storeroom")
  expect_true_posters(building)
  plan = pages_of(building)[0].plans[0]
  for _, name in building.floors[0].room_names {
    area = plan.room_name(name) else panic("{name} is printed")
    expect plan.all("line").all(line => not line.crosses(area))
  }
}

test "names are left out only once the plan is full" {
  building = row_of_cupboards(40, "W".repeat(40))
  expect_true_posters(building)
  plan = pages_of(building)[0].plans[0]
  expect 15
    <= building.floors[0].room_names.count((_, name) => plan.room_name(name) is not none)
    < 41
}

// No sign is on anything of another plan: its frame, its routes, its exits, its mark or its signs.
fn expect_no_spills(page: Page) {
  signs = page.plans.map(plan => plan.boxes().map(((box, _)) => plan.on_page(box)))
  for index, plan in page.plans {
    needed = vital_areas(page, plan).map(area => plan.on_page(area)) + signs[index] + [plan.frame]
    for other, boxes in signs {
      expect other == index or boxes.all(box => needed.all(area => are_apart(box, area)))
    }
  }
}

test "no sign spills onto another plan, and a full plan leaves out unused staircases first" {
  building = crowded_tower(30)
  poster = building.floors[30].posters[0]
  page = pages_of(building)[0]
  expect page.plans.size == 31
  expect_no_spills(page)
  for index, plan in page.plans {
    expect_readable_names(page, plan, poster, building.floors[30 - index].value)
    expect plan.signs().map(((_, words)) => words).sorted() == match index {
      0 => ["A", "A", "YOU ARE HERE"]
      30 => ["A", "EXIT"]
      else => ["A", "A"]
    }
  }
}

test "no sign spills however small the plans get" {
  expect_no_spills(pages_of(crowded_tower(each(2, 9, 20, 64, 130)))[0])
}

test "a plan with too many exits keeps the signs that its reader needs most" {
  building = sketch([List.filled(40, "*#".repeat(40)).join("|#|") + "|A#.#|..*#"])
  page = page_at(with_poster(building, 0, 1, 80, :north), 0, 1, 80)
  expect_signs_hide_nothing(page)
  signs = page.plans[0].signs()
  expect signs.has((Point { x: 0, y: 0 }, "YOU ARE HERE"))
    and signs.has((Point { x: 1, y: 0 }, "EXIT"))
  expect 100 < signs.size < 1600
}

// The page of the example's poster whose reader stands here, once every page has been checked.
fn checked_page(building: Building, level: Size, x: Int, y: Int) -> Page {
  expect_true_posters(building)
  page_at(building, level, x, y)
}

test "a poster names the nearest equipment of each kind on its own floor" {
  building = equipped_court()
  expect checked_page(building, 1, 28, 6).equipment_sentences() == [
    "Extinguisher: 15 m away, in Kitchen.",
    "Fire alarm: 5 m away, in Hall.",
    "First aid kit: 35 m away, in Playroom.",
  ]
  expect checked_page(building, 1, 1, 7).equipment_sentences() == [
    "Extinguisher: 12 m away, in Hall.",
    "Fire alarm: 31 m away, in Hall.",
    "First aid kit: 17 m away, in Playroom.",
  ]
}

test "a poster on the boiler room's door has it straight ahead, and leaves the others as they were" {
  building = with_poster(linden_court(), 0, 15, 6, :north)
  page = checked_page(building, 0, 15, 6)
  expect page.squares(page.plans[0])[Point { x: 0, y: -1 }] == :door
  expect page.column(0)[..2] == ["First route, 52 m", "1. Turn left."]
  expect page.column(1)[0] == "No second route"

  var pages = pages_of(building)
  expect pages.remove(1) == page and pages == pages_of(linden_court())
}

test "a poster on a flat's door is turned for its reader, and has their routes and equipment" {
  building =
    with_poster(with_equipment_at(linden_court(), 2, :extinguisher, [(16, 6)]), 2, 6, 8, :south)
  page = checked_page(building, 2, 6, 8)
  expect page.column(0)[0] == "First route, 42 m" and page.column(1)[0] == "Second route, 45 m"
  squares = page.squares(page.plans[0])
  expect squares[Point { x: 4, y: 3 }] == :door and squares[Point { x: 4, y: 4 }] == :stairs('A')
  expect page.equipment_sentences() == ["Extinguisher: 12 m away, in Corridor."]
}

test "a poster on the door of a staircase sends its reader through it" {
  page = checked_page(with_poster(linden_court(), 2, 2, 6, :north), 2, 2, 6)
  expect page.column(0)[1] == "1. Go through the door ahead."
  expect page.column(1)[1] == "1. Turn right."
}

test "hanging posters changes no square and no route" (seed: u64) {
  bare = random_building(seed)
  hung = with_every_poster(bare)
  var before = Router.new(bare), after = Router.new(hung)
  for level, floor in bare.floors {
    expect hung.floors[level].tiles == floor.tiles
    for point in floor.tiles.keys() {
      start = Spot { level, point }
      expect escape.find(edit after, start).routes() == escape.find(edit before, start).routes()
    }
  }
}

test "a poster doesn't send its reader through a door that they can't come back through" {
  building = with_equipment_at(linden_court(), 3, :extinguisher, [(20, 7)])
  expect checked_page(building, 3, 1, 7).equipment_sentences().is_empty()
  expect checked_page(building, 3, 29, 8).equipment_sentences()
    == ["Extinguisher: 10 m away, in East landing."]

  page = checked_page(with_equipment_at(building, 3, :extinguisher, [(15, 1)]), 3, 1, 7)
  expect page.equipment_sentences() == ["Extinguisher: 20 m away, in Flat 5."]
  expect page.column(0)[0] == "First route, 49 m" and page.column(1)[0] == "Second route, 54 m"
}

test "the distance to equipment is the walk there, rounded up, whichever way leads back" {
  (way, square, metres) = each(
    (Direction.north, Length(1), 15),
    (Direction.south, Length(1), 39),
    (Direction.south, Length(0.75), 30),
  )
  var building = Building {
    ..with_equipment_at(linden_court(), 1, :extinguisher, [(26, 1)]),
    square,
  }

  building.floors[1].edit_value(floor => floor.paint([(Point { x: 22, y: 5 }, :one_way_door(way))]))
  expect checked_page(building, 1, 28, 6).equipment_sentences()
    == ["Extinguisher: {metres} m away, in Kitchen."]
}

test "of equipment that's as near, a poster names what's higher up, even on stairs or right here" {
  (count, words) =
    each((2, "12 m away, in Playroom"[..]), (3, "5 m away, on stair A"), (4, "right here"))
  building =
    with_equipment_at(linden_court(), 1, :extinguisher, [(10, 4), (6, 14), (1, 4), (1, 7)][..count])
  expect checked_page(building, 1, 1, 7).equipment_sentences() == ["Extinguisher: {words}."]
}

test "an arrowhead that would be on a one-way door moves back along its line" {
  building = with_poster(sketch(["{"#".repeat(60)}|{".".repeat(58)}>*"]), 0, 0, 1, :north)
  arrows = checked_page(building, 0, 0, 1).plans[0].all("polygon")
  expect arrows.map(arrow => arrow.square().x).filter(x => x > 52) == [56, 58]  // 58 is the door
}

test "each symbol points to its equipment's square on the turned plan" {
  page = checked_page(equipped_court(), 1, 1, 7)
  expect page.symbols(page.plans[0])
      .map(symbol => (symbol.meaning, square_at(symbol.points_to)))
      .sorted_by(((_, at)) => at.y)
    == [
      ("First aid kit", Point { x: -7, y: 0 }),
      ("Extinguisher", Point { x: 1, y: 11 }),
      ("Extinguisher", Point { x: 6, y: 25 }),
      ("Fire alarm", Point { x: 0, y: 31 }),
    ]
}

test "a symbol stays on its square, unless a route, a sign or the reader's mark is there" {
  (level, x, y, stays) =
    each((3, 15, 1, true), (3, 20, 7, false), (1, 1, 7, false), (1, 2, 2, false))
  page =
    checked_page(with_equipment_at(linden_court(), level, :extinguisher, [(x, y)]), level, 1, 7)
  [symbol] = page.symbols(page.plans[0]) else panic("there's one")
  expect symbol.box.has(symbol.points_to) == stays
  expect page.plans[0].route_areas().all(route => are_apart(symbol.box, route))
  expect page.plans[0].on_page(symbol.box)
    .grown(90)
    .has(page.plans[0].on_page(Area.at(symbol.points_to)).middle())
}

test "the words YOU ARE HERE don't hide where equipment is" {
  x = each(21..28)
  page = page_at(with_equipment_at(linden_court(), 1, :fire_alarm, [(x, 6)]), 1, 28, 6)
  [symbol] = page.symbols(page.plans[0]) else panic("there's one")
  expect page.plans[0].boxes().all(((box, _)) => box == symbol.box or not box.has(symbol.points_to))
}

test "a floor with too much equipment loses the letters of unused stairs, and then some symbols" {
  building = with_random_equipment(linden_court(), 1, 1)
  poster = building.floors[1].posters[1]
  page = page_at(building, 1, poster.reader.x, poster.reader.y)
  expect 100
    < expect_true_symbols(page, poster, building.floors[1].value)
    < building.floors[1].equipment.size
  expect_signs_hide_nothing(page)
  expect page.plans[0].boxes()
      .map(((_, words)) => words)
      .filter(words => not words.starts_with("picture"))
      .sorted()
    == ["EXIT", "EXIT", "YOU ARE HERE"]
}

test "a one-way door's arrow isn't hidden by the route through it" {
  shapes = checked_page(
    with_equipment_at(linden_court(), 3, :extinguisher, [(20, 7)]),
    3,
    1,
    7,
  ).plans[0].shapes
  at = shapes.find_where(shape => shape.tag.name == "polygon" and shape.value("fill") == "#22272b")
    else panic("the door has an arrow")
  expect shapes[at].square() == Point { x: 0, y: 18 }
  expect shapes[at..].all(shape => shape.tag.name != "polyline")
}

// The words between the header and the line that says which way is up.
fn notices_on(page: Page) -> List<Shape> {
  up = page.sample_for("Up on this plan is straight ahead of you.", "polygon").points()[0].y
  page.shapes.filter(shape => shape.tag.name == "text" and 370 < shape.number("y") < up)
}

test "every poster says whom to call and where to meet, in large letters, if they're set" {
  (emergency_number, call): (Notice, List<Text>) = each(("112", ["Call 112"]), ("", []))
  var building = Building {
    ..linden_court(),
    emergency_number,
    assembly_point: "the linden tree <by the gate>",
  }

  // The cellar's poster has no route.
  building.floors[0].edit_value(floor => floor.paint([(Point { x: 2, y: 5 }, :wall)]))
  expect_true_posters(building)
  for page in pages_of(building) {
    notices = notices_on(page)
    expect notices.map(text => text.words) == call + ["Meet at: the linden tree <by the gate>"]
    expect notices.all(text => text.number("font-size") >= 60)
  }
}

test "with the longest notices, no words overlap and the directions are as they were" {
  text: Text = each(
    "the old linden tree, across the yard and behind the bicycles",
    "W".repeat(60),
    "MOW THE WHOLE WIDE MEADOW".pad_end(60, 'W'),
    "WWWW ".repeat(12).trim_end() + "W",
    "木".repeat(60),
  )
  building = Building { ..equipped_court(), emergency_number: text, assembly_point: text }
  expect_true_posters(building)
  plain = pages_of(linden_court())
  for index, page in pages_of(building) {
    notices = notices_on(page)
    expect notices.map(line => line.words).join("").replace(" ", "")
      == "Call{text}Meetat:{text}".replace(" ", "")
    expect notices.all(line => line.number("font-size") >= 30)
    expect direction_shapes(page) == direction_shapes(plain[index])

    words = page.shapes.filter(shape => shape.tag.name == "text")
    drawn = page.plans.flat_map(plan => {
      plan.boxes().map(((box, _)) => plan.on_page(box)) + [plan.frame]
    })

    for line in words.filter(
      line => notices.has(line) or page.equipment_sentences().has(line.words)
    ) {
      expect is_within(line.letters(), Area { left: 100, top: 380, right: 2000, bottom: 2150 })
      expect words.all(other => other == line or are_apart(line.letters(), other.letters()))
      expect drawn.all(area => are_apart(line.letters(), area))
    }
  }
}

fn direction_shapes(page: Page) -> List<Shape> {
  page.shapes.filter(shape => shape.tag.name == "text" and 2150 < shape.number("y") < 2650)
}
