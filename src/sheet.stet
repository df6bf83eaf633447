// What one poster shows, already turned for its reader. The screen and the page both draw this.
import ./building { Building, Metres, Spot }
import ./directions
import ./escape
import ./floor { Equipment, Floor, Letter, Poster, Tile }
import ./geometry { Area, Point }
import ./poster_rules
import ./reach
import ./rules
import ./survey
import ./turning { page_direction, page_point }
import ./walking { Route, Router }

pub table Rank | title: Str {
  first        | "First route"
  second       | "Second route"
}

// An unbroken part of a route on one floor.
pub data Stretch { rank: Rank, points: List<Point> }

// One floor, in the page's coordinates.
pub data Plan { floor: Floor, stretches: List<Stretch> }

pub fn Plan.area(self) -> Area {
  Area.around(@floor.tiles.keys()) else panic("a poster or a route is on this floor")
}

pub data Instructions { rank: Rank, length: Metres, sentences: List<Text> }

pub fn Instructions.heading(self) -> Text { "{@rank.title}, {@length.to_int(:up)} m" }

// The equipment of one kind that the reader is sent to, at this square of the page.
pub data Nearest { kind: Equipment, square: Point, steps: Int, walk: Metres }

pub data Sheet {
  building_name: Text,
  notices: List<Text>,  // whom to call and where to meet
  reader: Spot,         // on the drawing
  landing: Letter?,
  staircases: List<Letter>,  // those that the routes use
  here: Plan,                // The reader is at its (0, 0).
  onward: List<Plan>,        // the other floors that the routes walk across
  instructions: List<Instructions>,
  nearest: List<Nearest>,  // for each kind that has one in reach
}

// Every poster in the building, from the lowest floor up.
pub fn all(edit router: Router) -> List<Sheet> {
  claim identical(router.building, old router.building)
  claim poster_rules.are_sheets_of(result, router.building)

  var sheets = List<Sheet>()
  for level, floor in copy router.building.floors {
    for poster in floor.posters { sheets.push(Sheet.new(edit router, level, poster)) }
  }

  sheets
}

fn Sheet.new(edit router: Router, level: Size, poster: Poster) -> Sheet {
  proved require level < router.building.floors.size
  proved require router.building.floors[level].can_hang(poster)
  claim identical(router.building, old router.building)
  claim poster_rules.is_sheet_of(result, router.building, level, poster)

  reader = Spot { level, point: poster.reader }
  routes = escape.find(edit router, reader).routes()
  building = router.building
  Sheet {
    building_name: building.name,
    notices: notices(building),
    reader,
    landing: survey.landing_of(building.floors[level].value, poster),
    staircases: routes.flat_map(route => escape.staircases(building, route)),
    here: Plan.new(building, level, poster, routes),
    onward: onward_plans(building, level, poster, routes),
    instructions: instructions(building, poster, routes),
    nearest: nearest_equipment(building, level, poster),
  }
}

fn notices(building: Building) -> List<Text> {
  var lines = List<Text>()
  if not building.emergency_number.is_blank() { lines.push("Call {building.emergency_number}") }
  if not building.assembly_point.is_blank() { lines.push("Meet at: {building.assembly_point}") }
  lines
}

fn onward_plans(building: Building, level: Int, poster: Poster, routes: [Route]) -> List<Plan> {
  claim poster_rules.are_onward_plans(result, building, level, poster, routes)

  levels_walked(routes)
    .filter(other => other != level)
    .map(other => Plan.new(building, other, poster, routes))
}

fn instructions(building: Building, poster: Poster, routes: [Route]) -> List<Instructions> {
  proved require every route in routes {
    rules.is_escape_from_poster(building, poster, route.spots)
  }

  claim poster_rules.are_instructions(result, poster, routes)

  List.filled_by(routes.size, index => Instructions {
    rank: Rank.all[index],
    length: routes[index].length,
    sentences: directions.describe(building, routes[index], poster),
  })
}

fn nearest_equipment(building: Building, level: Size, poster: Poster) -> List<Nearest> {
  claim poster_rules.are_nearest(result, building, level, poster)

  nearest_of_each_kind(equipment_in_reach(building, level, poster))
}

fn equipment_in_reach(building: Building, level: Size, poster: Poster) -> List<Nearest> {
  claim poster_rules.are_nearest(result, building, level, poster)

  equipment = building.floors[level].equipment
  if equipment.is_empty() { return [] }
  reader = Spot { level, point: poster.reader }
  in_reach = reach.squares(building, reader)
  var choices = List<Nearest>()
  for point, kind in equipment {
    invariant every named in choices {
      poster_rules.is_true_equipment(named, building, level, poster)
    }

    invariant every done, known in equipment {
      _rest.has(done)
        or poster_rules.has_as_near(choices, building, reader, Spot { level, point: done }, known)
    }

    steps = in_reach.get(Spot { level, point }) else continue
    choice = Nearest {
      kind,
      square: page_point(poster, point),
      steps,
      walk: building.square * steps,
    }

    prove poster_rules.stands_for(poster, choice.square, point)
    prove poster_rules.is_true_equipment(choice, building, level, poster)
    choices.push(choice)
    prove poster_rules.has_as_near(choices, building, reader, Spot { level, point }, kind)
  }

  choices
}

// A tie goes to the square that's highest on the page, and then leftmost.
fn nearest_of_each_kind(choices: [Nearest]) -> List<Nearest> {
  claim every named in result { choices.has(named) }
  claim every choice in choices {
    any named in result { named.kind == choice.kind and named.steps <= choice.steps }
  }

  Equipment.all.filter_map(kind => {
    choices
      .filter(choice => choice.kind == kind)
      .min_by(choice => (choice.steps, choice.square.y, choice.square.x))
  })
}

pub fn Sheet.equipment_sentences(self) -> List<Text> {
  floor = @here.floor
  @nearest.map(nearest => {
    if nearest.steps == 0 { return "{nearest.kind.title}: right here." }
    away = "{nearest.kind.title}: {nearest.walk.to_int(:up)} m away"
    if floor.tile(nearest.square) is :stairs(letter) { return "{away}, on stair {Char(letter)}." }
    room = floor.room_name(floor.patch(nearest.square)) else ""
    if room.is_blank() { "{away}." } else { "{away}, in {room}." }
  })
}

// The kinds that are on the reader's floor, in reach or not.
pub fn Sheet.equipment_kinds(self) -> List<Equipment> {
  Equipment.all.filter(kind => @here.floor.equipment.any((_, other) => other == kind))
}

pub fn Sheet.place(self) -> Text {
  if @landing is some(letter) {
    "{@here.floor.name}, by stair {Char(letter)}"
  } else {
    @here.floor.name
  }
}

// A floor that the routes only pass, from one flight straight to the next, isn't worth a plan.
fn levels_walked(routes: [Route]) -> List<Int> {
  claim every level: Int { result.has(level) == poster_rules.is_walked(level, routes) }

  var levels = List<Int>()
  for route in routes {
    for index in 1..route.spots.size {
      level = route.spots[index].level
      if route.spots[index - 1].level == level { levels.push_unique(level) }
    }
  }

  levels
}

fn Plan.new(building: Building, level: Int, poster: Poster, routes: [Route]) -> Plan {
  claim poster_rules.is_plan_of(result, building, level, poster, routes)

  Plan {
    floor: page_floor(poster, building.floors[level].value),
    stretches: stretches_on(level, routes).map(stretch => {
      Stretch { rank: stretch.rank, points: stretch.points.map(point => page_point(poster, point)) }
    }),
  }
}

// The parts of the routes that are on one floor, in the drawing's coordinates.
pub fn stretches_on(level: Int, routes: [Route]) -> List<Stretch> {
  claim poster_rules.shows_routes(unturned, result, level, routes)

  var stretches = List<Stretch>()
  for index, route in routes {
    for start, spot in route.spots {
      if spot.level != level or (start > 0 and route.spots[start - 1].level == level) { continue }
      stretches.push(Stretch { rank: Rank.all[index], points: points_on_floor(route, start) })
    }
  }

  stretches
}

// To a reader at the origin who faces north, the page's coordinates are the drawing's.
const unturned = Poster { reader: Point { x: 0, y: 0 }, facing: :north }

// The route's squares from `start` until it ends or leaves that floor.
fn points_on_floor(route: Route, start: Size) -> List<Point> {
  rest = route.spots[start..]
  count = rest.find_where(spot => spot.level != rest[0].level) else rest.size
  rest[..count].map(spot => spot.point)
}

fn page_floor(poster: Poster, floor: Floor) -> Floor {
  claim poster_rules.shows_floor(poster, result, floor)
  claim poster_rules.shows_equipment(poster, result, floor)

  var turned = Floor.new(floor.name)
  turned.paint(
    floor.tiles.map((point, tile) => (page_point(poster, point), page_tile(poster, tile)))
  )
  for point, name in floor.room_names { turned.add_room_name(page_point(poster, point), name) }
  add_equipment(edit turned, poster, floor)
  turned
}

fn add_equipment(edit turned: Floor, poster: Poster, floor: Floor) {
  proved require every square: Point { not turned.equipment.has(square) }
  claim identical(turned.tiles, old turned.tiles) and turned.name == old turned.name
  claim poster_rules.shows_equipment(poster, turned, floor)

  for point, kind in floor.equipment {
    invariant every done, known in floor.equipment {
      _rest.has(done) or any square: Point {
        poster_rules.stands_for(poster, square, done) and turned.equipment.get(square) == known
      }
    }

    invariant every square, known in turned.equipment {
      any done: Point {
        poster_rules.stands_for(poster, square, done) and floor.equipment.get(done) == known
      }
    }

    turned.equip(page_point(poster, point), kind)
  }
}

fn page_tile(poster: Poster, tile: Tile) -> Tile {
  if tile is :one_way_door(way) { :one_way_door(page_direction(poster, way)) } else { tile }
}
