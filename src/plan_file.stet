// The saved plan. It's JSON in which each floor is a picture, so that people can read it too.
import json { Json }
import ./building { Building, Length, Notice }
import ./floor { Equipment, Floor, Letter, Poster, Tile }
import ./geometry { Area, Direction, Point }

data SavedPlan {
  name: Text = "",
  limit_metres: Length,
  square_metres: Length,
  flight_metres: Length,
  extinguisher_limit_metres: Length? = none,
  emergency_number: Notice? = none,
  assembly_point: Notice? = none,
  floors: List<SavedFloor>,
}

// `x` and `y` count from the first character of the first row, which is the same on every floor.
data SavedFloor {
  name: Text,
  rows: List<Text>,
  rooms: List<SavedRoom> = [],
  posters: List<SavedPoster> = [],
  equipment: List<SavedEquipment>? = none,  // It's left out if there's none.
}

data SavedRoom { x: Size, y: Size, name: Text }
data SavedPoster { x: Size, y: Size, facing: Direction }
data SavedEquipment { x: Size, y: Size, kind: Equipment }

SavedPlan is Json { is_saved = true }

pub data InvalidPlan { reason: Text }

fn symbol(tile: Tile) -> u8 {
  match tile {
    :outside => ' '
    :floor => '.'
    :wall => '#'
    :door => '+'
    :one_way_door(:north) => '^'
    :one_way_door(:east) => '>'
    :one_way_door(:south) => 'v'
    :one_way_door(:west) => '<'
    :stairs(letter) => letter
    :elevator => '%'
    :exit => '*'
  }
}

fn parse_tile(byte: u8) -> Tile? {
  match byte {
    ' ' => :outside
    '.' => :floor
    '#' => :wall
    '+' => :door
    '^' => :one_way_door(:north)
    '>' => :one_way_door(:east)
    'v' => :one_way_door(:south)
    '<' => :one_way_door(:west)
    '%' => :elevator
    '*' => :exit
    else => :stairs(try Letter.of(byte))
  }
}

// Saving never turns a door around, or makes stairs of an elevator.
claim every tile: Tile { parse_tile(symbol(tile)) == tile }

pub fn encode(building: Building) -> Text {
  drawn = Area.around(building.floors.flat_map(floor => floor.tiles.keys()))
  origin = Point { x: drawn?.left else 0, y: drawn?.top else 0 }
  saved = SavedPlan {
    name: building.name,
    limit_metres: building.limit,
    square_metres: building.square,
    flight_metres: building.flight,
    extinguisher_limit_metres: building.extinguisher_limit,
    emergency_number: if_set(building.emergency_number),
    assembly_point: if_set(building.assembly_point),
    floors: building.floors.map(floor => encode_floor(floor.value, origin)),
  }

  json.pretty(json.encode(saved)) + "\n"
}

fn if_set(notice: Notice) -> Notice? {
  if notice.is_empty() { none } else { notice }
}

fn encode_floor(floor: Floor, origin: Point) -> SavedFloor {
  var rows = List<List<u8>>()
  for point, tile in floor.tiles {
    (x, y) = (point.x - origin.x, point.y - origin.y)
    rows.grow_to(y + 1, [])
    rows[y].grow_to(x + 1, symbol(:outside))
    rows[y][x] = symbol(tile)
  }

  equipment = floor.equipment.map((at, kind) => SavedEquipment {
    x: at.x - origin.x,
    y: at.y - origin.y,
    kind,
  })

  SavedFloor {
    name: floor.name,
    rows: rows.map(row => row.utf8_lossy()),
    rooms: floor.room_names.map((at, name) => SavedRoom {
      x: at.x - origin.x,
      y: at.y - origin.y,
      name,
    }),
    posters: floor.posters.map(poster => SavedPoster {
      x: poster.reader.x - origin.x,
      y: poster.reader.y - origin.y,
      facing: poster.facing,
    }),
    equipment: if equipment.is_empty() { none } else { equipment },
  }
}

pub fn decode(contents: [u8]) -> Building {
  saved = json.decode_saved<SavedPlan>(contents) catch e { fail InvalidPlan { reason: "{e}" } }
  floors = saved.floors.map(floor => Frozen.of(decode_floor(floor)))
  if floors.is_empty() { fail InvalidPlan { reason: "it has no floors" } }

  Building {
    name: saved.name,
    limit: saved.limit_metres,
    square: saved.square_metres,
    flight: saved.flight_metres,
    extinguisher_limit: saved.extinguisher_limit_metres,
    emergency_number: saved.emergency_number else "",
    assembly_point: saved.assembly_point else "",
    floors,
  }
}

fn decode_floor(saved: SavedFloor) -> Floor {
  var floor = parse_floor(saved.name, saved.rows)
  for room in saved.rooms {
    point = Point { x: room.x, y: room.y }
    if floor.tile(point) is not :floor { fail invalid(floor, point, "a name isn't in a room") }
    floor.add_room_name(point, room.name)
  }

  for entry in saved.posters {
    poster = Poster { reader: Point { x: entry.x, y: entry.y }, facing: entry.facing }
    if not floor.can_hang(poster) {
      fail invalid(
        floor,
        poster.reader,
        "a poster's reader isn't in a room, facing a wall or a door",
      )
    }

    floor.hang(poster)
  }

  for entry in saved.equipment else [] {
    point = Point { x: entry.x, y: entry.y }
    if not floor.can_equip(point) {
      fail invalid(floor, point, "equipment isn't on floor or stairs")
    }

    if floor.equipment.has(point) { fail invalid(floor, point, "it has equipment twice") }
    floor.equip(point, entry.kind)
  }

  floor
}

pub fn parse_floor(name: Str, rows: [Text]) -> Floor {
  var floor = Floor.new(name), squares = List<(Point, Tile)>()
  for y, row in rows {
    for x, byte in row.bytes {
      point = Point { x, y }
      tile = parse_tile(byte) else fail invalid(floor, point, "the symbol is unknown")
      squares.push((point, tile))
    }
  }

  floor.paint(squares)
  for (point, tile) in squares {
    if tile is :stairs(letter)
        and point.neighbors().any(next => floor.tile(next) is :stairs(other) and other != letter) {
      fail invalid(floor, point, "stairs that touch have different letters")
    }
  }

  floor
}

fn invalid(floor: Floor, point: Point, problem: Str) -> InvalidPlan {
  InvalidPlan { reason: "{floor.name}, x {point.x}, y {point.y}: {problem}" }
}
