// Buildings for the other tests, and ways to add to them.
import random
import ./building { Building, Length, Spot }
import ./floor { Equipment, Floor, Poster, Tile }
import ./geometry { Area, Direction, Point }
import ./plan_file

pub fn at(x: Int, y: Int) -> Point { Point { x, y } }
pub fn spot(level: Int, x: Int, y: Int) -> Spot { Spot { level, point: Point { x, y } } }

// On an empty plan, these draw a corridor with an exit at its east end, and go to its middle.
pub const corridor_keys = "rLjjrkehh"

// Each picture is a floor in the saved plan's symbols, from the lowest up, with | between its rows.
pub fn sketch(pictures: [Str]) -> Building {
  floors = List.filled_by(pictures.size, level => {
    Frozen.of(
      plan_file.parse_floor("Floor {level}", pictures[level].split('|').map(row => "{row}"))
    )
  })

  Building { floors }
}

pub const example_plan: [u8] = embed "../examples/linden-court/plan.json"

pub fn linden_court() -> Building { plan_file.decode(example_plan) }

// Hangs a poster for a reader at (x, y).
pub fn with_poster(
  take building: Building,
  level: Size,
  x: Int,
  y: Int,
  facing: Direction,
) -> Building {
  building.floors[level].edit_value(floor => floor.hang(Poster { reader: Point { x, y }, facing }))
  building
}

// Of all the posters that could hang, hangs those that are wanted.
pub fn with_posters_where(
  take building: Building,
  is_wanted: fn(Floor, Poster) -> Bool,
) -> Building {
  for edit frozen in building.floors {
    frozen.edit_value(
      floor => for reader in floor.tiles.keys() {
        for facing in Direction.all {
          poster = Poster { reader, facing }
          if floor.can_hang(poster) and is_wanted(floor, poster) { floor.hang(poster) }
        }
      }
    )
  }

  building
}

pub fn with_every_poster(take building: Building) -> Building {
  with_posters_where(building, (_, _) => true)
}

pub fn with_equipment_at(
  take building: Building,
  level: Size,
  kind: Equipment,
  squares: [(Int, Int)],
) -> Building {
  for (x, y) in squares {
    building.floors[level].edit_value(floor => floor.equip(Point { x, y }, kind))
  }

  building
}

// The example, with all three kinds of equipment on Ground floor.
pub fn equipped_court() -> Building {
  building = with_equipment_at(linden_court(), 1, :extinguisher, [(12, 6), (26, 1)])
  with_equipment_at(with_equipment_at(building, 1, :fire_alarm, [(32, 7)]), 1, :first_aid_kit, [
    (1, 14),
  ])
}

// Puts equipment on about one square in `spacing` of those that can have it.
pub fn with_random_equipment(take building: Building, seed: u64, spacing: Int) -> Building {
  var rng = random.new(seed)
  for edit frozen in building.floors {
    frozen.edit_value(
      floor => for point in floor.tiles.keys() {
        if not floor.can_equip(point) or rng.below(spacing) > 0 { continue }
        floor.equip(point, Equipment.all[rng.below(3)])
      }
    )
  }

  building
}

const sample_names: List<Text> = [
  "Hall",
  "East landing",
  "WWW MMM",
  "Fahrradabstellraum",
  "Store for bins and the garden's tools",
  "洗濯室 <&>",
]

// Names about one square of floor in `spacing`, so some rooms get several names.
pub fn with_random_names(take building: Building, seed: u64, spacing: Int) -> Building {
  var rng = random.new(seed)
  for edit frozen in building.floors {
    frozen.edit_value(
      floor => for index, point in floor.tiles.keys() {
        if floor.tile(point) is not :floor or rng.below(spacing) > 0 { continue }
        floor.add_room_name(point, "{index} {sample_names[rng.below(sample_names.size)]}")
      }
    )
  }

  building
}

// Three floors, each with a corridor past four staircases. The one exit is at the west end.
pub fn block() -> Building {
  (wall, stairs) = ("#".repeat(33), "#A#########B#########C#########D#")
  floors = [("Ground", "*"), ("First", "#"), ("Second", "#")].map(((name, west_end)) => {
    Frozen.of(plan_file.parse_floor(name, [wall, stairs, "{west_end}{".".repeat(31)}#", wall]))
  })

  Building { floors }
}

// Each name fills its room. Closet has no door, and Pantry has two ways out.
pub fn cupboards() -> Building {
  var building = sketch(["#########|#...#...#|######+##|*.......*|#########"])
  building.floors[0].edit_value(floor => {
    floor.add_room_name(Point { x: 2, y: 1 }, "Closet")
    floor.add_room_name(Point { x: 6, y: 1 }, "Pantry")
  })

  building
}

// Two floors, where the doors of stairs A and B face each other across (5, 2).
pub fn passage() -> Building {
  floors = [("F0", "*.........*"), ("F1", "#.........#")].map(((name, corridor)) => {
    doors = "#####+#####"
    Frozen.of(plan_file.parse_floor(name, ["####AAA####", doors, corridor, doors, "####BBB####"]))
  })

  Building { floors }
}

// The route from the poster at the top crosses each floor to the next flight, so their plans are
// tiny. Every other one has 25 more staircases, and the rest have names that are set aside.
pub fn crowded_tower(top: Size) -> Building {
  many_stairs = "B#C#D#E#F#G#H#I#J#K#L#M#N#O#P#Q#R#S#T#U#V#W#X#Y#Z"
  pictures = List.filled_by(top + 1, level => {
    crossing = "{" ".repeat(2 * level)}{if level == 0 { "*" } else { "A" }}.A"
    "{crossing}|{"#".repeat(2 * top + 3)}|{if level % 2 == 0 { "........" } else { many_stairs }}"
  })

  var building = sketch(pictures.map(picture => picture[..]))
  for level in 0..=top by 2 {
    building.floors[level].edit_value(
      floor => for x in 0..8 { floor.add_room_name(Point { x, y: 2 }, "{x} Store") }
    )
  }

  with_poster(building, top, 2 * top + 1, 0, :south)
}

// Each floor has two or three staircases of its own to the next, 24 in all, off one corridor. They
// shift along by one place at a time, except that some have changed places. Pillars lengthen the
// way to some, and the one exit is at either end of the lowest floor.
pub fn random_terrace(seed: u64) -> Building {
  var rng = random.new(seed), places = List.filled_by(24, stair => stair)
  for _ in 0..[0, 2, 24][rng.below(3)] { places.swap(rng.below(24), rng.below(24)) }
  per_flight = [2, 2, 3][rng.below(3)]
  pillar_rarity = [10, 100][rng.below(2)]
  corridor = ".".repeat(75)
  var building = sketch(List.filled(24 / per_flight + 1, "|{corridor}|{corridor}"[..]))
  for level in 0..building.floors.size {
    var squares = List<(Point, Tile)>()
    if level == 0 { squares.push((Point { x: 74 * rng.below(2), y: 1 }, :exit)) }
    for stair, place in places {
      if not (level - 1 <= stair / per_flight <= level) { continue }
      squares.push((Point { x: 3 * place + 2, y: 0 }, :stairs(u8('A' + stair))))
      if rng.below(pillar_rarity) == 0 { squares.push((Point { x: 3 * place + 3, y: 1 }, :wall)) }
    }

    building.floors[level].edit_value(floor => floor.paint(squares))
  }

  building
}

// Up to four small floors, with a staircase in most corners and obstacles scattered between them.
pub fn random_building(seed: u64) -> Building {
  var rng = random.new(seed)
  var building = sketch(List.filled(1 + rng.below(4), "A...B|.....|.....|C...D"[..]))
  building.flight = [Length(0.5), 3, 8][rng.below(3)]
  for level in 0..building.floors.size {
    var squares = List<(Point, Tile)>()
    for point in Area { left: 0, top: 0, right: 4, bottom: 3 }.points() {
      tile: Tile = match rng.below(40) {
        0..=6 => :wall
        7 | 8 => :elevator
        9 => :outside
        10 | 11 => :door
        12..=14 => :one_way_door(Direction.all[rng.below(4)])
        15..=18 if level == 0 or rng.below(10) == 0 => :exit
        else => continue
      }

      squares.push((point, tile))
    }

    building.floors[level].edit_value(floor => floor.paint(squares))
  }

  building.square = [Length(1), 0.35, 2.5][rng.below(3)]
  building
}
