// What a poster has to show, for the claims. This shares nothing with the code that turns one.
import ./building { Building, Spot }
import ./escape { Escape }
import ./floor { Equipment, Floor, Letter, Poster, Tile }
import ./geometry { Direction, Point }
import ./rules
import ./sheet { Instructions, Nearest, Plan, Sheet, Stretch }
import ./walking { Route }

// Going `x` squares right and `y` down on the page is going `east` and `south` on the drawing, for
// a reader who faces this way. Up is ahead, and right is their right.
spec fn means(facing: Direction, x: Int, y: Int, east: Int, south: Int) -> Bool {
  (ahead, right) = (-y, x)
  match facing {
    :north => ahead == -south and right == east
    :east => ahead == east and right == south
    :south => ahead == south and right == -east
    :west => ahead == -east and right == -south
  }
}

// A square of the page stands for a point of the drawing. The reader is at the page's (0, 0).
pub spec fn stands_for(poster: Poster, square: Point, point: Point) -> Bool {
  means(poster.facing, square.x, square.y, point.x - poster.reader.x, point.y - poster.reader.y)
}

pub spec fn shows_tile(poster: Poster, shown: Tile, tile: Tile) -> Bool {
  if tile is :one_way_door(way) {
    shown is :one_way_door(arrow) and means(poster.facing, arrow.dx, arrow.dy, way.dx, way.dy)
  } else {
    shown == tile
  }
}

// Every square of the floor is there, in its place for this reader, and nothing else is.
pub spec fn shows_floor(poster: Poster, shown: Floor, floor: Floor) -> Bool {
  shown.name == floor.name
    and (every point, tile in floor.tiles {
      any square: Point {
        stands_for(poster, square, point) and shows_tile(poster, shown.tile(square), tile)
      }
    })
    and every square: Point {
      shown.tile(square) is :outside
        or any point, _ in floor.tiles { stands_for(poster, square, point) }
    }
}

// The floor's equipment is all there, each piece in its place for this reader, and no other is.
pub spec fn shows_equipment(poster: Poster, shown: Floor, floor: Floor) -> Bool {
  (every point, kind in floor.equipment {
    any square: Point {
      stands_for(poster, square, point) and shown.equipment.get(square) == kind
    }
  })
    and every square, kind in shown.equipment {
      any point: Point {
        stands_for(poster, square, point) and floor.equipment.get(point) == kind
      }
    }
}

// A poster on a door, with stairs straight behind it, counts for that staircase.
pub spec fn counts_for_own_door(floor: Floor, poster: Poster, landing: Letter?) -> Bool {
  every door, tile in floor.tiles {
    every behind, beyond in floor.tiles {
      if tile is :door | :one_way_door(_)
          and beyond is :stairs(letter)
          and stands_for(poster, Point { x: 0, y: -1 }, door)
          and stands_for(poster, Point { x: 0, y: -2 }, behind) {
        landing == letter
      }
    }
  }
}

// The route comes onto this floor at its spot number `start`, or begins there.
pub spec fn arrives(route: Route, level: Int, start: Int) -> Bool {
  0 <= start < route.spots.size
    and route.spots[start].level == level
    and (start == 0 or route.spots[start - 1].level != level)
}

// The route stays on this floor for `count` spots from `start`, and no more.
pub spec fn stays(route: Route, level: Int, start: Int, count: Int) -> Bool {
  arrives(route, level, start)
    and 0 < count <= route.spots.size - start
    and (every i in 0..count { route.spots[start + i].level == level })
    and (start + count == route.spots.size or route.spots[start + count].level != level)
}

pub spec fn traces(poster: Poster, stretch: Stretch, route: Route, level: Int, start: Int) -> Bool {
  stays(route, level, start, stretch.points.size) and every i, square in stretch.points {
    stands_for(poster, square, route.spots[start + i].point)
  }
}

// Each part of a route on this floor has a line of that route's rank, and there are no other lines.
pub spec fn shows_routes(
  poster: Poster,
  stretches: [Stretch],
  level: Int,
  routes: [Route],
) -> Bool {
  (every index, route in routes {
    every start in 0..route.spots.size {
      if arrives(route, level, start) {
        any stretch in stretches {
          Int(stretch.rank) == index and traces(poster, stretch, route, level, start)
        }
      }
    }
  })
    and every stretch in stretches {
      Int(stretch.rank) < routes.size and any start: Int {
        traces(poster, stretch, routes[Int(stretch.rank)], level, start)
      }
    }
}

pub spec fn is_plan_of(
  plan: Plan,
  building: Building,
  level: Int,
  poster: Poster,
  routes: [Route],
) -> Bool {
  opaque
  0 <= level < building.floors.size
    and shows_floor(poster, plan.floor, building.floors[level].value)
    and shows_equipment(poster, plan.floor, building.floors[level].value)
    and shows_routes(poster, plan.stretches, level, routes)
}

// A route takes a step on this floor, so there's a line to follow, even if it's only across stairs.
pub spec fn is_walked(level: Int, routes: [Route]) -> Bool {
  any route in routes {
    any i in 1..route.spots.size {
      route.spots[i - 1].level == level and route.spots[i].level == level
    }
  }
}

// There's a plan of each floor that's walked, apart from the reader's own, and of no other.
pub spec fn are_onward_plans(
  plans: [Plan],
  building: Building,
  level: Int,
  poster: Poster,
  routes: [Route],
) -> Bool {
  opaque
  (every other: Int {
    if other != level and is_walked(other, routes) {
      any plan in plans { is_plan_of(plan, building, other, poster, routes) }
    }
  })
    and every plan in plans {
      any other: Int {
        other != level
          and is_walked(other, routes)
          and is_plan_of(plan, building, other, poster, routes)
      }
    }
}

pub spec fn are_instructions(
  instructions: [Instructions],
  poster: Poster,
  routes: [Route],
) -> Bool {
  opaque
  instructions.size == routes.size and every index, told in instructions {
    Int(told.rank) == index
      and told.length == routes[index].length
      and told.sentences.size > 0
      and rules.is_true_turn(told.sentences[0], routes[index].spots, poster.facing)
  }
}

// It's equipment of that kind on the reader's floor, which they can walk to and come back from, and
// its distance is that of the shortest walk there.
pub spec fn is_true_equipment(
  named: Nearest,
  building: Building,
  level: Int,
  poster: Poster,
) -> Bool {
  reader = Spot { level, point: poster.reader }
  0 <= level < building.floors.size
    and named.walk.units == building.square.units * named.steps
    and any point, kind in building.floors[level].equipment {
      kind == named.kind
        and stands_for(poster, named.square, point)
        and rules.is_in_reach(building, reader, Spot { level, point })
        and rules.is_fewest_steps(building, reader, Spot { level, point }, named.steps)
    }
}

// All that's named is true. For each piece in reach, one of its kind is named that's no further.
pub spec fn are_nearest(
  nearest: [Nearest],
  building: Building,
  level: Int,
  poster: Poster,
) -> Bool {
  opaque
  reader = Spot { level, point: poster.reader }
  0 <= level < building.floors.size
    and (every named in nearest { is_true_equipment(named, building, level, poster) })
    and every point, kind in building.floors[level].equipment {
      has_as_near(nearest, building, reader, Spot { level, point }, kind)
    }
}

pub spec fn has_as_near(
  nearest: [Nearest],
  building: Building,
  reader: Spot,
  spot: Spot,
  kind: Equipment,
) -> Bool {
  if rules.is_in_reach(building, reader, spot) {
    any named in nearest {
      named.kind == kind and rules.needs_steps(building, reader, spot, named.steps)
    }
  }
}

// The sheet shows the ways out from where this poster's reader stands, turned for that reader.
pub spec fn is_sheet_of(sheet: Sheet, building: Building, level: Int, poster: Poster) -> Bool {
  opaque
  sheet.reader.level == level and sheet.reader.point == poster.reader and any ways: Escape {
    ways.is_sound(building, sheet.reader)
      and is_plan_of(sheet.here, building, level, poster, ways.routes())
      and are_onward_plans(sheet.onward, building, level, poster, ways.routes())
      and are_instructions(sheet.instructions, poster, ways.routes())
      and are_nearest(sheet.nearest, building, level, poster)
  }
}

// Every poster has its sheet, and there are no others.
pub spec fn are_sheets_of(sheets: [Sheet], building: Building) -> Bool {
  sheets.size == building.floors.sum(floor => floor.posters.size)
    and (every level, floor in building.floors {
      every poster in floor.posters {
        any sheet in sheets { is_sheet_of(sheet, building, level, poster) }
      }
    })
    and every sheet in sheets {
      any level, floor in building.floors {
        any poster in floor.posters { is_sheet_of(sheet, building, level, poster) }
      }
    }
}
