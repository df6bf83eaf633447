// One floor of the drawing: its squares, the names of its rooms, its equipment and its posters.
import graph
import ./geometry { Area, Direction, Point, is_beside }

// Stairs with the same letter are one staircase, on whichever floors they are.
pub type Letter = u8 where 'A' <= it <= 'Z'

pub type Tile =
  | outside
  | floor
  | wall
  | door
  | one_way_door(Direction)  // It opens only for someone who walks in this direction.
  | stairs(Letter)
  | elevator
  | exit

// A poster names them in this order.
pub table Equipment | title: Str {
  extinguisher      | "Extinguisher"
  fire_alarm        | "Fire alarm"
  first_aid_kit     | "First aid kit"
}

// The reader stands on a square of floor, and faces the wall or door that the poster hangs on.
pub data Poster { reader: Point, facing: Direction }

pub fn Poster.ahead(self) -> Point { @reader.step(@facing) }

pub type Floor {
  pub name: Text,
  // Squares that aren't here are outside, so a drawing can grow in any direction.
  pub readonly tiles: Map<Point, Tile> = Map(),
  // Each room's name is written on one of its squares.
  pub readonly room_names: Map<Point, Text> = Map(),
  pub readonly posters: List<Poster> = [],
  pub readonly equipment: Map<Point, Equipment> = Map(),
}
  // Whatever is redrawn, a poster's reader stands on floor, with a wall or a door straight ahead.
  claim every poster in @posters { hangs_on_wall_or_door(@tiles, poster) }

  // Equipment is only ever on floor or stairs.
  claim every point, _ in @equipment { @tiles.get(point) is some(:floor | :stairs(_)) }

spec fn hangs_on_wall_or_door(tiles: Map<Point, Tile>, poster: Poster) -> Bool {
  tiles.get(poster.reader) == :floor and any point, tile in tiles {
    tile is :wall | :door | :one_way_door(_)
      and point.x == poster.reader.x + poster.facing.dx
      and point.y == poster.reader.y + poster.facing.dy
  }
}

pub fn Floor.new(name: Str) -> Floor { Floor { name } }

pub fn Floor.tile(self, point: Point) -> Tile { @tiles.get(point) else :outside }

pub fn Floor.points_in_reading_order(self) -> List<Point> {
  @tiles.keys().sorted_by(point => (point.y, point.x))
}

// The squares with the same tile that join this one side by side. For floor, that's a room.
pub fn Floor.patch(self, start: Point) -> Set<Point> {
  claim result.has(start)
  claim every point in result { @tile(point) == @tile(start) }
  claim every point in result { @has_all_beside(result, point, @tile(start)) }
  claim spreads_from(start, result.keys())

  tile = @tile(start)
  var patch = Set.of([start]), found: List<Point> = [start], done = 0
  while done < found.size {
    invariant 0 <= done <= found.size and patch.keys() == found and patch.has(start)
    invariant every point in found { @tile(point) == tile }
    invariant every point in found[..done] { @has_all_beside(patch, point, tile) }

    here = found[done]
    neighbors = here.neighbors()
    for index, next in neighbors {
      invariant done < found.size
        and found[done] == here
        and patch.keys() == found
        and patch.has(start)
      invariant spreads_from(start, found)
      invariant every point in found[..done] { @has_all_beside(patch, point, tile) }
      invariant every seen in neighbors[..index] {
        if @tiles.get(seen) == tile { patch.has(seen) }
      }

      if @tiles.get(next) == tile and not patch.has(next) {
        patch.add(next)
        found.push(next)
      }
    }

    done += 1
  }

  patch
}

spec fn Floor.has_all_beside(self, patch: Set<Point>, point: Point, tile: Tile) -> Bool {
  every next: Point {
    if is_beside(point, next) and @tiles.get(next) == tile { patch.has(next) }
  }
}

// Each point but the start is beside an earlier one.
pub spec fn spreads_from(start: Point, points: [Point]) -> Bool {
  every at, point in points {
    point == start or any earlier in 0..at { is_beside(points[earlier], point) }
  }
}

// Names, posters and equipment go when their squares become something that can't hold them.
pub fn Floor.paint(edit self, squares: [(Point, Tile)]) {
  claim @name == old @name
  claim every point: Point {
    if squares.any(square => square.0 == point) {
      squares.has((point, @tile(point)))
    } else {
      @tile(point) == (old self).tile(point)
    }
  }

  // A poster stays up just if it still has floor to be read from, and a wall or a door to hang on.
  claim every poster: Poster {
    @posters.has(poster) == ((old @posters).has(poster) and hangs_on_wall_or_door(@tiles, poster))
  }

  claim every point: Point {
    @equipment.get(point)
      == if @tile(point) is :floor | :stairs(_) { (old @equipment).get(point) } else { none }
  }

  posters = replace(edit @posters, [])
  equipment = replace(edit @equipment, Map())
  for (point, tile) in squares {
    if tile is :outside { _ = @tiles.swap_remove(point) } else { @tiles[point] = tile }
  }

  for poster in posters {
    if @can_hang(poster) { @hang(poster) }
  }

  for point, kind in equipment {
    if @can_equip(point) { @equip(point, kind) }
  }

  for point in @room_names.keys() {
    if @tile(point) is not :floor { _ = @room_names.swap_remove(point) }
  }
}

// Stairs that touch are one staircase, so new stairs give their letter to any that they join.
pub fn Floor.fill(edit self, area: Area, tile: Tile) {
  points = if tile is :stairs(_) {
    graph
      .reachable(area.points(), point => {
        point.neighbors().filter(next => @tile(next) is :stairs(_))
      })
      .keys()
  } else {
    area.points()
  }

  @paint(points.map(point => (point, tile)))
}

// Draws walls around floor. Doors, stairs and the like stay, so that rooms can share a wall.
pub fn Floor.draw_room(edit self, area: Area) {
  plain = area.points().filter(point => @tile(point) is :outside | :floor | :wall)
  @paint(plain.map(point => (point, if area.has_on_edge(point) { Tile.wall } else { Tile.floor })))
}

pub fn Floor.can_hang(self, poster: Poster) -> Bool {
  @tile(poster.reader) is :floor and @tile(poster.ahead()) is :wall | :door | :one_way_door(_)
}

pub fn Floor.hang(edit self, poster: Poster) {
  require @can_hang(poster)

  // Routes go by the squares, so a poster can't change one, or the door that it's on.
  claim identical(@tiles, old @tiles)

  @posters.push_unique(poster)
}

pub fn Floor.take_down(edit self, poster: Poster) { @posters.retain(other => other != poster) }

pub fn Floor.can_equip(self, point: Point) -> Bool { @tile(point) is :floor | :stairs(_) }

// It replaces whatever equipment is there.
pub fn Floor.equip(edit self, point: Point, kind: Equipment) {
  require @can_equip(point)

  @equipment[point] = kind
}

pub fn Floor.unequip(edit self, point: Point) { @equipment.retain((other, _) => other != point) }

// A room that has several names, as when two were joined, goes by them all.
pub fn Floor.room_name(self, room: Set<Point>) -> Text? {
  names = @room_names.filter_map((point, name) => if room.has(point) { name } else { none })
  if names.is_empty() { none } else { names.join(" / ") }
}

// The number of squares in the widest row of bare floor that's centered on this one.
pub fn Floor.width_around(self, point: Point) -> Int {
  var reach = 1
  while [-reach, reach].all(dx => @is_bare(Point { ..point, x: point.x + dx })) { reach += 1 }
  2 * reach - 1
}

fn Floor.is_bare(self, point: Point) -> Bool {
  @tile(point) is :floor and not @equipment.has(point)
}

pub fn Floor.add_room_name(edit self, point: Point, name: Str) {
  require @tile(point) is :floor

  @room_names[point] = name
}

pub fn Floor.clear_room_name(edit self, point: Point) {
  room = @patch(point)
  @room_names.retain((named, _) => not room.has(named))
}

// A copy to start another storey from. Its exits are walled up, since they'd open onto thin air.
pub fn Floor.next_storey(self, name: Str) -> Floor {
  var storey = Floor { name, tiles: @tiles }
  for point, tile in @tiles {
    if tile is :exit { storey.tiles[point] = :wall }
  }

  storey
}
