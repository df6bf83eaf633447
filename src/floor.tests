import ./samples { at }

fn square(x: Int, y: Int) -> Area { Area.between(at(x, y), at(x, y)) }

fn one_room() -> Floor {
  var floor = Floor.new("Ground floor")
  floor.draw_room(Area.between(at(4, 3), at(0, 0)))
  floor
}

test "a room is walls around floor" {
  floor = one_room()
  expect floor.tile(at(0, 0)) == :wall and floor.tile(at(4, 3)) == :wall
  expect floor.patch(at(1, 1)).size == 6 and floor.tile(at(5, 1)) == :outside
}

test "a room that shares a wall keeps its door" {
  var floor = one_room()
  floor.fill(square(4, 1), :door)
  floor.draw_room(Area.between(at(4, 0), at(8, 3)))
  expect floor.tile(at(4, 1)) == :door and not floor.patch(at(1, 1)).has(at(5, 1))
}

test "stairs that touch share a letter" {
  var floor = one_room()
  floor.fill(square(1, 1), :stairs('A'))
  floor.fill(square(3, 1), :stairs('B'))
  expect floor.tile(at(1, 1)) == :stairs('A')
  floor.fill(square(2, 1), :stairs('C'))
  expect floor.tile(at(each(1, 2, 3), 1)) == :stairs('C')
}

test "a poster needs a wall or a door, and floor in front of it" {
  var floor = one_room()
  poster = Poster { reader: at(2, 1), facing: :north }
  expect not floor.can_hang(Poster { ..poster, facing: :south })
  floor.hang(poster)
  floor.fill(square(3, 0), :door)
  expect floor.posters == [poster]
  floor.fill(square(2, 1), :door)
  expect floor.posters.is_empty()
}

fn any_wall_or_door() -> Tile {
  each([Tile.wall, :door] + Direction.all.map(way => Tile.one_way_door(way)))
}

test "a poster stays up while its square is a wall or a door, and goes when it's anything else" {
  var floor = one_room()
  poster = Poster { reader: at(2, 1), facing: :north }
  floor.fill(square(2, 0), any_wall_or_door())
  floor.hang(poster)
  floor.fill(square(2, 0), any_wall_or_door())
  expect floor.posters == [poster]
  floor.fill(square(2, 0), each(Tile.outside, :floor, :stairs('A'), :elevator, :exit))
  expect floor.posters.is_empty() and not floor.can_hang(poster)
}

test "a name goes with its square of floor" {
  var floor = one_room()
  floor.add_room_name(at(1, 1), "Kitchen")
  floor.fill(square(1, 1), :outside)
  expect floor.room_names.is_empty() and not floor.tiles.has(at(1, 1))
}

test "a copied storey has the stairs but not the exits" {
  var floor = one_room()
  floor.fill(square(0, 1), :exit)
  floor.fill(square(1, 1), :stairs('A'))
  above = floor.next_storey("Floor 1")
  expect above.tile(at(0, 1)) == :wall and above.tile(at(1, 1)) == :stairs('A')
}

test "equipment stays on floor or stairs, and goes when its square becomes anything else" (
  tile: Tile,
  kind: Equipment,
) {
  var floor = one_room()
  floor.equip(at(1, 1), kind)
  floor.equip(at(2, 2), kind)
  floor.fill(square(1, 1), tile)
  expect floor.equipment.has(at(1, 1)) == (tile is :floor | :stairs(_))
  expect floor.equipment[at(2, 2)] == kind
  expect floor.next_storey("Floor 1").equipment.is_empty()
}
