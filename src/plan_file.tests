import ./samples { example_plan, linden_court, sketch }

expect encode(linden_court()).bytes == example_plan
expect decode(encode(Building.new())) == Building.new()

test "a drawing reads back the same" (
  squares: List<(Bool, u8, u8, Tile)>,
  name: Text,
  limit: Length,
  extinguisher_limit: Length?,
) {
  var building = Building { ..sketch(["#", "#"]), name, limit, extinguisher_limit }
  for (is_upstairs, x, y, tile) in squares {
    point = Point { x: Int(x) + 1, y }
    building.floors[if is_upstairs { 1 } else { 0 }].edit_value(floor => {
      floor.fill(Area.between(point, point), tile)
    })
  }

  expect decode(encode(building)) == building
}

test "floors stay lined up when one reaches further north and west" {
  var building = sketch(["A", "A"])
  building.floors[0].edit_value(floor => floor.paint([(Point { x: -2, y: -1 }, :wall)]))
  expect decode(encode(building)) == sketch(["#|  A", "|  A"])
}

fn refusal(floors: Str) -> Text {
  measures = `"limit_metres":30,"square_metres":1,"flight_metres":8`
  _ = decode("\{{measures},\"floors\":[{floors}]}") catch e { return e.reason }
  "accepted"
}

test "a plan that can't be right is refused, with the place" {
  expect refusal("") == "it has no floors"
  expect refusal(`{"name":"G","rows":["#?"]}`) == "G, x 1, y 0: the symbol is unknown"
  expect refusal(`{"name":"G","rows":["AB"]}`)
    == "G, x 0, y 0: stairs that touch have different letters"
  expect refusal(`{"name":"G","rows":["#"],"rooms":[{"x":0,"y":0,"name":"Hall"}]}`)
    == "G, x 0, y 0: a name isn't in a room"
  expect refusal(`{"name":"G","rows":[".#"],"posters":[{"x":0,"y":0,"facing":"west"}]}`)
    == "G, x 0, y 0: a poster's reader isn't in a room, facing a wall or a door"
}

fn refusal_of_poster(row: Str) -> Text {
  refusal(`{"name":"G","rows":["` + row + `"],"posters":[{"x":0,"y":0,"facing":"east"}]}`)
}

test "a poster is refused unless its reader is on floor, facing a wall or a door" {
  expect refusal_of_poster(each(".#", ".+", ".^", ".>", ".v", ".<")) == "accepted"
  expect refusal_of_poster(each(".*", ".A", ".%", "..", ". ", "++", "A+"))
    == "G, x 0, y 0: a poster's reader isn't in a room, facing a wall or a door"
}

test "equipment is refused off floor and stairs, or twice on one square" {
  kit = `{"x":0,"y":0,"kind":"first_aid_kit"}`
  row = each("#", "+", ">", "*", "%", " ", "")
  expect refusal(`{"name":"G","rows":["` + row + `"],"equipment":[` + kit + "]}")
    == "G, x 0, y 0: equipment isn't on floor or stairs"
  expect refusal(`{"name":"G","rows":["A"],"equipment":[` + kit + "]}") == "accepted"
  expect refusal(`{"name":"G","rows":["."],"equipment":[` + "{kit},{kit}]}")
    == "G, x 0, y 0: it has equipment twice"
}

test "a damaged plan is read or refused" (position: u16, byte: u8) {
  var contents = copy example_plan
  contents[Int(position) % contents.size] = byte
  _ = decode(contents) catch _ {}
}

// A room of one square, with its top left corner here.
fn closet(corner: Point, facing: Direction, name: Str, kind: Equipment) -> Building {
  var floor = Floor.new(name)
  middle = Point { x: corner.x + 1, y: corner.y + 1 }
  floor.draw_room(Area.between(corner, Point { x: corner.x + 2, y: corner.y + 2 }))
  floor.add_room_name(middle, name)
  floor.equip(middle, kind)
  floor.hang(Poster { reader: middle, facing })
  Building { floors: [Frozen.of(floor)], limit: 12.5, square: 0.35, flight: 7 }
}

test "names, posters, equipment and measures read back, wherever the drawing starts" (
  x: i8,
  y: i8,
  facing: Direction,
  name: Text,
  kind: Equipment,
) {
  expect decode(encode(closet(Point { x, y }, facing, name, kind)))
    == closet(Point { x: 0, y: 0 }, facing, name, kind)
}

test "whom to call and where to meet read back, and are refused if they're too long" {
  building = Building { ..Building.new(), emergency_number: "112", assembly_point: "x".repeat(60) }
  expect decode(encode(building)) == building
  expect decode(
    encode(building).replace(each("112", "xxxxxxxxxx"), "9".repeat(61))
  ) fails InvalidPlan { .. }
}
