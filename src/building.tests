import ./samples { sketch, spot }

expect parse_length("12.5") == 12.5 and parse_length(" 30 m") == 30
expect parse_length(each("", "0", "-3", "far", "0.001", "99999999999999999999")) is none
expect show_metres(30) == "30 m" and show_metres(0.5) == "0.5 m"

test "new floors go on the top or the bottom, with names of their own" {
  var building = sketch(["*.A", "..A"])
  expect building.add_floor(:top, 1) == 2 and building.add_floor(:bottom, 0) == 0
  expect building.floors.map(floor => floor.name) == ["Basement 1", "Floor 0", "Floor 1", "Floor 2"]
  expect building.tile(spot(0, 0, 0)) == :wall and building.tile(spot(1, 0, 0)) == :exit
  expect building.tile(spot(each(-1, 4), 2, 0)) == :outside
}

test "numbers go up away from the ground, whatever floors are added and removed" (
  steps: List<(End?, u8)>,
) {
  var building = Building.new()
  for (end, choice) in steps {
    level = Int(choice) % building.floors.size
    if end is some(where_to) {
      _ = building.add_floor(where_to, level)
    } else if building.floors.size > 1 {
      _ = building.floors.remove(level)
    }

    heights = building.floors.map(floor => match floor.name.cut(' ') {
      ("Floor", some(number)) => number.to_int() else panic("it's a number")
      ("Basement", some(number)) => -(number.to_int() else panic("it's a number"))
      else => 0
    })

    for index in 1..heights.size { expect heights[index - 1] < heights[index] }
  }
}
