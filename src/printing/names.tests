// Where the rooms' names go on the printed page.
import ../building { Building }
import ../floor { Poster }
import ../geometry { Point }
import ../samples { linden_court, sketch, with_poster }
import ./checks/names { is_in_room }
import ./checks/plans { meant }
import ./checks/posters { expect_true_posters }
import ./paper { are_apart, middle_of, square_at }
import ./printout { page_at, pages_of }

test "a name that's clear where it was typed stays there" {
  poster = Poster { reader: Point { x: 28, y: 6 }, facing: :north }
  (name, x, y) = each(("Playroom"[..], 6, 12), ("Dining room", 10, 2), ("Kitchen", 22, 2))
  area = page_at(linden_court(), 1, 28, 6).plans[0].room_name(name) else panic("it's printed")
  expect area.middle().x == middle_of(Point { x: x - 28, y: y - 6 }).x
  expect meant(poster, square_at(area.middle())) == Point { x, y }
}

test "a name that's typed in a corner, or on a route, is printed clear of it in its own room" {
  var building = linden_court()
  for (point, name) in [
    (Point { x: 11, y: 14 }, "Playroom"),
    (Point { x: 5, y: 1 }, "Dining room"),
  ] {
    building.floors[1].edit_value(floor => {
      floor.clear_room_name(point)
      floor.add_room_name(point, name)
    })
  }

  poster = Poster { reader: Point { x: 28, y: 6 }, facing: :north }
  plan = page_at(building, 1, 28, 6).plans[0]
  ground = building.floors[1].value
  for point, name in ground.room_names {
    area = plan.room_name(name) else panic("{name} is printed")
    expect is_in_room(area, poster, ground, point)
    expect plan.route_areas().all(route => are_apart(area, route))
  }
}

test "no route strikes through the name of a narrow corridor" {
  page = page_at(linden_court(), 3, 1, 7)
  area = page.plans[0].room_name(each("Corridor", "East landing")) else panic("it's printed")
  expect page.plans[0].route_areas().all(route => are_apart(area, route))
  expect page.plans[0].all("line").all(line => not line.crosses(area))
  expect page.column(0)[0] == "First route, 49 m" and page.column(1)[0] == "Second route, 54 m"
}

// A corridor with an exit, and below it some rooms of one square each. Every room has this name
// after its number.
fn row_of_cupboards(count: Int, name: Str) -> Building {
  var building = sketch([
    "{"##".repeat(count)}|*{"..".repeat(count)}|{"#+".repeat(count)}|{"#.".repeat(count)}#",
  ])
  building.floors[0].edit_value(floor => {
    floor.add_room_name(Point { x: 2 * count - 1, y: 1 }, "Corridor")
    for index in 0..count {
      floor.add_room_name(Point { x: 2 * index + 1, y: 3 }, "{index} {name}")
    }
  })

  with_poster(building, 0, 2 * count - 1, 1, :north)
}

test "names too wide for their rooms are all set aside, with no line through any of them" {
  building = row_of_cupboards(12, "Storeroom")
  expect_true_posters(building)
  plan = pages_of(building)[0].plans[0]
  for _, name in building.floors[0].room_names {
    area = plan.room_name(name) else panic("{name} is printed")
    expect plan.all("line").all(line => not line.crosses(area))
  }
}

test "names are left out only once the plan is full" {
  building = row_of_cupboards(40, "W".repeat(40))
  expect_true_posters(building)
  plan = pages_of(building)[0].plans[0]
  expect 15
    <= building.floors[0].room_names.count((_, name) => plan.room_name(name) is not none)
    < 41
}
