// Posters that hang on doors.
import ../building { Spot }
import ../escape
import ../geometry { Point }
import ../samples {
  linden_court, random_building, with_equipment_at, with_every_poster, with_poster,
}
import ../walking { Router }
import ./checks/posters { checked_page }
import ./printout { pages_of }

test "a poster on the boiler room's door has it straight ahead, and leaves the others as they were" {
  building = with_poster(linden_court(), 0, 15, 6, :north)
  page = checked_page(building, 0, 15, 6)
  expect page.squares(page.plans[0])[Point { x: 0, y: -1 }] == :door
  expect page.column(0)[..2] == ["First route, 52 m", "1. Turn left."]
  expect page.column(1)[0] == "No second route"

  var pages = pages_of(building)
  expect pages.remove(1) == page and pages == pages_of(linden_court())
}

test "a poster on a flat's door is turned for its reader, and has their routes and equipment" {
  building =
    with_poster(with_equipment_at(linden_court(), 2, :extinguisher, [(16, 6)]), 2, 6, 8, :south)
  page = checked_page(building, 2, 6, 8)
  expect page.column(0)[0] == "First route, 42 m" and page.column(1)[0] == "Second route, 45 m"
  squares = page.squares(page.plans[0])
  expect squares[Point { x: 4, y: 3 }] == :door and squares[Point { x: 4, y: 4 }] == :stairs('A')
  expect page.equipment_sentences() == ["Extinguisher: 12 m away, in Corridor."]
}

test "a poster on the door of a staircase sends its reader through it" {
  page = checked_page(with_poster(linden_court(), 2, 2, 6, :north), 2, 2, 6)
  expect page.column(0)[1] == "1. Go through the door ahead."
  expect page.column(1)[1] == "1. Turn right."
}

test "hanging posters changes no square and no route" (seed: u64) {
  bare = random_building(seed)
  hung = with_every_poster(bare)
  var before = Router.new(bare), after = Router.new(hung)
  for level, floor in bare.floors {
    expect hung.floors[level].tiles == floor.tiles
    for point in floor.tiles.keys() {
      start = Spot { level, point }
      expect escape.find(edit after, start).routes() == escape.find(edit before, start).routes()
    }
  }
}
