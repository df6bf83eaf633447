// The sentences about equipment on the printed page, and its symbols.
import ../building { Building, Length }
import ../geometry { Area, Direction, Point }
import ../samples { equipped_court, linden_court, with_equipment_at, with_random_equipment }
import ./checks/equipment { expect_true_symbols }
import ./checks/posters { checked_page }
import ./checks/signs { expect_signs_hide_nothing }
import ./paper { are_apart, square_at }
import ./printout { page_at }

test "a poster names the nearest equipment of each kind on its own floor" {
  building = equipped_court()
  expect checked_page(building, 1, 28, 6).equipment_sentences() == [
    "Extinguisher: 15 m away, in Kitchen.",
    "Fire alarm: 5 m away, in Hall.",
    "First aid kit: 35 m away, in Playroom.",
  ]
  expect checked_page(building, 1, 1, 7).equipment_sentences() == [
    "Extinguisher: 12 m away, in Hall.",
    "Fire alarm: 31 m away, in Hall.",
    "First aid kit: 17 m away, in Playroom.",
  ]
}

test "a poster doesn't send its reader through a door that they can't come back through" {
  building = with_equipment_at(linden_court(), 3, :extinguisher, [(20, 7)])
  expect checked_page(building, 3, 1, 7).equipment_sentences().is_empty()
  expect checked_page(building, 3, 29, 8).equipment_sentences()
    == ["Extinguisher: 10 m away, in East landing."]

  page = checked_page(with_equipment_at(building, 3, :extinguisher, [(15, 1)]), 3, 1, 7)
  expect page.equipment_sentences() == ["Extinguisher: 20 m away, in Flat 5."]
  expect page.column(0)[0] == "First route, 49 m" and page.column(1)[0] == "Second route, 54 m"
}

test "the distance to equipment is the walk there, rounded up, whichever way leads back" {
  (way, square, metres) = each(
    (Direction.north, Length(1), 15),
    (Direction.south, Length(1), 39),
    (Direction.south, Length(0.75), 30),
  )
  var building = Building {
    ..with_equipment_at(linden_court(), 1, :extinguisher, [(26, 1)]),
    square,
  }

  building.floors[1].edit_value(floor => floor.paint([(Point { x: 22, y: 5 }, :one_way_door(way))]))
  expect checked_page(building, 1, 28, 6).equipment_sentences()
    == ["Extinguisher: {metres} m away, in Kitchen."]
}

test "of equipment that's as near, a poster names what's higher up, even on stairs or right here" {
  (count, words) =
    each((2, "12 m away, in Playroom"[..]), (3, "5 m away, on stair A"), (4, "right here"))
  building =
    with_equipment_at(linden_court(), 1, :extinguisher, [(10, 4), (6, 14), (1, 4), (1, 7)][..count])
  expect checked_page(building, 1, 1, 7).equipment_sentences() == ["Extinguisher: {words}."]
}

test "each symbol points to its equipment's square on the turned plan" {
  page = checked_page(equipped_court(), 1, 1, 7)
  expect page.symbols(page.plans[0])
      .map(symbol => (symbol.meaning, square_at(symbol.points_to)))
      .sorted_by(((_, at)) => at.y)
    == [
      ("First aid kit", Point { x: -7, y: 0 }),
      ("Extinguisher", Point { x: 1, y: 11 }),
      ("Extinguisher", Point { x: 6, y: 25 }),
      ("Fire alarm", Point { x: 0, y: 31 }),
    ]
}

test "a symbol stays on its square, unless a route, a sign or the reader's mark is there" {
  (level, x, y, stays) =
    each((3, 15, 1, true), (3, 20, 7, false), (1, 1, 7, false), (1, 2, 2, false))
  page =
    checked_page(with_equipment_at(linden_court(), level, :extinguisher, [(x, y)]), level, 1, 7)
  [symbol] = page.symbols(page.plans[0]) else panic("there's one")
  expect symbol.box.has(symbol.points_to) == stays
  expect page.plans[0].route_areas().all(route => are_apart(symbol.box, route))
  expect page.plans[0].on_page(symbol.box)
    .grown(90)
    .has(page.plans[0].on_page(Area.at(symbol.points_to)).middle())
}

test "a floor with too much equipment loses the letters of unused stairs, and then some symbols" {
  building = with_random_equipment(linden_court(), 1, 1)
  poster = building.floors[1].posters[1]
  page = page_at(building, 1, poster.reader.x, poster.reader.y)
  expect 100
    < expect_true_symbols(page, poster, building.floors[1].value)
    < building.floors[1].equipment.size
  expect_signs_hide_nothing(page)
  expect page.plans[0].boxes()
      .map(((_, words)) => words)
      .filter(words => not words.starts_with("picture"))
      .sorted()
    == ["EXIT", "EXIT", "YOU ARE HERE"]
}
