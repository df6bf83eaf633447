// The lines and the directions on the printed page.
import ../geometry { Point }
import ../samples { block, linden_court, sketch, with_equipment_at, with_poster }
import ./checks/posters { checked_page }
import ./printout { page_at, pages_of }

test "a floor has a plan if the directions say to follow the line across its stairs" {
  building = sketch(["*.AA", "  AAAAAA", "      AA..|         #"])
  [page] = pages_of(with_poster(building, 2, 9, 0, :south)) else panic("it has one poster")
  expect page.column(0)[3..5]
    == ["3. Go down 1 floor, to Floor 1.", "4. Follow the line 5 m to stair A."]
  expect page.plans.map(plan => plan.title)
    == ["This floor: Floor 2", "Then: Floor 1", "Then: Floor 0"]
}

test "a poster doesn't send its reader past stairs that are just as short a way" {
  building = with_poster(with_poster(block(), 1, 22, 2, :south), 2, 31, 2, :south)
  expect page_at(building, 1, 22, 2).directions() == [
    "First route, 32 m",
    "1. Turn right.",
    "2. Follow the line 2 m to stair C.",
    "3. Go down 1 floor, to Ground.",
    "4. Follow the line 22 m to the exit.",
    "Second route, 32 m",
    "1. Turn right.",
    "2. Follow the line 12 m to stair B.",
    "3. Go down 1 floor, to Ground.",
    "4. Follow the line 12 m to the exit.",
  ]
  expect page_at(building, 2, 31, 2).directions() == [
    "First route, 49 m",
    "1. Turn around.",
    "2. Follow the line 1 m to stair D.",
    "3. Go down 2 floors, to Ground.",
    "4. Follow the line 32 m to the exit.",
    "Second route, 49 m",
    "1. Turn right.",
    "2. Follow the line 11 m to stair C.",
    "3. Go down 2 floors, to Ground.",
    "4. Follow the line 22 m to the exit.",
  ]
}

test "a poster puts a shorter route before one with nearer stairs" {
  words = page_at(with_poster(block(), 1, 10, 2, :south), 1, 10, 2).directions()
  expect words[0] == "First route, 20 m" and words[2] == "2. Follow the line 10 m to stair A."
  expect words[5] == "Second route, 22 m" and words[7] == "2. Follow the line 2 m to stair B."
}

test "an arrowhead that would be on a one-way door moves back along its line" {
  building = with_poster(sketch(["{"#".repeat(60)}|{".".repeat(58)}>*"]), 0, 0, 1, :north)
  arrows = checked_page(building, 0, 0, 1).plans[0].all("polygon")
  expect arrows.map(arrow => arrow.square().x).filter(x => x > 52) == [56, 58]  // 58 is the door
}

test "a one-way door's arrow isn't hidden by the route through it" {
  shapes = checked_page(
    with_equipment_at(linden_court(), 3, :extinguisher, [(20, 7)]),
    3,
    1,
    7,
  ).plans[0].shapes
  at = shapes.find_where(shape => shape.tag.name == "polygon" and shape.value("fill") == "#22272b")
    else panic("the door has an arrow")
  expect shapes[at].square() == Point { x: 0, y: 18 }
  expect shapes[at..].all(shape => shape.tag.name != "polyline")
}
