// Checks that each room's name on a printed plan can be read, and is for the right room.
import ../../floor { Floor, Poster }
import ../../geometry { Area, Point }
import ../paper { Page, PrintedPlan, are_apart, is_within, middle_of, square_at, width_of }
import ./plans { meant }
import ./signs { vital_areas }

// Each name is in its own room, or on a background with a line into that room. It's clear of all
// that a reader needs and of the other names, and is left out only if there's no place for it.
pub fn expect_readable_names(page: Page, plan: PrintedPlan, poster: Poster, floor: Floor) {
  if floor.room_names.is_empty() { return }
  var taken = vital_areas(page, plan) + plan.boxes().map(((box, _)) => box)
  for square, tile in page.squares(plan) {
    if tile is :exit {
      taken.push(Area.between(middle_of(square), middle_of(square)).grown(499))
    }
  }

  var left_out = List<Text>()
  for point, name in floor.room_names {
    letters = plan.room_name(name) else {
      left_out.push(name)
      continue
    }

    background = plan.background(letters)
    area = background else letters
    expect is_within(letters, area) and taken.all(other => are_apart(area, other))
    taken.push(area)
    expect_on_own_part_of_page(page, plan, area)
    expect background is not none or plan.all("line").all(line => not line.crosses(letters))
    if is_in_room(area, poster, floor, point) { continue }

    expect background is not none and plan.all("line").any(line => {
      area.has(line.end("1"))
        and not area.has(line.end("2"))
        and is_in_room(Area.between(line.end("2"), line.end("2")), poster, floor, point)
    })
  }

  for name in left_out { expect not has_place_for(plan, name, taken) }
}

// Whether an area of a plan lies wholly in the room that has this point of the drawing.
pub fn is_in_room(area: Area, poster: Poster, floor: Floor, point: Point) -> Bool {
  room = floor.patch(point)
  squares = Area.between(
    square_at(Point { x: area.left, y: area.top }),
    square_at(Point { x: area.right, y: area.bottom }),
  )
  squares.points().all(square => room.has(meant(poster, square)))
}

fn expect_on_own_part_of_page(page: Page, plan: PrintedPlan, name: Area) {
  on_page = plan.on_page(name)
  expect is_within(on_page, Area { left: 50, top: 450, right: 2050, bottom: 2150 })
  for other in page.plans.filter(other => other.frame != plan.frame) {
    expect are_apart(on_page, other.frame)
    expect other.boxes().all(((box, _)) => are_apart(on_page, other.on_page(box)))
  }
}

// Whether the name would fit somewhere on the plan, with a wide margin around it.
fn has_place_for(plan: PrintedPlan, name: Str, taken: [Area]) -> Bool {
  size = plan.all("text").map(text => text.number("font-size")).min() else panic("it has a sign")
  needed = Area { left: 0, top: 0, right: width_of(name) * size / 80, bottom: size }.grown(size)
  lines = plan.all("line")
  for x in plan.view.left..plan.view.right by size {
    for y in plan.view.top..plan.view.bottom by size {
      place = needed.moved(x, y)
      if is_within(place, plan.view)
          and taken.all(area => are_apart(place, area))
          and lines.all(line => not line.crosses(place)) {
        return true
      }
    }
  }

  false
}
