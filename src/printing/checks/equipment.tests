// Checks a page's symbols against the drawing, and works out what it has to say about equipment.
import ../../building { Building }
import ../../floor { Equipment, Floor, Poster }
import ../../geometry { Point }
import ../../reach_model
import ../paper { Page, middle_of, square_at }
import ./plans { meant }

const titles: List<(Equipment, Text)> = [
  (:extinguisher, "Extinguisher"),
  (:fire_alarm, "Fire alarm"),
  (:first_aid_kit, "First aid kit"),
]

// The reader's plan alone has symbols. Each points to the middle of a square with that equipment,
// which no other symbol covers. Returns how many there are.
pub fn expect_true_symbols(page: Page, poster: Poster, floor: Floor) -> Size {
  key = page.equipment_key()
  expect key.map(((_, meaning)) => meaning)
    == titles.filter(((kind, _)) => floor.equipment.values().has(kind)).map(((_, title)) => title)
  expect Set.of(key.map(((picture, _)) => picture)).size == key.size
  expect page.plans[1..].all(plan => page.symbols(plan).is_empty())

  symbols = page.symbols(page.plans[0])
  for symbol in symbols {
    square = square_at(symbol.points_to)
    expect symbol.points_to == middle_of(square)
    expect titles.has((floor.equipment[meant(poster, square)], symbol.meaning))
    expect symbols.all(other => other == symbol or not other.box.has(symbol.points_to))
    on_page = page.plans[0].on_page(symbol.box)
    expect on_page.width() > 52 and on_page.height() > 52
  }

  expect Set.of(symbols.map(symbol => symbol.points_to)).size == symbols.size
  symbols.size
}

// What the poster has to say about equipment, going by the slow model.
pub fn sentences_for(building: Building, floor: Floor, poster: Poster) -> List<Text> {
  if floor.equipment.is_empty() { return [] }
  model = reach_model.Walks.new(floor)
  titles.filter_map(((wanted, title)) => {
    (steps, point) = try floor.equipment
      .filter_map((at, kind) => {
        if kind == wanted { (try model.in_reach(poster.reader, at), at) } else { none }
      })
      .min_by(((count, at)) => (count, reading_order(poster, at)))
    if point == poster.reader { return "{title}: right here." }
    place: Text = match (floor.tile(point), floor.room_name(floor.patch(point))) {
      (:stairs(letter), _) => ", on stair {Char(letter)}"
      (_, some(name)) => ", in {name}"
      (_, none) => ""
    }

    "{title}: {(steps * building.square.units + 99) / 100} m away{place}."
  })
}

// How far down the page a square of the drawing is, and how far to the right.
fn reading_order(poster: Poster, point: Point) -> (Int, Int) {
  (east, south) = (point.x - poster.reader.x, point.y - poster.reader.y)
  (dx, dy) = (poster.facing.dx, poster.facing.dy)
  (-(east * dx + south * dy), south * dx - east * dy)
}
