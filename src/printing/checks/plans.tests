// Checks that a printed plan is its floor, turned for the poster's reader.
import ../../floor { Floor, Poster, Tile }
import ../../geometry { Area, Direction, Point }
import ../paper { Page, PrintedPlan, square_at }

// The square of the drawing that a reader takes a square of the page to mean, if their mark is at
// (0, 0), up is straight ahead and right is their right.
pub fn meant(poster: Poster, square: Point) -> Point {
  (ahead, right) = (-square.y, square.x)
  Point {
    x: poster.reader.x + ahead * poster.facing.dx - right * poster.facing.dy,
    y: poster.reader.y + ahead * poster.facing.dy + right * poster.facing.dx,
  }
}

pub fn meant_way(poster: Poster, way: Direction) -> Direction {
  poster.reader.direction_to(meant(poster, Point { x: way.dx, y: way.dy }))
    else panic("it's a step")
}

pub fn expect_floor(page: Page, plan: PrintedPlan, poster: Poster, floor: Floor) {
  squares = page.squares(plan)
  expect floor.tiles == Map.of_pairs(
    squares.map(
      (square, tile) => (
        meant(poster, square),
        if tile is :one_way_door(way) { Tile.one_way_door(meant_way(poster, way)) } else { tile },
      )
    )
  )

  // The frame shows the whole floor.
  in_view = Area.between(
    square_at(Point { x: plan.view.left, y: plan.view.top }),
    square_at(Point { x: plan.view.right, y: plan.view.bottom }),
  )
  expect Area.around(squares.keys()) == in_view

  exits = floor.tiles.keys().filter(point => floor.tile(point) is :exit)
  doorways =
    Set.of(exits.map(point => floor.patch(point).keys().map(part => (part.x, part.y)).min()))
  expect plan.signs().count(((_, words)) => words == "EXIT") == doorways.size
  for exit in exits {
    expect plan.signs().any(((square, words)) => {
      words == "EXIT" and floor.patch(exit).has(meant(poster, square))
    })
  }
}

// The reader's mark is on their own floor alone, and points up the page.
pub fn expect_mark(page: Page) {
  [mark] = page.plans[0].reader_marks() else panic("there isn't just one mark")
  expect square_at(Point { x: mark.number("cx"), y: mark.number("cy") }) == Point { x: 0, y: 0 }
  expect mark.value("fill") == page.sample_for("You", "circle").value("fill")
  expect page.plans[0].signs().has((Point { x: 0, y: 0 }, "YOU ARE HERE"))
  expect page.plans[0].shapes.last()?.heading() == :north
  expect page.sample_for("Up on this plan is straight ahead of you.", "polygon").heading() == :north
  expect page.plans[1..].all(plan => plan.reader_marks().is_empty())
}

// The plans are between the heading and the directions, and none covers another.
pub fn expect_plans_apart(page: Page) {
  for index, plan in page.plans {
    frame = plan.frame
    expect 0 < frame.left < frame.right < 2100 and 450 < frame.top < frame.bottom < 2150
    for other in page.plans[..index].map(earlier => earlier.frame) {
      expect other.right < frame.left or other.bottom < frame.top or frame.right < other.left
    }
  }
}
