// Turns the drawing for a poster's reader. On the page, the reader is at (0, 0), x grows to the
// right and y grows downward.
import ./floor { Poster }
import ./geometry { Direction, Point }

// The direction on the page in which a direction of the drawing points, with north for up.
pub fn page_direction(poster: Poster, direction: Direction) -> Direction {
  Direction.all[(Int(direction) - Int(poster.facing)).floor_mod(4)]
}

pub fn page_point(poster: Poster, point: Point) -> Point {
  (east, south) = (point.x - poster.reader.x, point.y - poster.reader.y)
  match poster.facing {
    :north => Point { x: east, y: south }
    :east => Point { x: south, y: -east }
    :south => Point { x: -east, y: -south }
    :west => Point { x: -south, y: east }
  }
}

// Whatever is some squares straight ahead of the reader is that many squares above their mark.
pub proof fn up_is_straight_ahead(poster: Poster, point: Point, squares: Int) {
  require point.x == poster.reader.x + squares * poster.facing.dx
  require point.y == poster.reader.y + squares * poster.facing.dy
  claim page_point(poster, point).x == 0 and page_point(poster, point).y == -squares
}

// Twice a triangle's area, which is positive if its corners run clockwise.
spec fn winding(a: Point, b: Point, c: Point) -> Int {
  (b.x - a.x) * (c.y - a.y) - (b.y - a.y) * (c.x - a.x)
}

// A left turn in the building is a left turn on the page.
pub proof fn is_never_mirrored(poster: Poster, a: Point, b: Point, c: Point) {
  claim winding(page_point(poster, a), page_point(poster, b), page_point(poster, c))
    == winding(a, b, c)
}

// An arrow, such as a one-way door's, still points at the same square after the turn.
pub proof fn arrows_turn_with_the_plan(poster: Poster, point: Point, direction: Direction) {
  claim page_point(poster, point.step(direction))
    == page_point(poster, point).step(page_direction(poster, direction))
}
