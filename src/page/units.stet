// A printed plan has units of its own, which keep its coordinates whole at any scale. This converts
// between those and a floor's squares.
import ../floor { Floor, Tile }
import ../geometry { Area, Point }

// The side of a square.
pub const side = 1000

// The middle of the reader's square.
pub const reader = center(Point { x: 0, y: 0 })

pub fn center(square: Point) -> Point {
  Point { x: square.x * side + side / 2, y: square.y * side + side / 2 }
}

pub fn covered_by(squares: Area) -> Area {
  Area {
    left: squares.left * side,
    top: squares.top * side,
    right: (squares.right + 1) * side - 1,
    bottom: (squares.bottom + 1) * side - 1,
  }
}

pub fn squares_under(area: Area) -> Area {
  Area {
    left: area.left.floor_div(side),
    top: area.top.floor_div(side),
    right: area.right.floor_div(side),
    bottom: area.bottom.floor_div(side),
  }
}

// What some kinds of square cover.
pub fn areas_of(floor: Floor, is_wanted: fn(Tile) -> Bool) -> List<Area> {
  squares = floor.tiles.filter_map((point, tile) => if is_wanted(tile) { point } else { none })
  rows_of(squares.sorted_by(point => (point.y, point.x)))
}

// What some squares cover, given in reading order. Those that are side by side make one area.
pub fn rows_of(squares: [Point]) -> List<Area> {
  var rows = List<Area>()
  for square in squares {
    if rows.last() is some(row) and row.top == square.y and row.right + 1 == square.x {
      rows[rows.size - 1].right = square.x
    } else {
      rows.push(Area.at(square))
    }
  }

  rows.map(covered_by)
}

// How many rooms' names were typed under an area.
pub fn names_under(floor: Floor, area: Area) -> Size {
  covered = squares_under(area)
  floor.room_names.count((point, _) => covered.has(point))
}

// How many squares other than plain floor, such as walls and doors, are under an area.
pub fn fixtures_under(floor: Floor, area: Area) -> Size {
  covered = squares_under(area)
  floor.tiles.count((point, tile) => covered.has(point) and tile != :floor)
}
