// Rooms' names as they're written on the screen, each centered on the square where it was typed.
import unicode
import extra/tui { Frame, Style }
import ./floor { Floor }
import ./geometry { Area, Point }
import ./glyphs { Cell, Window }
import ./sheet { Stretch }

// `text` is as much of the name as fits in `columns`.
pub type Caption { name: Text, point: Point, text: Text, columns: Int }

fn Caption.new(name: Str, point: Point, columns: Int) -> Caption {
  text = if unicode.display_width(name) + 2 <= columns {
    " {name} "
  } else {
    unicode.truncate(name, columns)
  }

  Caption { name, point, columns: min(columns, unicode.display_width(text)), text }
}

// Each name at its longest, which hides no wall, door or equipment. One that a route runs through
// is left out.
pub fn all(floor: Floor, stretches: [Stretch]) -> List<Caption> {
  floor.room_names.filter_map((point, name) => {
    caption = Caption.new(name, point, 2 * floor.width_around(point))
    if caption.is_crossed_by(stretches) { none } else { caption }
  })
}

fn Caption.is_crossed_by(self, stretches: [Stretch]) -> Bool {
  reach = (unicode.display_width(@text) + 1) / 4
  squares = Area {
    left: @point.x - reach,
    top: @point.y,
    right: @point.x + reach,
    bottom: @point.y,
  }

  stretches.any(stretch => stretch.points.any(step => squares.has(step)))
}

// Returns none if there's nothing left to give up.
pub fn Caption.shortened(self) -> Caption? {
  if @columns > 0 { Caption.new(@name, @point, @columns - 1) } else { none }
}

fn Caption.start(self, window: Window) -> Cell {
  (column, row) = window.cell(@point)
  (column + 1 - (unicode.display_width(@text) + 1) / 2, row)
}

// The cells that it covers. A control character has no width of its own, but a frame shows it as ?.
pub fn Caption.cells(self, window: Window) -> List<Cell> {
  (column, row) = @start(window)
  List.filled_by(tui.display_width(@text), offset => (column + offset, row))
}

pub fn Caption.put(self, edit frame: Frame, window: Window) {
  (column, row) = @start(window)
  frame.put(column, row, @text, Style {})
}
