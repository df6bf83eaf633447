// How squares look on the terminal. Each is two columns wide, and can be told without its color.
import extra/tui { Frame, Run, Style }
import ./floor { Tile }
import ./geometry { Area, Direction, Point }

pub table arrow(direction: Direction) -> Str {
  :north => "↑"
  :east  => "→"
  :south => "↓"
  :west  => "←"
}

pub fn of_tile(tile: Tile) -> Run {
  (text, style): (Text, Style) = match tile {
    :outside => ("  ", Style {})
    :floor => ("· ", Style { dim: true })
    :wall => ("██", Style { color: :numbered(245) })
    :door => ("[]", Style { color: :yellow })
    :one_way_door(way) => (arrow(way).repeat(2), Style { color: :yellow, reverse: true })
    :stairs(letter) => ("≡{Char(letter)}", Style { color: :cyan })
    :elevator => ("><", Style { color: :magenta })
    :exit => ("EX", Style { color: :green, reverse: true, bold: true })
  }

  Run { text, style }
}

// The part of a floor that a frame shows. `origin` is the square in its top left corner.
pub data Window { origin: Point }

// Puts `middle` in the middle, and then scrolls by half screens until `focus` is in view.
pub fn Window.new(frame: Frame, middle: Point, focus: Point) -> Window {
  x = first_shown(frame.columns / 2, middle.x, focus.x)
  y = first_shown(frame.rows, middle.y, focus.y)
  Window { origin: Point { x, y } }
}

fn first_shown(count: Size, middle: Int, focus: Int) -> Int {
  claim if count > 0 { result <= focus < result + count }

  first = middle - (count - 1) / 2
  half = max(count / 2, 1)
  if focus < first { return first - (first - focus).round_up(half) }
  first + max(focus - (first + count - 1), 0).round_up(half)
}

// The column and row at which a square starts.
pub fn Window.cell(self, point: Point) -> (Int, Int) {
  ((point.x - @origin.x) * 2, point.y - @origin.y)
}

pub fn Window.put(self, edit frame: Frame, point: Point, glyph: Run, shift: Int = 0) {
  (column, row) = @cell(point)
  frame.put(column + shift, row, glyph.text, glyph.style)
}

pub fn Window.area(self, frame: Frame) -> Area {
  Area {
    left: @origin.x,
    top: @origin.y,
    right: @origin.x + frame.columns / 2 - 1,
    bottom: @origin.y + frame.rows - 1,
  }
}
