// How squares look on the terminal. Each is two columns wide, and can be told without its color.
import extra/tui { Frame, Run, Style }
import ./floor { Equipment, Floor, Tile }
import ./geometry { Area, Direction, Point }
import ./sheet { Rank, Stretch }
import ./survey { Ways }

pub table arrow(direction: Direction) -> Str {
  :north => "↑"
  :east  => "→"
  :south => "↓"
  :west  => "←"
}

pub fn of_tile(tile: Tile) -> Run {
  (text, style): (Text, Style) = match tile {
    :outside => ("  ", Style {})
    :floor => ("· ", Style { dim: true })
    :wall => ("██", Style { color: :numbered(245) })
    :door => ("[]", Style { color: :yellow })
    :one_way_door(way) => (arrow(way).repeat(2), Style { color: :yellow, reverse: true })
    :stairs(letter) => ("≡{Char(letter)}", Style { color: :cyan })
    :elevator => ("><", Style { color: :magenta })
    :exit => ("EX", Style { color: :green, reverse: true, bold: true })
  }

  Run { text, style }
}

// What a square of floor warns of.
pub table Flag | text: Str {
  one_way      | "1"
  no_way       | "!"
  beyond_limit | "░"
}

// The flags in a square's left and right halves. Shading takes any that its ways out don't.
pub fn flags(ways: Ways, is_shaded: Bool) -> (Flag?, Flag?) {
  shading: Flag? = if is_shaded { :beyond_limit } else { none }
  match ways {
    :two_ways => (shading, shading)
    :one_way => (Flag.one_way, shading)
    :no_way => (Flag.no_way, shading)
  }
}

pub fn of_floor(ways: Ways, is_shaded: Bool) -> Run {
  (some(left), right) = flags(ways, is_shaded) else return of_tile(:floor)
  style = match left {
    :beyond_limit => Style { color: :magenta }
    :one_way => Style { color: :yellow, dim: true }
    :no_way => Style { color: :red }
  }

  Run { text: "{left.text}{right?.text else " "}", style }
}

pub fn of_equipment(kind: Equipment) -> Run {
  match kind {
    :extinguisher => Run { text: "FE", style: Style { color: :red, bold: true } }
    :fire_alarm => Run { text: "AL", style: Style { color: :red, bold: true } }
    :first_aid_kit => Run { text: "++", style: Style { color: :green, bold: true } }
  }
}

pub const reader_style = Style { color: :red, reverse: true, bold: true }

// On a wall, the P is followed by the way that its reader faces. A door keeps its own left half and
// its color, so an arrow before the P is the way that the door opens.
pub fn of_poster(tile: Tile, facing: Direction) -> Run {
  on_door = Style { ..reader_style, background: :yellow }
  match tile {
    :door => Run { text: "[P", style: on_door }
    :one_way_door(way) => Run { text: "{arrow(way)}P", style: on_door }
    else => Run { text: "P{arrow(facing)}", style: reader_style }
  }
}

pub fn route_style(rank: Rank) -> Style {
  Style { color: if rank is :first { :green } else { :numbered(33) }, bold: true }
}

// A column and a row of the frame.
pub type Cell = (Int, Int)

// The part of a floor that a frame shows. `origin` is the square in its top left corner.
pub data Window { origin: Point }

// Puts `middle` in the middle, and then scrolls by half screens until `focus` is in view.
pub fn Window.new(frame: Frame, middle: Point, focus: Point) -> Window {
  x = first_shown(frame.columns / 2, middle.x, focus.x)
  y = first_shown(frame.rows, middle.y, focus.y)
  Window { origin: Point { x, y } }
}

fn first_shown(count: Size, middle: Int, focus: Int) -> Int {
  claim if count > 0 { result <= focus < result + count }

  first = middle - (count - 1) / 2
  half = max(count / 2, 1)
  if focus < first { return first - (first - focus).round_up(half) }
  first + max(focus - (first + count - 1), 0).round_up(half)
}

// Shows all of `drawn` if it fits, and otherwise as much as it can around `focus`.
pub fn Window.fitted(frame: Frame, drawn: Area, focus: Point) -> Window {
  x = first_fitted(frame.columns / 2, drawn.left, drawn.width(), focus.x)
  y = first_fitted(frame.rows, drawn.top, drawn.height(), focus.y)
  Window { origin: Point { x, y } }
}

fn first_fitted(count: Size, start: Int, length: Int, focus: Int) -> Int {
  if length <= count { return start - (count - length) / 2 }
  (focus - count / 2).clamp(start, start + length - count)
}

// A square's left half.
pub fn Window.cell(self, point: Point) -> Cell { ((point.x - @origin.x) * 2, point.y - @origin.y) }

pub fn Window.point_at(self, cell: Cell) -> Point {
  Point { x: @origin.x + cell.0.floor_div(2), y: @origin.y + cell.1 }
}

pub fn Window.put(self, edit frame: Frame, point: Point, glyph: Run) {
  (column, row) = @cell(point)
  frame.put(column, row, glyph.text, glyph.style)
}

pub fn Window.area(self, frame: Frame) -> Area {
  Area {
    left: @origin.x,
    top: @origin.y,
    right: @origin.x + frame.columns / 2 - 1,
    bottom: @origin.y + frame.rows - 1,
  }
}

// The first route is arrows, and the second is dots beside them. Doors and stairs stay in sight.
pub fn Window.route_glyphs(self, floor: Floor, stretches: [Stretch]) -> List<(Cell, Run)> {
  var glyphs = List<(Cell, Run)>()
  for stretch in stretches {
    style = route_style(stretch.rank)
    for index in 1..stretch.points.size {
      point = stretch.points[index - 1]
      if floor.tile(point) is not :floor { continue }
      heading = point.direction_to(stretch.points[index]) else panic("a route has no gaps")
      (column, row) = @cell(point)
      glyphs.push(match stretch.rank {
        :first => ((column, row), Run { text: arrow(heading), style })
        :second => ((column + 1, row), Run { text: "•", style })
      })
    }
  }

  glyphs
}

pub fn put_cells(edit frame: Frame, glyphs: [(Cell, Run)]) {
  for ((column, row), glyph) in glyphs { frame.put(column, row, glyph.text, glyph.style) }
}

pub fn Window.put_equipment(self, edit frame: Frame, floor: Floor) {
  for point, kind in floor.equipment { @put(edit frame, point, of_equipment(kind)) }
}
