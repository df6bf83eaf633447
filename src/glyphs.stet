// How squares look on the terminal. Each is two columns wide, and can be told without its color.
import unicode
import extra/tui { Frame, Run, Style }
import ./floor { Equipment, Floor, Tile }
import ./geometry { Area, Direction, Point }
import ./sheet { Rank, Stretch }
import ./survey { Ways }

pub table arrow(direction: Direction) -> Str {
  :north => "↑"
  :east  => "→"
  :south => "↓"
  :west  => "←"
}

pub fn of_tile(tile: Tile) -> Run {
  (text, style): (Text, Style) = match tile {
    :outside => ("  ", Style {})
    :floor => ("· ", Style { dim: true })
    :wall => ("██", Style { color: :numbered(245) })
    :door => ("[]", Style { color: :yellow })
    :one_way_door(way) => (arrow(way).repeat(2), Style { color: :yellow, reverse: true })
    :stairs(letter) => ("≡{Char(letter)}", Style { color: :cyan })
    :elevator => ("><", Style { color: :magenta })
    :exit => ("EX", Style { color: :green, reverse: true, bold: true })
  }

  Run { text, style }
}

// A square of floor, marked by its room's ways out and shaded if it's beyond the limit.
pub fn of_floor(ways: Ways, is_shaded: Bool) -> Run {
  rest = if is_shaded { "░" } else { " " }
  match ways {
    :two_ways => if is_shaded {
      Run { text: "░░", style: Style { color: :magenta } }
    } else {
      of_tile(:floor)
    }
    :one_way => Run { text: "1{rest}", style: Style { color: :yellow, dim: true } }
    :no_way => Run { text: "!{rest}", style: Style { color: :red } }
  }
}

// What `of_floor` warns with.
pub fn is_mark(char: Char) -> Bool { char is '1' | '!' | '░' }

pub fn of_equipment(kind: Equipment) -> Run {
  match kind {
    :extinguisher => Run { text: "FE", style: Style { color: :red, bold: true } }
    :fire_alarm => Run { text: "AL", style: Style { color: :red, bold: true } }
    :first_aid_kit => Run { text: "++", style: Style { color: :green, bold: true } }
  }
}

pub const reader_style = Style { color: :red, reverse: true, bold: true }

// On a wall, the P is followed by the way that its reader faces. A door keeps its own left half and
// its color, so an arrow before the P is the way that the door opens.
pub fn of_poster(tile: Tile, facing: Direction) -> Run {
  on_door = Style { ..reader_style, background: :yellow }
  match tile {
    :door => Run { text: "[P", style: on_door }
    :one_way_door(way) => Run { text: "{arrow(way)}P", style: on_door }
    else => Run { text: "P{arrow(facing)}", style: reader_style }
  }
}

pub fn route_style(rank: Rank) -> Style {
  Style { color: if rank is :first { :green } else { :numbered(33) }, bold: true }
}

// The part of a floor that a frame shows. `origin` is the square in its top left corner.
pub data Window { origin: Point }

// Puts `middle` in the middle, and then scrolls by half screens until `focus` is in view.
pub fn Window.new(frame: Frame, middle: Point, focus: Point) -> Window {
  x = first_shown(frame.columns / 2, middle.x, focus.x)
  y = first_shown(frame.rows, middle.y, focus.y)
  Window { origin: Point { x, y } }
}

fn first_shown(count: Size, middle: Int, focus: Int) -> Int {
  claim if count > 0 { result <= focus < result + count }

  first = middle - (count - 1) / 2
  half = max(count / 2, 1)
  if focus < first { return first - (first - focus).round_up(half) }
  first + max(focus - (first + count - 1), 0).round_up(half)
}

// Shows all of `drawn` if it fits, and otherwise as much as it can around `focus`.
pub fn Window.fitted(frame: Frame, drawn: Area, focus: Point) -> Window {
  x = first_fitted(frame.columns / 2, drawn.left, drawn.width(), focus.x)
  y = first_fitted(frame.rows, drawn.top, drawn.height(), focus.y)
  Window { origin: Point { x, y } }
}

fn first_fitted(count: Size, start: Int, length: Int, focus: Int) -> Int {
  if length <= count { return start - (count - length) / 2 }
  (focus - count / 2).clamp(start, start + length - count)
}

// The column and row at which a square starts.
pub fn Window.cell(self, point: Point) -> (Int, Int) {
  ((point.x - @origin.x) * 2, point.y - @origin.y)
}

pub fn Window.point_at(self, cell: (Int, Int)) -> Point {
  Point { x: @origin.x + cell.0.floor_div(2), y: @origin.y + cell.1 }
}

pub fn Window.put(self, edit frame: Frame, point: Point, glyph: Run, shift: Int = 0) {
  (column, row) = @cell(point)
  frame.put(column + shift, row, glyph.text, glyph.style)
}

pub fn Window.area(self, frame: Frame) -> Area {
  Area {
    left: @origin.x,
    top: @origin.y,
    right: @origin.x + frame.columns / 2 - 1,
    bottom: @origin.y + frame.rows - 1,
  }
}

// The first route is arrows, and the second is dots beside them. Doors and stairs stay in sight.
pub fn Window.put_routes(self, edit frame: Frame, floor: Floor, stretches: [Stretch]) {
  for stretch in stretches {
    style = route_style(stretch.rank)
    for index in 1..stretch.points.size {
      point = stretch.points[index - 1]
      if floor.tile(point) is not :floor { continue }
      heading = point.direction_to(stretch.points[index]) else panic("a route has no gaps")
      match stretch.rank {
        :first => @put(edit frame, point, Run { text: arrow(heading), style })
        :second => @put(edit frame, point, Run { text: "•", style }, shift: 1)
      }
    }
  }
}

pub fn Window.put_equipment(self, edit frame: Frame, floor: Floor) {
  for point, kind in floor.equipment { @put(edit frame, point, of_equipment(kind)) }
}

// A name is cut short if it would hide a wall, a door or equipment, and left out if a route runs
// through it. Then it's cut until `try_cover` accepts its first cell and its width.
pub fn Window.put_names(
  self,
  edit frame: Frame,
  floor: Floor,
  stretches: [Stretch],
  try_cover: fn((Int, Int), Size) -> Bool,
) {
  for point, name in floor.room_names {
    space = 2 * floor.width_around(point)
    text = if unicode.display_width(name) + 2 <= space {
      " {name} "
    } else {
      unicode.truncate(name, space)
    }

    columns = unicode.display_width(text)
    reach = (columns + 1) / 4
    covered = Area { left: point.x - reach, top: point.y, right: point.x + reach, bottom: point.y }
    if stretches.any(stretch => stretch.points.any(step => covered.has(step))) { continue }

    (column, row) = @cell(point)
    for most in reverse 0..columns + 1 {
      shown = if most == columns { text } else { unicode.truncate(name, most) }
      first = column + 1 - (unicode.display_width(shown) + 1) / 2
      if try_cover((first, row), tui.display_width(shown)) {
        frame.put(first, row, shown, Style {})
        break
      }
    }
  }
}
