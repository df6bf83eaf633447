// Keeps track of the rooms' flags that are still in sight, as names are written on the screen.
import graph
import ./app { App }
import ./building { Spot }
import ./geometry { Area, Point }
import ./glyphs { Cell, Flag, Window }

pub type FlagsInSight {
  app: read App,
  window: Window,
  shown: Area,  // the squares that are on the screen
  covered: Set<Cell> = Set(),
}

pub fn FlagsInSight.new(app: App, window: Window, shown: Area) -> FlagsInSight {
  FlagsInSight { app, window, shown }
}

pub fn FlagsInSight.cover(edit self, cells: [Cell]) { @covered.extend(cells) }

// Whether each room would still show every kind of flag that it does now, without these cells.
pub fn FlagsInSight.can_spare(self, cells: [Cell]) -> Bool {
  cells.all(cell => {
    flag = @flag_at(cell) else return true

    // The square on its left is in the same room, so one search does for both.
    on_left = (cell.0 - 2, cell.1)
    if cells.has(on_left) and @flag_at(on_left) == flag { return true }
    @shows_in_room(@window.point_at(cell), flag, cells)
  })
}

fn FlagsInSight.shows_in_room(self, start: Point, flag: Flag, spared: [Cell]) -> Bool {
  floor = @app.floor()
  found = graph.first_reachable(
    [start],
    point => {
      (column, row) = @window.cell(point)
      [(column, row), (column + 1, row)].any(half => @flag_at(half, spared) == flag)
    },
    point => { point.neighbors().filter(next => floor.tile(next) is :floor) },
  )

  found is not none
}

// Equipment takes the place of a square's flags. The selection is drawn last, so nothing covers it.
fn FlagsInSight.flag_at(self, cell: Cell, spared: [Cell] = []) -> Flag? {
  point = @window.point_at(cell)
  if not @shown.has(point) or @app.floor().equipment.has(point) { return none }
  if (spared.has(cell) or @covered.has(cell)) and not @app.selection().has(point) { return none }

  spot = Spot { ..@app.cursor, point }
  (left, right) = glyphs.flags(try @app.survey.ways.get(spot), @app.survey.shaded.has(spot))
  if cell == @window.cell(point) { left } else { right }
}
