// Keeps track of the marks and shading that are still in sight, as names are written on the screen.
import graph
import extra/tui { Frame }
import ./floor { Floor }
import ./geometry { Area, Point }
import ./glyphs { Window }

pub type Marks {
  window: Window,
  selection: Area,               // It's drawn over the names, so its marks always show.
  cells: Map<(Int, Int), Char>,  // by column and row
}

// `frame` has no names yet, so each of its characters is one column wide.
pub fn Marks.new(frame: Frame, window: Window, selection: Area) -> Marks {
  var cells = Map<(Int, Int), Char>()
  for row, line in frame.text().lines() {
    for column, char in line.char_list() {
      if glyphs.is_mark(char) { cells[(column, row)] = char }
    }
  }

  Marks { window, selection, cells }
}

// Covers some cells of one row, unless a room would then lose the last of some kind of mark.
pub fn Marks.try_cover(edit self, floor: Floor, first: (Int, Int), columns: Size) -> Bool {
  var hidden = Map<(Int, Int), Char>()
  for offset in 0..columns {
    cell = (first.0 + offset, first.1)
    point = @window.point_at(cell)
    if floor.tile(point) is not :floor or @selection.has(point) { continue }
    if @cells.swap_remove(cell) is some(mark) { hidden[cell] = mark }
  }

  if hidden.all((cell, mark) => @shows_in_room(floor, @window.point_at(cell), mark)) { return true }
  for cell, mark in hidden { @cells[cell] = mark }
  false
}

fn Marks.shows_in_room(self, floor: Floor, start: Point, mark: Char) -> Bool {
  found = graph.first_reachable(
    [start],
    point => @shows_at(point, mark),
    point => { point.neighbors().filter(next => floor.tile(next) is :floor) },
  )

  found is not none
}

fn Marks.shows_at(self, point: Point, mark: Char) -> Bool {
  (column, row) = @window.cell(point)
  [column, column + 1].any(half => @cells.get((half, row)) == mark)
}
