// Draws the floor that's being edited.
import extra/tui { Frame, Run, Style }
import ./app { App }
import ./building { Spot }
import ./glyphs { Window }

pub fn draw(edit frame: Frame, app: App) {
  window = Window.new(frame, app.home, app.cursor.point)
  selection = app.selection()
  for point in window.area(frame).points() {
    var glyph = square(app, Spot { ..app.cursor, point })
    if selection.has(point) { highlight(edit glyph) }
    window.put(edit frame, point, glyph)
  }

  frame.cursor = window.cell(app.cursor.point)
}

fn square(app: App, spot: Spot) -> Run { glyphs.of_tile(app.building.tile(spot)) }

fn highlight(edit glyph: Run) {
  glyph.text = glyph.text.replace("█", "▒")  // A full block would hide its background.
  glyph.style = Style { color: :blue, background: :white, reverse: true, bold: true }
}
