// Draws the floor that's being edited.
import extra/tui { Frame, Run, Style }
import ./app { App }
import ./building { Spot }
import ./glyphs { Window }
import ./sheet
import ./geometry { Point }

pub fn draw(edit frame: Frame, app: App) {
  window = Window.new(frame, app.home, app.cursor.point)
  shown = window.area(frame).points()
  for point in shown { window.put(edit frame, point, square(app, point)) }
  stretches = sheet.stretches_on(app.cursor.level, app.escape.routes())
  window.put_names(edit frame, app.floor(), stretches)
  window.put_routes(edit frame, app.floor(), stretches)
  window.put_equipment(edit frame, app.floor())

  selection = app.selection()
  for point in shown.filter(point => selection.has(point)) {
    window.put(edit frame, point, highlighted(square(app, point)))
  }

  frame.cursor = window.cell(app.cursor.point)
}

fn square(app: App, point: Point) -> Run {
  spot = Spot { ..app.cursor, point }
  if app.floor().posters.first_where(poster => poster.ahead() == point) is some(poster) {
    return glyphs.of_poster(app.building.tile(spot), poster.facing)
  }

  if app.floor().equipment.get(point) is some(kind) { return glyphs.of_equipment(kind) }

  is_shaded = app.survey.shaded.has(spot)
  if app.survey.ways.get(spot) is some(ways) { return glyphs.of_floor(ways, is_shaded) }

  var glyph = glyphs.of_tile(app.building.tile(spot))
  if is_shaded { glyph.text = glyph.text.replace("≡", "░") }
  glyph
}

// A full block would hide its background, so a wall is drawn lighter.
fn highlighted(glyph: Run) -> Run {
  style = Style { color: :blue, background: :white, reverse: true, bold: true }
  Run { text: glyph.text.replace("█", "▒"), style }
}
