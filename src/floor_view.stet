// Draws the floor that's being edited.
import extra/tui { Frame, Run, Style }
import ./app { App }
import ./building { Spot }
import ./glyphs { Window }
import ./marks { Marks }
import ./sheet { Stretch }
import ./geometry { Point }

pub fn draw(edit frame: Frame, app: App) {
  window = Window.new(frame, app.home, app.cursor.point)
  for point in window.area(frame).points() { window.put(edit frame, point, square(app, point)) }
  stretches = sheet.stretches_on(app.cursor.level, app.escape.routes())

  // These are drawn before the names too, since a mark that's under a route isn't in sight.
  draw_over_names(edit frame, window, app, stretches)
  var in_sight = Marks.new(frame, window, app.selection())
  window.put_names(edit frame, app.floor(), stretches, (first, columns) => {
    in_sight.try_cover(app.floor(), first, columns)
  })

  draw_over_names(edit frame, window, app, stretches)
  frame.cursor = window.cell(app.cursor.point)
}

fn draw_over_names(edit frame: Frame, window: Window, app: App, stretches: [Stretch]) {
  window.put_routes(edit frame, app.floor(), stretches)
  window.put_equipment(edit frame, app.floor())
  for point in app.selection().shared_with(window.area(frame)).points() {
    window.put(edit frame, point, highlighted(square(app, point)))
  }
}

fn square(app: App, point: Point) -> Run {
  spot = Spot { ..app.cursor, point }
  if app.floor().posters.first_where(poster => poster.ahead() == point) is some(poster) {
    return glyphs.of_poster(app.building.tile(spot), poster.facing)
  }

  if app.floor().equipment.get(point) is some(kind) { return glyphs.of_equipment(kind) }

  is_shaded = app.survey.shaded.has(spot)
  if app.survey.ways.get(spot) is some(ways) { return glyphs.of_floor(ways, is_shaded) }

  var glyph = glyphs.of_tile(app.building.tile(spot))
  if is_shaded { glyph.text = glyph.text.replace("≡", "░") }
  glyph
}

// A full block would hide its background, so a wall is drawn lighter.
fn highlighted(glyph: Run) -> Run {
  style = Style { color: :blue, background: :white, reverse: true, bold: true }
  Run { text: glyph.text.replace("█", "▒"), style }
}
