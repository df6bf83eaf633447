// Draws the floor that's being edited.
import extra/tui { Frame, Run, Style }
import ./app { App }
import ./building { Spot }
import ./captions { Caption }
import ./flags { FlagsInSight }
import ./geometry { Point }
import ./glyphs { Flag, Window }
import ./sheet

// Each layer is drawn over those before it: the squares, the names, the routes, the equipment and
// the selection.
pub fn draw(edit frame: Frame, app: App) {
  window = Window.new(frame, app.home, app.cursor.point)
  shown = window.area(frame)
  for point in shown.points() { window.put(edit frame, point, square(app, point)) }

  stretches = sheet.stretches_on(app.cursor.level, app.escape.routes())
  routes = window.route_glyphs(app.floor(), stretches)
  var in_sight = FlagsInSight.new(app, window, shown)
  in_sight.cover(routes.map(((cell, _)) => cell))
  for longest in captions.all(app.floor(), stretches) {
    caption = cut_to_spare_flags(longest, window, in_sight) else continue
    in_sight.cover(caption.cells(window))
    caption.put(edit frame, window)
  }

  glyphs.put_cells(edit frame, routes)
  window.put_equipment(edit frame, app.floor())
  for point in app.selection().shared_with(shown).points() {
    window.put(edit frame, point, highlighted(square(app, point)))
  }

  frame.cursor = window.cell(app.cursor.point)
}

fn cut_to_spare_flags(take caption: Caption, window: Window, in_sight: FlagsInSight) -> Caption? {
  while not in_sight.can_spare(caption.cells(window)) { caption = try caption.shortened() }
  caption
}

fn square(app: App, point: Point) -> Run {
  spot = Spot { ..app.cursor, point }
  if app.floor().posters.first_where(poster => poster.ahead() == point) is some(poster) {
    return glyphs.of_poster(app.building.tile(spot), poster.facing)
  }

  if app.floor().equipment.get(point) is some(kind) { return glyphs.of_equipment(kind) }

  is_shaded = app.survey.shaded.has(spot)
  if app.survey.ways.get(spot) is some(ways) { return glyphs.of_floor(ways, is_shaded) }

  var glyph = glyphs.of_tile(app.building.tile(spot))
  if is_shaded { glyph.text = glyph.text.replace("≡", Flag.beyond_limit.text) }
  glyph
}

// A full block would hide its background, so a wall is drawn lighter.
fn highlighted(glyph: Run) -> Run {
  style = Style { color: :blue, background: :white, reverse: true, bold: true }
  Run { text: glyph.text.replace("█", "▒"), style }
}
