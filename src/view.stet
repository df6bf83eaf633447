// The screen: the floor that's being drawn, and below it what the keys do now.
import extra/term_ui as ui
import extra/tui { Style }
import ./app { App }
import ./building { show_metres }
import ./dialogs
import ./escape
import ./floor_view
import ./glyphs
import ./keys
import ./poster_view
import ./save_status { SaveStatus, describe_copy }
import ./walking { Route }

// This runs again after every key or timer, so it changes the state only inside a handler.
pub fn show(edit app: App, saving: SaveStatus, print: fn(edit App)) {
  if app.mode is :previewing(sheets, shown) {
    poster_view.show(sheets.value, shown)
  } else {
    ui.panel(title(app), height: :fill, () => {
      ui.canvas((edit frame) => floor_view.draw(edit frame, app))
      legend(app)
    })

    equipment = app.floor().equipment.get(app.cursor.point).map(kind => "{kind.title}. ") else ""
    ui.label("{equipment}{status(app)}")
  }

  save_warnings(saving)
  prompt(app)
  dialogs.show(edit app)

  if app.mode is :drawing | :previewing(_, _) {
    if ui.is_pressed(:char('q')) { ui.quit() }
    if ui.is_pressed(:char('P')) { print(edit app) }
  }

  ui.on_event(event => {
    :key(key, :plain) = event else return false
    keys.press(edit app, key)
    true
  })
}

fn title(app: App) -> Text {
  floor = "{app.floor().name} ({app.cursor.level + 1} of {app.building.floors.size})"
  problems = app.survey.findings.size.with_noun("problem", "problems")
  [app.building.name, floor, problems].filter(part => not part.is_empty()).join(" · ")
}

fn legend(app: App) {
  entries: List<(tui.Run, Text)> = [
    (tui.Run { text: "→", style: glyphs.route_style(:first) }, " first route"),
    (tui.Run { text: "•", style: glyphs.route_style(:second) }, " second"),
    (glyphs.of_floor(:one_way, false), "one way out"),
    (glyphs.of_floor(:no_way, false), "no way out"),
    (glyphs.of_floor(:two_ways, true), " beyond {show_metres(app.building.limit)}"),
  ]

  runs = entries.flat_map(((glyph, meaning)) => [glyph, tui.Run { text: "{meaning}   " }])
  ui.styled_text(runs, wraps: false)
}

// Describes the routes from the cursor.
fn status(app: App) -> Text {
  match (app.building.tile(app.cursor), app.escape) {
    (:outside, _) if app.floor().tiles.is_empty() =>
      "To begin, press r, move to the far corner of a room, and press r again."
    (:outside, _) => "Outside"
    (:wall, _) => "Wall"
    (:exit, _) => "Exit"
    (:elevator, _) => "Elevator. No route uses it."
    (_, :trapped) => "No way out from here."
    (_, :one_way(only)) => "Only one way out: {summary(app, only)}."
    (_, :two_ways(first, second)) =>
      "Two ways out: {summary(app, first)}, or {summary(app, second)}."
  }
}

fn summary(app: App, route: Route) -> Text {
  letters = escape.staircases(app.building, route).map(letter => "{Char(letter)}")
  way = if letters.is_empty() { "on this floor" } else { "by stair {letters.join(" and ")}" }
  "{show_metres(route.length)} {way}"
}

fn save_warnings(saving: SaveStatus) {
  if saving.problem is some(problem) {
    ui.label("NOT SAVED: {problem}", style: Style { color: :red, reverse: true, bold: true })
  }

  // This isn't a message, since a save comes between keys and the next one would clear it unread.
  if saving.kept_copies.last() is some(name) {
    ui.label(describe_copy(name), style: Style { color: :yellow, reverse: true, bold: true })
  }
}

// A prompt is never shorter, so that the drawing doesn't jump.
const prompt_rows = 2

fn prompt(app: App) {
  if not app.message.is_empty() { return message(app.message) }

  ui.column(height: :fixed(prompt_rows), () => {
    if app.mode is :previewing(_, _) {
      hints("←→ other posters, P print them all, Esc back, q quit")
    } else if question(app) is some(text) {
      ui.label(text, style: Style { color: :cyan, bold: true })
      if app.mode is :drawing { hints(drawing_hints) }
    } else {
      hints("Space select, <> floors, m measures, c check, p poster, P print, q quit")
      hints(drawing_hints)
    }
  })
}

// A long one takes the rows that it needs from the drawing. term_ui has no least height, so an
// empty column beside it, with no width, keeps a short one as tall as any other prompt.
fn message(text: Str) {
  ui.row(height: :fit, () => {
    ui.column(width: :fixed(0), height: :fixed(prompt_rows), () => {})
    ui.text(text, style: Style { color: :yellow, bold: true }, width: :fill)
  })
}

const drawing_hints =
  "r room, w wall, f floor, d door, o one-way, s stairs, e exit, x erase, ? help"

// Each hint is a key, a space and what the key does.
fn hints(list: Str) {
  var runs = List<tui.Run>()
  for hint in list.split_text(", ") {
    (key, action) = hint.cut(' ')
    runs.push(tui.Run { text: key, style: Style { bold: true } })
    runs.push(tui.Run { text: " {action else ""}  ", style: Style { dim: true } })
  }

  ui.styled_text(runs, wraps: false)
}

fn question(app: App) -> Text? {
  if app.mode is :choosing_letter {
    enter = app.suggested_letter().map(letter => ", or Enter for {Char(letter)}") else ""
    return "Which staircase? Press its letter{enter}. Esc cancels."
  }

  if app.mode is :choosing_equipment {
    return "Press e for an extinguisher, a for an alarm or f for first aid. Esc cancels."
  }

  if app.mode is :choosing_facing {
    return "Press the arrow toward the wall or door, to hang a poster or take it down."
  }

  if app.corner is none { return none }
  area = app.selection()
  "{area.width()} by {area.height()} squares. Move, then press what to draw. Esc cancels."
}
