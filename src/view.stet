// The screen: the floor that's being drawn, and below it what the keys do now.
import extra/term_ui as ui
import extra/tui { Style }
import ./app { App }
import ./floor_view
import ./keys

// This runs again after every key or timer, so it changes the state only inside a handler.
pub fn show(edit app: App) {
  ui.panel(
    app.floor().name,
    height: :fill,
    () => ui.canvas((edit frame) => floor_view.draw(edit frame, app)),
  )
  prompt(app)

  if app.mode is :drawing and ui.is_pressed(:char('q')) { ui.quit() }
  ui.on_event(event => {
    :key(key, :plain) = event else return false
    keys.press(edit app, key)
    true
  })
}

fn prompt(app: App) {
  if app.save_problem is some(problem) {
    ui.label("NOT SAVED: {problem}", style: Style { color: :red, reverse: true, bold: true })
  }

  if not app.notice.is_empty() {
    ui.label(app.notice, style: Style { color: :yellow, bold: true })
  } else if question(app) is some(text) {
    ui.label(text, style: Style { color: :cyan, bold: true })
  } else {
    hints("arrows move, Space select, u undo, q quit")
  }

  hints("r room, w wall, f floor, d door, o one-way door, s stairs, e exit, x erase")
}

// Each hint is a key, a space and what the key does.
fn hints(list: Str) {
  var runs = List<tui.Run>()
  for hint in list.split_text(", ") {
    (key, action) = hint.cut(' ')
    runs.push(tui.Run { text: key, style: Style { bold: true } })
    runs.push(tui.Run { text: " {action else ""}  ", style: Style { dim: true } })
  }

  ui.styled_text(runs, wraps: false)
}

fn question(app: App) -> Text? {
  if app.mode is :choosing_letter {
    enter = app.suggested_letter().map(letter => ", or Enter for {Char(letter)}") else ""
    return "Which staircase? Press its letter{enter}. Esc cancels."
  }

  if app.corner is none { return none }
  area = app.selection()
  "{area.width()} by {area.height()} squares. Move to the far corner, and press what to draw. Esc cancels."
}
