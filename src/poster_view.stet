// Shows a poster on the terminal, turned as it will be printed.
import extra/term_ui as ui
import extra/tui { Frame, Run, Style }
import ./captions
import ./floor { Equipment }
import ./geometry { Point }
import ./glyphs { Window }
import ./sheet { Plan, Sheet }

const reader = Point { x: 0, y: 0 }
const reader_mark = Run { text: `/\`, style: glyphs.reader_style }

pub fn show(sheets: [Sheet], index: Size) {
  shown = sheets[index]
  ui.panel("Poster {index + 1} of {sheets.size} · {shown.place()}", height: :fill, () => {
    ui.row(height: :fill, gap: 1, () => {
      // These words take their space from the plan, and not from the directions.
      ui.column(width: :fill, height: :fill, () => {
        for notice in shown.notices { ui.text(notice, style: Style { color: :red, bold: true }) }
        ui.canvas((edit frame) => draw(edit frame, shown.here))
        for sentence in shown.equipment_sentences() { ui.text(sentence) }
      })

      ui.column(width: :fixed(34), () => {
        instructions(shown)
        key(shown.equipment_kinds())
      })
    })
  })
}

fn draw(edit frame: Frame, plan: Plan) {
  window = Window.fitted(frame, plan.area(), reader)
  for point, tile in plan.floor.tiles { window.put(edit frame, point, glyphs.of_tile(tile)) }
  for caption in captions.all(plan.floor, plan.stretches) { caption.put(edit frame, window) }
  glyphs.put_cells(edit frame, window.route_glyphs(plan.floor, plan.stretches))
  window.put_equipment(edit frame, plan.floor)
  ahead = reader.step(:north)
  window.put(edit frame, ahead, glyphs.of_poster(plan.floor.tile(ahead), :north))
  window.put(edit frame, reader, reader_mark)
}

fn instructions(shown: Sheet) {
  ui.styled_text([reader_mark, Run { text: " You are here. Up is ahead." }])
  for route in shown.instructions {
    ui.label("")
    ui.label(route.heading(), style: glyphs.route_style(route.rank))
    for sentence in route.sentences { ui.text(sentence) }
  }

  if shown.instructions.size < 2 {
    warning = if shown.instructions.is_empty() { "No way out from here" } else { "No second route" }
    ui.label("")
    ui.label(warning, style: Style { color: :red, bold: true })
  }
}

fn key(kinds: [Equipment]) {
  if not kinds.is_empty() { ui.label("") }
  for kind in kinds {
    ui.styled_text([glyphs.of_equipment(kind), Run { text: " {kind.title}" }])
  }
}
