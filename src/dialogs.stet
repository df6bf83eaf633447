// The boxes that open over the drawing.
import extra/term_ui as ui
import ./app { App }

pub fn show(edit app: App) {
  match app.mode {
    :listing_findings(selected) => findings(edit app, selected)
    :drawing | :choosing_letter => {}
  }
}

fn findings(edit app: App, selected: Size) {
  ui.dialog("findings", "Problems", width: :fixed(76), height: :percent(80), () => {
    found = app.survey.findings
    if found.is_empty() { ui.label("No problems were found.") }
    chosen = ui.list("list", found.size, selected, index => {
      finding = found[index]
      ui.label("{app.building.floors[finding.spot.level].name}: {finding.problem.describe()}")
    })

    app.mode = :listing_findings(chosen)
    if ui.is_pressed(:enter, help: "go there") {
      if found.get(chosen) is some(finding) { app.go_to(finding.spot) }
      app.cancel()
    }

    if ui.is_pressed(:escape, help: "close") { app.cancel() }
    ui.key_help()
  })
}
