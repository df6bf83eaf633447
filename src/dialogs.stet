// The boxes that open over the drawing.
import extra/term_ui as ui
import ./app { App }
import ./settings { Field }

pub fn show(edit app: App) {
  match app.mode {
    :listing_findings(selected) => findings(edit app, selected)
    :choosing_field => field_menu(edit app)
    :typing(field, typed) => field_input(edit app, field, typed)
    :reading_help => help(edit app)
    :drawing | :choosing_letter | :choosing_equipment | :choosing_facing | :previewing(_, _) => {}
  }
}

fn findings(edit app: App, selected: Size) {
  ui.dialog("findings", "Problems", width: :fixed(76), height: :percent(80), () => {
    found = app.survey.findings
    if found.is_empty() { ui.label("No problems were found.") }
    chosen = ui.list("list", found.size, selected, index => {
      finding = found[index]
      ui.label("{app.building.floors[finding.spot.level].name}: {finding.problem.describe()}")
    })

    app.mode = :listing_findings(chosen)
    if ui.is_pressed(:enter, help: "go there") {
      if found.get(chosen) is some(finding) { app.go_to(finding.spot) }
      app.cancel()
    }

    if ui.is_pressed(:escape, help: "close") { app.cancel() }
    ui.key_help()
  })
}

const menu: [(Char, Field); 8] = [
  ('l', :limit),
  ('e', :extinguisher_limit),
  ('s', :square),
  ('w', :flight),
  ('f', :floor_name),
  ('b', :building_name),
  ('n', :emergency_number),
  ('a', :assembly_point),
]

fn field_menu(edit app: App) {
  ui.dialog("menu", "Measures and names", width: :fixed(66), () => {
    for (key, field) in menu {
      ui.label(" {key}  {field.title.pad_end(36)}{app.value_of(field)}")
      if ui.is_pressed(:char(key)) { app.start_typing(field) }
    }

    if ui.is_pressed(:escape, help: "close") { app.cancel() }
    ui.key_help()
  })
}

fn field_input(edit app: App, field: Field, take typed: Text) {
  ui.dialog(field.name, field.title, () => {
    is_entered = ui.text_input("value", edit typed, placeholder: app.value_of(field))
    if field.kind.can_be_cleared { ui.label("Enter nothing to clear it.") }
    app.mode = :typing(field, typed)
    if is_entered { app.set(field, typed) }
    if ui.is_pressed(:escape, help: "cancel") {
      app.message.clear()
      app.cancel()
    }

    ui.key_help()
  })
}

const help_text = """
  arrows, hjkl  move (HJKL by 5)      < >    the floor below, above
  Space  start a selection to fill    a b    copy this floor to the
  r      room, from corner to corner         top, to the bottom
  w  ██  wall                         X      remove this floor
  f  ·   floor                        n      name this room
  d  []  door                         m      limits, scale and names,
  o  →→  one-way door (again turns)          whom to call, where to meet
  s  ≡A  stairs, and then a letter    c      check: list the problems
  v  ><  elevator                     p      hang or take down a poster
  e  EX  exit                         Enter  look at the posters
  x      erase                        P      print them
  i      equipment, and then          u U    undo, redo
         e  FE extinguisher    a  AL fire alarm    f  ++ first aid kit

  A one-way door lets people through only along its arrow. Stairs lead
  to stairs with the same letter directly above or below. To hang a
  poster on a wall (P↑) or a door ([P, or →P if it's one-way), stand
  where its reader will. To remove equipment, place the same kind
  again. The plan is saved as you go.
  """

fn help(edit app: App) {
  ui.dialog("help", "Keys", width: :fixed(76), () => {
    for line in help_text.lines() { ui.label(line) }
    if ui.is_pressed(:escape, help: "close") or ui.is_pressed(:char('?')) { app.mode = :drawing }
    ui.key_help()
  })
}
