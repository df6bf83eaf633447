// What each key does on the drawing.
import extra/tui { Key }
import ./app { App }
import ./floor { Letter }
import ./geometry { Direction }

const leap = 5

// Returns the direction of a key that moves, and how many squares it moves by.
fn movement(key: Key) -> (Direction, Int)? {
  match key {
    :up | :char('k') => (:north, 1)
    :right | :char('l') => (:east, 1)
    :down | :char('j') => (:south, 1)
    :left | :char('h') => (:west, 1)
    :char('K') => (:north, leap)
    :char('L') => (:east, leap)
    :char('J') => (:south, leap)
    :char('H') => (:west, leap)
    else => none
  }
}

pub fn press(edit app: App, key: Key) {
  app.message.clear()
  if key is :escape { return app.cancel() }
  match app.mode {
    :drawing => draw(edit app, key)
    :choosing_letter => choose_letter(edit app, key)
    :choosing_equipment => choose_equipment(edit app, key)
    :choosing_facing => if movement(key) is some((facing, _)) { app.toggle_poster(facing) }
    :previewing(sheets, shown) => if movement(key) is some((way, _)) {
      app.mode = :previewing(sheets, (shown + way.dx + way.dy).floor_mod(sheets.value.size))
    } else if key is :enter {
      app.cancel()
    }
    // A dialog takes its own keys.
    :listing_findings(_) | :choosing_field | :typing(_, _) | :reading_help => {}
  }
}

fn draw(edit app: App, key: Key) {
  if movement(key) is some((direction, squares)) { return app.move_cursor(direction, squares) }
  match key {
    :char(' ') => app.toggle_selection()
    :char('r') => app.draw_room()
    :char('w') => app.draw(:wall)
    :char('f') => app.draw(:floor)
    :char('d') => app.draw(:door)
    :char('o') => app.draw_one_way_door()
    :char('e') => app.draw(:exit)
    :char('s') => app.mode = :choosing_letter
    // Even where it can't go, this waits for the kind, whose key would otherwise draw something.
    :char('i') => app.mode = :choosing_equipment
    :char('v') => app.draw(:elevator)
    :char('x') | :delete | :backspace => app.draw(:outside)
    :char('>') | :page_up => app.visit_floor(:top)
    :char('<') | :page_down => app.visit_floor(:bottom)
    :char('a') => app.add_floor(:top)
    :char('b') => app.add_floor(:bottom)
    :char('X') => app.remove_floor()
    :char('n') => app.start_typing(:room_name)
    :char('m') => app.mode = :choosing_field
    :char('p') => app.start_poster()
    :enter => app.preview()
    :char('c') => app.mode = :listing_findings(0)
    :char('?') => app.mode = :reading_help
    :char('u') => app.undo()
    :char('U') => app.redo()
    else => {}
  }
}

fn choose_letter(edit app: App, key: Key) {
  choice: Letter? = match key {
    :enter => app.suggested_letter()
    :char(char) => Letter.of("{char}".upper_ascii()[0])
    else => none
  }

  if choice is some(letter) { app.draw(:stairs(letter)) }
}

fn choose_equipment(edit app: App, key: Key) {
  match key {
    :char('e') => app.toggle_equipment(:extinguisher)
    :char('a') => app.toggle_equipment(:fire_alarm)
    :char('f') => app.toggle_equipment(:first_aid_kit)
    else => {}
  }
}
