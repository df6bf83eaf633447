// A Session runs the view with no terminal.
import ./building { Building, Spot }
import ./page/poster_page
import ./samples {
  block, corridor_keys, cupboards, equipped_court, linden_court, passage, sketch, spot,
}
import ./settings { Field }

const escape_key = "\x1b"

fn render(edit session: ui.Session, edit app: App) -> tui.Frame {
  session.render((edit provider) => with ui.View = edit provider {
    show(edit app, SaveStatus {}, _ => {})
  })
}

// Returns the state, and the text on the screen, after these keys are typed.
fn play(typed: Str, building: Building) -> (App, Text) {
  var app = App.new(building), session = ui.Session.new((80, 24))
  session.send_keys(typed, uses_alt: false)
  screen = render(edit session, edit app).text()
  (app, screen)
}

fn drawn(typed: Str) -> Building { play(typed, Building.new()).0.building }
fn screen_after(typed: Str) -> Text { play(typed, Building.new()).1 }

// It's just above the prompt's two rows.
fn status_line(screen: Str) -> Text { screen.lines()[21].trim() }

test "a room is drawn from corner to corner, and its doors one by one" {
  expect drawn("rLjjrkehvhhhsahd").floors[0].tiles
    == sketch(["######|+A..%*|######"]).floors[0].tiles
  expect screen_after("rLjjrkehvhhhsahd").contains("[]░A!░!░><EX")
  expect screen_after("rlr").contains("A room needs 3 by 3 squares")
}

test "a selection is filled or erased at once, unless it's canceled" {
  expect drawn(" Ljw").floors[0].tiles.size == 12
  expect drawn(" Ljw Hx").floors[0].tiles.size == 6
  expect drawn(" Lj{escape_key}w").floors[0].tiles.size == 1
  expect drawn("s{escape_key}") == Building.new()
}

test "a one-way door opens across its wall, and turns around when it's drawn again" {
  expect drawn("rLjjrko").tile(spot(0, 5, 1)) == :one_way_door(:east)
  expect drawn("rLjjrkoo").tile(spot(0, 5, 1)) == :one_way_door(:west)
  expect drawn("rLjjrhoo").tile(spot(0, 4, 2)) == :one_way_door(:south)
}

test "Enter continues the stairs next door, or starts a new staircase" {
  expect drawn("s\rls\rlls\rllsq").floors[0].tiles == sketch(["AA B Q"]).floors[0].tiles
}

test "Enter is offered for the next free letter, and does nothing once all 26 are in use" {
  expect play("s", linden_court()).1
    .contains("Which staircase? Press its letter, or Enter for C. Esc cancels.")

  building = sketch(["A#B#C#D#E#F#G#H#I#J#K#L#M#N#O#P#Q#R#S#T#U#V#W#X#Y#Z||{".".repeat(51)}"])
  (app, screen) = play(each("js", "js\r"), building)
  expect app.building == building
    and screen.contains("Which staircase? Press its letter. Esc cancels.")
  expect play("js\rz", building).0.building.tile(spot(0, 25, 2)) == :stairs('Z')
}

test "Delete and Backspace erase, as x does" {
  (app, screen) = play(each("\x1b[3~", "\x7f"), linden_court())
  expect app.building.tile(spot(1, 16, 7)) == :outside and status_line(screen) == "Outside"
  expect app.building == play("x", linden_court()).0.building
}

test "changes are undone and redone one at a time" {
  expect drawn("wldu") == drawn("w") and drawn("wlduuUU") == drawn("wld")
  expect screen_after("wudU").contains("nothing to redo")
}

test "the routes from the cursor follow each move and each change" {
  corridor = sketch(["*.....*"])
  expect play("l", corridor).1.contains("EX·•·•·•· → EX")
  expect play("l", corridor).1.contains("Two ways out: 2 m on this floor, or 4 m on this floor.")
  expect play("wl", corridor).1.contains("Only one way out: 2 m on this floor.")
  expect play("wul", corridor).1.contains("Two ways out")
}

test "the status line names each staircase of a route, in the order that they're walked" {
  (app, screen) = play(">>", sketch(["A.*", "A.B", "#.B"]))
  expect app.cursor == spot(2, 1, 0)
  expect status_line(screen) == "Only one way out: 21 m by stair B and A."
}

test "rooms are flagged by their ways out, and shaded beyond the limit" {
  building = Building { ..sketch(["*....#..||*.....*|||||#"]), limit: 2 }
  expect play("", building).1.contains(each("EX1 1 1░1░██!░!░", "EX· · ░░· · EX", "beyond 2 m"))
}

test "the check lists the problems, and Enter goes to one" {
  expect play("c", linden_court()).1.contains("Cellar: Laundry has only one way out")
  (app, screen) = play("c\x1b[B\r", linden_court())
  expect app.cursor.level == 0 and screen.contains("Only one way out: 59 m by stair A.")
  expect play("c\r", sketch(["*.*"])).0.mode == :drawing
}

test "the limit for extinguishers is set, checked and cleared, and Enter goes to the worst square" {
  placed = ">kie>llie"  // (16, 6) on Floor 1, and (18, 6) on Floor 2
  expect play(each(placed, "{placed}me23\rme\r", "{placed}me23\ru"), linden_court()).1
    .contains("· 20 problems")
  to_flat = "{placed}me23\rc{"\x1b[B".repeat(30)}"
  expect play(to_flat, linden_court()).1
    .contains(each("· 35 problems", "Floor 1: Flat 4 is up to 29 m from an extinguisher"))
  expect play("{to_flat}\r", linden_court()).0.cursor == spot(2, 13, 14)
}

test "the limit for extinguishers is from 0.01 m to 1,000,000 m, like any length" {
  expect drawn("me0.01\r").extinguisher_limit == 0.01
  (app, screen) = play("me1000000\rme{each("0", "1000000.01", "none")}\r", Building.new())
  expect app.building.extinguisher_limit == 1_000_000 and screen.contains("Type metres")
}

test "floors are added, visited and removed" {
  house = sketch(["A.*|...|B.."])
  expect play("a", house).1
    .contains(each("Floor 1 (2 of 2)", "12 m by stair A, or 14 m by stair B"))
  expect play("ab><<", house).1.contains(each("Basement 1 (1 of 3)", "This is the lowest floor"))
  expect play("aXX", house).0.building == house and play("aXu", house).0.cursor.level == 1
  expect play("aXuU", house).0.building == house
}

test "Page Up and Page Down go from floor to floor, and stop at the top" {
  (up, down) = ("\x1b[5~", "\x1b[6~")
  expect play(up, linden_court()).0.floor().name == "Floor 1"
  expect play(up.repeat(each(2, 3)), linden_court()).0.floor().name == "Floor 2"
  expect play(up.repeat(3), linden_court()).1
    .contains("This is the top floor. Press a to add one above.")
  expect play(up.repeat(3) + down, linden_court()).0.floor().name == "Floor 1"
}

test "a new floor isn't numbered lower than the one that it's put on" {
  expect drawn("amf\x15Floor 2\ra").floors.map(floor => floor.name)
    == ["Ground floor", "Floor 2", "Floor 3"]
  expect drawn("bb>Xb").floors.map(floor => floor.name)
    == ["Basement 3", "Basement 2", "Ground floor"]
}

test "the measures are set from a menu, which refuses what isn't a length" {
  building = drawn("ml12.5\rms0.5\rmw7\rmbQuay House\r")
  expect building
    == Building { ..Building.new(), name: "Quay House", limit: 12.5, square: 0.5, flight: 7 }
  (app, screen) = play("ml{each("0", "quit", "")}\r", Building.new())
  expect app.building.limit == 30
    and app.mode is :typing(:limit, _)
    and screen.contains("Type metres")
}

test "a room has one name, wherever in it that was typed" {
  expect drawn("rLJrhknHall\rhnway\r").floors[0].room_names.values() == ["Hallway"]
  expect drawn("rLJrhknHall\rhn\x15\r").floors[0].room_names.is_empty()
  expect screen_after("n").contains("Move into a room")
  expect drawn("mf\x15\rStreet\r").floors[0].name == "Street"
}

test "rooms that are joined go by both their names" {
  joined = "kf"  // (4, 1)
  expect play("{joined}c", cupboards()).1.contains("No problems were found.")
  expect_picture(play("{joined}lllljjwc", cupboards()).1, [
    "Floor 0: Closet / Pantry has only one way out",
    "Floor 0: An unnamed room has only one way out",
  ])
  expect play("{joined}lllljjwkkhhhn", cupboards()).0.mode == :typing(:room_name, "Closet / Pantry")
}

test "a name gives way to a route" {
  corridor = sketch(["*........"])
  expect play("nHall\rhh", corridor).1.contains("EX← 1  Hall 1 ")
  expect play("nHall\rll", corridor).1.contains("EX← ← ← ← ← 1 ")
}

test "a name is cut short to show that its room has no way out" {
  (app, screen) = play("j", cupboards())
  expect screen.contains("██!Clo…░██Pantry██") and app.building == cupboards()
}

test "a name is cut short to show that its room has one way out, and is beyond the limit" {
  expect play("hhdjLlwHml8\r", cupboards()).1.contains("██1Clo… ██1Pan…░██")
}

test "the shading on stairs isn't a room's, so a name doesn't give way to it" {
  var building = sketch(["..A|...|...|...|..."])
  building.floors[0].edit_value(floor => floor.add_room_name(spot(0, 1, 0).point, "\x01\x01\x01x"))
  expect play("", building).1.contains("!░???x")
}

test "a preview has no flags to show, so its names stay whole" {
  expect play("jpk\r", cupboards()).1.contains("██Closet██Pantry██")
}

// The keys that move from where the cursor starts in the example to a square of that floor.
fn keys_to(x: Int, y: Int) -> Text { "HHHhKkk{"l".repeat(x)}{"j".repeat(y)}" }

test "equipment needs floor or stairs, and its key draws nothing elsewhere" {
  (app, screen) = play("{each(keys_to(0, 0), keys_to(10, 5))}ie", linden_court())
  expect app.building == linden_court() and app.mode == :drawing
  expect screen.contains("Equipment needs floor or stairs")
  expect play("{keys_to(1, 4)}if", linden_court()).0.floor().equipment.values() == [:first_aid_kit]
}

// Each floor's equipment after these keys are typed at (12, 6) in the example.
fn equipment_after(typed: Str) -> List<Text> {
  building = play("{keys_to(12, 6)}{typed}", linden_court()).0.building
  building.floors.flat_map(
    floor => floor.equipment.map((at, kind) => "{floor.name} {at.x} {at.y} {kind.title}")
  )
}

test "equipment is placed, replaced, removed and undone, and isn't copied" {
  expect equipment_after("ie") == ["Ground floor 12 6 Extinguisher"]
  expect equipment_after(each("ieia", "ieiaa", "ieiaa<<<wu", "iaieu", "ixa"))
    == ["Ground floor 12 6 Fire alarm"]
  expect equipment_after(each("ieiaa<<<w", "ieiaa<<<wuia", "i{escape_key}f")).is_empty()
}

test "the screen shows each kind of equipment, even on a route, and names the one at the cursor" {
  corridor = sketch(["*........"])
  expect play("hhielialifll", corridor).1.contains("EX← FEAL++← ")
  (key, title) = each(("e"[..], "Extinguisher"[..]), ("a", "Fire alarm"), ("f", "First aid kit"))
  expect play("i{key}", corridor).1.contains("{title}. Only one way out: 4 m on this floor.")
  expect not play("i{key}l", corridor).1.contains(title)
  expect play("nKitchen\rllieHl", corridor).1.contains("Kitch…FE")
}

test "a poster is hung on the wall that the reader faces, and taken down the same way" {
  expect screen_after("{corridor_keys}pj").contains("██████P↓████")
  expect screen_after("{corridor_keys}pl").contains("There's no wall or door there")
  expect screen_after("{corridor_keys}pjjf").contains("That took down 1 poster")
  expect drawn("{corridor_keys}pjpj") == drawn(corridor_keys)
  expect screen_after("{corridor_keys}p").contains("toward the wall or door")
  expect screen_after(each("p", "\r")).contains("next to a wall or a door")
  expect screen_after("\r").contains("no posters")
}

test "an exit, stairs or an elevator holds no poster, and the screen says why" {
  why = "Exits, stairs and elevators can't hold a poster."
  (app, screen) = play("{keys_to(32, 7)}p\x1b[C", linden_court())
  expect app.building == linden_court() and app.cursor == spot(1, 32, 7) and app.mode == :drawing
  expect screen.contains("{why} Move to where")

  // Where another arrow would do, it waits for that.
  building = sketch(["###|..{each("*", "A", "%")}|..."])
  expect play("pl", building).1.contains("{why} Try another arrow, or Esc.")
  expect play("plk", building).0.floor().posters.map(poster => poster.facing) == [:north]
}

test "no poster is hung from a door, from stairs or from the middle of a room" {
  typed = "{each(keys_to(10, 5), keys_to(2, 4), keys_to(10, 7))}p"
  (app, screen) = play(typed, linden_court())
  expect app.mode == :drawing and screen.contains("on floor, next to a wall or a door")
  expect play("{typed}{each("h", "j", "k", "l")}", linden_court()).0.building == linden_court()
}

test "a door with a poster still shows that it's a door, and which way it opens" {
  (door, from_south, from_north) = each(
    ("+"[..], "[P"[..], "[P"[..]),
    ("^", "↑P", "↓P"),
    ("v", "↓P", "↑P"),
    (">", "→P", "←P"),
    ("<", "←P", "→P"),
  )
  building = sketch(["...|#{door}#|..."])
  expect play(each("jpk", "kpj", "jpkk", "jpkkkpj"), building).1.contains("██{from_south}██")

  // A preview turns the door with the rest of the plan.
  expect play("jpk\r", building).1.contains("██{from_south}██")
  expect play("kpj\r", building).1.contains("██{from_north}██")
}

test "a preview says to go through the poster's door, if its route does" {
  expect play("jpk\r", sketch(["#*#|#+#|#.#"])).1.contains("Go through the door ahead.")
}

// The heading of each route on the poster whose reader stands here, in the example.
fn headings_at(typed: Str, reader: Spot) -> List<Text> {
  var app = play(typed, linden_court()).0
  app.sheets()
    .filter(sheet => sheet.reader == reader)
    .flat_map(sheet => sheet.instructions.map(route => route.heading()))
}

test "a poster on the locked side of a one-way door leaves it open from the other" {
  typed = "{keys_to(30, 6)}pk"
  expect play(typed, linden_court()).1.contains("██↓P██")
  expect headings_at(typed, spot(1, 30, 6)) == ["First route, 4 m", "Second route, 21 m"]
  expect headings_at(typed, spot(2, 32, 7)) == ["First route, 19 m", "Second route, 70 m"]
}

test "a poster on a door counts for its landing" {
  bare = ">{keys_to(3, 8)}pj"
  expect play(bare, linden_court()).1.contains("· 21 problems")
  expect play("{bare}c{"\x1b[B".repeat(20)}", linden_court()).1
    .contains("Floor 1: The landing of stair A has no poster")
  expect play("{bare}lllpj", linden_court()).1.contains("· 20 problems")
}

fn problems(app: App) -> List<Text> {
  app.survey.findings.map(finding => "F{finding.spot.level}: {finding.problem.describe()}")
}

test "posters on stair doors that face each other each count for their own staircase" {
  var app = play(">pjpk", passage()).0
  expect problems(app)
    == ["F0: The landing of stair A has no poster", "F0: The landing of stair B has no poster"]

  sheets = app.sheets()
  expect sheets.map(sheet => sheet.place()) == ["F1, by stair B", "F1, by stair A"]
  for index, sheet in sheets {
    expect sheet.instructions.map(route => route.length) == [17, 17]
    expect sheet.staircases == ['A', 'B']
    expect play(">pjpk\r{"l".repeat(index)}", passage()).1.contains(sheet.place())
    expect poster_page.document([sheet]).html.contains(sheet.place())
  }
}

test "a poster on the wall beside a stair door goes by the nearest staircase" {
  (app, screen) = play(">hpj\r", passage())
  expect screen.contains("F1, by stair A")
  expect problems(app).has("F1: The landing of stair B has no poster")
}

test "a poster stays up as its wall is redrawn as doors and back, and goes when it's floor" {
  to_wall = keys_to(28, 5)
  typed = "{to_wall}{each("d", "do", "dow", "dfu")}"
  expect headings_at(typed, spot(1, 28, 6)) == ["First route, 6 m", "Second route, 19 m"]
  expect not play(typed, linden_court()).1.contains("took down")

  (app, screen) = play("{to_wall}df", linden_court())
  expect screen.contains("That took down 1 poster. Press u to undo.")
    and app.floor().posters.size == 1
  expect play("{to_wall}dfu", linden_court()).0.building
    == play("{to_wall}d", linden_court()).0.building
}

test "posters on opposite walls are turned opposite ways" {
  both = "{corridor_keys}pkpj\r"
  expect screen_after(both).contains(each("Poster 1 of 2", "██· · /\\→ EX", "Turn right."))
  expect screen_after("{both}l").contains(each("Poster 2 of 2", "EX← /\\· · ██", "Turn left."))
}

test "the arrows go round the previews, and Enter returns to the drawing" {
  (left, right) = ("\x1b[D", "\x1b[C")
  expect play(each("<\r", "<\r{left}{right}"), linden_court()).1
    .contains("Poster 1 of 7 · Cellar, by stair A")
  expect play("<\r{left}", linden_court()).1.contains("Poster 7 of 7 · Floor 2, by stair B")
  (app, screen) = play("<\r{left}{right}\r", linden_court())
  expect app.mode == :drawing and screen.contains("Linden Court · Cellar (1 of 4)")
}

test "a poster beside a door is previewed with the turn toward it" {
  expect play("klpj\r", sketch(["###..|####+|*...."])).1.contains("Turn left.")
}

// Stair A is through a door, and stair B through a one-way door.
const two_stairs: List<Str> = ["|A*....B", "#######|A..#..B|##+#^##|%.....#|#######"]

// The rows are on the screen one below the other, and lined up.
fn expect_picture(screen: Str, rows: [Str]) {
  lines = screen.lines()
  top = lines.find_where(line => line.contains(rows[0])) else panic("a row is missing")
  indent = lines[top].cut_text(rows[0]).0.char_count()
  for index, row in rows {
    expect lines[top + index].char_list()[indent..][..row.char_count()] == row.char_list()
  }
}

test "the editor shows both routes, and the room that has only one" {
  building = sketch(two_stairs)
  expect_picture(play(">j", building).1, [
    "≡A← ← ██1•1•≡B",
    "████[]██↑↑████",
    "><· ↑ · ·•· ██",
  ])
}

test "a preview turns its stairs, doors and both routes, and gives each route its own words" {
  screen = play(">jpj\r", sketch(two_stairs)).1
  expect_picture(screen, [
    "██████P↑██████",
    "██· ·•/\\↓ · ><",
    "████↓↓██[]████",
    "≡B·•·•██→ → ≡A",
  ])
  expect_picture(screen, [
    "First route, 14 m",
    "Turn right.",
    "Follow the line 5 m to stair A.",
    "Go down 1 floor, to Floor 0.",
    "Follow the line 1 m to the exit.",
    " ",
    "Second route, 18 m",
    "Turn left.",
    "Follow the line 5 m to stair B.",
    "Go down 1 floor, to Floor 0.",
    "Follow the line 5 m to the exit.",
  ])
}

test "the screen and the preview take the nearest of the stairs that are as short a way" {
  to_reader = ">Llj"  // (22, 2), on First
  expect play(to_reader, block()).1.contains("Two ways out: 32 m by stair C, or 32 m by stair B.")
  expect_picture(play("{to_reader}pj\r", block()).1, [
    "First route, 32 m",
    "Turn right.",
    "Follow the line 2 m to stair C.",
    "Go down 1 floor, to Ground.",
    "Follow the line 22 m to the exit.",
    " ",
    "Second route, 32 m",
    "Turn right.",
    "Follow the line 12 m to stair B.",
  ])
}

test "a preview shows the equipment, its key and its sentences, beside all the directions" {
  expect play("LL\r", equipped_court()).1.contains(
    each(
      "· · · FE· ██≡B",
      "→•→ → → ALEX",
      "++ First aid kit",
      "Extinguisher: 15 m away, in Kitchen.",
      "Fire alarm: 5 m away, in Hall.",
      "First aid kit: 35 m away, in Playroom.",
      "Follow the line 19 m to the exit.",
    )
  )
  expect not play(">\r", equipped_court()).1.contains("Extinguisher")
}

test "a preview's directions give up no space to the other words" {
  var building = sketch(["A.*|###", "A.B|###", "C.B|###", "C.D|###", "E.D|###", "E..|###"])
  plain = play(">>>>>pj\r", building).1
  building = Building {
    ..building,
    emergency_number: "1 ".repeat(30),
    assembly_point: "x ".repeat(30),
  }

  screen = play(">>>>>iehiallifhpj\r", building).1
  expect screen.contains("First aid kit: 1 m away.") and plain.contains("No second route")
  for row, line in plain.lines() {
    words = line.char_list().last_items(35)
    expect words.all(char => char is ' ' | '│')
      or screen.lines()[row].char_list().last_items(35) == words
  }
}

test "every preview says whom to call and where to meet" {
  typed = "mn112\rmathe linden tree <by the gate>\r\r{"l".repeat(each(0..7))}"
  screen = play(typed, equipped_court()).1
  expect screen.contains("Call 112") and screen.contains("Meet at: the linden tree <by the gate>")
  expect screen.contains("m to the exit.")
  expect screen_after("mn112\rrLjjrkhhpk\r").contains(each("Call 112", "No way out from here"))
}

test "a number or an assembly point has up to 60 characters, and entering nothing clears it" {
  (key, field) = each(("n"[..], Field.emergency_number), ("a", Field.assembly_point))
  longest = each("x", "é", "e\u{301}", "木").repeat(60)
  expect play("m{key}{longest}\r", Building.new()).0.value_of(field) == longest
  (app, screen) = play("m{key}112\rm{key}\x15{longest}x\r", Building.new())
  expect app.value_of(field) == "112" and screen.contains("up to 60 characters")
  expect drawn("m{key}112\r{each("m{key}\x15\r", "m{key}\x15 \r", "u")}") == Building.new()
}

test "a preview says so if there's one way out, or none" {
  expect screen_after("{corridor_keys}pk\r").contains("No second route")
  expect screen_after("rLjjrkhhpk\r").contains("No way out from here")
}

test "a message that fits in two rows doesn't move the drawing" {
  expect screen_after("u").lines()[..22] == screen_after("").lines()[..22]
}

test "the help fits on the screen, and keeps a selection" {
  expect screen_after("?")
    .contains(each("take down a poster", "f  ++ first aid kit", "whom to call", "saved as you go."))
  expect screen_after("?").contains(each("or a door ([P, or →P if it's one-way)", "close"))
  expect drawn(" l?d{escape_key}w") == drawn(" lw")
}

const all_keys = "hjklHJKL rwfdoesvxuUabX<>nmipPc?\r\t\x1b1"

// Each change surveys the whole building, so adding hundreds of floors one by one takes minutes.
type Choices = List<u8> where it.size <= 120

test "whatever is typed, the screen is drawn and it can all be undone" (choices: Choices) {
  set_time_limit(120s)
  var typed = ""
  for choice in choices { typed.push(all_keys[Int(choice) % all_keys.size]) }
  var app = play(typed, linden_court()).0
  for _ in choices { app.undo() }
  expect app.building == linden_court()
}

test "a screen of any size can be drawn" (columns: u8, rows: u8, choice: u8) {
  var app = App.new(linden_court()), session = ui.Session.new((Int(columns), Int(rows)))
  session.send_keys("{Char(all_keys[Int(choice) % all_keys.size])}")
  _ = render(edit session, edit app)
}
