// These tests run the real main on a fake terminal. Time is simulated, so waiting takes no time.
import sockets { FakeSignals }
import system { FakeDisk, FakeEnv, FakeLog, FakeStdin, FakeStdout }
import unix { FakeTerminal }
import ./building { Spot }
import ./geometry { Point }
import ./samples {
  crowded_tower, cupboards, equipped_court, example_plan, linden_court, sketch, with_poster,
}

with Env = FakeEnv { vars: Map(), arguments: ["house"] },
  Fs, Disk, FileInfo, FileControl = FakeDisk.new(),
  Log = FakeLog.new(),
  Signals = FakeSignals.new(),
  Stdin = FakeStdin { input: [], stays_open: true },
  Stdout, Console = FakeStdout.new(),
  Terminal = FakeTerminal.new()

fn has_saved(picture: Str) -> Bool {
  load("house").app.building.floors[0].tiles == sketch([picture]).floors[0].tiles
}

test "q saves and quits, and the drawing is there the next time" {
  // If the q were lost, the program would rightly keep running.
  run_as_written()
  Stdin.after(1s, "wldleq")
  expect main() == 0 and Terminal.mode is :normal and has_saved("#+*")
  Stdin.after(1s, "fq")
  expect main() == 0 and has_saved("#.*")
  expect Stdout.out.contains("Ground floor")
}

test "Ctrl-C saves, but isn't a success" {
  run_as_written()
  Stdin.after(1s, "w\x03")
  expect main() == 130 and has_saved("#")
}

test "the plan is saved and the terminal is put back after SIGTERM" {
  run_as_written()  // If the signal were lost, the program would rightly keep running.
  Stdin.after(900ms, "w")
  Signals.after(1s, :term)
  _ = main()
  expect Terminal.mode is :normal and Signals.exit_signal == :term and has_saved("#")
}

test "P writes the posters of the drawing as it is now" {
  run_as_written()
  Stdin.after(1s, "rLjjrkehhhpkPlwhhsaP")
  Stdin.after(2s, "q")
  expect main() == 0
  expect io.read_text("house/posters.html").contains("No way out from here")
  expect Stdout.out.contains("1 poster has no way out.")
}

test "P says how many posters lack a sign" {
  run_as_written()
  (top, lacks_sign) = each((2, false), (30, true))
  Fs.files["house/plan.json"] = copy plan_file.encode(crowded_tower(top)).bytes
  var editor = load("house").app
  print_posters("house", edit editor)
  expect editor.message.starts_with("Wrote 1 poster")
  expect editor.message.contains("1 poster lacks a sign.") == lacks_sign
}

type Columns = Int where 40 <= it <= 100
type Rows = Int where 24 <= it <= 30

// How P can go. Only a crowded tower has posters that lack a sign.
type Printing = no_posters | no_warnings | every_warning | full_disk

fn ready_for(printing: Printing) -> App {
  io.make_folders("house")
  if printing is :full_disk { Fs.free_bytes = 0 }
  App.new(match printing {
    :no_posters => Building.new()
    :no_warnings | :full_disk => equipped_court()
    :every_warning => with_poster(crowded_tower(30), 0, 0, 2, :north)  // with no way out
  })
}

fn without_spaces(text: Str) -> Text { text.words().list().join("") }

test "all that P says is shown on any terminal of at least 40 by 24" (
  columns: Columns,
  rows: Rows,
  printing: Printing,
  is_previewing: Bool,
  has_trouble_saving: Bool,
) {
  run_as_written()
  var editor = ready_for(printing), session = ui.Session.new((columns, rows))
  saving = if has_trouble_saving {
    SaveStatus { problem: "the disk is full", kept_copies: ["plan-other-1.json"] }
  } else {
    SaveStatus {}
  }

  // The top floor's poster has the longest directions.
  editor.go_to(Spot { ..editor.cursor, level: editor.building.floors.size - 1 })
  if is_previewing { editor.preview() }
  print_posters("house", edit editor)
  for warning in ["no way out."[..], "lacks a sign.", "have no poster."] {
    expect editor.message.contains(warning) == (printing is :every_warning)
  }

  frame = session.render((edit provider) => with ui.View = edit provider {
    view.show(edit editor, saving, _ => {})
  })

  expect without_spaces(frame.text()).ends_with(without_spaces(editor.message))
  expect frame.text().contains("NOT SAVED") == has_trouble_saving
}

test "P says so if the posters can't be written" {
  Fs.free_bytes = 0
  Stdin.after(1s, "rLjjrkehhhpkP")
  Stdin.after(2s, "q")
  expect main() == 1 and Stdout.out.contains("The posters weren't written")
}

test "a plan that can't be saved is printed at the end" {
  Fs.free_bytes = 0
  Stdin.after(1s, "wldle")
  Stdin.after(2s, "q")
  expect main() == 1
  expect Stdout.out.contains("NOT SAVED") and Stdout.out.contains(`"#+*"`)
}

test "a file that isn't a plan is left alone" {
  Fs.files["house/plan.json"] = copy "shopping list".bytes
  Stdin.after(1s, "wq")
  expect main() == 1 and Fs.files["house/plan.json"] == "shopping list"
}

test "the program says so if there's no terminal" {
  Terminal.attached = false
  expect main() == 1 and Log.lines.any(line => line.contains("can't use the terminal"))
}

test "a plan that can't be read is left alone" {
  Fs.files["house/plan.json"] = copy example_plan
  Fs.denied = ["house/plan.json"]
  Stdin.after(1s, "wq")
  expect main() == 1 and Log.lines.any(line => line.contains("can't read the plan"))
  expect Fs.files["house/plan.json"] == example_plan
}

test "each kind of change is saved, even if it's the only one" {
  run_as_written()
  Fs.files["house/plan.json"] = copy plan_file.encode(sketch(["###|..*"])).bytes
  (keys, saved) = each(
    ("jnHall\r"[..], `"Hall"`[..]),
    ("jpk", `"north"`),
    ("jia", `"fire_alarm"`),
    ("a", `"Floor 1"`),
    ("b", `"Basement 1"`),
    ("mf!\r", `"Floor 0!"`),
    ("mbQuay\r", `"Quay"`),
    ("mn112\r", `"emergency_number": "112"`),
    ("magate\r", `"assembly_point": "gate"`),
    ("ml12\r", `"limit_metres": 12.00`),
    ("me23\r", `"extinguisher_limit_metres": 23.00`),
    ("ms2\r", `"square_metres": 2.00`),
    ("mw3\r", `"flight_metres": 3.00`),
  )
  Stdin.after(1s, "{keys}q")
  expect main() == 0 and io.read_text("house/plan.json").contains(saved)
}

test "undoing a change that was already saved is saved too" {
  run_as_written()
  Stdin.after(1s, "wld")
  Stdin.after(2s, "uq")
  expect main() == 0 and has_saved("#")
}

test "a name that's moved on the page is saved where it was typed" {
  run_as_written()
  Fs.files["house/plan.json"] = copy example_plan
  Stdin.after(1s, "HJjjn\x15Playroom\rPq")
  expect main() == 0 and io.read_text("house/posters.html").contains("Playroom")
  expect load("house").app.building.floors[1].room_names[Point { x: 11, y: 14 }] == "Playroom"
}

test "a name that's cut short on the screen is saved and printed whole" {
  run_as_written()
  Fs.files["house/plan.json"] = copy plan_file.encode(cupboards()).bytes
  Stdin.after(1s, "jpkPq")
  expect main() == 0 and io.read_text("house/plan.json").contains(`"Closet"`)
  expect io.read_text("house/posters.html").contains(">Closet<")
}

test "a name for rooms that were joined replaces both of theirs in the saved plan" {
  run_as_written()
  Fs.files["house/plan.json"] = copy plan_file.encode(cupboards()).bytes
  joined = "kflllljjw"  // floor at (4, 1), and a wall at (8, 3)
  Stdin.after(1s, "{joined}kkhhhn\x15Store\rq")
  expect main() == 0
  expect load("house").app.building.floors[0].room_names
    == Map.of_pairs([(Point { x: 5, y: 1 }, "Store")])
}

// Each page's shapes and values. A plan that's opened again may list its squares in another order.
fn pieces(document: Str) -> List<List<Text>> {
  document.split_text("<svg viewBox")
    .map(page => page.split_in(ascii_set("<M'")).map(piece => "{piece}").sorted())
}

test "equipment and its posters are the same after quitting and opening the plan again" {
  run_as_written()
  Fs.files["house/plan.json"] = copy example_plan
  Stdin.after(1s, "hhhhkieLLLhKieLlJjiaHHHHHHhJjjifPq")
  expect main() == 0 and load("house").app.building == equipped_court()
  printed = io.read_text("house/posters.html")
  expect printed.contains("First aid kit: 17 m away, in Playroom.")

  io.remove("house/posters.html")
  Stdin.after(1s, "Pq")
  expect main() == 0 and io.read_text("house/posters.html") == printed
}

test "a poster on a door is there after quitting, and the same keys take it down" {
  run_as_written()
  Fs.files["house/plan.json"] = copy example_plan
  on_boiler_door = "<hkp\x1b[A"
  Stdin.after(1s, "{on_boiler_door}Pq")
  expect main() == 0
  printed = io.read_text("house/posters.html")
  expect printed.count("ESCAPE PLAN") == 8 and printed.contains("First route, 52 m")

  io.remove("house/posters.html")
  Stdin.after(1s, "Pq")
  expect main() == 0 and io.read_text("house/posters.html") == printed
  Stdin.after(1s, "{on_boiler_door}q")
  expect main() == 0 and Fs.files["house/plan.json"] == example_plan
}

test "a plan with a poster that faces an exit is refused, and left alone" {
  // Ground floor's poster at (1, 7) moves to (32, 7), and faces east.
  saved = plan_file.encode(linden_court())
  (before, some(after)) = saved.cut_text(`"x": 1,`) else panic("the poster is there")
  (between, some(rest)) = after.cut_text("west") else panic("it faces west")
  plan = "{before}\"x\": 32,{between}east{rest}"
  Fs.files["house/plan.json"] = copy plan.bytes
  Stdin.after(1s, "wq")
  expect main() == 1 and Fs.files["house/plan.json"] == plan
  expect Log.lines.any(line => line.contains("Ground floor, x 32, y 7: a poster's reader"))
}

// Keys that hang or take down a poster, wall one in, draw a door, add or remove a floor, undo, redo
// or print.
const poster_keys: List<Text> = ["pk", "pj", "l", "h", "w", "d", "a", "X", "u", "U", "P"]

type Choices = List<u8> where it.size <= 60

test "after P, the folder has the posters of the drawing as it is, and no others" (
  choices: Choices,
) {
  run_as_written()
  Fs.files["house/plan.json"] = copy plan_file.encode(sketch(["#####|....*|#####"])).bytes
  Fs.files["house/posters.html"] = copy "from an earlier day".bytes
  for index, choice in choices {
    Stdin.after(1s * (2 * index + 1), poster_keys[Int(choice) % poster_keys.size])
    Stdin.after(1s * (2 * index + 2), "\x1b")  // in case there was no wall to choose
  }

  Stdin.after(1s * (2 * choices.size + 1), "Pq")
  expect main() == 0
  var editor = load("house").app
  sheets = editor.sheets()
  if sheets.is_empty() {
    expect not io.exists("house/posters.html")
  } else {
    expect pieces(io.read_text("house/posters.html")) == pieces(poster_page.document(sheets).html)
  }
}
