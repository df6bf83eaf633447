// escape-posters FOLDER
//
// Runs the editor on the terminal, and keeps the building's files in FOLDER.
import cli
import io
import screen_io { ScreenIo }
import system
import terminal
import extra/term_ui as ui
import ./app { App }
import ./building { Building }
import ./plan_file
import ./page/poster_page
import ./poster_rules
import ./print_outcome { Counts, Outcome }
import ./save_status { SaveStatus, describe_copy }
import ./view

// Draws a building and its escape posters. FOLDER holds plan.json and posters.html, and is made if
// it's missing.
data Options { folder: cli.File }

Options is cli.Cli { folder as "FOLDER" }

const save_interval = 250ms

// How long the program has to finish after a signal such as SIGTERM.
const time_to_stop = 5s

type Failure { message: LogLine }

type State {
  app: App,
  status: SaveStatus = SaveStatus {},
  saved_revision: Int = 0,
  last_seen: List<u8>?,          // what plan.json held when it was last read or written
  last_tried: List<u8>? = none,  // A save that failed may have written this all the same.
}

// No file is changed until the folder is ours alone, and its plan has been read or found missing.
claim before io.save(_, _) { io.lock returned _ and load returned _ }
claim before io.save_new(_, _) { io.lock returned _ and load returned _ }
claim before io.remove(_, _) { io.lock returned _ and load returned _ }

claim never uses files except [
  io.make_folders,
  io.lock,
  io.read,
  io.exists,
  io.stat,
  io.save,
  io.save_new,
  io.remove,
]

// Returns none if there's no plan.json.
fn read_plan(folder: Path) -> List<u8>? {
  claim if succeeds {
    if result is some(found) {
      any io.read(_, _) returned contents { contents == found }
    } else {
      io.read failed io.Error { reason: :missing, .. }
    }
  }

  // Reading a pipe would wait for as long as nobody writes to it.
  path: Path = "{folder}/plan.json"
  if io.stat(path)?.kind == :pipe { fail io.error(path, :not_file) }
  io.read(path) catch io.Error { reason: :missing, .. } { return none }
}

fn load(folder: Path) -> State {
  claim if succeeds {
    plan_file.decode returned _ or io.read failed io.Error { reason: :missing, .. }
  }

  found = read_plan(folder) catch e { fail Failure { message: "can't read the plan: {e}" } }
  contents = found else return State { app: App.new(Building.new()), last_seen: none }
  building = plan_file.decode(contents) catch e {
    fail Failure { message: "plan.json isn't a valid plan: {system.unquoted_line(e.reason)}" }
  }

  State { app: App.new(building), last_seen: contents }
}

fn State.is_saved(self) -> Bool { @saved_revision == @app.revision }

// Another program may have replaced or removed plan.json since the last save.
fn State.is_still_saved(self, folder: Path) -> Bool {
  if not @is_saved() { return false }
  found = read_plan(folder) catch _ { return false }  // The save that follows says what's wrong.
  found is some(contents) and contents == plan_file.encode(@app.building).bytes
}

// There's nothing in the file, or nothing new, or a copy of it has just been kept.
spec fn State.can_spare(self, file: List<u8>?) -> Bool {
  file is none
    or file == @last_seen
    or file == @last_tried
    or any io.save_new(_, kept) returned _ { file is some(contents) and contents == kept }
}

fn State.save(edit self, folder: Path) {
  // A drawing counts as saved only once it has been written.
  claim if succeeds { io.save returned _ } else { @saved_revision == old @saved_revision }

  // plan.json is read first, and what it holds is overwritten only if that loses nothing.
  claim before io.save(_, _) {
    last read_plan returned found and (old self).can_spare(found)
  }

  // Nothing counts as seen until it has been copied, apart from the editor's own drawing.
  claim every known in [@last_seen, @last_tried] {
    (old self).can_spare(known)
      or (known is some(contents) and contents == plan_file.encode(@app.building).bytes)
  }

  found = read_plan(folder)
  if found is some(contents) and found != @last_seen and found != @last_tried {
    keep_copy(folder, contents, edit @status.kept_copies)
  }

  drawing = plan_file.encode(@app.building).into_bytes()
  (@last_seen, @last_tried) = (found, drawing)
  io.save("{folder}/plan.json", drawing)
  @last_seen = @last_tried.take()
  @saved_revision = @app.revision
  @status.problem = none
}

// Saves another program's plan.json under the first name that's free, and adds that to `names`.
fn keep_copy(folder: Path, contents: [u8], edit names: List<Text>) {
  var number = 0
  loop {
    number += 1
    name = "plan-other-{number}.json"
    io.save_new("{folder}/{name}", contents) catch e {
      if e.reason is :exists { continue }

      // If only its last sync failed, the copy is there, though it can't be relied on.
      is_there = (io.read("{folder}/{name}") == contents) catch _ { false }
      if is_there { names.push_unique(name) }
      fail e
    }

    return names.push(name)
  }
}

// After a failure, drawing goes on under a warning, and the save is tried again.
fn autosave(folder: Path, edit state: State) {
  if not state.is_saved() and ui.every("save", save_interval) {
    state.save(folder) catch e { state.status.problem = "{e}" }
  }
}

fn print_posters(folder: Path, edit editor: App) {
  claim before poster_page.document(printed) {
    poster_rules.are_sheets_of(printed, (old editor).building)
  }

  claim before io.remove(_, _) {
    (old editor).building.floors.sum(floor => floor.posters.size) == 0
  }

  outcome = write_posters(folder, edit editor)
  editor.message = outcome.describe()
}

fn write_posters(folder: Path, edit editor: App) -> Outcome {
  sheets = editor.sheets()
  if sheets.is_empty() { return remove_old_posters(folder) }

  document = poster_page.document(sheets)
  io.save("{folder}/posters.html", document.html) catch e { return :not_written("{e}") }
  :written(Counts.new(sheets, document.crowded, editor.survey.value))
}

fn remove_old_posters(folder: Path) -> Outcome {
  {
    if not io.exists("{folder}/posters.html") { return :nothing_to_print }
    io.remove("{folder}/posters.html")
  } catch e {
    return :old_file_not_removed("{e.reason}")
  }

  :old_file_removed
}

fn run_on_screen(folder: Path, edit state: State) -> ui.Ending {
  options = ui.Options { uses_mouse: false, uses_alt: false }
  (ending, received) = terminal.full_screen(time_to_stop, screen => with ScreenIo = screen.io() {
    ui.run(edit state, options, (edit draft, edit provider) => with ui.View = edit provider {
      view.show(edit draft.app, draft.status, (edit editor) => print_posters(folder, edit editor))
      autosave(folder, edit draft)
    })
  }) catch e {
    fail Failure { message: "can't use the terminal: {e}" }
  }

  // If a signal stopped the program, it exits by that signal once main has returned.
  if received is some(signal) { Signals.exit_with_signal(signal) }
  ending
}

// Two editors on one plan would save over each other's work.
fn lock(folder: Path) -> io.Lock {
  {
    io.make_folders(folder)
    io.lock("{folder}/", 0s)
  } catch e {
    if e.reason is :busy {
      fail Failure { message: "that plan is already open in another window" }
    }

    fail Failure { message: "can't use the folder: {e}" }
  }
}

fn run(folder: Path) -> ui.Ending {
  claim run_on_screen never called or finish called

  _lock = lock(folder)
  var state = load(folder)
  ending = run_on_screen(folder, edit state) catch failure {
    finish(folder, edit state)
    fail failure
  }

  finish(folder, edit state)
  ending
}

fn finish(folder: Path, edit state: State) {
  // An edited drawing has just been found in the file, or written, or printed.
  spec drawing = plan_file.encode((old state).app.building)
  claim if (old state).app.revision > 0 {
    (io.save never called and any io.read(_, _) returned found { found == drawing.bytes })
      or any io.save(_, written) returned _ { written == drawing.bytes }
      or any Console.print(printed) returned _ { printed == drawing }
  }

  if state.app.revision > 0 and not state.is_still_saved(folder) {
    state.save(folder) catch e {
      Console.print(plan_file.encode(state.app.building))
      name_copies(state.status)
      fail Failure { message: "can't save the plan, so it's printed above: {e}" }
    }
  }

  name_copies(state.status)
}

fn name_copies(status: SaveStatus) {
  for name in status.kept_copies { Console.print(describe_copy(name)) }
}

pub fn main() -> u8 {
  options = cli.read<Options>("escape-posters") catch e { return cli.report(e) }
  ending = run(options.folder.path()) catch failure {
    return io.report(1, "escape-posters: {failure.message}")
  }

  match ending {
    :quit => 0
    :interrupted => 130  // as a shell reports Ctrl-C
  }
}
