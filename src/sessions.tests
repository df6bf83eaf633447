// These tests run whole copies of the program on one simulated machine.
import file_details
import sim
import tasks
import extra/tui
import server/scenarios {
  HostProcess, becomes_true, main_host, read_file, read_file_bytes, start_command, write_file,
}
import ./building { Building }
import ./floor { Tile }
import ./main
import ./plan_file
import ./samples { corridor_keys, example_plan, spot }

fn screen(editor: HostProcess, columns: Int = 80) -> Text {
  var pane = tui.Pane.new(columns, 24, 0)
  _ = pane.push(editor.terminal_output().bytes)
  pane.frame(0).text()
}

// Types the keys, and waits for the screen to show the text.
fn press(editor: HostProcess, keys: Str, expected: Str) {
  editor.type_text(keys)
  expect becomes_true(1s, () => screen(editor).contains(expected))
}

test "a second editor is turned away, and a killed one leaves its drawing" with scenarios {
  scenarios.run(main.main, autostart: false, () => {
    first = start_command("house", has_terminal: true)
    press(first, "dle", "[]EX")
    second = start_command("house", has_terminal: true)
    expect second.wait_for_exit(1s) == 1
    expect screen(second).contains("already open")

    _ = tasks.sleep(1s)
    first.signal(:kill)
    _ = first.wait_for_exit(1s)
    press(start_command("house", has_terminal: true), "j", "[]EX")
  })
}

fn saved_row() -> Text {
  saved = read_file("house/plan.json") else return ""
  rows = plan_file.encode(plan_file.decode(saved)).lines().filter(line => line.contains("#"))
  rows.join("").trim()
}

test "the drawing is saved while keys keep coming, and again once a full disk has space"
    with scenarios {
  scenarios.run(main.main, autostart: false, () => {
    editor = start_command("house", has_terminal: true)
    press(editor, "w", "Wall")
    for _ in 0..10 {
      editor.type_text("lw")
      _ = tasks.sleep(100ms)
    }

    expect saved_row().starts_with(`"######`)
    _ = tasks.sleep(1s)
    main_host().edit_disk(disk => disk.free_bytes = 0)
    press(editor, "le", "NOT SAVED")
    expect saved_row() == `"###########"`
    main_host().edit_disk(disk => disk.free_bytes = 1_000_000)
    expect becomes_true(1s, () => not screen(editor).contains("NOT SAVED"))
    expect saved_row() == `"###########*"`
  })
}

test "a kill, a power cut or a failing disk leaves the old drawing or the new one" with scenarios {
  scenarios.run(main.main, autostart: false, () => {
    first = start_command("house", has_terminal: true)
    first.type_text("wq")
    expect first.wait_for_exit(5s) == 0

    exit_code = simulate(() => {
      editor = start_command("house", has_terminal: true)
      editor.type_text("le")
      _ = tasks.sleep(1s)
      editor.type_text("q")
      editor.wait_for_exit(60s)
    })

    expect saved_row() == `"#*"` or (exit_code != 0 and saved_row() == `"#"`)
  })
}

fn open_example() -> HostProcess {
  write_file("house/plan.json", example_plan)
  editor = start_command("house", has_terminal: true)
  expect becomes_true(1s, () => screen(editor).contains("Linden Court"))
  editor
}

// What the plan has where the cursor starts in the example, and some squares east of there.
fn saved_tile(east: Int) -> Tile {
  saved = read_file("house/plan.json") else panic("the plan is there")
  plan_file.decode(saved).tile(spot(1, 16 + east, 7))
}

test "a plan that another program wrote is kept beside the drawing" with scenarios {
  scenarios.run(main.main, autostart: false, () => {
    editor = open_example()
    editor.type_text("d")
    expect becomes_true(1s, () => saved_tile(0) == :door)
    _ = tasks.sleep(1s)
    expect read_file("house/plan-other-1.json") is none

    write_file("house/plan.json", "shopping list")
    editor.type_text("lw")
    _ = tasks.sleep(1s)
    expect read_file("house/plan-other-1.json") == "shopping list"
    expect saved_tile(0) == :door and saved_tile(1) == :wall
    expect screen(editor).contains("plan.json was changed by another program")

    // The next key doesn't clear the message, since it may come before the message has been read.
    editor.type_text("lw")
    _ = tasks.sleep(1s)
    expect saved_tile(2) == :wall and read_file("house/plan-other-2.json") is none
    expect screen(editor).contains("plan-other-1.json")

    write_file("house/plan.json", "second list")
    editor.type_text("lwq")
    expect editor.wait_for_exit(1s) == 0 and saved_tile(3) == :wall
    expect read_file("house/plan-other-1.json") == "shopping list"
    expect read_file("house/plan-other-2.json") == "second list"
    expect screen(editor).contains("plan-other-1.json")
    expect screen(editor).contains("plan-other-2.json")
  })
}

test "a plan that another program wrote stays if there's nothing to save" with scenarios {
  scenarios.run(main.main, autostart: false, () => {
    editor = open_example()
    write_file("house/plan.json", "shopping list")
    _ = tasks.sleep(1s)
    editor.type_text("lq")
    expect editor.wait_for_exit(1s) == 0
    expect read_file("house/plan.json") == "shopping list"
    expect read_file("house/plan-other-1.json") is none
  })
}

test "a floor's name can't be just a space, and trying that changes no file" with scenarios {
  scenarios.run(main.main, autostart: false, () => {
    editor = open_example()
    press(editor, "mf\x15 \r", "The posters need a name for each floor.")
    expect screen(editor).contains("Floor name")
    press(editor, "\x1b", "q quit")
    editor.type_text("q")
    expect editor.wait_for_exit(1s) == 0 and read_file("house/plan.json") == example_plan
  })
}

fn remove_plan() {
  main_host().edit_disk(disk => _ = disk.files.swap_remove("house/plan.json"))
}

fn chmod(path: Path, mode: u32) {
  main_host().edit_disk(disk => with Fs, Disk, FileInfo, FileControl = edit disk {
    file_details.chmod(path, mode)
  })
}

fn has_three_walls() -> Bool { [0, 1, 2].all(east => saved_tile(east) == :wall) }

fn example_with_three_walls() -> HostProcess {
  editor = open_example()
  editor.type_text("wlwlw")
  _ = tasks.sleep(1s)
  expect has_three_walls()
  editor
}

test "any ending saves the drawing again if the old plan was put back" with scenarios {
  scenarios.run(main.main, autostart: false, () => {
    editor = example_with_three_walls()
    write_file("house/plan.json", example_plan)
    ending = each(Ending.all)
    expect end(editor, ending) == ending.exit_code and has_three_walls()
    expect copies().size == 1 and copies()["plan-other-1.json"] == example_plan
    expect screen(editor).contains("plan-other-1.json")
  })
}

test "quitting makes no copy of a plan that was removed, or that nothing touched" with scenarios {
  scenarios.run(main.main, autostart: false, () => {
    editor = example_with_three_walls()
    if each(true, false) { remove_plan() }
    editor.type_text("q")
    expect editor.wait_for_exit(1s) == 0 and has_three_walls() and copies().is_empty()
  })
}

test "quitting prints the drawing if what replaced it can't be read" with scenarios {
  scenarios.run(main.main, autostart: false, () => {
    editor = example_with_three_walls()
    write_file("house/plan.json", "private list")
    chmod("house/plan.json", 0o200)
    editor.type_text("q")
    expect editor.wait_for_exit(1s) == 1 and read_file("house/plan.json") == "private list"
    expect editor.terminal_output().contains(`"#...............###..............*"`)
  })
}

test "a plan that was removed stays away if nothing was edited" with scenarios {
  scenarios.run(main.main, autostart: false, () => {
    editor = open_example()
    remove_plan()
    editor.type_text("lq")
    expect editor.wait_for_exit(1s) == 0
    expect read_file("house/plan.json") is none and copies().is_empty()
  })
}

test "a plan that's replaced by a file that can't be read is left alone" with scenarios {
  scenarios.run(main.main, autostart: false, () => {
    editor = open_example()
    write_file("house/plan.json", "private list")

    // It may still be written, so only the failure to read it can protect it.
    chmod("house/plan.json", 0o200)
    press(editor, "d", "NOT SAVED")
    editor.type_text("q")
    expect editor.wait_for_exit(1s) == 1
    expect editor.terminal_output().contains(`"#...............+................*"`)
    expect read_file("house/plan.json") == "private list"
    expect read_file("house/plan-other-1.json") is none
  })
}

// What may happen while the editor is open. `fail_once` lets that many disk operations through.
type Event =
  | draw
  | pause
  | replace_plan
  | remove_plan
  | fill_disk
  | free_disk
  | fail_once(Operations)

type Operations = Int where 0 <= it <= 30

// Each copy's name and contents.
fn copies() -> Map<Text, List<u8>> {
  main_host().edit_disk(disk => Map.of_pairs(disk.files.filter_map((path, contents) => {
    ("plan-other-{try path.cut_text("/plan-other-").1}", contents)
  })))
}

// A change that's made during a save may be missed, as README.md says.
fn wait_until_between_saves() {
  loop {
    before = main_host().edit_disk(disk => disk.changes_tried)
    _ = tasks.sleep(101ms)
    if main_host().edit_disk(disk => disk.changes_tried) == before { return }
  }
}

table Ending | exit_code: Int {
  quit       | 0
  ctrl_c     | 130
  sighup     | 129
  sigint     | 130
  sigterm    | 143
}

fn end(editor: HostProcess, ending: Ending) -> Int? {
  match ending {
    :quit => editor.type_text("q")
    :ctrl_c => editor.type_text("\x03")
    :sighup => editor.signal(:hup)
    :sigint => editor.signal(:int)
    :sigterm => editor.signal(:term)
  }

  editor.wait_for_exit(5s)
}

test "whatever happens to the plan and the disk, and however it ends, nobody's work is lost" (
  events: List<Event>,
  has_last_edit: Bool,
  ending: Ending,
) with scenarios {
  sim.set_max_delay(0ms)  // Otherwise a save may have begun without yet touching the disk.
  scenarios.run(main.main, autostart: false, () => {
    editor = start_command("house", has_terminal: true)
    press(editor, "w", "Wall")
    var walls = 1, theirs = List<Text>(), withdrawn = List<Text>()
    for index, event in events {
      // It isn't the editor's doing if the other program replaces or removes its own file.
      if event is :replace_plan | :remove_plan and read_file("house/plan.json") is some(before) {
        withdrawn.push(before)
      }

      match event {
        :draw => {
          editor.type_text("lw")
          walls += 1
        }
        :pause => _ = tasks.sleep(600ms)
        :replace_plan => {
          // Every other one is a plan that could be opened.
          theirs.push(
            if index % 2 == 0 {
              "list {index}"
            } else {
              plan_file.encode(Building { ..Building.new(), name: "{index}" })
            }
          )
          write_file("house/plan.json", theirs[theirs.size - 1])
        }
        :remove_plan => remove_plan()
        :fill_disk => main_host().edit_disk(disk => disk.free_bytes = 0)
        :free_disk => main_host().edit_disk(disk => disk.free_bytes = 1_000_000)
        :fail_once(after) => main_host().edit_disk(disk => disk.failing_calls = [after])
      }

      wait_until_between_saves()
    }

    if has_last_edit {
      editor.type_text("lw")
      walls += 1
      _ = tasks.sleep(1ms)  // Otherwise a signal could come before the keys.
    }

    exit_code = end(editor, ending)
    row = "\"{"#".repeat(walls)}\""
    if editor.terminal_output().contains(row) {
      expect exit_code == if ending is :quit | :ctrl_c { 1 } else { ending.exit_code }
      expect events.any(event => event is :fill_disk | :fail_once(_))
    } else {
      expect exit_code == ending.exit_code and saved_row() == row
    }

    kept = copies().values()
    for text in theirs.filter(text => not withdrawn.has(text)) {
      expect kept.has(copy text.bytes) or read_file("house/plan.json") == text
    }

    // The editor never takes its own drawing for another program's.
    expect kept.all(contents => theirs.any(text => text.bytes == contents))
    for contents in kept {
      expect copies()
        .any((name, held) => held == contents and editor.terminal_output().contains(name))
    }
  })
}

test "a copy takes the lowest number that's free, and is made once however long the save fails"
    with scenarios {
  scenarios.run(main.main, autostart: false, () => {
    editor = open_example()
    write_file("house/plan-other-1.json", "one")
    write_file("house/plan-other-3.json", "three")
    write_file("house/plan.json", [u8(0xff), 0, '\r'])

    // First there's no space for the copy, and then only for the copy.
    main_host().edit_disk(disk => disk.free_bytes = 0)
    press(editor, "d", "NOT SAVED")
    expect copies().size == 2 and not screen(editor).contains("another program")
    main_host().edit_disk(disk => disk.free_bytes = 100)
    _ = tasks.sleep(2s)
    expect screen(editor).contains("NOT SAVED") and screen(editor).contains("plan-other-2.json")
    expect read_file_bytes("house/plan.json") == [0xff, 0, '\r']

    main_host().edit_disk(disk => disk.free_bytes = 1_000_000)
    expect becomes_true(1s, () => not screen(editor).contains("NOT SAVED"))
    expect saved_tile(0) == :door and copies().size == 3
    expect copies()["plan-other-2.json"] == [0xff, 0, '\r']
    expect copies()["plan-other-1.json"] == "one" and copies()["plan-other-3.json"] == "three"
  })
}

test "a plan that has gone missing is saved again with no copy" with scenarios {
  scenarios.run(main.main, autostart: false, () => {
    editor = open_example()
    remove_plan()
    editor.type_text("dq")
    expect editor.wait_for_exit(1s) == 0 and saved_tile(0) == :door and copies().is_empty()
  })
}

test "a save that fails at any point isn't taken for another program's change" with scenarios {
  scenarios.run(main.main, autostart: false, () => {
    editor = open_example()
    main_host().edit_disk(disk => disk.failing_changes = [each(0..8)])
    editor.type_text("d")
    _ = tasks.sleep(1s)
    expect saved_tile(0) == :door and copies().is_empty()
  })
}

test "every copy is named, even one that the disk failed to finish" with scenarios {
  scenarios.run(main.main, autostart: false, () => {
    editor = open_example()
    write_file("house/plan.json", "shopping list")
    main_host().edit_disk(disk => disk.failing_changes = [each(0..8)])
    editor.type_text("d")
    _ = tasks.sleep(1s)
    editor.type_text("q")
    expect editor.wait_for_exit(1s) == 0 and not copies().is_empty()
    expect copies().all((name, held) => held == "shopping list" and screen(editor).contains(name))
  })
}

test "a kill, a power cut or a failing disk never loses another program's plan" with scenarios {
  scenarios.run(main.main, autostart: false, () => {
    editor = open_example()
    write_file("house/plan.json", "shopping list")
    simulate(() => {
      editor.type_text("d")
      _ = tasks.sleep(1s)
      editor.type_text("q")
      _ = editor.wait_for_exit(60s)
    })

    expect read_file("house/plan.json") == "shopping list"
      or copies().any((_, held) => held == "shopping list")
  })
}

test "P shows its warnings on a narrow terminal" with scenarios {
  scenarios.run(main.main, autostart: false, () => {
    editor = open_example()
    columns = each(72, 40, 77, 80)
    editor.resize(columns, 24)
    editor.type_text("<HHhhhhkkwP")
    _ = tasks.sleep(1s)
    said = screen(editor, columns).words().list().join(" ")
    expect said.contains("Wrote 7 posters")
    expect said.ends_with("1 poster has no way out. 1 landing has no poster.")
  })
}

test "P removes the old posters once the last one has been taken down" with scenarios {
  scenarios.run(main.main, autostart: false, () => {
    editor = start_command("house", has_terminal: true)
    press(editor, "{corridor_keys}pkP", "Wrote 1 poster")
    press(editor, "pk", "taken down")
    expect read_file("house/posters.html") is not none
    editor.type_text("P")
    expect becomes_true(1s, () => read_file("house/posters.html") is none)
    expect becomes_true(1s, () => screen(editor).contains("posters.html was removed"))
    press(editor, "P", "There are no posters yet. Move next to a wall or a door, and press p.")
  })
}

test "P says why if the old posters can't be removed" with scenarios {
  scenarios.run(main.main, autostart: false, () => {
    write_file("house/posters.html", "old routes")
    editor = start_command("house", has_terminal: true)
    press(editor, "w", "Wall")
    _ = tasks.sleep(1s)
    chmod("house", 0o500)
    press(editor, "P", "posters.html couldn't be removed")
    expect screen(editor).contains("denied") and read_file("house/posters.html") == "old routes"
  })
}

test "a pipe in place of the plan doesn't keep a save waiting" with scenarios {
  scenarios.run(main.main, autostart: false, () => {
    editor = start_command("house", has_terminal: true)
    press(editor, "l", "To begin")
    main_host().edit_disk(disk => with Fs, Disk, FileInfo, FileControl = edit disk {
      file_details.make_pipe("house/plan.json", 0o600)
    })

    press(editor, "d", "NOT SAVED")
  })
}
