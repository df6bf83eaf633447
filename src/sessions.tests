// These tests run whole copies of the program on one simulated machine.
import file_details
import tasks
import extra/tui
import server/scenarios {
  HostProcess, becomes_true, main_host, read_file, start_command, write_file,
}
import ./floor { Tile }
import ./main
import ./plan_file
import ./samples { example_plan, spot }

fn screen(editor: HostProcess) -> Text {
  var pane = tui.Pane.new(80, 24, 0)
  _ = pane.push(editor.terminal_output().bytes)
  pane.frame(0).text()
}

// Types the keys, and waits for the screen to show the text.
fn press(editor: HostProcess, keys: Str, expected: Str) {
  editor.type_text(keys)
  expect becomes_true(1s, () => screen(editor).contains(expected))
}

test "a second editor is turned away, and a killed one leaves its drawing" with scenarios {
  scenarios.run(main.main, autostart: false, () => {
    first = start_command("house", has_terminal: true)
    press(first, "dle", "[]EX")
    second = start_command("house", has_terminal: true)
    expect second.wait_for_exit(1s) == 1
    expect screen(second).contains("already open")

    _ = tasks.sleep(1s)
    first.signal(:kill)
    _ = first.wait_for_exit(1s)
    press(start_command("house", has_terminal: true), "j", "[]EX")
  })
}

fn saved_row() -> Text {
  saved = read_file("house/plan.json") else return ""
  rows = plan_file.encode(plan_file.decode(saved)).lines().filter(line => line.contains("#"))
  rows.join("").trim()
}

test "the drawing is saved while keys keep coming, and again once a full disk has room"
    with scenarios {
  scenarios.run(main.main, autostart: false, () => {
    editor = start_command("house", has_terminal: true)
    press(editor, "w", "Wall")
    for _ in 0..10 {
      editor.type_text("lw")
      _ = tasks.sleep(100ms)
    }

    expect saved_row().starts_with(`"######`)
    _ = tasks.sleep(1s)
    main_host().edit_disk(disk => disk.free_bytes = 0)
    press(editor, "le", "NOT SAVED")
    expect saved_row() == `"###########"`
    main_host().edit_disk(disk => disk.free_bytes = 1_000_000)
    expect becomes_true(1s, () => not screen(editor).contains("NOT SAVED"))
    expect saved_row() == `"###########*"`
  })
}

test "a kill, a power cut or a failing disk leaves the old drawing or the new one" with scenarios {
  scenarios.run(main.main, autostart: false, () => {
    first = start_command("house", has_terminal: true)
    first.type_text("wq")
    expect first.wait_for_exit(5s) == 0

    exit_code = simulate(() => {
      editor = start_command("house", has_terminal: true)
      editor.type_text("le")
      _ = tasks.sleep(1s)
      editor.type_text("q")
      editor.wait_for_exit(60s)
    })

    expect saved_row() == `"#*"` or (exit_code != 0 and saved_row() == `"#"`)
  })
}

fn open_example() -> HostProcess {
  write_file("house/plan.json", example_plan)
  editor = start_command("house", has_terminal: true)
  expect becomes_true(1s, () => screen(editor).contains("Linden Court"))
  editor
}

// What the plan has where the cursor starts in the example, and some squares east of there.
fn saved_tile(east: Int) -> Tile {
  saved = read_file("house/plan.json") else panic("the plan is there")
  plan_file.decode(saved).tile(spot(1, 16 + east, 7))
}

test "a plan that another program wrote is kept beside the drawing" with scenarios {
  scenarios.run(main.main, autostart: false, () => {
    editor = open_example()
    editor.type_text("d")
    expect becomes_true(1s, () => saved_tile(0) == :door)
    _ = tasks.sleep(1s)
    expect read_file("house/plan-other-1.json") is none

    write_file("house/plan.json", "shopping list")
    editor.type_text("lw")
    _ = tasks.sleep(1s)
    expect read_file("house/plan-other-1.json") == "shopping list"
    expect saved_tile(0) == :door and saved_tile(1) == :wall
    expect screen(editor).contains("plan.json was changed by another program")

    // The next key doesn't clear the message, since it may come before the message has been read.
    editor.type_text("lw")
    _ = tasks.sleep(1s)
    expect saved_tile(2) == :wall and read_file("house/plan-other-2.json") is none
    expect screen(editor).contains("plan-other-1.json")

    write_file("house/plan.json", "second list")
    editor.type_text("lwq")
    expect editor.wait_for_exit(1s) == 0 and saved_tile(3) == :wall
    expect read_file("house/plan-other-1.json") == "shopping list"
    expect read_file("house/plan-other-2.json") == "second list"
    expect screen(editor).contains("plan-other-1.json")
    expect screen(editor).contains("plan-other-2.json")
  })
}

test "a plan that another program wrote stays if there's nothing to save" with scenarios {
  scenarios.run(main.main, autostart: false, () => {
    editor = open_example()
    write_file("house/plan.json", "shopping list")
    _ = tasks.sleep(1s)
    editor.type_text("lq")
    expect editor.wait_for_exit(1s) == 0
    expect read_file("house/plan.json") == "shopping list"
    expect read_file("house/plan-other-1.json") is none
  })
}

test "a plan that's replaced by a file that can't be read is left alone" with scenarios {
  scenarios.run(main.main, autostart: false, () => {
    editor = open_example()
    write_file("house/plan.json", "private list")

    // It may still be written, so only the failure to read it can protect it.
    main_host().edit_disk(disk => with Fs, Disk, FileInfo, FileControl = edit disk {
      file_details.chmod("house/plan.json", 0o200)
    })

    press(editor, "d", "NOT SAVED")
    editor.type_text("q")
    expect editor.wait_for_exit(1s) == 1
    expect editor.terminal_output().contains(`"#...............+................*"`)
    expect read_file("house/plan.json") == "private list"
    expect read_file("house/plan-other-1.json") is none
  })
}
