// These tests run whole copies of the program on one simulated machine.
import tasks
import extra/tui
import server/scenarios { HostProcess, becomes_true, main_host, read_file, start_command }
import ./main
import ./plan_file

fn screen(editor: HostProcess) -> Text {
  var pane = tui.Pane.new(80, 24, 0)
  _ = pane.push(editor.terminal_output().bytes)
  pane.frame(0).text()
}

// Types the keys, and waits for the screen to show the text.
fn press(editor: HostProcess, keys: Str, expected: Str) {
  editor.type_text(keys)
  expect becomes_true(1s, () => screen(editor).contains(expected))
}

test "a second editor is turned away, and a killed one leaves its drawing" with scenarios {
  scenarios.run(main.main, autostart: false, () => {
    first = start_command("house", has_terminal: true)
    press(first, "dle", "[]EX")
    second = start_command("house", has_terminal: true)
    expect second.wait_for_exit(1s) == 1
    expect screen(second).contains("already open")

    _ = tasks.sleep(1s)
    first.signal(:kill)
    _ = first.wait_for_exit(1s)
    press(start_command("house", has_terminal: true), "j", "[]EX")
  })
}

fn saved_row() -> Text {
  saved = read_file("house/plan.json") else return ""
  rows = plan_file.encode(plan_file.decode(saved)).lines().filter(line => line.contains("#"))
  rows.join("").trim()
}

test "the drawing is saved while keys keep coming, and again once a full disk has room"
    with scenarios {
  scenarios.run(main.main, autostart: false, () => {
    editor = start_command("house", has_terminal: true)
    press(editor, "w", "Wall")
    for _ in 0..10 {
      editor.type_text("lw")
      _ = tasks.sleep(100ms)
    }

    expect saved_row().starts_with(`"######`)
    _ = tasks.sleep(1s)
    main_host().edit_disk(disk => disk.free_bytes = 0)
    press(editor, "le", "NOT SAVED")
    expect saved_row() == `"###########"`
    main_host().edit_disk(disk => disk.free_bytes = 1_000_000)
    expect becomes_true(1s, () => not screen(editor).contains("NOT SAVED"))
    expect saved_row() == `"###########*"`
  })
}

test "a kill, a power cut or a failing disk leaves the old drawing or the new one" with scenarios {
  scenarios.run(main.main, autostart: false, () => {
    first = start_command("house", has_terminal: true)
    first.type_text("wq")
    expect first.wait_for_exit(5s) == 0

    exit_code = simulate(() => {
      editor = start_command("house", has_terminal: true)
      editor.type_text("le")
      _ = tasks.sleep(1s)
      editor.type_text("q")
      editor.wait_for_exit(60s)
    })

    expect saved_row() == `"#*"` or (exit_code != 0 and saved_row() == `"#"`)
  })
}
