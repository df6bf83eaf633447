// These tests run whole copies of the program on one simulated machine.
import tasks
import extra/tui
import server/scenarios { HostProcess, becomes_true, start_command }
import ./main

fn screen(editor: HostProcess) -> Text {
  var pane = tui.Pane.new(80, 24, 0)
  _ = pane.push(editor.terminal_output().bytes)
  pane.frame(0).text()
}

// Types the keys, and waits for the screen to show the text.
fn press(editor: HostProcess, keys: Str, expected: Str) {
  editor.type_text(keys)
  expect becomes_true(1s, () => screen(editor).contains(expected))
}

test "a second editor is turned away, and a killed one leaves its drawing" with scenarios {
  scenarios.run(main.main, autostart: false, () => {
    first = start_command("house", has_terminal: true)
    press(first, "dle", "[]EX")
    second = start_command("house", has_terminal: true)
    expect second.wait_for_exit(1s) == 1
    expect screen(second).contains("already open")

    _ = tasks.sleep(1s)
    first.signal(:kill)
    _ = first.wait_for_exit(1s)
    press(start_command("house", has_terminal: true), "j", "[]EX")
  })
}
