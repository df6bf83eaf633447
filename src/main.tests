// These tests run the real main on a fake terminal. Time is simulated, so waiting takes no time.
import sockets { FakeSignals }
import system { FakeDisk, FakeEnv, FakeLog, FakeStdin, FakeStdout }
import unix { FakeTerminal }
import ./samples { sketch }

with Env = FakeEnv { vars: Map(), arguments: ["house"] },
  Fs, Disk, FileInfo, FileControl = FakeDisk.new(),
  Log = FakeLog.new(),
  Signals = FakeSignals.new(),
  Stdin = FakeStdin { input: [], stays_open: true },
  Stdout, Console = FakeStdout.new(),
  Terminal = FakeTerminal.new()

fn has_saved(picture: Str) -> Bool {
  load("house").floors[0].tiles == sketch([picture]).floors[0].tiles
}

test "q saves and quits, and the drawing is there the next time" {
  // If the q were lost, the program would rightly keep running.
  run_as_written()
  Stdin.after(1s, "wldleq")
  expect main() == 0 and Terminal.mode is :normal and has_saved("#+*")
  Stdin.after(1s, "fq")
  expect main() == 0 and has_saved("#.*")
  expect Stdout.out.contains("Ground floor")
}

test "Ctrl-C saves, but isn't a success" {
  run_as_written()
  Stdin.after(1s, "w\x03")
  expect main() == 130 and has_saved("#")
}

test "the plan is saved and the terminal is put back after SIGTERM" {
  run_as_written()  // If the signal were lost, the program would rightly keep running.
  Stdin.after(900ms, "w")
  Signals.after(1s, :term)
  _ = main()
  expect Terminal.mode is :normal and Signals.exit_signal == :term and has_saved("#")
}

test "P writes the posters of the drawing as it is now" {
  run_as_written()
  Stdin.after(1s, "rLjjrkehhhpkPlwhhsaP")
  Stdin.after(2s, "q")
  expect main() == 0
  expect io.read_text("house/posters.html").contains("No way out from here")
  expect Stdout.out.contains("1 poster has no way out.")
}

test "it says so if the posters can't be written" {
  Fs.free_bytes = 0
  Stdin.after(1s, "rLjjrkehhhpkP")
  Stdin.after(2s, "q")
  expect main() == 1 and Stdout.out.contains("The posters weren't written")
}

test "a plan that can't be saved is printed at the end" {
  Fs.free_bytes = 0
  Stdin.after(1s, "wldle")
  Stdin.after(2s, "q")
  expect main() == 1
  expect Stdout.out.contains("NOT SAVED") and Stdout.out.contains(`"#+*"`)
}

test "a file that isn't a plan is left alone" {
  Fs.files["house/plan.json"] = copy "shopping list".bytes
  Stdin.after(1s, "wq")
  expect main() == 1 and Fs.files["house/plan.json"] == "shopping list"
}

test "it says so if there's no terminal" {
  Terminal.attached = false
  expect main() == 1 and Log.lines.any(line => line.contains("can't use the terminal"))
}
