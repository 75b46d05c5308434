// These tests run the real main on a fake terminal. Time is simulated, so waiting takes no time.
import sockets { FakeSignals }
import system { FakeDisk, FakeEnv, FakeLog, FakeStdin, FakeStdout }
import unix { FakeTerminal }

with Env = FakeEnv { vars: Map(), arguments: ["cat", "--width", "3", "--height", "2"] },
  Fs, Disk, FileInfo, FileControl = FakeDisk.new(),
  Log = FakeLog.new(),
  Signals = FakeSignals.new(),
  Stdin = FakeStdin { input: [], stays_open: true },
  Stdout, Console = FakeStdout.new(),
  Terminal = FakeTerminal.new()

fn saved() -> Text { io.read_text("cat/drawing.txt") }

test "q quits, and the terminal is put back" {
  // If the q were lost, the program would rightly keep running.
  run_as_written()
  Stdin.after(1s, " l")
  Stdin.after(2s, "q")
  expect main() == 0 and Terminal.mode is :normal
  expect Stdout.out.contains("██")
}

test "Ctrl-C isn't a success, but the last stroke is saved" {
  run_as_written()
  Stdin.after(1s, " \x03")
  expect main() == 130 and saved() == "#..\n...\n"
}

test "after SIGTERM, the last stroke is saved and the terminal is put back" {
  run_as_written()  // If the signal were lost, the program would rightly keep running.
  Stdin.after(900ms, " ")
  Signals.after(1s, :term)
  _ = main()
  expect saved() == "#..\n...\n"
  expect Terminal.mode is :normal and Signals.exit_signal == :term
}

test "it says so if there's no terminal" {
  Terminal.attached = false
  expect main() == 1 and Log.lines.any(line => line.contains("can't use the terminal"))
}

test "a drawing carries on where it was left, at its own size" {
  run_as_written()
  io.make_folders("cat")
  io.save("cat/drawing.txt", ".#\n")
  Stdin.after(1s, " q")
  expect main() == 0 and saved() == "##\n"
}

test "a new drawing is 15 by 15 by default" {
  run_as_written()
  Env.arguments = ["cat"]
  Stdin.after(1s, " q")
  expect main() == 0 and saved().lines().map(line => line.size) == List.filled(15, 15)
}

test "a file that isn't a drawing is left alone" {
  run_as_written()
  io.make_folders("cat")
  io.save("cat/drawing.txt", "shopping list")
  expect main() == 1 and saved() == "shopping list"
  expect Log.lines.any(line => line.contains("line 1 has something other than # and ."))
}

test "a drawing that can't be saved gets a warning, and is printed at the end" {
  run_as_written()
  Fs.free_bytes = 0
  Stdin.after(1s, " ")
  Stdin.after(2s, "q")
  expect main() == 1
  expect Stdout.out.contains("Not saved") and Stdout.out.ends_with("#..\n...\n")
}

test "a size of 0 is refused" {
  Env.arguments = ["cat", "--width", "0"]
  expect main() == 2
}
