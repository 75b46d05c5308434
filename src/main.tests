// These tests run the real main on a fake terminal. Time is simulated, so waiting takes no time.
import sockets { FakeSignals }
import system { FakeDisk, FakeEnv, FakeLog, FakeStdin, FakeStdout }
import tasks
import unix { FakeTerminal, SignalKind }

with Env = FakeEnv { vars: Map(), arguments: ["cat", "--width", "3", "--height", "2"] },
  Fs, Disk, FileInfo, FileControl = FakeDisk.new(),
  Log = FakeLog.new(),
  Signals = FakeSignals.new(),
  Stdin = FakeStdin { input: [], stays_open: true },
  Stdout, Console = FakeStdout.new(),
  Terminal = FakeTerminal.new()

fn saved() -> Text { io.read_text("cat/drawing.txt") }

test "q quits, and the terminal is put back" {
  // If the q were lost, the program would rightly keep running.
  run_as_written()
  Stdin.after(1s, " l")
  Stdin.after(2s, "q")
  expect main() == 0 and Terminal.mode is :normal
  expect Stdout.out.contains("██")
}

test "Ctrl-C isn't a success, but the last stroke is saved" {
  run_as_written()
  Stdin.after(1s, " \x03")
  expect main() == 130 and saved() == "#..\n...\n"
}

test "after SIGTERM, the last stroke is saved and the terminal is put back" {
  run_as_written()  // If the signal were lost, the program would rightly keep running.
  Stdin.after(900ms, " ")
  Signals.after(1s, :term)
  _ = main()
  expect saved() == "#..\n...\n"
  expect Terminal.mode is :normal and Signals.exit_signal == :term
}

test "it says so if there's no terminal" {
  Terminal.attached = false
  expect main() == 1 and Log.lines.any(line => line.contains("can't use the terminal"))
}

test "a drawing carries on where it was left, at its own size" {
  run_as_written()
  io.make_folders("cat")
  io.save("cat/drawing.txt", ".#\n")
  Stdin.after(1s, " q")
  expect main() == 0 and saved() == "##\n"
}

test "a new drawing is 15 by 15 by default" {
  run_as_written()
  Env.arguments = ["cat"]
  Stdin.after(1s, " q")
  expect main() == 0 and saved().lines().map(line => line.size) == List.filled(15, 15)
}

test "a file that isn't a drawing is left alone" {
  run_as_written()
  io.make_folders("cat")
  io.save("cat/drawing.txt", "shopping list")
  expect main() == 1 and saved() == "shopping list"
  expect Log.lines.any(line => line.contains("line 1 has something other than # and ."))
}

test "a drawing that can't be saved gets a warning, and is printed at the end" {
  run_as_written()
  Fs.free_bytes = 0
  Stdin.after(1s, " ")
  Stdin.after(2s, "q")
  expect main() == 1
  expect Stdout.out.contains("Not saved") and Stdout.out.ends_with("#..\n...\n")
}

// What another program can do to drawing.txt.
type Meddling = replace | remove

fn meddle_after(time: Duration, meddling: Meddling) {
  _ = tasks.sleep(time)
  match meddling {
    :replace => put_file("drawing.txt", "##\n##\n")
    :remove => io.remove("cat/drawing.txt")
  }
}

test "a drawing whose file is replaced after the last stroke is printed at the end" {
  run_as_written()
  Stdin.after(1s, " ")
  Stdin.after(3s, "q")
  (code, _) = tasks.all(() => main(), () => meddle_after(2s, :replace))
  expect code == 1 and Stdout.out.ends_with("#..\n...\n") and saved() == "##\n##\n"
}

test "a drawing whose file is removed after the last stroke is saved again" {
  run_as_written()
  Stdin.after(1s, " ")
  Stdin.after(3s, "q")
  (code, _) = tasks.all(() => main(), () => meddle_after(2s, :remove))
  expect code == 0 and saved() == "#..\n...\n"
}

const small_drawing = "...\n...\n...\n"

fn put_file(name: Str, text: Str) {
  io.make_folders("cat")
  io.save("cat/{name}", text)
}

// Returns each file in the puzzle's folder, as in "drawing.txt #../...".
fn folder_contents() -> List<Text> {
  if not io.exists("cat") { return [] }
  io.list_names("cat").map(name => "{name} {io.read_text("cat/{name}").lines().join("/")}")
}

test "a drawing whose file was replaced is rescued when the terminal closes" {
  run_as_written()
  put_file("drawing.txt", small_drawing)
  Stdin.after(1s, " ")
  Signals.after(3s, :hup)
  _ = tasks.all(() => main(), () => meddle_after(2s, :replace))
  expect folder_contents() == ["drawing.txt ##/##", "rescued-1.txt #../.../..."]
  expect Signals.exit_signal == :hup
}

// What main returns if the drawing is saved, and the signal that then ends the program.
table Leaving     | code: u8 | signal: SignalKind? {
  quit            | 0        | none
  ctrl_c          | 130      | none
  sigterm         | 130      | :term
  closed_terminal | 130      | :hup
  failed_terminal | 130      | none
}

fn leave(leaving: Leaving) {
  match leaving {
    :quit => Stdin.after(1s, "q")
    :ctrl_c => Stdin.after(1s, "\x03")
    :sigterm => Signals.after(1s, :term)
    :closed_terminal => Signals.after(1s, :hup)
    :failed_terminal => {
      Stdin.after(1s, "h")  // This ends the read that's waiting, and the next one fails.
      Stdin.read.answer_next(:failed(:other))
    }
  }
}

fn last_line() -> Text { Log.lines.last() else "" }

type Happening = stroke | meddling(Meddling)

test "whatever touches the file, and however the session ends, what was drawn is in a file" (
  happenings: List<Happening>,
  leaving: Leaving,
) {
  run_as_written()
  steps = happenings.first_items(8)
  (code, _) = tasks.all(
    () => main(),
    () => {
      for step in steps {
        if step is :stroke { Stdin.after(500ms, " ") }
        if step is :meddling(meddling) { meddle_after(1s, meddling) } else { _ = tasks.sleep(1s) }
      }

      leave(leaving)
    },
  )

  stroke_count = steps.count(step => step is :stroke)
  drawing = if stroke_count % 2 == 1 { "#../..." } else { ".../..." }
  is_replaced = steps.last_where(step => step is :meddling(_)) is some(:meddling(:replace))
  expect Signals.exit_signal == leaving.signal
  if stroke_count == 0 {
    expect folder_contents().join("") == if is_replaced { "drawing.txt ##/##" } else { "" }
    expect code == leaving.code and Log.lines.is_empty()
  } else if is_replaced {
    expect folder_contents() == ["drawing.txt ##/##", "rescued-1.txt {drawing}"]
    expect code == 1 and Stdout.out.ends_with("{drawing.replace("/", "\n")}\n")
    expect last_line().contains("rescued-1.txt")
  } else {
    expect folder_contents() == ["drawing.txt {drawing}"]
    expect code == leaving.code and Log.lines.is_empty()
  }
}

test "a size of 0 is refused" {
  Env.arguments = ["cat", "--width", "0"]
  expect main() == 2
}
