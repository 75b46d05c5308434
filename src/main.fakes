// A fake terminal and disk to run the real main on, for any test that says `with main`.
import sockets { FakeSignals }
import system { FakeDisk, FakeEnv, FakeLog, FakeStdin, FakeStdout }
import tasks
import unix { FakeTerminal, SignalKind }
import extra/tui

with Env = FakeEnv { vars: Map(), arguments: ["cat", "--width", "3", "--height", "2"] },
  Fs, Disk, FileInfo, FileControl = FakeDisk.new(),
  Log = FakeLog.new(),
  Signals = FakeSignals.new(),
  Stdin = FakeStdin { input: [], stays_open: true },
  Stdout, Console = FakeStdout.new(),
  Terminal = FakeTerminal.new()

// For other modules' tests, since main itself is private.
pub fn run_main() -> u8 { main() }

// What main returns if the drawing is saved, and the signal that then ends the program.
pub table Leaving | code: u8 | signal: SignalKind? {
  quit            | 0        | none
  ctrl_c          | 130      | none
  sigterm         | 130      | :term
  closed_terminal | 130      | :hup
  failed_terminal | 130      | none
}

// Runs main beside `others`, and leaves at `end`. Keys have to be scheduled before this.
pub fn session_beside<E>(
  leaving: Leaving,
  others: concurrent fn() fails E,
  end: Duration = 10s,
) -> u8 {
  match leaving {
    :quit => Stdin.after(end, "q")
    :ctrl_c => Stdin.after(end, "\x03")
    :sigterm => Signals.after(end, :term)
    :closed_terminal => Signals.after(end, :hup)
    :failed_terminal => Stdin.after(end, "h")  // The read after this key is the one that fails.
  }

  (code, _, _) = tasks.all(
    () => main(),
    () => others(),
    () => {
      _ = tasks.sleep(end - 10ms)
      if leaving is :failed_terminal { Stdin.read.answer_next(:failed(:other)) }
    },
  )

  code
}

pub fn last_logged() -> Text { Log.lines.last() else "" }

// Returns what's on the screen, or what was when the program left it.
pub fn screen_text() -> Text {
  var screen = tui.Pane.new(80, 24, 0)
  _ = screen.push(Stdout.out.cut_bytes("\x1b[?1049l").0)
  screen.frame(0).text()
}

pub fn is_showing(text: Str) -> Bool { screen_text().contains(text) }
