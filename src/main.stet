// nonogram FOLDER
//
// A workshop for drawing nonograms that can be solved without guessing.
import cli
import io
import screen_io { ScreenIo }
import terminal
import extra/term_ui as ui
import ./drawings { Drawing }
import ./keyboard { Held, Unfinished, WholeKeys }
import ./pictures
import ./saver { Saver }
import ./state { App }
import ./storage { Folder }
import ./view
import ./workshop { Workshop }

type NewSide = Int where 1 <= it <= workshop.max_side

// Draws a nonogram, and shows which cells a solver could deduce.
data Options {
  folder: cli.File,      // where the puzzle's files are kept
  width: NewSide = 15,   // columns in a new drawing
  height: NewSide = 15,  // rows in a new drawing
}

Options is cli.Cli { folder as "FOLDER" }

// How long the program has to finish after a signal such as SIGTERM.
const time_to_stop = 5s

// As `ui.run` stops, it turns off the mouse with a `write` that no signal interrupts, so a terminal
// that takes no output would use up the time for the last save. This leaves that to `full_screen`,
// which resets the same modes.
type WithoutCleanup {}

WithoutCleanup is ScreenIo {
  forward size, palette, is_full_screen, hold, release, draw, read, wait_for_resize, suspend

  fn write(self, _text: Str) {}
}

// Takes over the terminal, runs the view until it ends, puts the drawing away, and then puts the
// terminal back. Returns the exit code for a drawing that was saved.
fn run_on_screen(edit app: App, edit complaint: LogLine?) -> u8 {
  (ending, received) = terminal.full_screen(time_to_stop, screen => with ScreenIo = screen.io() {
    view_ending = with Held = Unfinished(), ScreenIo = WholeKeys {}, ScreenIo = WithoutCleanup {} {
      ui.run(edit app, (edit draft, edit provider) => with ui.View = edit provider {
        view.show(edit draft)
      })
    }

    // This can't wait until the terminal is put back. That may hang, and after it a signal kills.
    complaint = as_cleanup(() => app.saver.put_away(app.shop.puzzle.drawing))
    view_ending
  })

  // If a signal stopped the program, it exits by that signal once main has returned.
  if received is some(signal) { Signals.exit_with_signal(signal) }
  match ending {
    :quit => 0
    :interrupted => 130  // as a shell reports Ctrl-C
  }
}

fn main() -> u8 {
  // However the view ends, the drawing is put away. That it's the latest one is only tested.
  claim after ui.run returned _ { Saver.put_away called }

  // It never waits long for another session, which may be frozen.
  claim before io.update(_, _, wait, _) { wait <= 100ms }
  claim before io.save_new(_, _, wait) { wait <= 100ms }
  claim never uses files except [
    files.read,
    Folder.save,
    Folder.rescue,
    Folder.export_sheet,
    Folder.export_non,
  ]

  options = cli.read<Options>("nonogram") catch e {
    if e.reason is not :invalid { return cli.report(e) }

    // cli's own message leaves the limit out if the number is too large for an Int.
    return cli.report(cli.invalid("nonogram", "{e.name} must be from 1 to {workshop.max_side}"))
  }

  fresh = Drawing(pictures.blank(options.width, options.height))
  (folder, drawing) = storage.open(options.folder.path(), fresh) catch e {
    return io.report(1, "nonogram: {e}")
  }

  var app = App { shop: Workshop(drawing), saver: Saver(folder) }
  var complaint: LogLine? = none
  exit_code = run_on_screen(edit app, edit complaint) catch e {
    io.report(1, "nonogram: can't use the terminal: {e}")
  }

  message = complaint else return exit_code
  Console.print(drawings.to_text(app.shop.puzzle.drawing).trim_end())
  io.report(1, "nonogram: {message}")
}
