// nonogram FOLDER
//
// A workshop for drawing nonograms that can be solved without guessing.
import cli
import io
import screen_io { ScreenIo }
import terminal
import extra/term_ui as ui
import ./grid { Side }
import ./pictures
import ./storage
import ./view { App }
import ./workshop { Workshop }

// Draws a nonogram, and shows which cells a solver could deduce.
data Options {
  folder: cli.File,   // where the puzzle's files are kept
  width: Side = 15,   // columns in a new drawing
  height: Side = 15,  // rows in a new drawing
}

Options is cli.Cli { folder as "FOLDER" }

// How long the program has to finish after a signal such as SIGTERM.
const time_to_stop = 5s

// Takes over the terminal, runs the view until it ends, and then puts the terminal back.
fn run_on_screen(edit app: App) -> ui.Ending {
  (ending, received) = terminal.full_screen(time_to_stop, screen => with ScreenIo = screen.io() {
    ui.run(edit app, (edit draft, edit provider) => with ui.View = edit provider {
      view.show(edit draft)
    })
  })

  // If a signal stopped the program, it exits by that signal once main has returned.
  if received is some(signal) { Signals.exit_with_signal(signal) }
  ending
}

fn main() -> u8 {
  // However the setter leaves the screen, a save then works or something is printed. That it's the
  // latest drawing is only tested.
  claim after run_on_screen returned _ {
    storage.Folder.save_on_exit returned _ or Console.print called
  }

  claim never uses files except [files.read, storage.Folder.save, storage.Folder.export]

  options = cli.read<Options>("nonogram") catch e { return cli.report(e) }
  fresh = pictures.blank(options.width, options.height)
  (folder, picture) = storage.open(options.folder.path(), fresh) catch e {
    return io.report(1, "nonogram: {e}")
  }

  var app = App { shop: Workshop(picture), folder }
  ending = run_on_screen(edit app) catch e {
    return io.report(1, "nonogram: can't use the terminal: {e}")
  }

  app.folder.save_on_exit(app.shop.puzzle.picture) catch e {
    Console.print(pictures.to_text(app.shop.puzzle.picture).trim_end())
    return io.report(1, "nonogram: can't save the drawing, so it's printed above: {e}")
  }

  match ending {
    :quit => 0
    :interrupted => 130  // as a shell reports Ctrl-C
  }
}
