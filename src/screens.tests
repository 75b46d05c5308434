// Runs the view with no terminal, and reads the screen back as the setter would.
import extra/term_ui as ui
import extra/tui { Color, Frame, Style }
import ./canvas { Look }
import ./drawings { Drawing }
import ./model
import ./pictures { Picture }
import ./samples { drawn }
import ./saver { Saver }
import ./state { App }
import ./storage
import ./view { show }
import ./workshop { Workshop }

pub fn app_for(fresh: Drawing) -> App {
  (folder, drawing) = storage.open("cat", fresh)
  App { shop: Workshop(drawing), saver: Saver(folder) }
}

pub fn app_with(rows: Str) -> App { app_for(drawn(rows)) }

pub fn render(edit app: App, edit session: ui.Session) -> Frame {
  session.render((edit provider) => with ui.View = edit provider { show(edit app) })
}

pub fn frame_after(edit app: App, keys: Str) -> Frame {
  var session = ui.Session.new((80, 24))
  session.send_keys(keys)
  render(edit app, edit session)
}

pub fn screen_after(edit app: App, keys: Str) -> Text { frame_after(edit app, keys).text() }

pub fn last_line_after(edit app: App, keys: Str) -> Text {
  copy screen_after(edit app, keys).lines()[23].trim()
}

pub fn frame_after_search(edit app: App) -> Frame {
  var session = ui.Session.new((80, 24))
  loop {
    frame = render(edit app, edit session)
    session.advance(session.next_timeout() else return frame)
  }
}

// Types the keys, and then lets some time go by.
pub fn screen_in_time(edit app: App, edit session: ui.Session, keys: Str, time: Duration) -> Text {
  session.send_keys(keys)
  var frame = render(edit app, edit session)
  for _ in 0..time.ms() by 50 {
    session.advance(50ms)
    frame = render(edit app, edit session)
  }

  frame.text()
}

// Types the keys, and waits for as long as their save may take.
pub fn type_and_wait(edit app: App, keys: Str) {
  var session = ui.Session.new((80, 24))
  _ = screen_in_time(edit app, edit session, keys, 250ms)
}

// Returns how each cell is painted. The picture has to be under 10 tall, and all in view.
pub fn cell_looks(frame: Frame, picture: Picture) -> List<List<Look>> {
  frame.runs()[1..picture.height + 1].map(runs => {
    chars = runs.flat_map(run => run.text.char_list().map(char => (char, run.style)))
    List.filled_by(picture.width, x => {
      (first, style) = chars[2 + 2 * x]
      Look { glyph: "{first}{chars[3 + 2 * x].0}", style }
    })
  })
}

// The legend that README.md describes, from blue to orange.
pub table color_of_round(round: Int) -> Color {
  1     => :numbered(27)
  2     => :numbered(44)
  3..=4 => :numbered(41)
  5..=7 => :numbered(184)
  else  => :numbered(130)
}

pub fn found_look(is_filled: Bool, round: Int) -> Look {
  if round == 0 {
    return Look { glyph: if is_filled { "@@" } else { " x" }, style: Style { bold: true } }
  }

  Look { glyph: if is_filled { "██" } else { " ·" }, style: Style { color: color_of_round(round) } }
}

pub fn clue_text(cells: [Bool]) -> Text {
  if cells.has(true) { model.run_lengths(cells).map(run => "{run}").join(" ") } else { "0" }
}

pub fn sidebar_lines(frame: Frame) -> List<Text> {
  text = frame.text()
  text.lines().filter_map(line => line.split_text("│").get(1)).map(line => copy line.trim())
}

// Returns the sidebar's paragraphs, each with its lines joined by spaces.
pub fn sidebar_of(frame: Frame) -> List<Text> {
  lines = sidebar_lines(frame)
  lines.split_where(line => line.is_empty()).map(part => part.join(" ")).filter(part => part != "")
}

pub fn verdict_after(edit app: App, keys: Str) -> Text {
  sidebar_of(frame_after(edit app, keys))[0]
}
