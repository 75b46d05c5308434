// What each key does.
import tasks
import extra/term_ui as ui
import extra/tui { Event, Key }
import ./background
import ./drawings { Drawing }
import ./exports
import ./state { App }
import ./trail_view
import ./workshop { Direction }

table DirectionKeys | direction: Direction | arrow: Key | move: Char | drag: Char | edge: Char {
  left              | :left                | :left      | 'h'        | 'H'        | '['
  right             | :right               | :right     | 'l'        | 'L'        | ']'
  up                | :up                  | :up        | 'k'        | 'K'        | '{'
  down              | :down                | :down      | 'j'        | 'J'        | '}'
}

fn is_move(event: Event) -> Bool {
  event is :key(key, :plain)
    and DirectionKeys.all.any(keys => key == keys.arrow or key == :char(keys.move))
}

// Runs before a key does its own job. Returns true if the key is to be dropped.
pub fn intercept(edit app: App, event: Event) -> Bool {
  // Keys can come faster than they're solved. After a signal, stop at once to leave time to save.
  if not tasks.yield_now() {
    ui.quit()
    return true
  }

  app.saver.before_key(app.shop.puzzle.drawing, event)
  app.notice = none
  if not is_move(event) { background.stop_choosing(edit app) }
  false
}

pub fn handle(edit app: App) {
  match app.shown_hint {
    some(index) => app.shown_hint = trail_view.keys(index, app.shop.puzzle.deduction.hints.size)
    none => drawing_keys(edit app)
  }

  if ui.is_pressed(:char('e'), help: "export") { app.tell(exports.write_sheet(app)) }
  if ui.is_pressed(:char('E')) { app.tell(exports.write_non(app)) }
  if ui.is_pressed(:char('?'), help: "keys") { app.is_help_open = true }
  if ui.is_pressed(:char('q'), help: "quit") { ui.quit() }
}

fn drawing_keys(edit app: App) {
  if ui.is_pressed(:char(' '), help: "draw") { app.shop.toggle() }
  for keys in DirectionKeys.all {
    if ui.is_pressed(keys.arrow) or ui.is_pressed(:char(keys.move)) {
      app.shop.move(keys.direction)
    }

    if ui.is_pressed(keys.arrow, mods: :shift) or ui.is_pressed(:char(keys.drag)) {
      app.shop.drag(keys.direction)
    }

    if ui.is_pressed(:char(keys.edge)) { move_edge(edit app, keys.direction) }
  }

  if ui.is_pressed(:char('s')) { app.shop.toggle_start() }
  if ui.is_pressed(:char('S')) { background.start_choosing(edit app) }
  if ui.is_pressed(:char('C')) and not app.shop.clear_starts() {
    app.tell("There are no starting cells to remove.")
  }

  if ui.is_pressed(:char('n'), help: "next fix") { background.visit_next_fix(edit app) }
  if ui.is_pressed(:char('u'), help: "undo") and not app.shop.undo() {
    app.tell("Nothing to undo.")
  }

  if ui.is_pressed(:char('r')) and not app.shop.redo() { app.tell("Nothing to redo.") }
  if ui.is_pressed(:char('t'), help: "hints") { open_hints(edit app) }
}

fn open_hints(edit app: App) {
  if not app.shop.puzzle.deduction.hints.is_empty() {
    app.shown_hint = 0
  } else if app.shop.puzzle.deduction.is_complete() {
    app.tell("There are no hints, since every cell is a starting cell.")
  } else {
    app.tell("There are no hints, since no line settles a cell.")
  }
}

fn move_edge(edit app: App, direction: Direction) {
  before = app.shop.puzzle
  match app.shop.move_edge(direction) {
    :resized => if crop_notice(before.drawing, app.shop.puzzle.drawing) is some(notice) {
      app.tell(notice)
    }
    :too_small => {}
    :too_large => app.tell("A side can't grow past {workshop.max_side} cells.")
  }
}

// Returns none if only ordinary empty cells have gone.
fn crop_notice(before: Drawing, after: Drawing) -> Text? {
  filled = before.filled_count() - after.filled_count()
  starts = before.start_count() - after.start_count()
  var kinds = List<Text>()
  if filled > 0 { kinds.push(filled.with_noun("filled cell", "filled cells")) }
  if starts > 0 {
    kinds.push(starts.with_noun("starting cell", "starting cells"))
  }

  if kinds.is_empty() { return none }
  "Removed {kinds.join(" and ")}: u brings {if filled + starts == 1 { "it" } else { "them" }} back."
}
