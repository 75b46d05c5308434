// What the screen shows, and what each key does.
import tasks
import extra/term_ui as ui
import extra/tui { Event, Frame, Key }
import ./background
import ./canvas
import ./drawings { Drawing }
import ./exports
import ./grid { Line }
import ./key_list
import ./looks
import ./puzzles { Puzzle }
import ./sidebar
import ./state { App }
import ./storage { Folder }
import ./trail_view
import ./workshop { Direction, Workshop }

// This runs again after every key or timer, so the state only changes inside a handler, or in the
// save that follows one.
pub fn show(edit app: App) {
  claim app.saver.may_show(app.shop.puzzle.drawing)

  ui.intercept_keys(event => {
    // Keys can come faster than they're solved. After a signal, stop at once to leave time to save.
    if not tasks.yield_now() {
      ui.quit()
      return true
    }

    app.saver.before_key(app.shop.puzzle.drawing, event)
    app.notice = none  // A notice stays until the next key.
    if not is_move(event) { background.stop_choosing(edit app) }
    false
  })

  ui.row(gap: 1, () => grid_and_sidebar(app))
  background.work_between_keys(edit app)
  app.saver.on_timer(app.shop.puzzle.drawing)
  match app.shown_hint {
    some(index) => app.shown_hint = trail_view.keys(index, app.shop.puzzle.deduction.hints.size)
    none => drawing_keys(edit app)
  }

  if ui.is_pressed(:char('e'), help: "export") { app.tell(exports.write_sheet(app)) }
  if ui.is_pressed(:char('E')) { app.tell(exports.write_non(app)) }
  if ui.is_pressed(:char('?'), help: "keys") { app.is_help_open = true }
  if ui.is_pressed(:char('q'), help: "quit") { ui.quit() }
  if not app.saver.warning.is_empty() { ui.text(app.saver.warning, style: ui.theme().error) }
  last_line(app)
  if app.is_help_open { key_list.show(edit app.is_help_open) }
  app.saver.before_showing(app.shop.puzzle.drawing)
}

fn last_line(app: App) {
  if app.shop.chooser is not none {
    ui.text("Working: choosing starting cells… Any key but a move stops it.")
  } else if app.notice is some(notice) {
    ui.text(notice.words())
  } else {
    ui.key_help()
  }
}

fn grid_and_sidebar(app: App) {
  ui.canvas((edit frame) => match app.shown_hint {
    some(index) => trail_view.draw(edit frame, app.shop.puzzle, index)
    none => draw_picture(edit frame, app.shop)
  })

  title = "{app.shop.puzzle.picture().width} × {app.shop.puzzle.picture().height}"
  sidebar.panel(title, () => match app.shown_hint {
    some(index) => trail_view.describe(app.shop.puzzle, index)
    none => sidebar.show(app.shop)
  })
}

fn draw_picture(edit frame: Frame, shop: Workshop) {
  rounds = shop.puzzle.deduction.rounds_found(shop.puzzle.deduction.hints.size)
  cursor = shop.cursor
  marked: [Line; 2] = [:row(cursor.y), :column(cursor.x)]
  canvas.draw(edit frame, shop.puzzle.given(), cursor, marked, cell => {
    is_filled = shop.puzzle.picture().at(cell)
    if cell == cursor { return looks.of_cursor(is_filled) }
    match shop.search.fixes.find_where(fix => fix.cell == cell) {
      some(index) => looks.of_fix(is_filled, index + 1)
      none => looks.of_cell(is_filled, rounds.at(cell))
    }
  })
}

table DirectionKeys | direction: Direction | arrow: Key | move: Char | drag: Char | edge: Char {
  left              | :left                | :left      | 'h'        | 'H'        | '['
  right             | :right               | :right     | 'l'        | 'L'        | ']'
  up                | :up                  | :up        | 'k'        | 'K'        | '{'
  down              | :down                | :down      | 'j'        | 'J'        | '}'
}

fn is_move(event: Event) -> Bool {
  event is :key(key, :plain)
    and DirectionKeys.all.any(keys => key == keys.arrow or key == :char(keys.move))
}

fn drawing_keys(edit app: App) {
  if ui.is_pressed(:char(' '), help: "draw") { app.shop.toggle() }
  for keys in DirectionKeys.all {
    if ui.is_pressed(keys.arrow) or ui.is_pressed(:char(keys.move)) {
      app.shop.move(keys.direction)
    }

    if ui.is_pressed(keys.arrow, mods: :shift) or ui.is_pressed(:char(keys.drag)) {
      app.shop.drag(keys.direction)
    }

    if ui.is_pressed(:char(keys.edge)) { move_edge(edit app, keys.direction) }
  }

  if ui.is_pressed(:char('s')) { app.shop.toggle_start() }
  if ui.is_pressed(:char('S')) { background.start_choosing(edit app) }
  if ui.is_pressed(:char('C')) and not app.shop.clear_starts() {
    app.tell("There are no starting cells to remove.")
  }

  if ui.is_pressed(:char('n'), help: "next fix") { background.visit_next_fix(edit app) }
  if ui.is_pressed(:char('u'), help: "undo") and not app.shop.undo() {
    app.tell("Nothing to undo.")
  }

  if ui.is_pressed(:char('r')) and not app.shop.redo() { app.tell("Nothing to redo.") }
  if ui.is_pressed(:char('t'), help: "hints") {
    if not app.shop.puzzle.deduction.hints.is_empty() {
      app.shown_hint = 0
    } else if app.shop.puzzle.deduction.is_complete() {
      app.tell("There are no hints, since every cell is a starting cell.")
    } else {
      app.tell("There are no hints, since no line settles a cell.")
    }
  }
}

fn move_edge(edit app: App, direction: Direction) {
  before = app.shop.puzzle
  if not app.shop.move_edge(direction) {
    app.tell("A side can't grow past {workshop.max_side} cells.")
  } else if crop_notice(before.drawing, app.shop.puzzle.drawing) is some(notice) {
    app.tell(notice)
  }
}

// Returns none if only ordinary empty cells have gone.
fn crop_notice(before: Drawing, after: Drawing) -> Text? {
  filled = before.filled_count() - after.filled_count()
  starts = before.start_count() - after.start_count()
  var kinds = List<Text>()
  if filled > 0 { kinds.push(filled.with_noun("filled cell", "filled cells")) }
  if starts > 0 {
    kinds.push(starts.with_noun("starting cell", "starting cells"))
  }

  if kinds.is_empty() { return none }
  "Removed {kinds.join(" and ")}: u brings {if filled + starts == 1 { "it" } else { "them" }} back."
}
