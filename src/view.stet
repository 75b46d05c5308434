// What the screen shows.
import extra/term_ui as ui
import extra/tui { Frame }
import ./background
import ./canvas
import ./grid { Line }
import ./key_list
import ./keys
import ./looks
import ./sidebar
import ./state { App }
import ./trail_view
import ./workshop { Workshop }

// This runs again after every key or timer, so the state only changes inside a handler, or in the
// save that follows one.
pub fn show(edit app: App) {
  claim app.saver.may_show(app.shop.puzzle.drawing)

  ui.intercept_keys(event => keys.intercept(edit app, event))
  ui.row(gap: 1, () => grid_and_sidebar(app))
  background.work_between_keys(edit app)
  app.saver.on_timer(app.shop.puzzle.drawing)
  keys.handle(edit app)
  if not app.saver.warning.is_empty() { ui.text(app.saver.warning, style: ui.theme().error) }
  last_line(app)
  if app.is_help_open { key_list.show(edit app.is_help_open) }
  app.saver.before_showing(app.shop.puzzle.drawing)
}

fn last_line(app: App) {
  if app.shop.chooser is not none {
    ui.text("Working: choosing starting cells… Any key but a move stops it.")
  } else if app.notice is some(notice) {
    ui.text(notice.words())
  } else {
    ui.key_help()
  }
}

fn grid_and_sidebar(app: App) {
  ui.canvas((edit frame) => match app.shown_hint {
    some(index) => trail_view.draw(edit frame, app.shop.puzzle, index)
    none => draw_picture(edit frame, app.shop)
  })

  title = "{app.shop.puzzle.picture().width} × {app.shop.puzzle.picture().height}"
  sidebar.panel(title, () => match app.shown_hint {
    some(index) => trail_view.describe(app.shop.puzzle, index)
    none => sidebar.show(app.shop)
  })
}

fn draw_picture(edit frame: Frame, shop: Workshop) {
  rounds = shop.puzzle.deduction.rounds_found(shop.puzzle.deduction.hints.size)
  cursor = shop.cursor
  marked: [Line; 2] = [:row(cursor.y), :column(cursor.x)]
  canvas.draw(edit frame, shop.puzzle.given(), cursor, marked, cell => {
    is_filled = shop.puzzle.picture().at(cell)
    if cell == cursor { return looks.of_cursor(is_filled) }
    match shop.search.fixes.find_where(fix => fix.cell == cell) {
      some(index) => looks.of_fix(is_filled, index + 1)
      none => looks.of_cell(is_filled, rounds.at(cell))
    }
  })
}
