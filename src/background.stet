// The two jobs that go on between keys, which are the search for suggestions and the choice of
// starting cells, and what the setter is told of them.
import extra/term_ui as ui
import ./state { App }

pub const search_pause = 5ms

// The suggestions wait while starting cells are chosen, which would otherwise take longer.
pub fn work_between_keys(edit app: App) {
  if app.shop.chooser is not none {
    if ui.every("choose", search_pause) { choose(edit app) }
  } else if not app.shop.search.is_done() and ui.every("search", search_pause) {
    app.shop.think()
    if app.notice == :still_looking and not app.shop.search.is_looking_for_first() {
      app.notice = none
    }
  }
}

// If this key has just stopped a choice of starting cells, that matters more than the search.
pub fn visit_next_fix(edit app: App) {
  match app.shop.visit_next_fix() {
    :moved => {}
    :still_looking => if app.notice != :stopped_choosing { app.notice = :still_looking }
    :none_helps => app.tell("There's no change to suggest.")
  }
}

pub fn start_choosing(edit app: App) {
  if app.shop.start_choosing() {
    choose(edit app)  // A small puzzle is done in this turn, before another key can stop it.
  } else if app.shop.puzzle.verdict() is :ready {
    app.tell("The puzzle is already ready.")
  } else {
    app.tell("There's no picture to choose starting cells for.")
  }
}

pub fn stop_choosing(edit app: App) {
  if app.shop.chooser is none { return }
  app.shop.stop_choosing()
  app.notice = :stopped_choosing
}

fn choose(edit app: App) {
  cells = app.shop.choose() else return
  app.tell("Added {cells.size.with_noun("starting cell", "starting cells")}.")
}
