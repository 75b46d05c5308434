// A Session runs the view with no terminal.
import ./samples { drawn }

fn app_with(rows: Str) -> App { App { shop: Workshop(drawn(rows)) } }

fn frame_after(edit app: App, keys: Str) -> Frame {
  var session = ui.Session.new((80, 24))
  session.send_keys(keys)
  session.render((edit provider) => with ui.View = edit provider { show(edit app) })
}

fn screen_after(edit app: App, keys: Str) -> Text { frame_after(edit app, keys).text() }

test "letters and arrows move, draw and drag alike" {
  var app = app_with("... ...")
  _ = screen_after(edit app, each("l LJhK", "\x1b[C \x1b[1;2C\x1b[1;2B\x1b[D\x1b[1;2A"))
  expect app.shop.puzzle.picture == drawn("..# ..#")
}

test "the clues and the open cells follow each stroke" {
  var app = app_with("#. .#")
  expect screen_after(edit app, "").contains("2  ?▒▒ 1")
  expect screen_after(edit app, "j k").contains("2 ████ 2")
}

test "a cell's color says in which round it's found" {
  var app = app_with("##. .## ..#")
  runs = frame_after(edit app, "").runs()[2]
  expect runs.any(run => run.text == " ·" and run.style.color == looks.Band.second.color)
  expect runs.any(run => run.text == "████" and run.style.color == looks.Band.first.color)
}

test "brackets resize, and u and r undo and redo" {
  var app = app_with("##")
  _ = screen_after(edit app, "]]}[}\{uuur")
  expect app.shop.puzzle.picture == drawn("##. ...")
  expect screen_after(edit app, "rrr").contains("Nothing to redo.")
  expect not screen_after(edit app, "l").contains("Nothing to redo.")
}
