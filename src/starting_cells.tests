// What the setter sees and sends as she works with starting cells.
import io
import system { FakeDisk }
import extra/term_ui as ui
import ./samples { drawn }
import ./screens { app_for, app_with, frame_after, frame_after_search, screen_after }
import ./screens { screen_in_time, sidebar_lines, sidebar_of }
import ./view { App }

with Fs, Disk, FileInfo, FileControl = FakeDisk.new()

// Types the keys, waits for the save, and returns drawing.txt as in "@./.#".
fn saved_after(edit app: App, keys: Str) -> Text {
  var session = ui.Session.new((80, 24))
  _ = screen_in_time(edit app, edit session, keys, 250ms)
  io.read_text("cat/drawing.txt").lines().join("/")
}

fn verdict_after(edit app: App, keys: Str) -> Text { sidebar_of(frame_after(edit app, keys))[0] }

fn last_line_after(edit app: App, keys: Str) -> Text {
  copy screen_after(edit app, keys).lines()[23].trim()
}

test "s makes a starting cell, which the hints build on and testers are sent" {
  var app = app_with("#. .#")
  expect verdict_after(edit app, "") == "NEEDS A GUESS 4 cells left open"
  expect saved_after(edit app, "s") == "@./.#"
  lines = sidebar_lines(frame_after(edit app, "e"))
  for line in ["READY", "3 hints, 1 round", "1 starting cell", "Cell 1,1: at start"] {
    expect lines.has(line)
  }

  sheet = io.read_text("cat/puzzle.txt").lines().map(line => copy line)
  expect sheet[5..8] == ["1 | # _", "1 | _ _", "Starting cells: # is filled, x is empty."]
  expect sheet[13..] == [
    "1. Row 1 (1): cross out column 2.",
    "2. Column 1 (1): cross out row 2.",
    "3. Column 2 (1): fill row 2.",
  ]

  expect saved_after(edit app, "s") == "#./.#"
  expect not screen_after(edit app, "").contains("starting")
}

test "each change to the starting cells is saved, and is one undo step" {
  var app = app_with("#. .#")
  for (keys, saved) in [
    ("s ", "x./.#"),
    ("u", "@./.#"),
    ("L", "@#/.#"),
    ("C", "##/.#"),
    ("uuu", "#./.#"),
  ] {
    expect saved_after(edit app, keys) == saved
  }

  expect verdict_after(edit app, "") == "NEEDS A GUESS 4 cells left open"
}

test "C with nothing to remove only gives a notice" {
  var app = app_with("#. .#")
  expect last_line_after(edit app, "suC") == "There are no starting cells to remove."
  expect saved_after(edit app, "r") == "@./.#"
  expect last_line_after(edit app, "uu") == "Nothing to undo."
}

test "a starting cell on the cat helps, and its sidebar still shows everything" {
  var app = app_for(samples.cat())
  expect verdict_after(edit app, "j{"l".repeat(13)}sj") == "NEEDS A GUESS 4 cells left open"
  expect screen_after(edit app, "").lines()[2].char_list()[29..31] == [' ', 'x']

  frame = frame_after_search(edit app)
  paragraphs = sidebar_of(frame)
  expect paragraphs[1].ends_with("never found 1 starting cell @@ filled, x empty")
  expect paragraphs[2].count(":") == 5 and not paragraphs.any(text => text.contains("…"))
  expect paragraphs[3].ends_with("Row 3: 7 1 Column 14: 2 2")
}

test "the keys for starting cells are listed, and do nothing in the hints" {
  var app = app_with("@. .#")
  help = screen_after(edit app, "?")
  expect help.contains("make or unmake a starting cell")
    and help.contains("remove all the starting")
  expect screen_after(edit app, " t{each("s", "C")}").contains("HINT 1 OF 3")
  expect app.shop.puzzle.drawing == drawn("@. .#")
}
