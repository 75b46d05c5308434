// What the setter sees and sends as she works with starting cells.
import system { FakeDisk }
import ./folders { file_text, saved }
import ./samples { diagonal, drawn }
import ./saver { Saver }
import ./screens { app_for, app_with, frame_after, frame_after_search, screen_after }
import ./screens { last_line_after, screen_in_time, sidebar_lines, sidebar_of, type_and_wait }
import ./state { App }
import ./storage

with Fs, Disk, FileInfo, FileControl = FakeDisk.new()

fn verdict_after(edit app: App, keys: Str) -> Text { sidebar_of(frame_after(edit app, keys))[0] }

test "s makes a starting cell, which the hints build on and testers are sent" {
  var app = app_with("#. .#")
  expect verdict_after(edit app, "") == "NEEDS A GUESS 4 cells left open"
  type_and_wait(edit app, "s")
  expect saved() == "@.\n.#\n"
  lines = sidebar_lines(frame_after(edit app, "e"))
  for line in ["READY", "3 hints, 1 round", "1 starting cell", "Cell 1,1: at start"] {
    expect lines.has(line)
  }

  sheet = file_text("puzzle.txt").lines().map(line => copy line)
  expect sheet[5..8] == ["1 | # _", "1 | _ _", "Starting cells: # is filled, x is empty."]
  expect sheet[13..] == [
    "1. Row 1 (1): cross out column 2.",
    "2. Column 1 (1): cross out row 2.",
    "3. Column 2 (1): fill row 2.",
  ]

  type_and_wait(edit app, "s")
  expect saved() == "#.\n.#\n"
  expect not screen_after(edit app, "").contains("starting")
}

test "each change to the starting cells is saved, and is one undo step" {
  var app = app_with("#. .#")
  for (keys, text) in [
    ("s ", "x.\n.#\n"),
    ("u", "@.\n.#\n"),
    ("L", "@#\n.#\n"),
    ("C", "##\n.#\n"),
    ("uuu", "#.\n.#\n"),
  ] {
    type_and_wait(edit app, keys)
    expect saved() == text
  }

  expect verdict_after(edit app, "") == "NEEDS A GUESS 4 cells left open"
}

test "C with nothing to remove only gives a notice" {
  var app = app_with("#. .#")
  expect last_line_after(edit app, "suC") == "There are no starting cells to remove."
  type_and_wait(edit app, "r")
  expect saved() == "@.\n.#\n"
  expect last_line_after(edit app, "uu") == "Nothing to undo."
}

test "a starting cell on the cat helps, and its sidebar still shows everything" {
  var app = app_for(samples.cat())
  expect verdict_after(edit app, "j{"l".repeat(13)}sj") == "NEEDS A GUESS 4 cells left open"
  expect screen_after(edit app, "").lines()[2].char_list()[29..31] == [' ', 'x']

  frame = frame_after_search(edit app)
  paragraphs = sidebar_of(frame)
  expect paragraphs[1].ends_with("never found 1 starting cell @@ filled, x empty")
  expect paragraphs[2].count(":") == 5 and not paragraphs.any(text => text.contains("…"))
  expect paragraphs[3].ends_with("Row 3: 7 1 Column 14: 2 2")
}

test "the keys for starting cells are listed, and do nothing in the hints" {
  var app = app_with("@... .#.. ..#. ....")
  help = screen_after(edit app, "?")
  expect help.contains("make or unmake a starting cell")
    and help.contains("remove all the starting")
  expect help.contains("add starting cells until it's ready")
  expect screen_after(edit app, " t{each("s", "S", "C")}").contains("HINT 1 OF")
  expect app.shop.puzzle.drawing == drawn("@... .#.. ..#. ....")
}

test "S gives the cat one starting cell, in one undo step" {
  var app = app_for(samples.cat())
  expect last_line_after(edit app, "j{"l".repeat(13)}suS") == "Added 1 starting cell."
  expect verdict_after(edit app, "").starts_with("READY")
  type_and_wait(edit app, "")
  rows = saved().lines().map(row => copy row)
  expect rows[1][10] == '@' or rows[2][11] == '@'
  expect drawn(rows.join(" ").replace("@", "#")) == samples.cat()

  expect last_line_after(edit app, "S") == "The puzzle is already ready."
  expect verdict_after(edit app, "u") == "NEEDS A GUESS 16 cells left open"
}

test "S keeps a starting cell that's spare, and adds none that is" {
  var app = app_with("#..x .#.. ..#.")
  expect verdict_after(edit app, "") == "NEEDS A GUESS 9 cells left open"
  expect last_line_after(edit app, "S") == "Added 2 starting cells."
  type_and_wait(edit app, "")
  expect saved() == "@..x\n.@..\n..#.\n"
  expect verdict_after(edit app, "").starts_with("READY")
  type_and_wait(edit app, "u")
  expect saved() == "#..x\n.#..\n..#.\n"
  type_and_wait(edit app, "r")
  expect saved() == "@..x\n.@..\n..#.\n"
  expect verdict_after(edit app, each("s", "jls")).starts_with("NEEDS A GUESS")
}

test "on a ready or blank puzzle, S only gives a notice" {
  (rows, notice) = each(
    ("## #.", "The puzzle is already ready."),
    ("x. ..", "There's no picture to choose starting cells for."),
  )

  var app = app_with(rows)
  expect last_line_after(edit app, "]}uS") == notice
  expect last_line_after(edit app, "r") != "Nothing to redo."
  _ = frame_after(edit app, "uu")
  expect app.shop.puzzle.drawing == drawn(rows)
}

// Returns a copy with a folder of its own, so that both can save.
fn twin_of(app: App) -> App {
  App { ..app, saver: Saver(storage.open("twin", drawn(".")).0) }
}

test "S says that it's working, and moving the cursor changes nothing of what it adds" {
  var app = app_for(diagonal(40)), unmoved = twin_of(app)
  expect last_line_after(edit app, "jjSlj\x1b[C\x1b[Ahk").starts_with("Working")
  expect app.shop.cursor.x == 1
    and app.shop.cursor.y == 1
    and app.shop.puzzle.drawing == diagonal(40)
  screen = frame_after_search(edit app).text()
  expect screen.contains("READY") and screen.lines()[23].trim() == "Added 39 starting cells."

  _ = frame_after(edit unmoved, "S")
  _ = frame_after_search(edit unmoved)
  expect app.shop.puzzle.drawing == unmoved.shop.puzzle.drawing
}

test "any other key stops S with nothing added, and then does its usual job" {
  key = each(
    " ",
    "L",
    "\x1b[1;2C",
    "]",
    "s",
    "C",
    "u",
    "r",
    "n",
    "t",
    "e",
    "E",
    "?",
    "q",
    "z",
    "\x1a",
  )
  var app = app_for(diagonal(40))
  _ = frame_after(edit app, "]}u")
  var without = twin_of(app)
  expect last_line_after(edit app, "S").starts_with("Working")
  screen = screen_after(edit app, key)
  expect screen.lines()[..23] == screen_after(edit without, key).lines()[..23]
  expect app.shop == without.shop and not screen.contains("Working")
  if key == "z" {
    expect screen.contains("Stopped, with no starting cells added.")
  }
}
