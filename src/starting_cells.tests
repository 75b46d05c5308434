// What the setter sees and sends as she works with starting cells.
import system { FakeDisk }
import ./folders { file_text, saved }
import ./samples { diagonal, drawn }
import ./screens { app_for, app_with, frame_after, frame_after_search, screen_after }
import ./screens {
  last_line_after, screen_in_time, sidebar_lines, sidebar_of, type_and_wait, verdict_after,
}

with Fs, Disk, FileInfo, FileControl = FakeDisk.new()

test "s makes a starting cell, which the hints build on and testers are sent" {
  var app = app_with("#. .#")
  expect verdict_after(edit app, "") == "NEEDS A GUESS 4 cells left open"
  type_and_wait(edit app, "s")
  expect saved() == "@.\n.#\n"
  lines = sidebar_lines(frame_after(edit app, "e"))
  for line in ["READY", "3 hints, 1 round", "1 starting cell", "Cell 1,1: at start"] {
    expect lines.has(line)
  }

  sheet = file_text("puzzle.txt").lines().map(line => copy line)
  expect sheet[5..8] == ["1 | # _", "1 | _ _", "Starting cells: # is filled, x is empty."]
  expect sheet[13..] == [
    "1. Row 1 (1): cross out column 2.",
    "2. Column 1 (1): cross out row 2.",
    "3. Column 2 (1): fill row 2.",
  ]

  type_and_wait(edit app, "s")
  expect saved() == "#.\n.#\n"
  expect not screen_after(edit app, "").contains("starting")
}

test "each change to the starting cells is saved, and is one undo step" {
  var app = app_with("#. .#")
  for (keys, text) in [
    ("s ", "x.\n.#\n"),
    ("u", "@.\n.#\n"),
    ("L", "@#\n.#\n"),
    ("C", "##\n.#\n"),
    ("uuu", "#.\n.#\n"),
  ] {
    type_and_wait(edit app, keys)
    expect saved() == text
  }

  expect verdict_after(edit app, "") == "NEEDS A GUESS 4 cells left open"
}

test "C with nothing to remove only gives a notice" {
  var app = app_with("#. .#")
  expect last_line_after(edit app, "suC") == "There are no starting cells to remove."
  type_and_wait(edit app, "r")
  expect saved() == "@.\n.#\n"
  expect last_line_after(edit app, "uu") == "Nothing to undo."
}

test "a starting cell on the cat helps, and its sidebar still shows everything" {
  var app = app_for(samples.cat())
  expect verdict_after(edit app, "j{"l".repeat(13)}sj") == "NEEDS A GUESS 4 cells left open"
  expect screen_after(edit app, "").lines()[2].char_list()[29..31] == [' ', 'x']

  frame = frame_after_search(edit app)
  paragraphs = sidebar_of(frame)
  expect paragraphs[1].ends_with("never found 1 starting cell @@ filled, x empty")
  expect paragraphs[2].count(":") == 5 and not paragraphs.any(text => text.contains("…"))
  expect paragraphs[3].ends_with("Row 3: 7 1 Column 14: 2 2")
}

test "the keys for starting cells are listed, and do nothing in the hints" {
  var app = app_with("@... .#.. ..#. ....")
  help = screen_after(edit app, "?")
  expect help.contains("make or unmake a starting cell")
    and help.contains("remove all the starting")
  expect help.contains("add starting cells until it's ready")
  expect screen_after(edit app, " t{each("s", "S", "C")}").contains("HINT 1 OF")
  expect app.shop.puzzle.drawing == drawn("@... .#.. ..#. ....")
}
