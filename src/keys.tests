import system { FakeDisk }
import ./folders { file_text, saved }
import ./pictures
import ./samples { Sample, drawn }
import ./screens {
  app_for, app_with, frame_after, last_line_after, screen_after, sidebar_lines, type_and_wait,
  verdict_after,
}

with Fs, Disk, FileInfo, FileControl = FakeDisk.new()

test "letters and arrows move, draw and drag alike" {
  var app = app_with("... ...")
  _ = screen_after(edit app, each("l LJhK", "\x1b[C \x1b[1;2C\x1b[1;2B\x1b[D\x1b[1;2A"))
  expect app.shop.puzzle.drawing == drawn("..# ..#")
}

test "brackets resize, and u and r undo and redo" {
  var app = app_with("##")
  _ = screen_after(edit app, "]]}[}\{uuur")
  expect app.shop.puzzle.drawing == drawn("##. ...")
  expect screen_after(edit app, "rrr").contains("Nothing to redo.")
  expect not screen_after(edit app, "l").contains("Nothing to redo.")
}

test "undo puts the cursor on the stroke, and redo puts it back where it was" {
  var app = app_with("... ... ...")
  screen = screen_after(edit app, "l jjlu")
  expect screen.contains("BLANK") and screen.contains("Cell 1,2")
  expect screen_after(edit app, "r").contains("Cell 3,3")
  expect app.shop.puzzle.drawing == drawn(".#. ... ...")
}

test "a [ on a picture of one column gives no notice, and leaves the step to redo" {
  var app = app_with("# #")
  expect last_line_after(edit app, "") == last_line_after(edit app, " u[")
  _ = screen_after(edit app, "r")
  expect app.shop.puzzle.drawing == drawn(". #")
}

test "cropping the cat says what went, and u brings it back" {
  var app = app_for(samples.cat())
  expect last_line_after(edit app, "[") == "Removed 4 filled cells: u brings them back."
  _ = screen_after(edit app, "u")
  expect app.shop.puzzle.drawing == samples.cat()
}

test "a filled starting cell that's cropped counts as both kinds" {
  (rows, key, notice) = each(
    ("#.@ ..x", "[", "Removed 1 filled cell and 2 starting cells: u brings them back."),
    ("#.@ ..x", "\{", "Removed 1 starting cell: u brings it back."),
  )

  var app = app_with(rows)
  expect last_line_after(edit app, key) == notice
}

test "cropping only ordinary empty cells gives no notice" {
  var app = app_with("#.# ...")
  expect last_line_after(edit app, "") == last_line_after(edit app, "\{")
}

test "a resize counts just the filled and the starting cells that it removes" (sample: Sample) {
  var app = app_for(sample.drawing())
  rows = drawings.to_text(sample.drawing()).lines().map(row => copy row)
  key = each("[", "\{", "]", "}")
  gone = if key == "[" and sample.width > 1 {
    rows.map(row => copy row.last_bytes(1)).join("")
  } else if key == "\{" and sample.height > 1 {
    rows[rows.size - 1]
  } else {
    ""
  }

  notice = last_line_after(edit app, key)
  for (kind, symbols) in [("filled", "#@"), ("starting", "@x")] {
    count = gone.bytes.count(symbol => symbols.has(symbol))
    expect if count == 0 { not notice.contains(kind) } else { notice.contains(" {count} {kind}") }
  }

  expect notice.contains("u brings") == gone.bytes.any(symbol => symbol != '.')
}

type NearLimit = Int where 298 <= it <= 302

test "a side grows only up to 300, and can always shrink" (start: NearLimit, grows: [Bool; 5]) {
  is_wide = each(true, false)
  var app =
    app_for(Drawing(if is_wide { pictures.blank(start, 1) } else { pictures.blank(1, start) }))
  var side = Int(start)
  (grow, shrink, grow_other) = if is_wide { ("]", "[", "}") } else { ("}", "\{", "]") }
  _ = screen_after(edit app, grow_other)
  for is_growing in grows {
    screen = screen_after(edit app, if is_growing { grow } else { shrink })
    is_refused = is_growing and side >= 300
    if not is_refused {
      side += if is_growing { 1 } else { -1 }
    }

    expect screen.contains(if is_wide { " {side} × 2 " } else { " 2 × {side} " })
    expect screen.lines()[23].contains("300") == is_refused
  }
}

test "s makes a starting cell, which the hints build on and testers are sent" {
  var app = app_with("#. .#")
  expect verdict_after(edit app, "") == "NEEDS A GUESS 4 cells left open"
  type_and_wait(edit app, "s")
  expect saved() == "@.\n.#\n"
  lines = sidebar_lines(frame_after(edit app, "e"))
  for line in ["READY", "3 hints, 1 round", "1 starting cell", "Cell 1,1: at start"] {
    expect lines.has(line)
  }

  sheet = file_text("puzzle.txt").lines().map(line => copy line)
  expect sheet[5..8] == ["1 | # _", "1 | _ _", "Starting cells: # is filled, x is empty."]
  expect sheet[13..] == [
    "1. Row 1 (1): cross out column 2.",
    "2. Column 1 (1): cross out row 2.",
    "3. Column 2 (1): fill row 2.",
  ]

  type_and_wait(edit app, "s")
  expect saved() == "#.\n.#\n"
  expect not screen_after(edit app, "").contains("starting")
}

test "each change to the starting cells is saved, and is one undo step" {
  var app = app_with("#. .#")
  for (keys, text) in [
    ("s ", "x.\n.#\n"),
    ("u", "@.\n.#\n"),
    ("L", "@#\n.#\n"),
    ("C", "##\n.#\n"),
    ("uuu", "#.\n.#\n"),
  ] {
    type_and_wait(edit app, keys)
    expect saved() == text
  }

  expect verdict_after(edit app, "") == "NEEDS A GUESS 4 cells left open"
}

test "C with nothing to remove only gives a notice" {
  var app = app_with("#. .#")
  expect last_line_after(edit app, "suC") == "There are no starting cells to remove."
  type_and_wait(edit app, "r")
  expect saved() == "@.\n.#\n"
  expect last_line_after(edit app, "uu") == "Nothing to undo."
}

test "the keys for starting cells are listed, and do nothing in the hints" {
  var app = app_with("@... .#.. ..#. ....")
  help = screen_after(edit app, "?")
  expect help.contains("make or unmake a starting cell")
    and help.contains("remove all the starting")
  expect help.contains("add starting cells until it's ready")
  expect screen_after(edit app, " t{each("s", "S", "C")}").contains("HINT 1 OF")
  expect app.shop.puzzle.drawing == drawn("@... .#.. ..#. ....")
}

test "t says so if there are no hints" {
  var app = app_with("#. .#")
  expect screen_after(edit app, "t").contains("There are no hints, since no line settles a cell.")
}

test "a puzzle that's all starting cells is ready, has no hints, and can be exported" {
  var app = app_with("@x x@")
  screen = screen_after(edit app, "t")
  expect screen.contains("READY") and screen.contains("0 hints, 0 rounds")
  expect screen.contains("There are no hints, since every cell is a starting cell.")
  expect screen_after(edit app, "e").contains("marked READY")
  expect file_text("puzzle.txt").contains("1 | # x\n1 | x #\n")
}
