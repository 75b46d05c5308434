// What the setter sees and sends when she presses e or E.
import io
import system { FakeDisk }
import extra/term_ui as ui
import ./folders { file_text, file_text_if_any, saved }
import ./non_file
import ./puzzles { Puzzle }
import ./samples { Sample, drawn }
import ./screens {
  app_for, app_with, frame_after_search, last_line_after, screen_after, screen_in_time,
}

with Fs, Disk, FileInfo, FileControl = FakeDisk.new()

const exported = "Exported to puzzle.non in the puzzle's folder"

test "e exports the drawing as it is now" {
  var app = app_with("#. .#")
  expect screen_after(edit app, "e").contains("marked NOT READY")
  expect file_text("puzzle.txt").contains("\nNOT READY")
  expect screen_after(edit app, " e").contains("marked READY")
  expect file_text("puzzle.txt").contains("\nREADY")
}

test "later strokes leave an export alone" {
  var app = app_with("#. .#"), session = ui.Session.new((80, 24))
  _ = screen_in_time(edit app, edit session, "e ", 1s)
  expect saved() == "..\n.#\n" and file_text("puzzle.txt").contains("\nNOT READY")
}

test "an export that fails says so" {
  var app = app_with("#")
  Fs.free_bytes = 0
  expect screen_after(edit app, "e").contains("Not exported")
}

test "E writes just puzzle.non, and says so" {
  var app = app_with("#.# ...")
  expect last_line_after(edit app, "E") == "{exported}, marked READY."
  expect file_text("puzzle.non")
    == "title \"READY\"\nwidth 3\nheight 2\n\nrows\n1,1\n0\n\ncolumns\n1\n0\n1\n"
  expect io.list_names("cat") == ["puzzle.non"]
}

test "a second E replaces puzzle.non" {
  var app = app_with("#. .#")
  expect last_line_after(edit app, "E") == "{exported}, marked NOT READY."
  expect file_text("puzzle.non")
    == "title \"NOT READY\"\nwidth 2\nheight 2\n\nrows\n1\n1\n\ncolumns\n1\n1\n"
  expect last_line_after(edit app, "LE") == "{exported}, marked READY."
  expect file_text("puzzle.non")
    == "title \"READY\"\nwidth 2\nheight 2\n\nrows\n2\n1\n\ncolumns\n1\n2\n"
}

test "the cat is NOT READY until its best suggestion is taken" {
  var app = app_for(samples.cat())
  _ = screen_after(edit app, "E")
  text = file_text("puzzle.non")
  lines = text.lines()
  expect text.count("\n") == 37 and lines[0] == `title "NOT READY"`
  expect lines[4] == "rows" and lines[4 + 2] == "2,2,1"
  expect lines[21] == "columns" and lines[21 + 7] == "2,2,5,1"

  _ = frame_after_search(edit app)
  _ = screen_after(edit app, "n E")
  expect file_text("puzzle.non").lines()[0] == `title "READY"`
}

test "E works in the hints, and each export leaves the other alone" {
  var app = app_with("#.# ...")
  expect screen_after(edit app, "el tE").contains("HINT 1 OF")
  expect file_text("puzzle.non").lines()[5] == "3" and file_text("puzzle.txt").contains("\n1 1 |")

  earlier = file_text("puzzle.non")
  _ = screen_after(edit app, "tue")
  expect file_text("puzzle.non") == earlier

  _ = screen_after(edit app, "Er")
  expect file_text("puzzle.non").lines()[5] == "1,1" and app.shop.puzzle.drawing == drawn("### ...")
}

test "puzzle.non has 300 columns for a picture of 300 by 1" {
  var app = app_with("#".repeat(300))
  _ = screen_after(edit app, "E")
  expect file_text("puzzle.non")
    == "title \"READY\"\nwidth 300\nheight 1\n\nrows\n300\n\ncolumns\n" + "1\n".repeat(300)
}

test "E's mark is for the clues alone, and its notice says so if there are starting cells" {
  (rows, mark) = each(("@. .#", "NOT READY"), ("@# .#", "READY"))
  var app = app_with(rows)
  expect last_line_after(edit app, "E") == "{exported}, marked {mark} (clues only)."
  expect file_text("puzzle.non").lines()[0] == "title \"{mark}\""
  expect last_line_after(edit app, "e")
    == "Exported to puzzle.txt in the puzzle's folder, marked READY."
}

test "a folder named puzzle.non is left alone, and the next stroke is saved" {
  var app = app_with("#.# ..."), session = ui.Session.new((80, 24))
  io.make_folders("cat/puzzle.non")
  notice = last_line_after(edit app, "E")
  expect notice.starts_with("Not exported:") and notice.contains("folder")
  expect io.list_names("cat/puzzle.non").is_empty()
  _ = screen_in_time(edit app, edit session, " ", 250ms)
  expect saved() == "..#\n...\n"
}

test "a full disk leaves the earlier puzzle.non whole" {
  var app = app_with("#.# ...")
  _ = screen_after(edit app, "E")
  earlier = file_text("puzzle.non")
  Fs.free_bytes = 0
  expect screen_after(edit app, " E").contains("Not exported:")
  expect file_text("puzzle.non") == earlier
}

test "among any keys, only E writes puzzle.non, and it changes nothing else" (
  sample: Sample,
  choices: [u8; 12],
) {
  var app = app_for(sample.drawing())
  keys = "ljLJ  ][urtsSeEEE".char_list()
  for choice in choices {
    key = keys[choice % keys.size]
    before = copy app
    (sheet, earlier) = (file_text_if_any("puzzle.txt"), file_text_if_any("puzzle.non"))
    _ = screen_after(edit app, "{key}")
    if key == 'E' {
      expect app.shop == before.shop and app.shown_hint == before.shown_hint
      expect file_text_if_any("puzzle.txt") == sheet
      expect file_text_if_any("puzzle.non")
        == non_file.to_text(Puzzle(before.shop.puzzle.drawing).without_starts())
    } else {
      expect file_text_if_any("puzzle.non") == earlier
    }
  }
}
