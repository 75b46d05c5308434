// What n and S do and say, while their work goes on and afterward.
import random
import system { FakeDisk }
import ./drawings { Drawing }
import ./folders { saved }
import ./grid { Cell }
import ./samples { Sample, diagonal, drawn }
import ./saver { Saver }
import ./screens {
  app_for, app_with, frame_after, frame_after_search, last_line_after, screen_after, screen_in_time,
  type_and_wait, verdict_after,
}
import ./storage

with Fs, Disk, FileInfo, FileControl = FakeDisk.new()

const no_change = "There's no change to suggest."
const still_looking = "Still looking for a change to suggest."

test "suggestions appear by themselves, and n goes to the best" {
  var app = app_with("... .#. ..#")
  expect screen_after(edit app, "").contains("Trying 0 of 9…")
  screen = frame_after_search(edit app).text()
  expect screen.contains("+1 fill 1,3: ready") and screen.contains("1 [] ·+1 0")
  expect screen_after(edit app, "n ").contains("READY")
  expect screen_after(edit app, "n").contains("There's no change to suggest.")
}

test "n straight after a stroke says that it's still looking, until a change is found" {
  var app = app_with("#. ..")
  screen = screen_after(edit app, "jl n")
  expect screen.contains(still_looking) and not screen.contains(no_change)
  expect app.shop.cursor == Cell { x: 1, y: 1 }

  frame = frame_after_search(edit app)
  expect screens.sidebar_of(frame)[2].count(": ready") == 4
  expect not frame.text().contains(still_looking) and not frame.text().contains(no_change)
}

test "on a ready or blank puzzle, there's no change to suggest" {
  var app = app_with(each("#.# ...", "... ..."))
  expect screen_after(edit app, "n").contains(no_change)
}

test "n is still looking in a long search, but if it stops S, it says that instead" {
  var rng = random.new(1), session = ui.Session.new((80, 24))
  var app = app_for(Drawing(grid.filled_by(300, 300, _ => rng.below(10) < 3)))
  expect screen_in_time(edit app, edit session, "n", 50ms).contains(still_looking)
  expect app.shop.search.tried_count > 0
  expect screen_in_time(edit app, edit session, "S", 0ms).contains("Working")
  expect screen_in_time(edit app, edit session, "n", 50ms).lines()[23].trim()
    == "Stopped, with no starting cells added."
}

test "whenever n is pressed, what it says is true for as long as it shows" (
  sample: Sample,
  choices: [u8; 12],
) {
  var app = app_for(sample.drawing()), session = ui.Session.new((80, 24))
  keys = ["l", "j", " ", " n", "Ln", "sn", "un", "[n", "n", "", ""]
  for choice in choices {
    typed = keys[choice % keys.size]
    screen = screen_in_time(edit app, edit session, typed, if typed == "" { 50ms } else { 0ms })
    if screen.contains(no_change) {
      var later = copy app.shop
      while not later.search.is_done() { later.think() }
      expect later.search.fixes.is_empty() and not screen.contains("Trying")
    }

    is_looking = not app.shop.search.is_done() and app.shop.search.fixes.is_empty()
    if typed.ends_with("n") or screen.contains(still_looking) {
      expect screen.contains(still_looking) == is_looking
    }
  }
}

test "when a search ends with nothing, n stops saying that it's looking and says there's no change" {
  var app = app_with("#..#.. .#..#. ..#..# #..#.. .#..#. ..#..#")
  expect screen_after(edit app, "n").contains(still_looking)
  expect not frame_after_search(edit app).text().contains(still_looking)
  expect screen_after(edit app, "n").contains(no_change)
}

test "S gives the cat one starting cell, in one undo step" {
  var app = app_for(samples.cat())
  expect last_line_after(edit app, "j{"l".repeat(13)}suS") == "Added 1 starting cell."
  expect verdict_after(edit app, "").starts_with("READY")
  type_and_wait(edit app, "")
  rows = saved().lines().map(row => copy row)
  expect rows[1][10] == '@' or rows[2][11] == '@'
  expect drawn(rows.join(" ").replace("@", "#")) == samples.cat()

  expect last_line_after(edit app, "S") == "The puzzle is already ready."
  expect verdict_after(edit app, "u") == "NEEDS A GUESS 16 cells left open"
}

test "S keeps a starting cell that's spare, and adds none that is" {
  var app = app_with("#..x .#.. ..#.")
  expect verdict_after(edit app, "") == "NEEDS A GUESS 9 cells left open"
  expect last_line_after(edit app, "S") == "Added 2 starting cells."
  type_and_wait(edit app, "")
  expect saved() == "@..x\n.@..\n..#.\n"
  expect verdict_after(edit app, "").starts_with("READY")
  type_and_wait(edit app, "u")
  expect saved() == "#..x\n.#..\n..#.\n"
  type_and_wait(edit app, "r")
  expect saved() == "@..x\n.@..\n..#.\n"
  expect verdict_after(edit app, each("s", "jls")).starts_with("NEEDS A GUESS")
}

test "on a ready or blank puzzle, S only gives a notice" {
  (rows, notice) = each(
    ("## #.", "The puzzle is already ready."),
    ("x. ..", "There's no picture to choose starting cells for."),
  )

  var app = app_with(rows)
  expect last_line_after(edit app, "]}uS") == notice
  expect last_line_after(edit app, "r") != "Nothing to redo."
  _ = frame_after(edit app, "uu")
  expect app.shop.puzzle.drawing == drawn(rows)
}

// Returns a copy with a folder of its own, so that both can save.
fn twin_of(app: App) -> App {
  App { ..app, saver: Saver(storage.open("twin", drawn(".")).0) }
}

test "S says that it's working, and moving the cursor changes nothing of what it adds" {
  var app = app_for(diagonal(40)), unmoved = twin_of(app)
  expect last_line_after(edit app, "jjSlj\x1b[C\x1b[Ahk").starts_with("Working")
  expect app.shop.cursor.x == 1
    and app.shop.cursor.y == 1
    and app.shop.puzzle.drawing == diagonal(40)
  screen = frame_after_search(edit app).text()
  expect screen.contains("READY") and screen.lines()[23].trim() == "Added 39 starting cells."

  _ = frame_after(edit unmoved, "S")
  _ = frame_after_search(edit unmoved)
  expect app.shop.puzzle.drawing == unmoved.shop.puzzle.drawing
}

test "any key but a move stops S with nothing added, and then does its usual job" {
  key = each(
    " ",
    "L",
    "\x1b[1;2C",
    "]",
    "s",
    "C",
    "u",
    "r",
    "n",
    "t",
    "e",
    "E",
    "?",
    "q",
    "z",
    "\x1a",
  )
  var app = app_for(diagonal(40))
  _ = frame_after(edit app, "]}u")
  var without = twin_of(app)
  expect last_line_after(edit app, "S").starts_with("Working")
  screen = screen_after(edit app, key)
  expect screen.lines()[..23] == screen_after(edit without, key).lines()[..23]
  expect app.shop == without.shop and not screen.contains("Working")
  if key == "z" {
    expect screen.contains("Stopped, with no starting cells added.")
  }
}
