// What n tells the setter while changes are still being tried, and afterward.
import random
import system { FakeDisk }
import extra/term_ui as ui
import ./drawings { Drawing }
import ./grid { Cell }
import ./samples { Sample }
import ./screens { app_for, app_with, frame_after_search, screen_after, screen_in_time }

with Fs, Disk, FileInfo, FileControl = FakeDisk.new()

const no_change = "There's no change to suggest."
const still_looking = "Still looking for a change to suggest."

test "n straight after a stroke says that it's still looking, until a change is found" {
  var app = app_with("#. ..")
  screen = screen_after(edit app, "jl n")
  expect screen.contains(still_looking) and not screen.contains(no_change)
  expect app.shop.cursor == Cell { x: 1, y: 1 }

  frame = frame_after_search(edit app)
  expect screens.sidebar_of(frame)[2].count(": ready") == 4
  expect not frame.text().contains(still_looking) and not frame.text().contains(no_change)
}

test "on a ready or blank puzzle, there's no change to suggest" {
  var app = app_with(each("#.# ...", "... ..."))
  expect screen_after(edit app, "n").contains(no_change)
}

test "n is still looking in a long search, but if it stops S, it says that instead" {
  var rng = random.new(1), session = ui.Session.new((80, 24))
  var app = app_for(Drawing(grid.filled_by(300, 300, _ => rng.below(10) < 3)))
  expect screen_in_time(edit app, edit session, "n", 50ms).contains(still_looking)
  expect app.shop.search.tried_count > 0
  expect screen_in_time(edit app, edit session, "S", 0ms).contains("Working")
  expect screen_in_time(edit app, edit session, "n", 50ms).lines()[23].trim()
    == "Stopped, with no starting cells added."
}

test "whenever n is pressed, what it says is true for as long as it shows" (
  sample: Sample,
  choices: [u8; 12],
) {
  var app = app_for(sample.drawing()), session = ui.Session.new((80, 24))
  keys = ["l", "j", " ", " n", "Ln", "sn", "un", "[n", "n", "", ""]
  for choice in choices {
    typed = keys[choice % keys.size]
    screen = screen_in_time(edit app, edit session, typed, if typed == "" { 50ms } else { 0ms })
    if screen.contains(no_change) {
      var later = copy app.shop
      while not later.search.is_done() { later.think() }
      expect later.search.fixes.is_empty() and not screen.contains("Trying")
    }

    is_looking = not app.shop.search.is_done() and app.shop.search.fixes.is_empty()
    if typed.ends_with("n") or screen.contains(still_looking) {
      expect screen.contains(still_looking) == is_looking
    }
  }
}

test "the notice goes when a search ends with nothing, and then n gives the old words" {
  var app = app_with("#..#.. .#..#. ..#..# #..#.. .#..#. ..#..#")
  expect screen_after(edit app, "n").contains(still_looking)
  expect not frame_after_search(edit app).text().contains(still_looking)
  expect screen_after(edit app, "n").contains(no_change)
}
