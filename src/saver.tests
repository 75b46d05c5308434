import system { FakeDisk }
import tasks
import ./background
import ./folders { put_file, saved }
import ./grid
import ./samples { diagonal }
import ./screens { app_for, app_with, render, screen_in_time }

with Fs, Disk, FileInfo, FileControl = FakeDisk.new()

test "each change is saved in a quarter of a second, even behind the hints or the keys" {
  var app = app_with("..."), session = ui.Session.new((80, 24))
  _ = screen_in_time(edit app, edit session, " ", 250ms)
  expect saved() == "#..\n"
  _ = screen_in_time(edit app, edit session, "L{each("", "t", "?")}", 250ms)
  expect saved() == "##.\n"
}

test "drawing without a pause doesn't put off the save" {
  var app = app_with("......"), session = ui.Session.new((80, 24))
  for key in [" ", "L", "L", "L", "L"] { _ = screen_in_time(edit app, edit session, key, 50ms) }
  expect saved() == "#####.\n"
}

test "a long search doesn't put off the save" {
  var app = app_for(diagonal(30))
  var session = ui.Session.new((80, 24))
  expect screen_in_time(edit app, edit session, " ", 250ms).contains("Trying")
  expect drawings.parse(saved()) == app.shop.puzzle.drawing
}

test "a stroke is saved on time while S is working" {
  var app = app_for(diagonal(80)), session = ui.Session.new((80, 24))
  expect screen_in_time(edit app, edit session, "l S", 250ms).contains("Working")
  expect saved().starts_with("##.")
}

test "a stroke is saved before Ctrl-Z suspends the program" {
  var app = app_with(".."), session = ui.Session.new((80, 24))
  _ = screen_in_time(edit app, edit session, " \x1a", 0ms)
  expect saved() == "#.\n"
}

// A slow key takes until the next one comes, so the screen's timers don't run in that time.
type Step = key(u8) | slow_key(u8) | pause | suspend

test "however the keys come, none is handled while an old change is unsaved" (steps: [Step; 24]) {
  var app = app_with("... ..."), session = ui.Session.new((80, 24))
  var unsaved_for = 0ms
  keys = "  ]lLJ[urt?sCS".char_list()
  for step in steps {
    before = copy app.shop.puzzle.drawing
    match step {
      :key(choice) | :slow_key(choice) => {
        _ = screen_in_time(edit app, edit session, "{keys[choice % keys.size]}", 0ms)
        if unsaved_for >= 250ms { expect on_disk() == before }
      }
      :pause => {
        _ = screen_in_time(edit app, edit session, "", 250ms)
        expect on_disk() == before
      }
      :suspend => {
        _ = screen_in_time(edit app, edit session, "\x1a", 0ms)
        expect on_disk() == before
      }
    }

    if on_disk() == before or on_disk() == app.shop.puzzle.drawing { unsaved_for = 0ms }
    if step is :slow_key(_) {
      _ = tasks.sleep(125ms)
      unsaved_for += 125ms
    }
  }
}

fn on_disk() -> Drawing { app_with("... ...").shop.puzzle.drawing }

// Whatever comes next may take a minute, so neither the save nor the warning can be left to it.
test "a picture over 100 on a side is only ever shown saved, or under a warning" (
  is_wide: Bool,
  steps: [(u8, Bool); 8],
) {
  (width, height) = if is_wide { (110, 3) } else { (3, 110) }
  start = Drawing(grid.filled_by(width, height, cell => cell.x == cell.y))
  var app = app_for(start), session = ui.Session.new((80, 24))
  keys = "  lLJ[]\{}urtsCSSn?eE".char_list()
  for (choice, is_full) in steps {
    Fs.free_bytes = if is_full { 0 } else { 1_000_000 }
    session.send_keys("{keys[choice % keys.size]}")
    for _ in 0..2 {
      frame = render(edit app, edit session)
      on_file = storage.open("cat", start).1
      expect on_file == app.shop.puzzle.drawing or frame.text().contains("Not saved:")
      session.advance(background.search_pause)
    }
  }
}

test "a warning stays until a save works, which needs no further stroke" {
  var app = app_with(".."), session = ui.Session.new((80, 24))
  Fs.free_bytes = 0
  expect screen_in_time(edit app, edit session, " ", 250ms).contains("Not saved")
  expect screen_in_time(edit app, edit session, "lt", 0ms).contains("Not saved")
  expect screen_in_time(edit app, edit session, "t", 1s).contains("Not saved")
  Fs.free_bytes = 1_000_000
  expect not screen_in_time(edit app, edit session, "", 250ms).contains("Not saved")
  expect saved() == "#.\n"
}

test "once another program has changed the file, undoing doesn't hide the warning" {
  var app = app_with("..."), session = ui.Session.new((80, 24))
  warning = "Not saved: another program has changed drawing.txt"
  _ = screen_in_time(edit app, edit session, " ", 250ms)
  put_file("drawing.txt", "..#\n")
  expect screen_in_time(edit app, edit session, "L", 250ms).contains(warning)
  expect screen_in_time(edit app, edit session, "u", 250ms).contains(warning)
  expect saved() == "..#\n"
}
