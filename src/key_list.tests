import system { FakeDisk }
import ./samples { drawn }
import ./screens { app_with, screen_after }

with Fs, Disk, FileInfo, FileControl = FakeDisk.new()

test "? lists the keys, and the key that closes the list doesn't draw" {
  var app = app_with("..")
  expect screen_after(edit app, "?").contains("narrower, wider, shorter, taller")
  expect not screen_after(edit app, " ").contains("narrower")
  expect app.shop.puzzle.drawing == drawn("..")
}

test "? lists E, and still fits on the screen" {
  var app = app_with("#")
  screen = screen_after(edit app, "?")
  expect screen.contains("E                      export a .non file, for an app")
  expect screen.contains("Press any key to go back.")
}
