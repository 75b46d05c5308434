import ./pictures { Picture }
import ./samples { Sample, drawn }

fn painted(picture: Picture, size: (Int, Int), focus: Cell) -> List<Text> {
  var frame = Frame.new(size)
  draw(edit frame, clues.for_picture(picture), focus, [], cell => Look {
    glyph: if cell == focus { "[]" } else if picture.at(cell) { "##" } else { " ." },
    style: Style {},
  })

  frame.text().trim_end().lines().map(line => copy line.trim_end())
}

test "clues go to the right of their rows, and below their columns" {
  expect painted(drawn("#.#.. ..... ###.#"), (30, 10), Cell { x: 1, y: 1 }) == [
    "   1       5",
    "1 ## .## . . 1 1",
    "2  .[] . . . 0",
    "3 ###### .## 3 1",
    "   1 1 1 0 1",
    "   1   1",
  ]
}

test "a large picture scrolls, and a clue that's cut short says so" {
  checks = grid.filled_by(30, 30, cell => (cell.x + cell.y) % 2 == 0)
  expect painted(checks, (24, 9), Cell { x: 15, y: 15 }) == [
    "↑←       15         →",
    "13  .## .## .## .## 1 1…",
    "14 ## .## .## .## . 1 1…",
    "15  .## .## .## .## 1 1…",
    "16 ## .## .[] .## . 1 1…",
    "17  .## .## .## .## 1 1…",
    "18 ## .## .## .## . 1 1…",
    "↓   1 1 1 1 1 1 1 1",
    "    … … … … … … … …",
  ]
}

test "clues scroll with their own rows and columns" {
  triangle = grid.filled_by(30, 30, cell => cell.x <= cell.y)
  expect painted(triangle, (24, 9), Cell { x: 17, y: 15 }) == [
    "↑←   15        20   →",
    "13  . . . . . . . . 13",
    "14 ## . . . . . . . 14",
    "15 #### . . . . . . 15",
    "16 ###### .[] . . . 16",
    "17 ######## . . . . 17",
    "18 ########## . . . 18",
    "↓  1716151413121110",
  ]
}

test "cells widen when a column's clue can have three digits" {
  lines = painted(drawn("##. ".repeat(100)), (30, 5), Cell { x: 2, y: 0 })
  expect lines[1] == "  1 ###### [] 2" and lines[4] == "↓   100100  0"
}

test "the focus stays in view" (sample: Sample, x: u8, y: u8) {
  picture = sample.picture()
  focus = Cell { x: x % picture.width, y: y % picture.height }
  expect painted(picture, (10, 4), focus).any(line => line.contains("[]"))
}

test "a screen can be too small for anything" {
  expect painted(drawn("#.# .#."), (each(0..5), each(0..4)), Cell { x: 2, y: 1 }).size < 4
}
