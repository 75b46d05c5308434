import random
import ./drawings { Drawing }
import ./pictures { Picture }
import ./samples { Sample, drawn }
import ./screens { clue_text }

fn painted(picture: Picture, size: (Int, Int), focus: Cell) -> List<Text> {
  var frame = Frame.new(size)
  draw(edit frame, clues.for_drawing(Drawing(picture)), focus, [], cell => Look {
    glyph: if cell == focus { "[]" } else if picture.at(cell) { "##" } else { " ." },
    style: Style {},
  })

  frame.text().trim_end().lines().map(line => copy line.trim_end())
}

test "clues go to the right of their rows, and below their columns" {
  expect painted(drawn("#.#.. ..... ###.#").picture, (30, 10), Cell { x: 1, y: 1 }) == [
    "   1       5",
    "1 ## .## . . 1 1",
    "2  .[] . . . 0",
    "3 ###### .## 3 1",
    "   1 1 1 0 1",
    "   1   1",
  ]
}

test "a large picture scrolls, and a clue that's cut short says so" {
  checks = grid.filled_by(30, 30, cell => (cell.x + cell.y) % 2 == 0)
  expect painted(checks, (24, 9), Cell { x: 15, y: 15 }) == [
    "↑←       15         →",
    "13  .## .## .## .## 1 1…",
    "14 ## .## .## .## . 1 1…",
    "15  .## .## .## .## 1 1…",
    "16 ## .## .[] .## . 1 1…",
    "17  .## .## .## .## 1 1…",
    "18 ## .## .## .## . 1 1…",
    "↓   1 1 1 1 1 1 1 1",
    "    … … … … … … … …",
  ]
}

test "clues scroll with their own rows and columns" {
  triangle = grid.filled_by(30, 30, cell => cell.x <= cell.y)
  expect painted(triangle, (24, 9), Cell { x: 17, y: 15 }) == [
    "↑←   15        20   →",
    "13  . . . . . . . . 13",
    "14 ## . . . . . . . 14",
    "15 #### . . . . . . 15",
    "16 ###### .[] . . . 16",
    "17 ######## . . . . 17",
    "18 ########## . . . 18",
    "↓  17  15  13  11",
    "     16  14  12  10",
  ]
}

test "cells widen when a column's clue can have three digits" {
  lines = painted(drawn("##. ".repeat(100)).picture, (30, 9), Cell { x: 2, y: 0 })
  expect lines[1] == "  1 ###### [] 2" and lines[7..] == ["↓   100     0", "       100"]
}

test "a number with no line to drop to gives way to an ellipsis" {
  expect painted(drawn("##. ".repeat(100)).picture, (30, 5), Cell { x: 2, y: 0 })[4]
    == "↓   100  …  0"
}

test "the focus stays in view" (sample: Sample, x: u8, y: u8) {
  picture = sample.picture()
  focus = Cell { x: x % picture.width, y: y % picture.height }
  expect painted(picture, (10, 4), focus).any(line => line.contains("[]"))
}

test "a screen can be too small for anything" {
  expect painted(drawn("#.# .#.").picture, (each(0..5), each(0..4)), Cell { x: 2, y: 1 }).size < 4
}

// Each column has its own density, so that long runs stand beside short ones.
fn streaked(width: grid.Side, height: grid.Side, edit rng: random.Rng) -> Picture {
  gap_one_in = List.filled_by(width, _ => [1, 2, 8, 20, 200][rng.below(5)])
  grid.filled_by(width, height, cell => rng.below(gap_one_in[cell.x]) > 0)
}

fn touch(left: Str, right: Str) -> Bool {
  left.bytes.last() is some('0'..='9') and right.bytes.first() is some('0'..='9')
}

// `lines` has what each line below the grid shows under each column.
fn expect_column_reads(lines: [List<Text>], at: Size, clue: Str, cell_width: Int) {
  var unread = clue.words().map(number => number.pad_start(cell_width))
  for index, line in lines {
    var expected = " ".repeat(cell_width)
    if unread.first() is some(next) {
      fits = not touch(line.get(at - 1) else "", next) and not touch(next, line.get(at + 1) else "")
      if index == lines.size - 1 and (unread.size > 1 or not fits) {
        expected = "…".pad_start(cell_width)
      } else if fits {
        expected = unread.remove(0)
      }
    }

    expect line[at] == expected
  }
}

test "at any size and scroll, column clues are whole and apart, and drop only to stay apart" (
  seed: u64,
) {
  var rng = random.new(seed)
  (height, margin, cell_width) = each((9, 2, 2), (12, 3, 2), (40, 3, 2), (130, 4, 3))
  picture = streaked(1 + rng.below(20), height, edit rng)
  focus = Cell { x: rng.below(picture.width), y: rng.below(height) }
  var frame = Frame.new((margin + each(1, 2, 3 + rng.below(40)), 2 + rng.below(30)))
  var xs = List<Int>(), ys = List<Int>()
  draw(edit frame, clues.for_drawing(Drawing(picture)), focus, [:column(focus.x)], cell => {
    xs.push_unique(cell.x)
    ys.push_unique(cell.y)
    Look { glyph: "##", style: Style {} }
  })

  lines = frame.runs()[1 + ys.size..].map(runs => {
    chars = runs.map(run => copy run.text).join("").pad_end(frame.columns).char_list()
    chars[margin..].chunks(cell_width).map(cell => cell.map(char => "{char}").join(""))
  })

  for at, x in xs {
    if margin + (at + 1) * cell_width <= frame.columns {
      expect_column_reads(lines, at, clue_text(picture.rows.map(row => row[x])), cell_width)
    } else {
      expect lines.all(line => line[at].is_blank())  // The edge cuts through this column.
    }
  }
}
