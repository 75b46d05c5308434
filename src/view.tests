import colors { ColorSupport }
import system { FakeDisk }
import ./drawings { Drawing }
import ./model
import ./pictures { Picture }
import ./puzzles { Puzzle }
import ./samples { Sample, drawn, slow_to_solve, slow_to_stall }
import ./screens { app_for, app_with, frame_after, frame_after_search, render, screen_after }

with Fs, Disk, FileInfo, FileControl = FakeDisk.new()

test "the clues and the open cells follow each stroke" {
  var app = app_with("#. .#")
  expect screen_after(edit app, "").contains("2  ?▒▒ 1")
  expect screen_after(edit app, "j k").contains("2 ████ 2")
}

test "the clues of the cursor's row and column are highlighted" {
  var app = app_with("#.# .#. .##")
  runs = frame_after(edit app, "l").runs().flat_map(row => row.filter(run => run.style.reverse))
  expect runs.map(run => copy run.text.trim()) == ["1 1", "READY", "2"]
}

test "a cell's color says in which round it's found" {
  var app = app_with("##. .## ..#")
  runs = frame_after(edit app, "").runs()[2]
  expect runs.any(run => run.text == " ·" and run.style.color == looks.Band.second.color)
  expect runs.any(run => run.text == "████" and run.style.color == looks.Band.first.color)
}

test "the legend gives each color the rounds that have it" {
  var app = app_with("#")
  runs = frame_after(edit app, "").runs()[5].filter(run => run.text.starts_with("█"))
  expect runs.map(run => (copy run.text.trim(), run.style.color)) == [
    ("█1", screens.color_of_round(1)),
    ("█2", screens.color_of_round(2)),
    ("█3-4", screens.color_of_round(3)),
    ("█5-7", screens.color_of_round(5)),
    ("█8+", screens.color_of_round(8)),
  ]
}

test "on any terminal with colors, no two in the legend are alike" {
  var app = app_with("#")
  runs = frame_after(edit app, "").runs()[5..7].flat_map(row => copy row)
  swatches = runs.filter(run => run.text.starts_with("█") or run.text.starts_with("▒"))
  palette = each(ColorSupport.ansi16, :ansi256, :true_color)
  painted = swatches.map(run => {
    tui.format_runs([tui.Run { text: "█", style: tui.Style { color: run.style.color } }], palette)
  })

  expect swatches.size == 6 and Set.of(painted).size == 6
}

fn expect_cells_match_model(frame: Frame, shop: Workshop) {
  picture = shop.puzzle.picture()
  rounds = model.solve_by_trying(shop.puzzle.drawing).rounds
  for y, row in screens.cell_looks(frame, picture) {
    for x, look in row {
      is_filled = picture.rows[y][x]
      if shop.cursor.x == x and shop.cursor.y == y {
        expect look.glyph == "[]" and look.style.reverse == is_filled
      } else if shop.search.fixes.find_where(fix => fix.cell.x == x and fix.cell.y == y)
          is some(at) {
        expect look.glyph == if is_filled { "-{at + 1}" } else { "+{at + 1}" }
      } else if rounds[y][x] is some(round) {
        expect look == screens.found_look(is_filled, round)
      } else {
        expect look.glyph == (if is_filled { "▒▒" } else { " ?" }) and look.style.color is :red
      }
    }
  }
}

// Reads the numbers to the right of each row, and below each column.
fn expect_clues_match_model(frame: Frame, picture: Picture) {
  lines = frame.text().lines()[1..23].map(line => line.char_list())
  for y, row in picture.rows {
    beside = lines[y][2 + 2 * picture.width..80 - sidebar.width]
    expect beside.map(char => "{char}").join("").trim() == screens.clue_text(row)
  }

  for x in 0..picture.width {
    below = lines[picture.height..].map(line => "{line[2 + 2 * x]}{line[3 + 2 * x]}")
    expect below.join("").trim() == screens.clue_text(picture.rows.map(row => row[x]))
  }
}

// Reads the words under the grid, and gives each to the column that it ends in. The picture has to
// be 10 to 20 tall, and all in view.
fn column_clues_on(frame: Frame, picture: Picture) -> List<Text> {
  var columns = List.filled(picture.width, List<Text>())
  for line in frame.text().lines()[picture.height + 1..23] {
    var end = 0
    for word in line.char_list()[3..3 + 2 * picture.width].split_where(char => char == ' ') {
      end += word.size
      if word.size > 0 {
        columns[(end - 1) / 2].push(word.map(char => "{char}").join(""))
      }

      end += 1
    }
  }

  columns.map(words => words.join(" "))
}

test "the cat's column clues stand apart, and none is cut short" {
  var app = app_for(samples.cat())
  columns = column_clues_on(frame_after(edit app, each("", "t")), samples.cat().picture)
  expect columns[1..7] == ["5 6", "2 2 8", "10", "3 9", "13", "2 2 5 1"]
  expect not columns.any(clue => clue.contains("…"))
}

test "a filled picture shows each column's clue by itself" {
  (width, height) = each((12, 12), (3, 100))
  var app = app_for(Drawing(grid.filled_by(width, height, _ => true)))
  screen = screen_after(edit app, "")
  below_grid = screen.lines()[1..].filter(line => not line.contains("██"))
  expect below_grid.sum(line => line.words().list().count(word => word == "{height}")) == width
}

test "cells that are found in each of ten rounds get the legend's colors" {
  var app = app_with(each(slow_to_solve, slow_to_stall))
  _ = frame_after(edit app, each("", "l"))  // The cursor hides one cell's color.
  frame = frame_after_search(edit app)
  expect_cells_match_model(frame, app.shop)
}

test "the grid marks a cell to clear with a minus, and one to fill with a plus" {
  var app = app_with(".#. ..#")
  screen = frame_after_search(edit app).text()
  expect screen.contains("1 []-1+3 1") and screen.contains("2 +2+4-5 1")
}

test "after any strokes, the grid shows the model's clues and rounds" (
  sample: Sample,
  choices: [u8; 8],
) {
  var app = app_for(sample.drawing())

  // The model is too slow for a picture that keeps growing.
  keys = "hjklHJKL  [\{urnssCS".char_list()
  for choice in choices {
    _ = frame_after(edit app, "{keys[choice % keys.size]}")
    frame = frame_after_search(edit app)
    expect_clues_match_model(frame, app.shop.puzzle.picture())
    expect_cells_match_model(frame, app.shop)
  }
}

test "the verdict follows each stroke" {
  var app = app_with(".. ..")
  expect screen_after(edit app, "").contains("BLANK")
  expect screen_after(edit app, " ").contains("READY")
  screen = screen_after(edit app, "jl ")
  expect screen.contains("NEEDS A GUESS") and screen.contains("4 cells left open")
  expect not screen.contains("READY")
}

test "whatever is pressed, READY is on the screen only for a ready drawing" (choices: List<u8>) {
  var app = app_with("#.. .#. ..#"), session = ui.Session.new((80, 24))
  keys = "hjklHJKL    []\{}urnt?sCS".char_list()
  for choice in choices.first_items(40) {
    session.send_keys("{keys[choice % keys.size]}")
    session.advance(background.search_pause)
    frame = render(edit app, edit session)
    is_ready = Puzzle(app.shop.puzzle.drawing).verdict() is :ready
    expect frame.text().contains("READY") == (is_ready and app.shown_hint is none)
  }
}

test "any size of screen can be drawn" {
  var app = app_with("##. .## ..#"), session = ui.Session.new((each(1, 28, 33), each(1, 2, 5)))
  session.send_keys(each("", "t", "?"))
  expect render(edit app, edit session) succeeds
}

test "a picture of 20 by 20 fits on a screen of 80 by 24" {
  var app = app_with("{".".repeat(20)} ".repeat(20))
  screen = screen_after(edit app, "")
  expect screen.contains("20 {" ·".repeat(20)} 0") and not screen.contains("→")
}
