import random
import system { FakeDisk }
import ./drawings { Drawing }
import ./model
import ./samples { Sample, slow_to_solve }
import ./screens {
  app_for, app_with, clue_text, frame_after, frame_after_search, screen_after, sidebar_of,
  verdict_after,
}
import ./state { App }

with Fs, Disk, FileInfo, FileControl = FakeDisk.new()

fn verdict_by_model(drawing: Drawing) -> Text {
  if drawing.picture.rows.all(row => not row.has(true)) { return "BLANK Space fills a cell." }
  outcome = model.solve_by_trying(drawing)
  if outcome.open_count() > 0 {
    return "NEEDS A GUESS {outcome.open_count()} cells left open"
  }

  rounds = outcome.hints.last()?.round else 0
  "READY {outcome.hints.size.with_noun("hint", "hints")}, {rounds.with_noun("round", "rounds")}"
}

test "the verdict and its counts are the model's" (sample: Sample) {
  var app = app_for(sample.drawing())
  expect sidebar_of(frame_after(edit app, ""))[0] == verdict_by_model(sample.drawing())
}

test "a ready puzzle says how many rounds it takes, and has no suggestions" {
  var app = app_with(slow_to_solve)
  paragraphs = sidebar_of(frame_after_search(edit app))
  expect paragraphs[0].ends_with(" hints, 10 rounds")
  round = model.solve_by_trying(app.shop.puzzle.drawing).rounds[0][0] else panic("it's ready")
  expect paragraphs[2..] == ["Cell 1,1: round {round} Row 1: 1 Column 1: 2 1"]
}

test "the round and the full clues are those of the cursor's cell" (sample: Sample, x: u8, y: u8) {
  var app = app_for(sample.drawing())
  (across, down) = (x % sample.width, y % sample.height)
  frame = frame_after(edit app, "{"l".repeat(across)}{"j".repeat(down)} ")
  drawing = samples.redrawn(sample.drawing(), Cell { x: across, y: down })
  rows = drawing.picture.rows
  row_clue = "Row {down + 1}: {clue_text(rows[down])}"
  column_clue = "Column {across + 1}: {clue_text(rows.map(row => row[across]))}"
  found = match model.solve_by_trying(drawing).rounds[down][across] {
    some(0) => "at start"
    some(round) => "round {round}"
    none => "never found"
  }

  expect sidebar_of(frame).last()
    == "Cell {down + 1},{across + 1}: {found} {row_clue} {column_clue}"
}

test "the cell's line follows the cursor to a suggestion, and the stroke that's made there" {
  var app = app_for(samples.cat())
  expect screens.sidebar_lines(frame_after_search(edit app)).has("Cell 1,1: round 3")
  expect screens.sidebar_lines(frame_after(edit app, "n")).has("Cell 2,11: never found")
  expect screens.sidebar_lines(frame_after(edit app, " ")).has("Cell 2,11: round 1")
}

fn suggestions_on_screen(edit app: App) -> List<Text> {
  lines = screens.sidebar_lines(frame_after_search(edit app))
  lines.filter(line => line.starts_with("+") or line.starts_with("-"))
}

// Returns the keys that go from the top left to the cell in a line such as "+1 fill 2,3: ready".
fn keys_to_reach(suggestion: Str) -> Text {
  numbers = suggestion.replace(",", " ").replace(":", "").words().filter_map(word => word.to_int())
  [_rank, row, column, ..] = numbers else panic("{suggestion} names no cell")
  "{"j".repeat(row - 1)}{"l".repeat(column - 1)}"
}

// Makes each suggested change by the keys, and compares what happens with what the sidebar said.
fn expect_suggestions_come_true(edit app: App) {
  for index, said in suggestions_on_screen(edit app) {
    var trial = copy app
    frame = frame_after(edit trial, "{keys_to_reach(said)} ")
    (drawing, cell) = (trial.shop.puzzle.drawing, trial.shop.cursor)
    verdict_shown = sidebar_of(frame)[0]
    expect verdict_shown == verdict_by_model(drawing)

    action = if drawing.picture.at(cell) { "+{index + 1} fill" } else { "-{index + 1} clear" }
    open_count = model.solve_by_trying(drawing).open_count()
    outcome = if verdict_shown.starts_with("READY") { "ready" } else { "{open_count} open" }
    expect said == "{action} {cell.y + 1},{cell.x + 1}: {outcome}"
  }
}

test "each suggestion does just what it says" (seed: u64) {
  var app = app_for(Sample { width: 6, height: 5, seed }.drawing())
  expect_suggestions_come_true(edit app)
}

test "a suggestion that isn't enough says how many cells stay open" {
  var app = app_with("#.... .#... ..... ...#. ....#")
  expect suggestions_on_screen(edit app) == [
    "-1 clear 1,1: 9 open",
    "-2 clear 2,2: 9 open",
    "-3 clear 4,4: 9 open",
    "-4 clear 5,5: 9 open",
  ]
  expect_suggestions_come_true(edit app)
}

test "the longest suggestion for a picture of 30 by 30 stays on one line" {
  var app = app_for(Drawing(grid.filled_by(30, 30, cell => cell.x == cell.y and cell.x >= 19)))
  expect suggestions_on_screen(edit app)
    == List.filled_by(5, at => "-{at + 1} clear {20 + at},{20 + at}: 100 open")

  // There's still room for an ellipsis after it.
  expect lines_on_screen(edit app, 16).any(line => line.ends_with(": 100 open…"))
}

test "the sidebar says so if no single change helps" {
  var app = app_with("#..#.. .#..#. ..#..# #..#.. .#..#. ..#..#")
  expect sidebar_of(frame_after_search(edit app))[2] == "No single change nearby helps."
}

fn lines_on_screen(edit app: App, rows: Int, columns: Int = 80) -> List<Text> {
  var session = ui.Session.new((columns, rows))
  screens.sidebar_lines(screens.render(edit app, edit session))
}

test "a clue that's cut short doesn't lose a digit" {
  var app = app_with("{"#.".repeat(6)}{"#".repeat(12)}.{"#".repeat(13)}{".#".repeat(20)}")
  lines = lines_on_screen(edit app, 12)
  expect lines.first_where(line => line.starts_with("Row 1")) == "Row 1: 1 1 1 1 1 1 12 13…"
}

fn without_ellipsis(line: Str) -> Text { copy line.trim_suffix("…").trim_end() }

test "a short screen leaves out whole lines of the sidebar, and never part of one" (seed: u64) {
  var rng = random.new(seed)
  var app = app_for(Drawing(grid.filled_by(150, 2, _ => rng.below(10) < 9)))
  _ = frame_after(edit app, each("", "t"))
  whole = lines_on_screen(edit app, 100).map(line => without_ellipsis(line))
  for rows in 6..20 {
    for line in lines_on_screen(edit app, rows) { expect whole.has(without_ellipsis(line)) }
  }
}

test "a narrow screen never splits a clue's number, or takes a digit from it" {
  // No other number in the sidebar has a 9 in it.
  var app = app_with("{"#".repeat(99)}.".repeat(7) + "#")
  _ = frame_after(edit app, each("", "t"))
  columns = each(5..32)
  for rows in 8..50 {
    for line in lines_on_screen(edit app, rows, columns) {
      expect not line.replace("99", "").contains("9")
    }
  }
}

test "a starting cell on the cat helps, and its sidebar still shows everything" {
  var app = app_for(samples.cat())
  expect verdict_after(edit app, "j{"l".repeat(13)}sj") == "NEEDS A GUESS 4 cells left open"
  expect screen_after(edit app, "").lines()[2].char_list()[29..31] == [' ', 'x']

  frame = frame_after_search(edit app)
  paragraphs = sidebar_of(frame)
  expect paragraphs[1].ends_with("never found 1 starting cell @@ filled, x empty")
  expect paragraphs[2].count(":") == 5 and not paragraphs.any(text => text.contains("…"))
  expect paragraphs[3].ends_with("Row 3: 7 1 Column 14: 2 2")
}
