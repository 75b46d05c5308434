// The text that testers are sent: the clues and the starting cells, and then the trail of hints.
import ./clues { Clues, Mark }
import ./puzzles { Puzzle }
import ./solver { Hint }

pub fn to_text(puzzle: Puzzle) -> Text {
  var text = "Nonogram, {puzzle.picture().width} wide and {puzzle.picture().height} tall\n"
  text.add("{status(puzzle)}\n\n{starting_grid(puzzle.given())}")
  has_starts = puzzle.drawing.start_count() > 0
  if has_starts { text.add("Starting cells: # is filled, x is empty.\n") }
  text.add("\nHINTS: read no further than you need.\n")
  grounds = if has_starts { "its line's clue, the starting cells" } else { "its line's clue" }
  text.add("Each follows from {grounds} and the hints before it.\n")
  text.add("Rows count from the top, and columns from the left.\n\n")
  for index, hint in puzzle.deduction.hints {
    text.add("{index + 1}. {hint_text(puzzle.given(), hint)}\n")
  }

  text
}

fn status(puzzle: Puzzle) -> Text {
  match puzzle.verdict() {
    :ready => "READY: it can be solved one line at a time, without guessing."
    :blank => "NOT READY: nothing is drawn."
    :stalled =>
      "NOT READY: the hints leave {puzzle.deduction.open_count().with_noun("cell", "cells")} open."
  }
}

// The clues go above and to the left, where solvers expect them.
fn starting_grid(given: Clues) -> Text {
  rows = given.rows.map(clue => clues.numbers(clue).join(" "))
  columns = given.columns.map(clue => clues.numbers(clue))
  margin = widest(rows)
  cell_width = largest(columns.map(numbers => widest(numbers))) + 1

  var text = ""
  for from_bottom in reverse 1..=largest(columns.map(numbers => numbers.size)) {
    cells = columns.map(
      numbers => (numbers.get(numbers.size - from_bottom) else "").pad_start(cell_width)
    )
    text.add("{"".pad_start(margin)} |{cells.join("").trim_end()}\n")
  }

  text.add("{"-".repeat(margin)}-+{"-".repeat(cell_width * columns.size)}\n")
  for y, row in rows {
    cells = given.start.rows[y].map(mark => symbol(mark).pad_start(cell_width))
    text.add("{row.pad_start(margin)} |{cells.join("")}\n")
  }

  text
}

table symbol(mark: Mark) -> Str {
  :unknown => "_"
  :filled  => "#"
  :empty   => "x"
}

fn widest(texts: [Text]) -> Size { largest(texts.map(text => text.size)) }

fn largest(sizes: [Size]) -> Size {
  sizes.max() else panic("every grid has a clue, and every clue a number")
}

// For example, "Row 3 (2 4): fill columns 2, 6-8; cross out column 1."
pub fn hint_text(given: Clues, hint: Hint) -> Text {
  across = if hint.line is :row(_) { "column" } else { "row" }
  var steps = List<Text>()
  for (mark, verb) in [(Mark.filled, "fill"), (Mark.empty, "cross out")] {
    positions = hint.settled().filter(at => hint.after[at] == mark)
    if positions.is_empty() { continue }
    steps.push("{verb} {across}{if positions.size > 1 { "s" } else { "" }} {ranges(positions)}")
  }

  "{hint.line.title()} ({clues.numbers(given.of(hint.line)).join(" ")}): {steps.join("; ")}."
}

// Writes rising positions as people count them, so 0, 2, 3, 4 becomes "1, 3-5".
fn ranges(positions: [Size]) -> Text {
  var parts = List<Text>(), start = 0
  for index, at in positions {
    if positions.get(index + 1) == at + 1 { continue }
    parts.push(if start == index { "{at + 1}" } else { "{positions[start] + 1}-{at + 1}" })
    start = index + 1
  }

  parts.join(", ")
}
