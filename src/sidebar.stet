// The words beside the grid: the verdict, what the colors mean, and the suggested changes.
import extra/term_ui as ui
import extra/tui { Run, Style }
import ./clues
import ./fixes { Search }
import ./grid { Cell, Line }
import ./looks { Band }
import ./puzzles { Puzzle }
import ./solver
import ./workshop { Workshop }

const muted = Style { dim: true }

// This includes the border and a column of padding on each side.
pub const width = 28

// The padding on the right is left to the contents, so that a paragraph's ellipsis can go there.
pub fn panel(title: Str, contents: fn()) {
  ui.panel(title, width: :fixed(width), () => ui.row(height: :fill, () => {
    ui.label(" ", width: :fixed(1))
    ui.column(width: :fill, gap: 1, contents)
  }))
}

// Wraps text so that its last column stays blank. If the sidebar is too short for all of the text,
// an ellipsis goes there, and would otherwise turn 13 into "1…".
pub fn paragraph(runs: [Run]) {
  ui.with_size(height: :fit, (columns, _) => {
    // A narrow screen squeezes the sidebar, and wrapping could then split a number.
    if columns == 0 or runs.any(run => run.text.words().any(word => word.size >= columns)) {
      ui.label("…")
      return
    }

    var rows = tui.wrap(runs, columns - 1)
    for edit row in rows { tui.trim_row_end(edit row) }
    ui.styled_text(rows.join([Run { text: "\n" }]))
  })
}

pub fn show(shop: Workshop) {
  verdict(shop.puzzle)
  legend(shop.puzzle)
  if shop.puzzle.verdict() is :stalled { suggestions(shop.search) }

  // In the grid, the cursor hides its cell's color, and these clues may be cut short.
  ui.column(() => {
    cell_round(shop.puzzle, shop.cursor)
    full_clue(shop.puzzle, :row(shop.cursor.y))
    full_clue(shop.puzzle, :column(shop.cursor.x))
  })
}

fn verdict(puzzle: Puzzle) {
  deduction = puzzle.deduction
  ui.column(height: :fixed(2), () => match puzzle.verdict() {
    :blank => {
      ui.label(" BLANK ", style: Style { reverse: true })
      ui.label("Space fills a cell.")
    }
    :stalled => {
      ui.label(" NEEDS A GUESS ", style: Style { ..looks.guess_style, reverse: true })
      ui.label("{deduction.open_count().with_noun("cell", "cells")} left open")
    }
    :ready => {
      ui.label(" READY ", style: Style { color: :green, bold: true, reverse: true })
      rounds = deduction.round_count().with_noun("round", "rounds")
      ui.label("{deduction.hints.size.with_noun("hint", "hints")}, {rounds}")
    }
  })
}

fn legend(puzzle: Puzzle) {
  ui.column(() => {
    ui.label("Found in round", style: muted)
    ui.styled_text(Band.all.map(band => Run {
      text: "█{band.title} ",
      style: Style { color: band.color },
    }))

    ui.styled_text([
      Run { text: "▒ ?", style: looks.guess_style },
      Run { text: " never found", style: muted },
    ])

    starting_cells(puzzle)
  })
}

// Counts the starting cells and explains their look, if there are any.
pub fn starting_cells(puzzle: Puzzle) {
  count = puzzle.drawing.start_count()
  if count == 0 { return }
  (filled, empty) = (looks.of_start(true), looks.of_start(false))
  ui.column(() => {
    ui.label(count.with_noun("starting cell", "starting cells"))
    ui.styled_text([
      Run { text: filled.glyph, style: filled.style },
      Run { text: " filled,", style: muted },
      Run { text: empty.glyph, style: empty.style },
      Run { text: " empty", style: muted },
    ])
  })
}

fn cell_round(puzzle: Puzzle, cell: Cell) {
  found = match puzzle.deduction.round_found(cell) {
    some(round) if round == solver.start_round => "at start"
    some(round) => "round {round}"
    none => "never found"
  }

  ui.label("Cell {cell.y + 1},{cell.x + 1}: {found}")
}

fn full_clue(puzzle: Puzzle, line: Line) {
  paragraph([Run { text: "{line.title()}: {clues.numbers(puzzle.given().of(line)).join(" ")}" }])
}

fn suggestions(search: Search) {
  ui.column(() => {
    if not search.is_done() {
      ui.label(
        "Trying {search.tried_count} of {search.tried_count + search.waiting.size}…",
        style: muted,
      )
    } else if search.fixes.is_empty() {
      ui.text("No single change nearby helps.")
    } else {
      ui.label("Try at row,column", style: muted)
    }

    for index, fix in search.fixes {
      is_filled = search.puzzle.picture().at(fix.cell)
      look = looks.of_fix(is_filled, index + 1)
      action = if is_filled { "clear" } else { "fill" }
      outcome = if fix.makes_ready() { "ready" } else { "{fix.open_count} open" }
      paragraph([
        Run { text: look.glyph, style: look.style },
        Run { text: " {action} {fix.cell.y + 1},{fix.cell.x + 1}: {outcome}" },
      ])
    }
  })
}
