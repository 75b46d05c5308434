// Shows the hints one at a time, as a tester would meet them.
import extra/term_ui as ui
import extra/tui { Frame, Run, Style }
import ./canvas
import ./looks
import ./puzzles { Puzzle }
import ./sheet
import ./sidebar

// Paints what's known once the hint at `index` has been given.
pub fn draw(edit frame: Frame, puzzle: Puzzle, index: Size) {
  hint = puzzle.deduction.hints[index]
  rounds = puzzle.deduction.rounds_found(index + 1)
  news = hint.settled().map(at => hint.line.cell(at))
  canvas.draw(edit frame, puzzle.given(), news[0], [hint.line], cell => {
    is_filled = puzzle.picture().at(cell)
    if news.has(cell) { return looks.of_just_found(is_filled) }
    if rounds.at(cell) is none {
      looks.of_hidden()
    } else {
      looks.of_cell(is_filled, rounds.at(cell))
    }
  })
}

// Fills the sidebar.
pub fn describe(puzzle: Puzzle, index: Size) {
  hints = puzzle.deduction.hints
  ui.column(() => {
    ui.label(" HINT {index + 1} OF {hints.size} ", style: Style { bold: true, reverse: true })
    ui.label("Round {hints[index].round}")
  })

  sidebar.paragraph([Run { text: sheet.hint_text(puzzle.given(), hints[index]) }])
  if index == hints.size - 1 {
    ui.text(if puzzle.deduction.is_complete() { "Solved." } else { "The rest needs a guess." })
  }

  sidebar.starting_cells(puzzle)
}

// Returns the hint to show next, or none to go back to drawing.
pub fn keys(index: Size, count: Size) -> Size? {
  if ui.is_pressed(:left, help: "earlier") or ui.is_pressed(:char('h')) { return max(index - 1, 0) }
  if ui.is_pressed(:right, help: "later") or ui.is_pressed(:char('l')) {
    return min(index + 1, count - 1)
  }

  if ui.is_pressed(:home) { return 0 }
  if ui.is_pressed(:end) { return count - 1 }
  if ui.is_pressed(:char('t'), help: "back") or ui.is_pressed(:escape) { return none }
  index
}
