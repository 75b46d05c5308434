// What a puzzle's board must hold, given its picture.
part of puzzles

proof fn board_agrees_with_picture(puzzle: Puzzle) {
  claim every y, row in puzzle.picture().rows { agrees(row, puzzle.deduction.board.rows[y]) }

  prove every y, row in puzzle.picture().rows { agrees(row, puzzle.deduction.board.rows[y]) } by {
    prove every x, is_filled in row { puzzle.deduction.board.rows[y][x].allows(is_filled) } by {
      mark_is_true(puzzle, Cell { x, y })
    }
  }
}

proof fn mark_is_true(puzzle: Puzzle, cell: Cell) {
  require puzzle.picture().has(cell)
  claim puzzle.deduction.board.rows[cell.y][cell.x].allows(puzzle.picture().rows[cell.y][cell.x])

  solver.hints_are_true(puzzle.deduction.given, puzzle.deduction.hints, puzzle.picture())
}

proof fn only_gaps_have_no_runs(cells: [Bool]) {
  claim clues.runs(cells).is_empty() == not cells.has(true)

  if cells.size > 0 { only_gaps_have_no_runs(cells[..cells.size - 1]) }
}

// Any other cell is in an empty line. That leaves the lone cell as the only place for its run.
proof fn settles_around_lone_cell(puzzle: Puzzle, lone: Cell, cell: Cell) {
  require fills_at_most(puzzle.picture(), lone), puzzle.picture().has(cell)
  decreases if cell == lone { 1 } else { 0 }
  claim puzzle.deduction.board.rows[cell.y][cell.x] is not :unknown

  marks = puzzle.deduction.board.rows[cell.y]
  if marks[cell.x] is not :unknown { return }
  prove every filling: [Bool] { clues.runs(filling).is_empty() == not filling.has(true) } by {
    only_gaps_have_no_runs(filling)
  }

  open_cell_needs_a_guess(puzzle, cell, true)

  // An open cell could be filled, so neither its row nor its column is empty.
  prove cell == lone
  prove every x, mark in marks { x == lone.x or mark is :empty } by {
    if x != lone.x {
      settles_around_lone_cell(puzzle, lone, Cell { x, y: lone.y })
    }

    mark_is_true(puzzle, Cell { x, y: lone.y })
  }

  open_cell_needs_a_guess(puzzle, cell, false)
}
