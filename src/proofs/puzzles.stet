// What a puzzle's board must hold, given its picture.
part of puzzles

proof fn board_agrees_with_picture(puzzle: Puzzle) {
  claim every y, row in puzzle.picture.rows { agrees(row, puzzle.deduction.board.rows[y]) }

  prove every y, row in puzzle.picture.rows { agrees(row, puzzle.deduction.board.rows[y]) } by {
    prove every x, is_filled in row { puzzle.deduction.board.rows[y][x].allows(is_filled) } by {
      mark_is_true(puzzle, Cell { x, y })
    }
  }
}

proof fn mark_is_true(puzzle: Puzzle, cell: Cell) {
  require puzzle.picture.has(cell)
  claim puzzle.deduction.board.rows[cell.y][cell.x].allows(puzzle.picture.rows[cell.y][cell.x])

  solver.hints_are_true(puzzle.deduction.given, puzzle.deduction.hints, puzzle.picture)
  prove puzzle.deduction.board.at(cell) == solver.told(puzzle.deduction.hints, cell)
}
