// What each stage of the choice keeps true.
part of chooser

// A cell that would be enough by itself is still to be tried, unless this trial has reached it.
spec fn lone_cells_are_waiting(trial: Trial, waiting: [Cell]) -> Bool {
  every cell: Cell {
    if trial.board.has(cell) and is_enough(trial.puzzle, [cell]) {
      knows(trial.board, cell) or waiting.has(cell)
    }
  }
}

spec fn open_cells_are_waiting(trial: Trial, waiting: [Cell]) -> Bool {
  every cell: Cell {
    if trial.board.has(cell) { knows(trial.board, cell) or waiting.has(cell) }
  }
}

// The chosen cells are enough, and any that's spare is still to be left out, or is left out now.
spec fn spare_cells_are_waiting(trial: Trial, waiting: [Cell], chosen: [Cell]) -> Bool {
  are_in_picture(trial.puzzle, chosen)
    and is_enough(trial.puzzle, chosen)
    and (every cell in trial.added { chosen.has(cell) })
    and every cell in chosen {
      is_needed(trial.puzzle, chosen, cell)
        or waiting.has(cell)
        or trial.added == chosen.filter(other => other != cell)
    }
}

proof fn needed_cell_is_new(puzzle: Puzzle, cells: [Cell], cell: Cell) {
  require puzzle.picture().has(cell), is_enough(puzzle, cells), is_needed(puzzle, cells, cell)
  claim not puzzle.drawing.starts.at(cell)

  trials.board_is_an_end(puzzle)
}

proof fn needed_among_fewer(puzzle: Puzzle, cells: [Cell], fewer: [Cell], cell: Cell) {
  require is_needed(puzzle, cells, cell), every other in fewer { cells.has(other) }
  claim is_needed(puzzle, fewer, cell)

  prove every board: Board {
    if knows_all(board, cells.filter(other => other != cell)) {
      knows_all(board, fewer.filter(other => other != cell))
    }
  }
}
