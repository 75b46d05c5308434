// A drawing together with all that's worked out from it. A Puzzle never changes, and each stroke
// makes a new one, so its clues and its verdict can't fall behind its picture.
import ./clues { Clues }
import ./drawings { Drawing }
import ./grid { Cell, Line }
import ./line_solver { agrees, can_be }
import ./pictures { Picture }
import ./solver { Deduction }

part proofs/puzzles

pub type Puzzle { pub readonly drawing: Drawing, pub readonly deduction: Deduction }
  // The clues and the starting cells always match the drawing exactly.
  claim clues.describe(@deduction.given, @drawing.picture)
  claim clues.has_starts_of(@deduction.given, @drawing)
  // Deduction has gone as far as it can.
  claim every line: Line { @deduction.has_exhausted(line) }

pub fn Puzzle.new(take drawing: Drawing) -> Puzzle {
  claim result.drawing == old drawing

  deduction = solver.solve(clues.for_drawing(drawing))
  Puzzle { drawing, deduction }
}

// Returns the puzzle that a tester faces if she's sent just the clues.
pub fn Puzzle.without_starts(self) -> Puzzle {
  claim result.picture() == @picture() and has_no_starts(result)

  bare = Drawing(@picture())
  if bare == @drawing { self } else { Puzzle(bare) }
}

pub spec fn has_no_starts(puzzle: Puzzle) -> Bool {
  every cell: Cell {
    if puzzle.given().start.has(cell) { puzzle.given().start.at(cell) is :unknown }
  }
}

pub type Verdict = blank | stalled | ready

// The mark that testers look for.
pub fn Verdict.label(self) -> Str {
  if self is :ready { "READY" } else { "NOT READY" }
}

pub fn Puzzle.verdict(self) -> Verdict {
  // It's ready just when something is drawn, and each cell is told at the start or by a hint.
  claim (result is :ready) == (not pictures.is_blank(@picture()) and settles_all(self))

  if pictures.is_blank(@picture()) {
    :blank
  } else if @deduction.is_complete() {
    :ready
  } else {
    :stalled
  }
}

spec fn settles_all(puzzle: Puzzle) -> Bool {
  every y in 0..puzzle.picture().height {
    every x in 0..puzzle.picture().width {
      solver.told(puzzle.deduction.given, puzzle.deduction.hints, Cell { x, y }) is not :unknown
    }
  }
}

// A tester who solves a ready puzzle, in whatever way, can only arrive at the setter's picture.
pub proof fn ready_has_one_solution(puzzle: Puzzle, found: Picture) {
  require puzzle.verdict() is :ready, clues.describe(puzzle.deduction.given, found)
  claim found == puzzle.picture()

  solver.hints_are_true(puzzle.deduction.given, puzzle.deduction.hints, found)
  solver.hints_are_true(puzzle.deduction.given, puzzle.deduction.hints, puzzle.picture())
}

// A cell that's left open really needs a guess: its row lets it be filled or empty, given all that
// the hints have told, and so does its column.
pub proof fn open_cell_needs_a_guess(puzzle: Puzzle, cell: Cell, is_filled: Bool) {
  spec board = puzzle.deduction.board
  spec given = puzzle.deduction.given

  require board.has(cell), board.at(cell) is :unknown

  claim can_be(given.rows[cell.y], board.rows[cell.y], cell.x, is_filled)
  claim can_be(given.columns[cell.x], board.rows.map(row => row[cell.x]), cell.y, is_filled)

  // The picture gives the cell one value, and an exhausted line then allows the other.
  board_agrees_with_picture(puzzle)
  prove puzzle.deduction.has_exhausted(:row(cell.y))
  prove puzzle.deduction.has_exhausted(:column(cell.x))
}

// It takes two filled cells to stall, so no single change can make a stalled drawing blank.
pub proof fn lone_cell_is_deduced(puzzle: Puzzle, lone: Cell) {
  require fills_at_most(puzzle.picture(), lone)
  claim puzzle.deduction.is_complete()

  prove every y, row in puzzle.deduction.board.rows { not row.has(:unknown) } by {
    prove every x, mark in row { mark is not :unknown } by {
      settles_around_lone_cell(puzzle, lone, Cell { x, y })
    }
  }
}

pub spec fn fills_at_most(picture: Picture, lone: Cell) -> Bool {
  every y, row in picture.rows {
    every x, is_filled in row { not is_filled or (x == lone.x and y == lone.y) }
  }
}

pub fn Puzzle.given(self) -> read Clues { @deduction.given }
pub fn Puzzle.picture(self) -> read Picture { @drawing.picture }
