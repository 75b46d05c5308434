// Finds how far deduction would get on a puzzle if some more of its cells were starting cells.
//
// With them it can take far longer than the puzzle did, so a trial goes one line at a time. It
// carries on from where the puzzle stalled, and keeps no hints.
import ./clues { Board, Clues, Mark, is_true_of }
import ./grid { Cell, Line }
import ./line_solver { agrees, can_be, follows, is_exhausted }
import ./pictures { Picture }
import ./puzzles { Puzzle }
import ./solver { Hint, is_line_exhausted }

part proofs/trials

// Whether deduction could end at this board: it has all that the puzzle's own deduction finds,
// nothing false, and no line that can give more.
pub spec fn is_an_end(puzzle: Puzzle, board: Board) -> Bool {
  is_true_of(board, puzzle.picture())
    and includes(board, puzzle.deduction.board)
    and every line: Line { is_line_exhausted(puzzle.given(), board, line) }
}

pub spec fn knows(board: Board, cell: Cell) -> Bool {
  board.has(cell) and board.at(cell) is not :unknown
}

pub spec fn knows_all(board: Board, cells: [Cell]) -> Bool {
  every cell in cells { knows(board, cell) }
}

pub spec fn includes(larger: Board, smaller: Board) -> Bool {
  every cell: Cell {
    if knows(smaller, cell) { knows(larger, cell) }
  }
}

pub spec fn is_full(board: Board) -> Bool {
  every cell: Cell {
    if board.has(cell) { knows(board, cell) }
  }
}

// Whether deduction can't end with a cell open, once it knows these.
pub spec fn is_enough(puzzle: Puzzle, cells: [Cell]) -> Bool {
  every board: Board {
    if is_an_end(puzzle, board) and knows_all(board, cells) { is_full(board) }
  }
}

// Cells are enough just when the solver finishes the puzzle that has them as starting cells too.
pub proof fn enough_means_solved(puzzle: Puzzle, cells: [Cell], changed: Puzzle) {
  require changed.picture() == puzzle.picture()
  require every cell in cells { puzzle.picture().has(cell) }
  require every cell: Cell {
    if puzzle.picture().has(cell) {
      changed.drawing.starts.at(cell) == (puzzle.drawing.starts.at(cell) or cells.has(cell))
    }
  }

  claim is_enough(puzzle, cells) == changed.deduction.is_complete()

  spec reached = changed.deduction.board
  board_is_an_end(changed)

  // The two puzzles have the same numbers, so their lines settle the same cells.
  prove every board: Board, line: Line {
    is_line_exhausted(puzzle.given(), board, line)
      == is_line_exhausted(changed.given(), board, line)
  }

  deduction_stays_within(puzzle, reached)
  prove is_an_end(puzzle, reached) and knows_all(reached, cells)
  prove every board: Board {
    if is_an_end(puzzle, board) and knows_all(board, cells) { includes(board, reached) }
  } by {
    prove includes(board, changed.given().start)  // It knows the old starting cells and the new.
    deduction_stays_within(changed, board)        // So the solver's end is the least of them all.
  }

  complete_is_full(reached)
}

pub type Trial {
  pub readonly puzzle: Frozen<Puzzle>,
  pub readonly added: List<Cell>,
  pub readonly board: Board,
  // Whether each row, and then each column, has learned something since it was last looked at.
  is_due: List<Bool>,
  // The lines take turns, so that each has learned as much as it can by its next look.
  turn: Size = 0,
}
  claim is_true_of(@board, @puzzle.picture())
  claim includes(@board, @puzzle.deduction.board) and knows_all(@board, @added)
  // It finds nothing that deduction wouldn't.
  claim every end: Board {
    if is_an_end(@puzzle, end) and knows_all(end, @added) { includes(end, @board) }
  }
  claim solver.only_due_lines_can_give(@puzzle.given(), @board, @is_due)

pub spec fn Trial.has_ended(self) -> Bool { is_an_end(@puzzle, @board) }

pub fn Trial.new(take puzzle: Frozen<Puzzle>, cells: [Cell]) -> Trial {
  claim result.puzzle == old puzzle and result.added == cells

  proof board_is_an_end(puzzle)
  board = puzzle.deduction.board
  is_due = List.filled(board.line_count(), false)
  var trial = Trial { puzzle, added: [], board, is_due }
  for cell in cells { trial.add(cell) }
  trial
}

pub fn Trial.add(edit self, cell: Cell) {
  claim @puzzle == old @puzzle and @added == old @added + [cell]
  claim includes(@board, old @board)

  @added.push(cell)
  @board.set(cell, clues.mark_of(@puzzle.picture().at(cell)))
  @is_due[@board.index_of(:row(cell.y))] = true
  @is_due[@board.index_of(:column(cell.x))] = true
}

// Looks at one more line. Returns false if no line has anything more to give.
pub fn Trial.advance(edit self) -> Bool {
  claim @puzzle == old @puzzle and @added == old @added
  claim includes(@board, old @board)
  claim result or @has_ended()

  index = @next_due() else return false
  line = @board.line_at(index)
  before = @board.line(line)
  after = line_solver.deduce(@puzzle.given().of(line), before)
  proof step_is_true(@puzzle.given(), @puzzle.picture(), line, before, after)
  prove every end: Board {
    if is_an_end(@puzzle, end) and includes(end, @board) { knows_line(end, line, after) }
  } by {
    step_stays_within(@puzzle.given(), @puzzle.picture(), end, line, before, after)
  }

  first_crossing = @board.first_crossing(line)
  for at, mark in after {
    if mark != before[at] { @is_due[first_crossing + at] = true }
  }

  @board.set_line(line, after)
  @is_due[index] = false

  // Spelling out which lines are left exhausted makes the proof of `Trial`'s last claim quick.
  prove is_line_exhausted(@puzzle.given(), @board, line)
  prove every other: Line {
    if is_line_exhausted(@puzzle.given(), old @board, other) {
      is_line_exhausted(@puzzle.given(), @board, other)
        or any at, mark in after { mark != before[at] and other == line.crossing(at) }
    }
  }

  @turn = index
  true
}

pub fn Trial.is_complete(self) -> Bool {
  claim result == is_full(@board)
  claim if @has_ended() { result == is_enough(@puzzle, @added) }

  proof complete_is_full(@board)
  clues.is_complete(@board)
}

fn Trial.next_due(self) -> Size? {
  @is_due[@turn..].find(true).map(offset => @turn + offset) else @is_due.find(true)
}
