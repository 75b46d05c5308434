// Finds how far deduction would get on a puzzle if some more of its cells were starting cells.
//
// With them it can take far longer than the puzzle did, so a trial goes one line at a time. It
// carries on from where the puzzle stalled, and keeps no hints.
import ./clues { Board }
import ./grid { Cell, Line }
import ./line_solver
import ./puzzles { Puzzle }

pub type Trial {
  pub readonly puzzle: Frozen<Puzzle>,
  pub readonly added: List<Cell>,
  pub readonly board: Board,
  // Whether each row, and then each column, has learned something since it was last looked at.
  is_due: List<Bool>,
  // The lines take turns, so that each has learned as much as it can by its next look.
  turn: Size = 0,
}

pub fn Trial.new(take puzzle: Frozen<Puzzle>, cells: [Cell]) -> Trial {
  board = puzzle.deduction.board
  is_due = List.filled(board.height + board.width, false)
  var trial = Trial { puzzle, added: [], board, is_due }
  for cell in cells { trial.add(cell) }
  trial
}

pub fn Trial.add(edit self, cell: Cell) {
  @added.push(cell)
  @learn(cell)
}

// Looks at one more line. Returns false if no line has anything more to give.
pub fn Trial.advance(edit self) -> Bool {
  index = @next_due() else return false
  line: Line = if index < @board.height { :row(index) } else { :column(index - @board.height) }
  before = @board.line(line)
  for at, mark in line_solver.deduce(@puzzle.given().of(line), before) {
    if mark != before[at] { @learn(line.cell(at)) }
  }

  @is_due[index] = false
  @turn = index
  true
}

pub fn Trial.is_complete(self) -> Bool { @board.rows.all(row => not row.has(:unknown)) }

fn Trial.next_due(self) -> Size? {
  @is_due[@turn..].find(true).map(offset => @turn + offset) else @is_due.find(true)
}

fn Trial.learn(edit self, cell: Cell) {
  @board.set(cell, clues.mark_of(@puzzle.picture().at(cell)))
  @is_due[cell.y] = true
  @is_due[@board.height + cell.x] = true
}
