// Solves a puzzle from its clues alone, one line at a time, and never guesses.
import ./clues { Clues }
import ./grid { Grid, Line }
import ./line_solver { Mark }

// What's known about each cell.
pub type Board = Grid<Mark>

// One step of a solution. A round looks at the rows and then the columns, and the first is 1.
pub data Hint { line: Line, round: Int, before: List<Mark>, after: List<Mark> }

pub type Deduction { pub readonly board: Board, pub readonly hints: List<Hint> }

// Looks at each line in turn until none has anything more to give.
pub fn solve(given: Clues) -> Deduction {
  var deduction = Deduction.new(given)
  lines = all_lines(given)

  // A line is only worth another look once a line that crosses it has settled one of its cells.
  var is_due = List.filled(lines.size, true), round = 0
  while is_due.has(true) {
    round += 1
    for index, line in lines {
      if not replace(edit is_due[index], false) { continue }
      for at in deduction.look_at(given, line, round) {
        is_due[if line is :row(_) { given.height() + at } else { at }] = true
      }
    }
  }

  deduction
}

// Returns the rows and then the columns.
fn all_lines(given: Clues) -> List<Line> {
  rows = List.filled_by(given.height(), y => Line.row(y))
  rows + List.filled_by(given.width(), x => Line.column(x))
}

fn Deduction.new(given: Clues) -> Deduction {
  Deduction { board: grid.filled_by(given.width(), given.height(), _ => Mark.unknown), hints: [] }
}

// Settles what it can of one line, and returns the positions of those cells.
fn Deduction.look_at(edit self, given: Clues, line: Line, round: Int) -> List<Size> {
  before = @board.line(line)
  hint = Hint { line, round, before, after: line_solver.deduce(given.of(line), before) }
  settled = hint.settled()
  if settled.is_empty() { return settled }
  for at in settled { @board.set(line.cell(at), hint.after[at]) }
  @hints.push(hint)
  settled
}

// Returns the positions along its line of the cells that this hint settles.
pub fn Hint.settled(self) -> List<Size> {
  var positions = List<Size>()
  for at, mark in @after {
    if mark != @before[at] { positions.push(at) }
  }

  positions
}

// Returns how many cells would need a guess.
pub fn Deduction.open_count(self) -> Int {
  @board.rows.sum(row => row.count(mark => mark is :unknown))
}

pub fn Deduction.round_count(self) -> Int { @hints.last()?.round else 0 }
