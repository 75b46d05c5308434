// Solves a puzzle from its clues alone, one line at a time, and never guesses.
import ./clues { Clues }
import ./grid { Cell, Grid, Line }
import ./line_solver { Mark, follows, is_exhausted }
import ./pictures { Picture }

// What's known about each cell.
pub type Board = Grid<Mark>

// One step of a solution. A round looks at the rows and then the columns, and the first is 1.
pub data Hint { line: Line, round: Int, before: List<Mark>, after: List<Mark> }

pub type Deduction {
  pub readonly given: Clues,
  pub readonly board: Board,
  pub readonly hints: List<Hint>,
}
  // Each hint follows from the clues and the hints before it.
  claim is_trail(@given, @hints)
  // The board shows what the hints say, and nothing else.
  claim @board.width == @given.columns.size and @board.height == @given.rows.size
  claim every cell: Cell {
    if @board.has(cell) { @board.at(cell) == told(@hints, cell) }
  }

// What these hints have told a solver about a cell.
pub spec fn told(hints: [Hint], cell: Cell) -> Mark {
  last = hints.last() else return :unknown
  match last.line {
    :row(y) if y == cell.y => last.after.get(cell.x) else :unknown
    :column(x) if x == cell.x => last.after.get(cell.y) else :unknown
    else => told(hints[..hints.size - 1], cell)
  }
}

// Whether a hint starts from just what the earlier ones told, and needs only its own line's clue.
pub spec fn can_come_next(given: Clues, earlier: [Hint], hint: Hint) -> Bool {
  is_sound = match hint.line {
    :row(y) => 0 <= y < given.rows.size
      and hint.before.size == given.columns.size
      and follows(given.rows[y], hint.before, hint.after)
    :column(x) => 0 <= x < given.columns.size
      and hint.before.size == given.rows.size
      and follows(given.columns[x], hint.before, hint.after)
  }

  is_sound and hint.after.size == hint.before.size and every at, mark in hint.before {
    mark == told(earlier, hint.line.cell(at)) and (mark is :unknown or hint.after[at] == mark)
  }
}

pub spec fn is_trail(given: Clues, hints: [Hint]) -> Bool {
  last = hints.last() else return true
  earlier = hints[..hints.size - 1]
  is_trail(given, earlier) and can_come_next(given, earlier, last)
}

// No hint misleads: whatever it tells is true of every picture that has these clues.
pub proof fn hints_are_true(given: Clues, hints: [Hint], solution: Picture) {
  require is_trail(given, hints), clues.describe(given, solution)
  claim every cell: Cell {
    if solution.has(cell) { told(hints, cell).allows(solution.at(cell)) }
  }

  if hints.last() is some(last) { hints_are_true(given, hints[..hints.size - 1], solution) }
}

// Whether a line's clue can settle no more of it. A line that's off the board has nothing to give.
pub spec fn Deduction.has_exhausted(self, line: Line) -> Bool {
  match line {
    :row(y) => if 0 <= y < @board.height { is_exhausted(@given.rows[y], @board.rows[y]) }
    :column(x) => if 0 <= x < @board.width {
      is_exhausted(@given.columns[x], @board.rows.map(row => row[x]))
    }
  }
}

// Looks at each line in turn until none has anything more to give.
pub fn solve(given: Clues) -> Deduction {
  claim result.given == given
  claim every line: Line { result.has_exhausted(line) }

  var deduction = Deduction.new(given)
  lines = all_lines(given)

  // A line is only worth another look once a line that crosses it has settled one of its cells.
  var is_due = List.filled(lines.size, true), round = 0
  while is_due.has(true) {
    invariant deduction.given == given and only_due_lines_can_give(deduction, is_due)

    round += 1
    for index, line in lines {
      invariant deduction.given == given and only_due_lines_can_give(deduction, is_due)

      if not replace(edit is_due[index], false) { continue }
      first_crossing = if line is :row(_) { given.height() } else { 0 }
      make_due(edit is_due[first_crossing..], deduction.look_at(line, round))
    }
  }

  deduction
}

spec fn only_due_lines_can_give(deduction: Deduction, is_due: [Bool]) -> Bool {
  (width, height) = (deduction.board.width, deduction.board.height)
  is_due.size == height + width
    and (every y in 0..height { is_due[y] or deduction.has_exhausted(:row(y)) })
    and (every x in 0..width { is_due[height + x] or deduction.has_exhausted(:column(x)) })
}

fn make_due(edit is_due: [Bool], positions: [Size]) {
  claim every at, was_due in old is_due { is_due[at] == (was_due or positions.has(at)) }

  for at in positions { is_due[at] = true }
}

// Returns the rows and then the columns.
fn all_lines(given: Clues) -> List<Line> {
  rows = List.filled_by(given.height(), y => Line.row(y))
  rows + List.filled_by(given.width(), x => Line.column(x))
}

fn Deduction.new(given: Clues) -> Deduction {
  Deduction {
    given,
    board: grid.filled_by(given.width(), given.height(), _ => Mark.unknown),
    hints: [],
  }
}

spec fn crosses_at_any(line: Line, other: Line, positions: [Int]) -> Bool {
  match other {
    :row(y) => line is :column(_) and positions.has(y)
    :column(x) => line is :row(_) and positions.has(x)
  }
}

// Settles what it can of one line, and returns the positions of those cells.
fn Deduction.look_at(edit self, line: Line, round: Int) -> List<Size> {
  claim @given == old @given
  claim @has_exhausted(line)
  claim every other: Line {
    if (old self).has_exhausted(other) and not crosses_at_any(line, other, result) {
      @has_exhausted(other)
    }
  }

  before = @board.line(line)
  hint = Hint { line, round, before, after: line_solver.deduce(@given.of(line), before) }
  settled = hint.settled()
  prove if settled.is_empty() { hint.after == hint.before }
  if settled.is_empty() { return settled }
  @board.set_line(line, hint.after)
  prove every y in 0..@board.height {
    if line == :row(y) {
      @board.rows[y] == hint.after
    } else {
      crosses_at_any(line, :row(y), settled) or @board.rows[y] == (old @board).rows[y]
    }
  }

  prove every x in 0..@board.width {
    column = @board.rows.map(row => row[x])
    if line == :column(x) {
      column == hint.after
    } else {
      crosses_at_any(line, :column(x), settled) or column == (old @board).rows.map(row => row[x])
    }
  }

  @hints.push(hint)
  settled
}

// Returns the positions along its line of the cells that this hint settles.
pub fn Hint.settled(self) -> List<Size> {
  claim every at in result { at < @after.size }
  claim every at, mark in @after { result.has(at) == (mark != @before[at]) }

  var positions = List<Size>()
  for at, mark in @after {
    if mark != @before[at] { positions.push(at) }
  }

  positions
}

pub fn Deduction.is_complete(self) -> Bool { @board.rows.all(row => not row.has(:unknown)) }

// Returns how many cells would need a guess.
pub fn Deduction.open_count(self) -> Int {
  // It counts the cells of which the hints tell nothing.
  claim result == range_list(0, @board.height).sum(y => {
    range_list(0, @board.width).count(x => told(@hints, Cell { x, y }) is :unknown)
  })

  claim result >= 0 and (result == 0) == @is_complete()

  @board.rows.sum(row => row.count(mark => mark is :unknown))
}

pub fn Deduction.round_count(self) -> Int { @hints.last()?.round else 0 }

// Returns the round in which each cell is settled, or none if this many hints leave it open.
pub fn Deduction.rounds_found(self, hint_count: Size) -> Grid<Int?> {
  var rounds = grid.filled_by<Int?>(@board.width, @board.height, _ => none)
  for hint in @hints[..hint_count] {
    for at in hint.settled() { rounds.set(hint.line.cell(at), hint.round) }
  }

  rounds
}
