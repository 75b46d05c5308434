// Solves a puzzle from its clues and starting cells alone, one line at a time, and never guesses.
import ./clues { Board, Clues, Mark }
import ./grid { Cell, Grid, Line }
import ./line_solver { follows, is_exhausted }
import ./pictures { Picture }

part proofs/solver

// One step of a solution. A round looks at the rows and then the columns, and the first is 1.
pub data Hint { line: Line, round: Int, before: List<Mark>, after: List<Mark> }

pub type Deduction {
  pub readonly given: Clues,
  pub readonly board: Board,
  pub readonly hints: List<Hint>,
}
  // Each hint follows from the clues, the starting cells and the hints before it.
  claim is_trail(@given, @hints)
  // The board shows what the starting cells and the hints say, and nothing else.
  claim @board.width == @given.columns.size and @board.height == @given.rows.size
  claim every cell: Cell {
    if @board.has(cell) { @board.at(cell) == told(@given, @hints, cell) }
  }

// What the starting cells and these hints have told a solver about a cell.
pub spec fn told(given: Clues, hints: [Hint], cell: Cell) -> Mark {
  last = hints.last()
    else return if given.start.has(cell) { given.start.at(cell) } else { :unknown }
  match last.line {
    :row(y) if y == cell.y => last.after.get(cell.x) else :unknown
    :column(x) if x == cell.x => last.after.get(cell.y) else :unknown
    else => told(given, hints[..hints.size - 1], cell)
  }
}

// Whether a hint starts from just what was told before it, and needs only its own line's clue.
pub spec fn can_come_next(given: Clues, earlier: [Hint], hint: Hint) -> Bool {
  is_sound = match hint.line {
    :row(y) => 0 <= y < given.rows.size
      and hint.before.size == given.columns.size
      and follows(given.rows[y], hint.before, hint.after)
    :column(x) => 0 <= x < given.columns.size
      and hint.before.size == given.rows.size
      and follows(given.columns[x], hint.before, hint.after)
  }

  is_sound and hint.after.size == hint.before.size and every at, mark in hint.before {
    mark == told(given, earlier, hint.line.cell(at))
      and (mark is :unknown or hint.after[at] == mark)
  }
}

pub spec fn is_trail(given: Clues, hints: [Hint]) -> Bool {
  last = hints.last() else return true
  earlier = hints[..hints.size - 1]
  is_trail(given, earlier) and can_come_next(given, earlier, last)
}

// No hint misleads: whatever it tells is true of every picture that has these clues.
pub proof fn hints_are_true(given: Clues, hints: [Hint], solution: Picture) {
  require is_trail(given, hints), clues.describe(given, solution)
  claim every cell: Cell {
    if solution.has(cell) { told(given, hints, cell).allows(solution.at(cell)) }
  }

  if hints.last() is some(last) { hints_are_true(given, hints[..hints.size - 1], solution) }
}

// Whether a line's clue can settle no more of it. A line that's off the board has nothing to give.
pub spec fn is_line_exhausted(given: Clues, board: Board, line: Line) -> Bool {
  match line {
    :row(y) => if 0 <= y < min(board.height, given.rows.size) {
      is_exhausted(given.rows[y], board.rows[y])
    }
    :column(x) => if 0 <= x < min(board.width, given.columns.size) {
      is_exhausted(given.columns[x], board.rows.map(row => row[x]))
    }
  }
}

pub spec fn Deduction.has_exhausted(self, line: Line) -> Bool {
  is_line_exhausted(@given, @board, line)
}

// `is_due` has a flag for each row, and then for each column.
pub spec fn only_due_lines_can_give(given: Clues, board: Board, is_due: [Bool]) -> Bool {
  (width, height) = (board.width, board.height)
  is_due.size == height + width
    and (every y in 0..height { is_due[y] or is_line_exhausted(given, board, :row(y)) })
    and (every x in 0..width {
      is_due[height + x] or is_line_exhausted(given, board, :column(x))
    })
}

// The first round is 1, and the next begins whenever the hints go back from a column to a row.
pub spec fn counts_rounds(hints: [Hint]) -> Bool {
  every index, hint in hints { hint.round == next_round(hints.get(index - 1), hint.line) }
}

pub spec fn next_round(previous: Hint?, line: Line) -> Int {
  last = previous else return 1
  if last.line is :column(_) and line is :row(_) { last.round + 1 } else { last.round }
}

// Looks at each line in turn until none has anything more to give.
pub fn solve(given: Clues) -> Deduction {
  claim result.given == given
  claim every line: Line { result.has_exhausted(line) }
  claim counts_rounds(result.hints)

  var deduction = Deduction.new(given)

  // A line is only worth another look once a line that crosses it has settled one of its cells.
  var is_due = List.filled(given.start.line_count(), true), round = 0
  while is_due.has(true) {
    // So when none is due, every line is exhausted.
    invariant only_due_lines_can_give(deduction.given, deduction.board, is_due)
    invariant due_lines_are_in_round(deduction, is_due, 0, round + 1)

    round += 1
    for index in 0..given.start.line_count() {
      invariant deduction.given == given
        and only_due_lines_can_give(deduction.given, deduction.board, is_due)
      invariant counts_rounds(deduction.hints)
      invariant due_lines_are_in_round(deduction, is_due, index, round)

      if not replace(edit is_due[index], false) { continue }
      line = given.start.line_at(index)
      make_due(edit is_due[given.start.first_crossing(line)..], deduction.look_at(line, round))
    }
  }

  deduction
}

fn make_due(edit is_due: [Bool], positions: [Size]) {
  claim every at, was_due in old is_due { is_due[at] == (was_due or positions.has(at)) }

  for at in positions { is_due[at] = true }
}

fn Deduction.new(given: Clues) -> Deduction { Deduction { given, board: given.start, hints: [] } }

// Settles what it can of one line, and returns the positions of those cells.
fn Deduction.look_at(edit self, line: Line, round: Int) -> List<Size> {
  claim @given == old @given
  claim @has_exhausted(line)
  claim if result.is_empty() {
    @hints == old @hints
  } else {
    @hints.last() is some(hint)
      and @hints == old @hints + [hint]
      and hint.line == line
      and hint.round == round
  }

  claim every at in result { @board.has(line.cell(at)) }
  claim every other: Line {
    if (old self).has_exhausted(other) and not crosses_at_any(line, other, result) {
      @has_exhausted(other)
    }
  }

  before = @board.line(line)
  hint = Hint { line, round, before, after: line_solver.deduce(@given.of(line), before) }
  settled = hint.settled()
  if settled.is_empty() { return settled }
  @board.set_line(line, hint.after)
  @hints.push(hint)
  settled
}

// Returns the positions along its line of the cells that this hint settles.
pub fn Hint.settled(self) -> List<Size> {
  claim every at in result { at < @after.size }
  claim every at, mark in @after { result.has(at) == (mark != @before[at]) }

  var positions = List<Size>()
  for at, mark in @after {
    if mark != @before[at] { positions.push(at) }
  }

  positions
}

pub fn Deduction.is_complete(self) -> Bool { clues.is_complete(@board) }

// Returns how many cells would need a guess.
pub fn Deduction.open_count(self) -> Int {
  // It counts the cells of which nothing is told.
  claim result == range_list(0, @board.height).sum(y => {
    range_list(0, @board.width).count(x => told(@given, @hints, Cell { x, y }) is :unknown)
  })

  claim result >= 0 and (result == 0) == @is_complete()

  @board.rows.sum(row => row.count(mark => mark is :unknown))
}

pub fn Deduction.round_count(self) -> Int { @hints.last()?.round else 0 }

// The round in which a starting cell is found, before any hint.
pub const start_round = 0

// The round in which a cell is first told, or none if it never is.
pub spec fn round_told(given: Clues, hints: [Hint], cell: Cell) -> Int? {
  claim (result is none) == (told(given, hints, cell) is :unknown)

  if told(given, hints, cell) is :unknown { return none }
  last = hints.last() else return start_round
  round_told(given, hints[..hints.size - 1], cell) else last.round
}

fn round_before_hints(start: Board, cell: Cell) -> Int? {
  if start.at(cell) is :unknown { none } else { start_round }
}

// Returns the round in which one cell is settled, or none if it's left open.
pub fn Deduction.round_found(self, cell: Cell) -> Int? {
  require @board.has(cell)
  claim result == round_told(@given, @hints, cell)

  var round = round_before_hints(@given.start, cell)
  for index, hint in @hints {
    proof hint_tells_first(@given, @hints, index, cell)
    at = if hint.line is :row(_) { cell.x } else { cell.y }
    if hint.line.cell(at) == cell and hint.after[at] != hint.before[at] { round = hint.round }
  }

  round
}

// Returns the round in which each cell is settled, or none if this many hints leave it open.
pub fn Deduction.rounds_found(self, hint_count: Size) -> Grid<Int?> {
  claim result.width == @board.width and result.height == @board.height
  claim every cell: Cell {
    if result.has(cell) {
      result.at(cell) == round_told(@given, @hints[..hint_count], cell)
    }
  }

  var rounds =
    grid.filled_by(@board.width, @board.height, cell => round_before_hints(@given.start, cell))
  for index, hint in @hints[..hint_count] {
    hint.stamp_round(edit rounds)
    prove every cell: Cell {
      if rounds.has(cell) {
        rounds.at(cell) == round_told(@given, @hints[..index + 1], cell)
      }
    } by {
      hint_tells_first(@given, @hints, index, cell)
    }
  }

  rounds
}

fn Hint.stamp_round(self, edit rounds: Grid<Int?>) {
  claim rounds.width == old rounds.width and rounds.height == old rounds.height
  claim every cell: Cell {
    if rounds.has(cell) {
      rounds.at(cell) == if @settles(cell) { @round } else { (old rounds).at(cell) }
    }
  }

  positions = @settled()
  for index, at in positions {
    invariant every cell: Cell {
      is_done = any done in positions[..index] { @line.cell(done) == cell }
      if rounds.has(cell) {
        rounds.at(cell) == if is_done { @round } else { (old rounds).at(cell) }
      }
    }

    rounds.set(@line.cell(at), @round)
  }
}
