// Why the order of the lines doesn't matter: deduction never gets past a board where it could end.
part of trials

spec fn knows_line(board: Board, line: Line, marks: [Mark]) -> Bool {
  every at, mark in marks { mark is :unknown or knows(board, line.cell(at)) }
}

// Whether `after` follows from `before` and the clue of a line that's in the puzzle.
spec fn is_step(given: Clues, line: Line, before: [Mark], after: [Mark]) -> Bool {
  after.size == before.size and match line {
    :row(y) => 0 <= y < given.rows.size
      and before.size == given.columns.size
      and follows(given.rows[y], before, after)
    :column(x) => 0 <= x < given.columns.size
      and before.size == given.rows.size
      and follows(given.columns[x], before, after)
  }
}

spec fn is_true_of_line(marks: [Mark], picture: Picture, line: Line) -> Bool {
  every at, mark in marks {
    picture.has(line.cell(at)) and mark.allows(picture.at(line.cell(at)))
  }
}

proof fn step_is_true(given: Clues, picture: Picture, line: Line, before: [Mark], after: [Mark]) {
  require clues.describe(given, picture), is_step(given, line, before, after)
  require is_true_of_line(before, picture, line)
  claim is_true_of_line(after, picture, line)

  match line {
    :row(y) => prove agrees(picture.rows[y], before)
    :column(x) => prove agrees(picture.rows.map(row => row[x]), before)
  }
}

// A cell that an exhausted line leaves open can be either value, so less can't settle it.
proof fn line_stays_within(clue: [Int], truth: [Bool], end: [Mark], before: [Mark], after: [Mark]) {
  require clues.runs(truth) == clue, agrees(truth, end), agrees(truth, before)
  require is_exhausted(clue, end), follows(clue, before, after), truth.size <= 1 << 48
  require every at, mark in before { mark is :unknown or end[at] is not :unknown }
  claim after.size == end.size
    and every at, mark in after { mark is :unknown or end[at] is not :unknown }
}

proof fn step_stays_within(
  given: Clues,
  picture: Picture,
  end: Board,
  line: Line,
  before: [Mark],
  after: [Mark],
) {
  require clues.describe(given, picture), is_step(given, line, before, after)
  require is_true_of(end, picture), is_line_exhausted(given, end, line)
  require is_true_of_line(before, picture, line), knows_line(end, line, before)
  claim knows_line(end, line, after)

  prove every at in 0..before.size { end.at(line.cell(at)).allows(picture.at(line.cell(at))) }

  match line {
    :row(y) => line_stays_within(given.rows[y], picture.rows[y], end.rows[y], before, after)
    :column(x) => {
      truth = picture.rows.map(row => row[x])
      line_stays_within(given.columns[x], truth, end.rows.map(row => row[x]), before, after)
    }
  }
}

proof fn hints_stay_within(given: Clues, hints: [Hint], picture: Picture, end: Board) {
  require clues.describe(given, picture), solver.is_trail(given, hints)
  require is_true_of(end, picture), includes(end, given.start)
  require every line: Line { is_line_exhausted(given, end, line) }
  claim every cell: Cell {
    if end.has(cell) {
      solver.told(given, hints, cell) is :unknown or knows(end, cell)
    }
  }

  last = hints.last() else return
  earlier = hints[..hints.size - 1]
  hints_stay_within(given, earlier, picture, end)
  solver.hints_are_true(given, earlier, picture)
  step_stays_within(given, picture, end, last.line, last.before, last.after)
}

proof fn deduction_stays_within(puzzle: Puzzle, end: Board) {
  require is_true_of(end, puzzle.picture()), includes(end, puzzle.given().start)
  require every line: Line { is_line_exhausted(puzzle.given(), end, line) }
  claim includes(end, puzzle.deduction.board)

  hints_stay_within(puzzle.given(), puzzle.deduction.hints, puzzle.picture(), end)
}

proof fn starts_stay_told(given: Clues, hints: [Hint], cell: Cell) {
  require solver.is_trail(given, hints), knows(given.start, cell)
  claim solver.told(given, hints, cell) is not :unknown

  if hints.size > 0 { starts_stay_told(given, hints[..hints.size - 1], cell) }
}

pub proof fn board_is_an_end(puzzle: Puzzle) {
  claim is_an_end(puzzle, puzzle.deduction.board)
  claim includes(puzzle.deduction.board, puzzle.given().start)

  solver.hints_are_true(puzzle.given(), puzzle.deduction.hints, puzzle.picture())
  prove every cell: Cell {
    if knows(puzzle.given().start, cell) { knows(puzzle.deduction.board, cell) }
  } by {
    starts_stay_told(puzzle.given(), puzzle.deduction.hints, cell)
  }
}

pub proof fn complete_is_full(board: Board) {
  claim clues.is_complete(board) == is_full(board)

  prove if is_full(board) {
    every row in board.rows {
      every mark in row { mark is not :unknown }
    }
  } by {
    prove every y in 0..board.height {
      every x in 0..board.width { knows(board, Cell { x, y }) }
    }
  }
}
