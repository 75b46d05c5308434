// What the solver's loops keep true.
part of solver

spec fn crosses_at_any(line: Line, other: Line, positions: [Int]) -> Bool {
  match other {
    :row(y) => line is :column(_) and positions.has(y)
    :column(x) => line is :row(_) and positions.has(x)
  }
}

// A line that's due belongs in this round. Only a row can fall due after its turn, and then it
// belongs in the next.
spec fn due_lines_are_in_round(
  deduction: Deduction,
  is_due: [Bool],
  turn: Int,
  round: Int,
) -> Bool {
  last = deduction.hints.last()
  height = deduction.board.height
  every index, due in is_due {
    if due and index >= turn {
      next_round(last, if index < height { :row(0) } else { :column(0) }) == round
    } else if due {
      index < height < turn
        and last is some(hint)
        and hint.line is :column(_)
        and hint.round == round
    }
  }
}

spec fn Hint.settles(self, cell: Cell) -> Bool {
  at = if @line is :row(_) { cell.x } else { cell.y }
  @line.cell(at) == cell and @after.get(at) is some(mark) and @before.get(at) != mark
}

// A hint is the first to tell just those cells that it changes.
proof fn hint_tells_first(given: Clues, hints: [Hint], index: Int, cell: Cell) {
  require is_trail(given, hints), 0 <= index < hints.size
  require 0 <= cell.x < given.columns.size, 0 <= cell.y < given.rows.size

  spec hint = hints[index]
  spec earlier = round_told(given, hints[..index], cell)
  claim round_told(given, hints[..index + 1], cell)
    == if hint.settles(cell) { hint.round } else { earlier }
}
