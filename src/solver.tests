import ./drawings { Drawing }
import ./model
import ./samples { Sample, drawn, slow_to_solve, slow_to_stall }

fn solved(rows: Str) -> Deduction { solve(clues.for_drawing(drawn(rows))) }

test "hints come in order: rows, then columns, then the next round" {
  deduction = solved("##. .## ..#")
  expect deduction.hints.map(hint => (hint.round, hint.line, hint.settled())) == [
    (1, :row(0), [1]),
    (1, :row(1), [1]),
    (1, :column(1), [2]),
    (1, :column(2), [1]),
    (2, :row(1), [0]),
  ]
  expect deduction.open_count() == 4 and deduction.round_count() == 2
}

test "a diagonal has two solutions, so nothing is settled" {
  deduction = solved("#. .#")
  expect deduction.open_count() == 4 and deduction.hints.is_empty()
}

test "one starting cell, filled or empty, settles the diagonal" {
  deduction = solved(each("@. .#", "#x .#", "#. x#", "#. .@"))
  expect deduction.is_complete() and deduction.hints.sum(hint => hint.settled().size) == 3
}

test "a puzzle with one solution can still need a guess" {
  expect solved("#..# .##.").open_count() == 8
}

fn expect_same_as_model(drawing: Drawing) {
  deduction = solve(clues.for_drawing(drawing))
  expected = model.solve_by_trying(drawing)
  expect deduction.board.rows == expected.known and deduction.hints == expected.hints
  expect deduction.rounds_found(deduction.hints.size).rows == expected.rounds
  expect deduction.open_count() == expected.open_count()
}

test "the solver settles just what the slow model does, in the same rounds" (sample: Sample) {
  expect_same_as_model(sample.drawing())
}

test "the solver keeps to the slow model over many rounds" {
  (rows, rounds) = each((slow_to_solve, 10), (slow_to_stall, 9))
  expect_same_as_model(drawn(rows))
  expect solved(rows).round_count() == rounds
}

test "a staircase beside a wall is solved a step in each round, however long it is" {
  stairs = grid.filled_by(122, 120, cell => cell.x == 0 or cell.x - cell.y is 1..=2)
  deduction = solve(clues.for_drawing(Drawing(stairs)))
  expect deduction.is_complete() and deduction.round_count() == 119
}

test "each hint starts from the hints before it, and adds something" (sample: Sample) {
  picture = sample.picture()
  deduction = solve(clues.for_drawing(sample.drawing()))
  var board = grid.filled_by(picture.width, picture.height, cell => {
    if sample.drawing().starts.at(cell) { model.mark_for(picture.at(cell)) } else { Mark.unknown }
  })

  for hint in deduction.hints {
    expect hint.before == board.line(hint.line) and hint.after != hint.before
    expect hint.after == model.deduce_by_trying(picture.line(hint.line), hint.before)
    for at, mark in hint.after { board.set(hint.line.cell(at), mark) }
  }

  expect board == deduction.board
  expect deduction.hints.map(hint => hint.round).is_sorted()
}
