import ./model
import ./samples { Sample, drawn }

fn solved(rows: Str) -> Deduction { solve(clues.for_picture(drawn(rows))) }

test "hints come in order: rows, then columns, then the next round" {
  deduction = solved("##. .## ..#")
  expect deduction.hints.map(hint => (hint.round, hint.line, hint.settled())) == [
    (1, :row(0), [1]),
    (1, :row(1), [1]),
    (1, :column(1), [2]),
    (1, :column(2), [1]),
    (2, :row(1), [0]),
  ]
  expect deduction.open_count() == 4 and deduction.round_count() == 2
}

test "a diagonal has two solutions, so nothing is settled" {
  deduction = solved("#. .#")
  expect deduction.open_count() == 4 and deduction.hints.is_empty()
}

test "a puzzle with one solution can still need a guess" {
  expect solved("#..# .##.").open_count() == 8
}

test "it settles just what the slow model does" (sample: Sample) {
  picture = sample.picture()
  expect solve(clues.for_picture(picture)).board.rows == model.solve_by_trying(picture.rows)
}

test "each hint starts from the hints before it, and adds something" (sample: Sample) {
  picture = sample.picture()
  deduction = solve(clues.for_picture(picture))
  var board = grid.filled_by(picture.width, picture.height, _ => Mark.unknown)
  for hint in deduction.hints {
    expect hint.before == board.line(hint.line) and hint.after != hint.before
    expect hint.after == model.deduce_by_trying(picture.line(hint.line), hint.before)
    for at, mark in hint.after { board.set(hint.line.cell(at), mark) }
  }

  expect board == deduction.board
  expect deduction.hints.map(hint => hint.round).is_sorted()
}
