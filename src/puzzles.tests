import ./grid
import ./model
import ./samples { drawn }

test "a puzzle is ready if deduction finishes it" {
  expect Puzzle(drawn(each("#", "##", ".#. ### .#."))).verdict() is :ready
}

test "a puzzle isn't ready if it needs a guess, even with only one solution" {
  expect Puzzle(drawn(each("#. .#", "#..# .##."))).verdict() is :stalled
}

test "a blank drawing isn't ready" {
  expect Puzzle(drawn(each(".. ..", "x. ..", "xx xx"))).verdict() is :blank
}

test "every 4 by 3 picture gets the slow model's verdict" {
  for cells in model.all_fillings(12) {
    picture = grid.filled_by(4, 3, cell => cells[cell.y * 4 + cell.x])
    is_deducible = model.solve_by_trying(Drawing(picture)).open_count() == 0
    expect (Puzzle(Drawing(picture)).verdict() is :ready) == (is_deducible and cells.has(true))
  }
}
