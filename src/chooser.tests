import random
import ./drawings { Drawing }
import ./model
import ./samples { drawn }

fn chosen_for(drawing: Drawing, steps: Int = 1000) -> List<Cell> {
  var chooser = Chooser(Frozen.of(Puzzle(drawing)))
  loop {
    if chooser.advance(steps) is some(cells) { return cells }
  }
}

// Judges the choice for a stalled drawing by a solver that says whether a drawing is solved.
fn expect_good_choice(drawing: Drawing, is_solved: fn(Drawing) -> Bool) {
  if is_solved(drawing) { return }
  cells = chosen_for(drawing)
  expect is_solved(drawing.with_starts_added(cells))
  expect Set.of(cells).size == cells.size and not cells.any(cell => drawing.starts.at(cell))
  for cell in cells {
    expect not is_solved(drawing.with_starts_added(cells.filter(other => other != cell)))
  }

  if cells.size == 1 { return }
  for y in 0..drawing.picture.height {
    for x in 0..drawing.picture.width {
      expect not is_solved(drawing.with_starts_added([Cell { x, y }]))
    }
  }
}

fn model_solves(drawing: Drawing) -> Bool { model.solve_by_trying(drawing).open_count() == 0 }

// Sparse pictures nearly always stall.
fn sparse(width: grid.Side, height: grid.Side, seed: u64) -> Drawing {
  var rng = random.new(seed)
  drawing = Drawing(grid.filled_by(width, height, _ => rng.below(10) < 3))
  starts = List.filled_by(rng.below(3), _ => Cell { x: rng.below(width), y: rng.below(height) })
  drawing.with_starts_added(starts)
}

test "by the slow model, the cells are enough, none is spare, and one is used if it can be" (
  seed: u64,
) {
  expect_good_choice(sparse(6, 5, seed), model_solves)
}

test "by the slow model, the choice is a good one for every 4 by 3 picture" {
  for cells in model.all_fillings(12) {
    expect_good_choice(
      Drawing(grid.filled_by(4, 3, cell => cells[cell.y * 4 + cell.x])),
      model_solves,
    )
  }
}

test "by the real solver, the choice is a good one for larger pictures" (seed: u64) {
  expect_good_choice(sparse(12, 10, seed), drawing => Puzzle(drawing).deduction.is_complete())
}

test "the choice doesn't depend on how the work is split up" (seed: u64) {
  expect chosen_for(sparse(9, 9, seed), steps: 1) == chosen_for(sparse(9, 9, seed))
}

test "a diagonal of three needs two cells" { expect chosen_for(drawn("#.. .#. ..#")).size == 2 }

test "the one cell that's enough may be an empty one, though that's rare" {
  drawing = drawn("..#.#.. ...##.. ..#.... ##.##.. #...#.# ...#.#.")
  expect chosen_for(drawing) is [cell] and not drawing.picture.at(cell)
  expect_good_choice(drawing, model_solves)
}
