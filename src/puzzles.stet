// A drawing together with all that's worked out from it. A Puzzle never changes, and each stroke
// makes a new one, so its clues and its verdict can't fall behind its picture.
import ./clues { Clues }
import ./grid { Cell }
import ./pictures { Picture }
import ./solver { Deduction }

pub type Puzzle { pub readonly picture: Picture, pub readonly deduction: Deduction }
  // The clues always match the drawing exactly.
  claim clues.describe(@deduction.given, @picture)

pub fn Puzzle.new(take picture: Picture) -> Puzzle {
  claim result.picture == old picture

  deduction = solver.solve(clues.for_picture(picture))
  Puzzle { picture, deduction }
}

pub type Verdict = blank | stalled | ready

pub fn Puzzle.verdict(self) -> Verdict {
  // It's ready just when something is drawn, and the hints settle every cell.
  claim (result is :ready) == (not pictures.is_blank(@picture) and settles_all(self))

  if pictures.is_blank(@picture) {
    :blank
  } else if @deduction.is_complete() {
    :ready
  } else {
    :stalled
  }
}

spec fn settles_all(puzzle: Puzzle) -> Bool {
  every y in 0..puzzle.picture.height {
    every x in 0..puzzle.picture.width {
      solver.told(puzzle.deduction.hints, Cell { x, y }) is not :unknown
    }
  }
}

// A tester who solves a ready puzzle, in whatever way, can only arrive at the setter's picture.
pub proof fn ready_has_one_solution(puzzle: Puzzle, found: Picture) {
  require puzzle.verdict() is :ready, clues.describe(puzzle.deduction.given, found)
  claim found == puzzle.picture

  solver.hints_are_true(puzzle.deduction.given, puzzle.deduction.hints, found)
  solver.hints_are_true(puzzle.deduction.given, puzzle.deduction.hints, puzzle.picture)
}

pub fn Puzzle.given(self) -> read Clues { @deduction.given }
