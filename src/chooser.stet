// Chooses starting cells that make a stalled puzzle ready, a little at a time.
import ./clues { Board }
import ./grid { Cell }
import ./puzzles { Puzzle }
import ./trials { Trial, is_enough, knows, knows_all }

part proofs/chooser

// The cells are enough, none of them is spare, and there's only one if one would do.
pub spec fn is_good_choice(puzzle: Puzzle, cells: [Cell]) -> Bool {
  are_in_picture(puzzle, cells)
    and is_enough(puzzle, cells)
    and (every cell in cells { is_needed(puzzle, cells, cell) })
    and (cells.size == 1 or no_one_cell_is_enough(puzzle))
}

pub spec fn are_in_picture(puzzle: Puzzle, cells: [Cell]) -> Bool {
  every cell in cells { puzzle.picture().has(cell) }
}

pub spec fn is_needed(puzzle: Puzzle, cells: [Cell], cell: Cell) -> Bool {
  not is_enough(puzzle, cells.filter(other => other != cell))
}

pub spec fn no_one_cell_is_enough(puzzle: Puzzle) -> Bool {
  every cell: Cell {
    if puzzle.picture().has(cell) { not is_enough(puzzle, [cell]) }
  }
}

// With the chosen cells, the solver finishes the puzzle.
pub proof fn choice_solves(puzzle: Puzzle, cells: [Cell], changed: Puzzle) {
  require is_good_choice(puzzle, cells), changed.drawing == puzzle.drawing.with_starts_added(cells)
  claim changed.deduction.is_complete()

  trials.enough_means_solved(puzzle, cells, changed)
}

// Without any one of the chosen cells, the solver leaves the puzzle needing a guess.
pub proof fn no_cell_is_spare(puzzle: Puzzle, cells: [Cell], cell: Cell, without: Puzzle) {
  require is_good_choice(puzzle, cells), cells.has(cell)
  require without.drawing == puzzle.drawing.with_starts_added(cells).with_start_toggled(cell)
  claim not without.deduction.is_complete()

  needed_cell_is_new(puzzle, cells, cell)
  trials.enough_means_solved(puzzle, cells.filter(other => other != cell), without)
}

// If the solver would finish the puzzle with one more starting cell, only one is chosen.
pub proof fn one_is_chosen_if_one_will_do(
  puzzle: Puzzle,
  cells: [Cell],
  cell: Cell,
  other: Puzzle,
) {
  require is_good_choice(puzzle, cells), puzzle.picture().has(cell)
  require other.drawing == puzzle.drawing.with_starts_added([cell]), other.deduction.is_complete()
  claim cells.size == 1

  trials.enough_means_solved(puzzle, [cell], other)
}

// First each open cell is tried alone. If none is enough, cells are added until the puzzle is
// solved. Later ones can make earlier ones spare, so each of them is then left out in turn.
type Stage = trying_alone | adding | leaving_out

pub type Chooser {
  pub readonly trial: Trial,
  stage: Stage = :trying_alone,
  // The cells that this stage has still to try. The next comes last.
  waiting: List<Cell>,
  // In the last stage, cells that are known to be enough.
  chosen: List<Cell> = [],
}
  claim not is_enough(@trial.puzzle, []) and are_in_picture(@trial.puzzle, @waiting)
  claim @stage is :trying_alone or no_one_cell_is_enough(@trial.puzzle)
  claim match @stage {
    :trying_alone => @trial.added.size <= 1 and lone_cells_are_waiting(@trial, @waiting)
    :adding => open_cells_are_waiting(@trial, @waiting)
    :leaving_out => spare_cells_are_waiting(@trial, @waiting, @chosen)
  }

pub fn Chooser.new(take puzzle: Frozen<Puzzle>) -> Chooser {
  proved require not is_enough(puzzle, [])
  claim result.trial.puzzle == old puzzle

  Chooser { waiting: open_cells(puzzle), trial: Trial(puzzle, []) }
}

// Takes this many steps, each of which looks at one line or sets up a trial. Returns the cells to
// add, once they're known.
pub fn Chooser.advance(edit self, steps: Int) -> List<Cell>? {
  claim @trial.puzzle == old @trial.puzzle
  claim if result is some(cells) { is_good_choice(@trial.puzzle, cells) }

  for _ in 0..steps {
    if not @trial.advance() and @next_trial() is some(cells) { return cells }
  }

  none
}

// Goes on from a trial that has ended. Returns the cells to add if it was the last.
fn Chooser.next_trial(edit self) -> List<Cell>? {
  proved require @trial.has_ended()
  claim @trial.puzzle == old @trial.puzzle
  claim if result is some(cells) { is_good_choice(@trial.puzzle, cells) }

  match @stage {
    :trying_alone => {
      if @trial.is_complete() { return @trial.added }

      // A cell that this trial has settled can't get any further by itself.
      @waiting.retain(cell => @trial.board.at(cell) is :unknown)
      if @waiting.pop() is some(cell) {
        @trial = Trial(@trial.puzzle, [cell])
      } else {
        (@stage, @waiting) = (:adding, open_cells(@trial.puzzle))
        @trial = Trial(@trial.puzzle, [])
      }
    }
    :adding => {
      @waiting.retain(cell => @trial.board.at(cell) is :unknown)
      if @waiting.pop() is some(cell) {
        @trial.add(cell)
      } else {
        (@stage, @waiting, @chosen) = (:leaving_out, @trial.added, @trial.added)
      }
    }
    :leaving_out => {
      if @trial.is_complete() {
        prove every cell in @trial.added {
          if is_needed(@trial.puzzle, @chosen, cell) {
            is_needed(@trial.puzzle, @trial.added, cell)
          }
        } by {
          needed_among_fewer(@trial.puzzle, @chosen, @trial.added, cell)
        }

        @chosen = @trial.added
      }

      left_out = @waiting.pop() else return @chosen
      @trial = Trial(@trial.puzzle, @chosen.filter(cell => cell != left_out))
    }
  }

  none
}

// The filled ones come last, to be tried first, since they usually tell more.
fn open_cells(puzzle: Puzzle) -> List<Cell> {
  claim are_in_picture(puzzle, result)
  claim every cell: Cell {
    if puzzle.picture().has(cell) { knows(puzzle.deduction.board, cell) or result.has(cell) }
  }

  board = puzzle.deduction.board
  cells = board.cells_where(cell => board.at(cell) is :unknown).reversed()
  cells.sorted_by(cell => puzzle.picture().at(cell))
}
