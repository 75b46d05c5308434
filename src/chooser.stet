// Chooses starting cells that make a stalled puzzle ready, a little at a time.
import ./grid { Cell }
import ./puzzles { Puzzle }
import ./trials { Trial }

// First each open cell is tried alone. If none is enough, cells are added until the puzzle is
// solved. Later ones can make earlier ones spare, so each of them is then left out in turn.
type Stage = trying_alone | adding | leaving_out

pub type Chooser {
  pub readonly trial: Trial,
  stage: Stage = :trying_alone,
  // The cells that this stage has still to try. The next comes last.
  waiting: List<Cell>,
  // In the last stage, cells that are known to be enough.
  chosen: List<Cell> = [],
}

pub fn Chooser.new(take puzzle: Frozen<Puzzle>) -> Chooser {
  Chooser { waiting: open_cells(puzzle), trial: Trial(puzzle, []) }
}

// Takes this many steps, each of which looks at one line or sets up a trial. Returns the cells to
// add, once they're known.
pub fn Chooser.advance(edit self, steps: Int) -> List<Cell>? {
  for _ in 0..steps {
    if not @trial.advance() and @next_trial() is some(cells) { return cells }
  }

  none
}

// Goes on from a trial that has ended. Returns the cells to add if it was the last.
fn Chooser.next_trial(edit self) -> List<Cell>? {
  match @stage {
    :trying_alone => {
      if @trial.is_complete() { return @trial.added }

      // A cell that this trial has settled can't get any further by itself.
      @waiting.retain(cell => @trial.board.at(cell) is :unknown)
      if @waiting.pop() is some(cell) {
        @trial = Trial(@trial.puzzle, [cell])
      } else {
        self = Chooser { ..Chooser(@trial.puzzle), stage: :adding }
      }
    }
    :adding => {
      @waiting.retain(cell => @trial.board.at(cell) is :unknown)
      if @waiting.pop() is some(cell) {
        @trial.add(cell)
      } else {
        (@stage, @waiting) = (:leaving_out, @trial.added)
      }
    }
    :leaving_out => {
      if @trial.is_complete() { @chosen = @trial.added }
      left_out = @waiting.pop() else return @chosen
      @trial = Trial(@trial.puzzle, @chosen.filter(cell => cell != left_out))
    }
  }

  none
}

// The filled ones come last, to be tried first, since they usually tell more.
fn open_cells(puzzle: Puzzle) -> List<Cell> {
  var filled = List<Cell>(), empty = List<Cell>()
  for y, row in reverse puzzle.deduction.board.rows {
    for x, mark in reverse row {
      cell = Cell { x, y }
      if mark is not :unknown { continue }
      if puzzle.picture().at(cell) { filled.push(cell) } else { empty.push(cell) }
    }
  }

  empty + filled
}
