// The numbers beside each row and column, and the starting cells that go with them.
import ./drawings { Drawing }
import ./grid { Cell, Grid, Line, Side }
import ./pictures { Picture }

pub type RunLength = Size where it >= 1

// The lengths of a line's filled runs, in order. An empty line has none.
pub type Clue = List<RunLength>

pub spec fn ends_filled(cells: [Bool]) -> Bool { cells.size > 0 and cells[cells.size - 1] }

// What a clue means. A filled cell lengthens the run just before it, or else starts a new one.
pub spec fn runs(cells: [Bool]) -> [Int] {
  claim every run in result { run >= 1 }
  claim if ends_filled(cells) { result.size > 0 }

  if cells.size == 0 { return [] }
  rest = cells[..cells.size - 1]
  earlier = runs(rest)
  if not ends_filled(cells) { return earlier }
  if not ends_filled(rest) { return earlier + [1] }
  earlier[..earlier.size - 1] + [earlier[earlier.size - 1] + 1]
}

pub fn clue_of(cells: [Bool]) -> Clue {
  claim result == runs(cells)

  var clue = Clue()
  for at, is_filled in cells {
    if not is_filled { continue }
    if at > 0 and cells[at - 1] { clue[clue.size - 1] += 1 } else { clue.push(1) }
  }

  clue
}

// Returns the numbers that are printed for a clue. By custom, an empty line has a 0.
pub fn numbers(clue: Clue) -> List<Text> {
  if clue.is_empty() { ["0"] } else { clue.map(run => "{run}") }
}

pub type Mark = unknown | filled | empty

pub fn Mark.allows(self, is_filled: Bool) -> Bool {
  match self {
    :unknown => true
    :filled => is_filled
    :empty => not is_filled
  }
}

pub fn mark_of(is_filled: Bool) -> Mark {
  if is_filled { :filled } else { :empty }
}

// What's known about each cell.
pub type Board = Grid<Mark>

pub fn is_complete(board: Board) -> Bool { board.rows.all(row => not row.has(:unknown)) }

// All that a solver is given. `start` knows just the starting cells.
pub data Clues { rows: List<Clue>, columns: List<Clue>, start: Board }
  where rows.size == start.height and columns.size == start.width

pub fn Clues.width(self) -> Side { @columns.size }
pub fn Clues.height(self) -> Side { @rows.size }

pub fn Clues.of(self, line: Line) -> read Clue {
  match line {
    :row(y) => @rows[y]
    :column(x) => @columns[x]
  }
}

// Whether the picture has exactly these numbers and agrees with the starting cells, which makes it
// a solution.
pub spec fn describe(given: Clues, picture: Picture) -> Bool {
  given.rows.size == picture.height
    and given.columns.size == picture.width
    and (every y in 0..picture.height { given.rows[y] == runs(picture.rows[y]) })
    and (every x in 0..picture.width { given.columns[x] == runs(picture.rows.map(row => row[x])) })
    and is_true_of(given.start, picture)
}

pub spec fn is_true_of(board: Board, picture: Picture) -> Bool {
  board.width == picture.width and board.height == picture.height and every cell: Cell {
    if board.has(cell) { board.at(cell).allows(picture.at(cell)) }
  }
}

// Whether a solver is given the drawing's own starting cells, and no others.
pub spec fn has_starts_of(given: Clues, drawing: Drawing) -> Bool {
  every cell: Cell {
    if given.start.has(cell) and drawing.starts.has(cell) {
      (given.start.at(cell) is not :unknown) == drawing.starts.at(cell)
    }
  }
}

pub fn for_drawing(drawing: Drawing) -> Clues {
  claim describe(result, drawing.picture) and has_starts_of(result, drawing)

  picture = drawing.picture
  Clues {
    rows: List.filled_by(picture.height, y => clue_of(picture.line(:row(y)))),
    columns: List.filled_by(picture.width, x => clue_of(picture.line(:column(x)))),
    start: grid.filled_by(picture.width, picture.height, cell => {
      if drawing.starts.at(cell) { mark_of(picture.at(cell)) } else { :unknown }
    }),
  }
}
