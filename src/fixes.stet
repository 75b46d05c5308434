// Where deduction stalls, looks for a single cell that the setter could change to help it on.
// Each try solves the whole puzzle again, so the search can be run a little at a time.
import ./clues { Board }
import ./drawings { Drawing }
import ./grid { Cell }
import ./pictures
import ./puzzles { Puzzle }

// More than this would clutter the picture.
const max_fixes = 5

// Toggling `cell` would leave `open_count` cells that need a guess.
pub data Fix { cell: Cell, open_count: Int }

pub fn Fix.makes_ready(self) -> Bool { @open_count == 0 }

// Whether a cell is left open, or is one of the eight around one that is.
spec fn is_nearby(board: Board, cell: Cell) -> Bool {
  board.has(cell) and any y in cell.y - 1..=cell.y + 1 {
    any x in cell.x - 1..=cell.x + 1 {
      board.has(Cell { x, y }) and board.at(Cell { x, y }) is :unknown
    }
  }
}

spec fn helps(puzzle: Puzzle, cell: Cell) -> Bool {
  Puzzle(puzzle.drawing.with_ink_toggled(cell)).deduction.open_count()
    < puzzle.deduction.open_count()
}

pub spec fn no_nearby_change_helps(puzzle: Puzzle) -> Bool {
  every cell: Cell {
    if is_nearby(puzzle.deduction.board, cell) { not helps(puzzle, cell) }
  }
}

pub type Search {
  pub readonly puzzle: Frozen<Puzzle>,
  // The best comes first. Of two that are as good, the one that was tried first does.
  pub readonly fixes: List<Fix>,
  pub readonly tried_count: Int,
  // The next to try comes last.
  pub readonly waiting: List<Cell>,
}
  claim every cell in @waiting { @puzzle.picture().has(cell) }
  claim every fix in @fixes { @puzzle.picture().has(fix.cell) }
  // A suggestion does what it says, and is an improvement.
  claim every fix in @fixes {
    fix.open_count == Puzzle(@puzzle.drawing.with_ink_toggled(fix.cell)).deduction.open_count()
  }
  claim every fix in @fixes { fix.open_count < @puzzle.deduction.open_count() }
  // Until there's a suggestion, any nearby change that helps is still to be tried.
  claim not @fixes.is_empty() or every cell: Cell {
    if is_nearby(@puzzle.deduction.board, cell) and helps(@puzzle, cell) { @waiting.has(cell) }
  }

// A suggestion says "ready" just when making the change would mark the puzzle ready.
pub proof fn ready_fix_makes_it_ready(search: Search, fix: Fix, changed: Puzzle) {
  require search.fixes.has(fix)
  require changed == Puzzle(search.puzzle.drawing.with_ink_toggled(fix.cell))
  claim fix.open_count == changed.deduction.open_count()
    and fix.makes_ready() == (changed.verdict() is :ready)

  // A blank drawing has no open cells either, but isn't ready.
  if pictures.is_blank(changed.picture()) { puzzles.lone_cell_is_deduced(search.puzzle, fix.cell) }
}

// Starts with the cells that are closest to `focus`, since that's where the setter is working.
pub fn Search.new(take puzzle: Frozen<Puzzle>, focus: Cell) -> Search {
  claim result.puzzle == old puzzle

  var waiting = cells_near_stall(puzzle.deduction.board)
  waiting.sort_by_int(cell => (cell.x - focus.x).abs() + (cell.y - focus.y).abs())
  waiting.reverse()
  Search { puzzle, fixes: [], tried_count: 0, waiting }
}

fn cells_near_stall(board: Board) -> List<Cell> {
  claim every cell: Cell { result.has(cell) == is_nearby(board, cell) }

  board.cells_where(cell => touches_open_cell(board, cell))
}

fn touches_open_cell(board: Board, cell: Cell) -> Bool {
  claim if board.has(cell) { result == is_nearby(board, cell) }

  for y in cell.y - 1..=cell.y + 1 {
    for x in cell.x - 1..=cell.x + 1 {
      if board.has(Cell { x, y }) and board.at(Cell { x, y }) is :unknown { return true }
    }
  }

  false
}

pub fn Search.is_done(self) -> Bool { @waiting.is_empty() }

pub fn Search.is_looking_for_first(self) -> Bool { @fixes.is_empty() and not @is_done() }

// Tries this many more cells, or as many as are left.
pub fn Search.advance(edit self, tries: Int) {
  claim @puzzle == old @puzzle

  open_now = @puzzle.deduction.open_count()
  for _ in 0..tries {
    cell = @waiting.pop() else return
    @tried_count += 1
    open_count = open_count_after(@puzzle.drawing, cell)
    if open_count < open_now {
      rank = @fixes.partition_point(fix => fix.open_count <= open_count)
      @fixes.insert(rank, Fix { cell, open_count })
      @fixes.truncate(max_fixes)
    }
  }
}

fn open_count_after(drawing: Drawing, cell: Cell) -> Int {
  Puzzle(drawing.with_ink_toggled(cell)).deduction.open_count()
}
