// The puzzle that's being drawn, and what the setter can do to it. This knows nothing of the
// screen.
import ./chooser { Chooser }
import ./drawings { Drawing }
import ./fixes { Search }
import ./grid { Cell, Side }
import ./puzzles { Puzzle }
import ./trials

// A search solves about this many cells at a time, which takes some 10 ms, so keys stay prompt.
const cells_per_turn = 10_000

// A turn of choosing starting cells looks at lines of about this many cells, and takes no longer.
const line_cells_per_turn = 100_000

// No drawing is made larger than this, though one that was saved larger still opens.
pub const max_side = 300

pub table Direction | dx: Int | dy: Int {
  left              | -1      | 0
  right             | 1       | 0
  up                | 0       | -1
  down              | 0       | 1
}

// A drawing to go back or forward to, and where the cursor was.
pub data Version { drawing: Frozen<Drawing>, cursor: Cell }

pub type Workshop {
  pub readonly puzzle: Frozen<Puzzle>,
  pub readonly search: Search,
  pub readonly cursor: Cell,
  // This is none unless starting cells are being chosen.
  pub readonly chooser: Chooser? = none,
  past: List<Version> = [],
  undone: List<Version> = [],
}
  claim @puzzle.picture().has(@cursor)
  claim every version in @past { version.drawing.picture.has(version.cursor) }
  claim every version in @undone { version.drawing.picture.has(version.cursor) }
  // Suggestions are never left over from an earlier drawing.
  claim @search.puzzle == @puzzle
  // Nor is a choice of starting cells.
  claim if @chooser is some(running) {
    running.trial.puzzle == @puzzle and @puzzle.verdict() is :stalled
  }
  // Only undo shortens the history. Anything else that changes the drawing adds the old one to it.
  // `go_to` is just the last step of a change, so the methods that call it answer for it.
  claim every method except [undo, go_to] {
    (@puzzle == old @puzzle and @past == old @past)
      or adds_one(old @past, @past, old @puzzle.drawing)
  }

spec fn adds_one(shorter: [Version], longer: [Version], drawing: Drawing) -> Bool {
  ends_with(longer, drawing) and longer[..longer.size - 1] == shorter
}

spec fn ends_with(versions: [Version], drawing: Drawing) -> Bool {
  versions.last() is some(last) and last.drawing.value == drawing
}

pub fn Workshop.new(take drawing: Drawing) -> Workshop {
  puzzle = Frozen.of(Puzzle(drawing))
  cursor = Cell { x: 0, y: 0 }
  Workshop { puzzle, search: Search(puzzle, cursor), cursor }
}

// The cursor stops at the edges.
pub fn Workshop.move(edit self, direction: Direction) {
  next = Cell { x: @cursor.x + direction.dx, y: @cursor.y + direction.dy }
  if @puzzle.picture().has(next) { @cursor = next }
}

pub fn Workshop.toggle(edit self) {
  // This is the very change that a suggestion for the cursor's cell has tried.
  claim @puzzle.value == Puzzle((old @puzzle.drawing).with_ink_toggled(old @cursor))

  @change_to(@puzzle.drawing.with_ink_toggled(@cursor))
}

// Makes the cursor's cell a starting cell, or an ordinary one again.
pub fn Workshop.toggle_start(edit self) {
  claim @puzzle.drawing == (old @puzzle.drawing).with_start_toggled(old @cursor)

  @change_to(@puzzle.drawing.with_start_toggled(@cursor))
}

// Returns false if there are no starting cells to remove.
pub fn Workshop.clear_starts(edit self) -> Bool {
  claim @puzzle.picture() == old @puzzle.picture()
  claim result or self == old self

  if @puzzle.drawing.start_count() == 0 { return false }
  @change_to(Drawing(@puzzle.picture()))
  true
}

// Moves, and makes the cell there match the one that the cursor left.
pub fn Workshop.drag(edit self, direction: Direction) {
  ink = @puzzle.picture().at(@cursor)
  @move(direction)
  if @puzzle.picture().at(@cursor) != ink { @toggle() }
}

pub type Resize = resized | too_small | too_large

// The 300 is README.md's promise, and is written out so that raising `max_side` breaks the proof.
spec fn is_within_limit(side: Int, earlier: Int) -> Bool { side <= max(earlier, 300) }

// Moves the right or the bottom edge by one cell, unless that would leave no cells or grow a side
// past the limit.
pub fn Workshop.move_edge(edit self, direction: Direction) -> Resize {
  claim is_within_limit(@puzzle.picture().width, old @puzzle.picture().width)
  claim is_within_limit(@puzzle.picture().height, old @puzzle.picture().height)
  claim result is :resized or self == old self

  width = Side.of(@puzzle.picture().width + direction.dx) else return :too_small
  height = Side.of(@puzzle.picture().height + direction.dy) else return :too_small
  if direction is :right and width > max_side { return :too_large }
  if direction is :down and height > max_side { return :too_large }
  @change_to(@puzzle.drawing.resized(width, height))
  :resized
}

// Returns false if there's nothing to undo.
pub fn Workshop.undo(edit self) -> Bool {
  claim result == (old @past.size > 0)
  claim if result { adds_one(@past, old @past, @puzzle.drawing) } else { self == old self }
  claim if result { adds_one(old @undone, @undone, old @puzzle.drawing) }

  version = @past.pop() else return false
  @undone.push(@current_version())
  @go_to(version.drawing.value, version.cursor)
  true
}

// Returns false if there's nothing to redo.
pub fn Workshop.redo(edit self) -> Bool {
  claim result == (old @undone.size > 0)
  claim if result { adds_one(@undone, old @undone, @puzzle.drawing) } else { self == old self }

  version = @undone.pop() else return false
  @past.push(@current_version())
  @go_to(version.drawing.value, version.cursor)
  true
}

// Gives the search one short turn.
pub fn Workshop.think(edit self) {
  @search.advance(cells_per_turn.ceil_div(@puzzle.picture().width * @puzzle.picture().height))
}

// Begins to choose starting cells. Returns false if the puzzle isn't stalled.
pub fn Workshop.start_choosing(edit self) -> Bool {
  claim result == (old @puzzle.verdict() is :stalled)
  claim result or self == old self
  claim @puzzle == old @puzzle and @undone == old @undone

  if @puzzle.verdict() is not :stalled { return false }
  proof trials.enough_means_solved(@puzzle, [], @puzzle)
  @chooser = Chooser(@puzzle)
  true
}

// Gives the choice one short turn. If that finishes it, adds the cells and returns them.
pub fn Workshop.choose(edit self) -> List<Cell>? {
  claim result is not none or (@puzzle == old @puzzle and @undone == old @undone)
  claim if result is some(cells) {
    @puzzle.drawing == (old @puzzle.drawing).with_starts_added(cells)
      and @puzzle.picture() == old @puzzle.picture()
      and @puzzle.verdict() is :ready
      and chooser.is_good_choice(old @puzzle, cells)
  }

  edit running = try @chooser
  longest_line = max(@puzzle.picture().width, @puzzle.picture().height)
  cells = try running.advance(line_cells_per_turn.ceil_div(longest_line))
  spec stalled = @puzzle.value
  @change_to(@puzzle.drawing.with_starts_added(cells))
  proof chooser.choice_solves(stalled, cells, @puzzle)
  cells
}

pub fn Workshop.stop_choosing(edit self) {
  claim @chooser is none and @puzzle == old @puzzle and @undone == old @undone

  @chooser = none
}

pub type Visit = moved | still_looking | none_helps

// Moves to the best suggestion, or from one suggestion to the next.
pub fn Workshop.visit_next_fix(edit self) -> Visit {
  claim if result is :none_helps { fixes.no_nearby_change_helps(@puzzle) }
  claim (result is :moved) == not @search.fixes.is_empty()
  claim result is :moved or self == old self

  if @search.is_looking_for_first() { return :still_looking }
  if @search.fixes.is_empty() { return :none_helps }
  next = if @search.fixes.find_where(fix => fix.cell == @cursor) is some(at) { at + 1 } else { 0 }
  @cursor = @search.fixes[next % @search.fixes.size].cell
  :moved
}

fn Workshop.current_version(self) -> Version {
  Version { drawing: Frozen.of(@puzzle.drawing), cursor: @cursor }
}

fn Workshop.change_to(edit self, take drawing: Drawing) {
  @past.push(@current_version())
  @undone.clear()
  picture = drawing.picture
  cursor = Cell { x: min(@cursor.x, picture.width - 1), y: min(@cursor.y, picture.height - 1) }
  @go_to(drawing, cursor)
}

// The one place where the puzzle is replaced. All work on the old one is dropped.
fn Workshop.go_to(edit self, take drawing: Drawing, cursor: Cell) {
  proved require drawing.picture.has(cursor)

  @puzzle = Frozen.of(Puzzle(drawing))
  @cursor = cursor
  @search = Search(@puzzle, @cursor)
  @chooser = none
}
