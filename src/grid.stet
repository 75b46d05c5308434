// A rectangle of values, which can be read a row or a column at a time.

pub type Side = Int where it >= 1

// Positions count from 0 at the top left. People are shown them counting from 1.
pub data Cell { x: Int, y: Int }

pub type Line = row(Int) | column(Int)

// Returns the cell that's this far along the line.
pub fn Line.cell(self, at: Int) -> Cell {
  match self {
    :row(y) => Cell { x: at, y }
    :column(x) => Cell { x, y: at }
  }
}

// Returns the line that crosses this one, this far along it.
pub fn Line.crossing(self, at: Int) -> Line {
  if self is :row(_) { :column(at) } else { :row(at) }
}

pub fn Line.title(self) -> Text {
  match self {
    :row(y) => "Row {y + 1}"
    :column(x) => "Column {x + 1}"
  }
}

pub type Grid<T> {
  pub readonly width: Side,
  pub readonly height: Side,
  pub readonly rows: List<List<T>>,
}
  claim @rows.size == @height
  claim every row in @rows { row.size == @width }

pub fn filled_by<T: Plain>(width: Side, height: Side, value: fn(Cell) -> T) -> Grid<T> {
  rows = List.filled_by(height, y => List.filled_by(width, x => value(Cell { x, y })))
  Grid { width, height, rows }
}

pub fn Grid.has(self, cell: Cell) -> Bool { 0 <= cell.x < @width and 0 <= cell.y < @height }

// A list with an item for each line has the rows' first, and then the columns'.
pub fn Grid.line_count(self) -> Int { @height + @width }

pub fn Grid.index_of(self, line: Line) -> Int {
  match line {
    :row(y) => y
    :column(x) => @height + x
  }
}

pub fn Grid.line_at(self, index: Int) -> Line {
  if index < @height { :row(index) } else { :column(index - @height) }
}

// Returns the index of the first line that crosses this one. The others follow it in order.
pub fn Grid.first_crossing(self, line: Line) -> Int { @index_of(line.crossing(0)) }

// Returns the cells that pass a test, in reading order.
pub fn Grid.cells_where(self, is_wanted: pure fn(Cell) -> Bool uses nothing) -> List<Cell> {
  claim every cell: Cell { result.has(cell) == (@has(cell) and is_wanted(cell)) }

  var cells = List<Cell>()
  for y in 0..@height {
    for x in 0..@width {
      invariant every cell: Cell {
        is_passed = cell.y < y or (cell.y == y and cell.x < x)
        cells.has(cell) == (@has(cell) and is_passed and is_wanted(cell))
      }

      if is_wanted(Cell { x, y }) { cells.push(Cell { x, y }) }
    }
  }

  cells
}

pub fn Grid.at<T: Plain>(self, cell: Cell) -> T { @rows[cell.y][cell.x] }

pub fn Grid.set<T: Plain>(edit self, cell: Cell, value: T) { @rows[cell.y][cell.x] = value }

pub fn toggled(flags: Grid<Bool>, cell: Cell) -> Grid<Bool> {
  claim result.width == flags.width and result.height == flags.height
  claim every other: Cell {
    if flags.has(other) { (result.at(other) != flags.at(other)) == (other == cell) }
  }

  var changed = flags
  changed.set(cell, not flags.at(cell))
  changed
}

pub fn Grid.line<T: Plain>(self, line: Line) -> List<T> {
  match line {
    :row(y) => @rows[y]
    :column(x) => @rows.map(row => row[x])
  }
}

pub fn Grid.set_line<T: Plain + Equal>(edit self, line: Line, values: [T]) {
  require values.size == if line is :row(_) { @width } else { @height }
  claim @width == old @width and @height == old @height
  claim every y in 0..@height {
    every x in 0..@width {
      @rows[y][x] == match line {
        :row(at) if at == y => values[x]
        :column(at) if at == x => values[y]
        else => (old @rows)[y][x]
      }
    }
  }

  match line {
    :row(y) => @rows[y] = values
    :column(x) => for y, value in values { @rows[y][x] = value }
  }
}

test "rows read left to right, and columns top to bottom" {
  var numbers = filled_by(3, 2, cell => cell.y * 10 + cell.x)
  numbers.set(Cell { x: 2, y: 0 }, 99)
  expect numbers.line(:row(0)) == [0, 1, 99]
  expect numbers.line(:column(2)) == [99, 12]
  expect numbers.at(Line.column(1).cell(1)) == 11
  expect numbers.has(Cell { x: 2, y: 1 }) and not numbers.has(Cell { x: 1, y: 2 })
}

test "lines are numbered from the first row to the last column" {
  flags = filled_by(3, 2, _ => false)
  lines = List.filled_by(flags.line_count(), index => flags.line_at(index))
  expect lines == [:row(0), :row(1), :column(0), :column(1), :column(2)]
  expect lines.map(line => flags.index_of(line)) == [0, 1, 2, 3, 4]
  expect lines.map(line => flags.first_crossing(line)) == [2, 2, 0, 0, 0]
}
