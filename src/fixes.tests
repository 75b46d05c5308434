import ./model
import ./samples { Sample, drawn }

const corner = Cell { x: 0, y: 0 }

fn search_of(drawing: Drawing, focus: Cell = corner) -> Search {
  Search(Frozen.of(Puzzle(drawing)), focus)
}

test "a ready puzzle needs no search" { expect search_of(drawn("## #.")).is_done() }

test "any change mends a diagonal, and the closest comes first" {
  var search = search_of(drawn("#. .#"), Cell { x: 1, y: 1 })
  search.advance(3)
  expect not search.is_done()
  search.advance(3)
  expect search.is_done() and search.tried_count == 4 and search.fixes.size == 4
  expect search.fixes[0] == Fix { cell: Cell { x: 1, y: 1 }, open_count: 0 }
}

test "only open cells and their neighbors are tried" {
  search = search_of(drawn("#.... .#... ..... ....."))
  expect search.waiting.size == 9 and search.waiting.all(cell => cell.x <= 2 and cell.y <= 2)

  middle = search_of(drawn("...... ...... ..#... ...#.. ...... ......")).waiting
  expect middle.size == 16 and middle.all(cell => cell.x is 1..=4 and cell.y is 1..=4)
}

fn model_open_count(drawing: Drawing) -> Int { model.solve_by_trying(drawing).open_count() }

// The cells that the model leaves open, and the eight around each.
fn model_nearby(drawing: Drawing) -> Set<Cell> {
  var cells = Set<Cell>()
  for y, row in model.solve_by_trying(drawing).known {
    for x, mark in row {
      if mark is not :unknown { continue }
      for around in 0..9 {
        cells.add(Cell { x: x + around % 3 - 1, y: y + around / 3 - 1 })
      }
    }
  }

  cells.retain(cell => drawing.picture.has(cell))
  cells
}

test "each nearby cell is tried once, outward from the cursor" (sample: Sample, x: u8, y: u8) {
  focus = Cell { x: x % sample.width, y: y % sample.height }
  order = search_of(sample.drawing(), focus).waiting.reversed()
  nearby = model_nearby(sample.drawing())
  expect Set.of(order) == nearby and order.size == nearby.size
  expect order.map(cell => (cell.x - focus.x).abs() + (cell.y - focus.y).abs()).is_sorted()
}

test "the search suggests the five nearby changes that most help the slow model" (seed: u64) {
  drawing = Sample { width: 5, height: 4, seed }.drawing()
  var search = search_of(drawing), expected = List<Fix>()
  open_now = model_open_count(drawing)
  for cell in reverse search.waiting {
    open_count = model_open_count(samples.redrawn(drawing, cell))
    if open_count < open_now { expected.push(Fix { cell, open_count }) }
  }

  while not search.is_done() { search.advance(3) }
  expect search.fixes == expected.sorted_by(fix => fix.open_count).first_items(5)
}
