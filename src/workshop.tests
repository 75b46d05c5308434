import ./samples { Sample, drawn }

test "a stroke updates the clues and the verdict at once" {
  var shop = Workshop(drawn("#. .#"))
  expect shop.puzzle.verdict() is :stalled
  shop.move(:right)
  shop.toggle()
  expect shop.puzzle.given().rows == [[2], [1]] and shop.puzzle.verdict() is :ready
}

test "dragging draws from a filled cell, and erases from an empty one" {
  var shop = Workshop(drawn("#.. .##"))
  for direction in [Direction.right, :right, :right] { shop.drag(direction) }
  expect shop.puzzle.drawing == drawn("### .##")
  for direction in [Direction.down, :left, :left] { shop.move(direction) }
  shop.drag(:right)
  expect shop.puzzle.drawing == drawn("### ..#")
}

test "cropping brings the cursor in, stops at one cell, and can be undone" {
  var shop = Workshop(drawn(".#"))
  shop.move(:right)
  expect shop.move_edge(:left) is :resized
  for direction in [Direction.left, :up] { expect shop.move_edge(direction) is :too_small }
  expect shop.puzzle.drawing == drawn(".") and shop.cursor == Cell { x: 0, y: 0 }
  expect shop.undo() and shop.puzzle.drawing == drawn(".#") and not shop.undo()
}

test "drawing on a starting cell changes what it tells, and dragging copies only the ink" {
  var shop = Workshop(drawn("x.x"))
  shop.toggle()
  for _ in 0..2 { shop.drag(:right) }
  expect shop.puzzle.drawing == drawn("@#@")
}

test "cropping removes starting cells, and only undo brings them back" {
  var shop = Workshop(drawn("#. .@"))
  expect shop.move_edge(:left) is :resized and shop.puzzle.drawing == drawn("# .")
  expect shop.move_edge(:right) is :resized and shop.puzzle.drawing == drawn("#. ..")
  expect shop.undo() and shop.undo() and shop.puzzle.drawing == drawn("#. .@")
}

test "a new stroke leaves nothing to redo" {
  var shop = Workshop(drawn(".."))
  shop.toggle()
  expect shop.undo()
  expect shop.move_edge(:down) is :resized
  expect not shop.redo()
}

test "the suggestions are visited in turn, and a stroke drops them" {
  var shop = Workshop(drawn("#. .#"))
  expect shop.visit_next_fix() is :still_looking
  shop.think()
  var visited = Set<Cell>()
  for _ in 0..4 {
    expect shop.visit_next_fix() is :moved
    visited.add(shop.cursor)
  }

  shop.toggle()
  expect visited.size == 4 and shop.puzzle.verdict() is :ready and shop.search.fixes.is_empty()
}

test "the suggestions are visited best first, and then from the top again" {
  var shop = Workshop(drawn(".#. ..#"))
  shop.think()
  for rank in [0, 1, 2, 3, 4, 0] {
    expect shop.visit_next_fix() is :moved and shop.cursor == shop.search.fixes[rank].cell
  }
}

test "the search starts at the last stroke, even one that's undone or redone" {
  var shop = Workshop(drawn("#.. .#. ..#"))
  for direction in [Direction.right, :down] { shop.move(direction) }
  shop.toggle()
  expect shop.search.waiting.last() == shop.cursor
  expect shop.undo() and shop.search.waiting.last() == shop.cursor
  expect shop.redo() and shop.search.waiting.last() == shop.cursor
}

test "a change to the drawing ends a choice of starting cells" {
  var shop = Workshop(drawn("#.. .#. ..#"))
  expect shop.start_choosing()
  shop.toggle()
  expect shop.choose() is none and shop.puzzle.drawing == drawn("... .#. ..#")
}

type Action =
  | move(Direction)
  | drag(Direction)
  | move_edge(Direction)
  | toggle
  | toggle_start
  | clear_starts
  | start_choosing
  | choose
  | think
  | visit

test "undo goes back through every drawing, and redo returns" (
  sample: Sample,
  actions: List<Action>,
) {
  var shop = Workshop(sample.drawing()), seen: List<Drawing> = [sample.drawing()]
  for action in actions {
    match action {
      :move(direction) => shop.move(direction)
      :drag(direction) => shop.drag(direction)
      :move_edge(direction) => _ = shop.move_edge(direction)
      :toggle => shop.toggle()
      :toggle_start => shop.toggle_start()
      :clear_starts => _ = shop.clear_starts()
      :start_choosing => _ = shop.start_choosing()
      :choose => _ = shop.choose()
      :think => shop.think()
      :visit => _ = shop.visit_next_fix()
    }

    if seen.last() != shop.puzzle.drawing { seen.push(shop.puzzle.drawing) }
  }

  for drawing in reverse seen[..seen.size - 1] {
    expect shop.undo() and shop.puzzle.drawing == drawing
  }

  expect not shop.undo()
  for drawing in seen[1..] { expect shop.redo() and shop.puzzle.drawing == drawing }
  expect not shop.redo()
}
