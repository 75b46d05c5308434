import ./samples { drawn }

test "rows are read left to right, and columns top to bottom" {
  given = for_drawing(drawn("##.# .... #.## #..#"))
  expect given.rows == [[2, 1], [], [1, 2], [1, 1]]
  expect given.columns == [[1, 2], [1], [1], [1, 2]]
}

test "a starting cell tells what the picture has, and changes no number" {
  given = for_drawing(drawn("@# .x"))
  expect given.start.rows == [[:filled, :unknown], [:unknown, :empty]]
  expect given.rows == [[2], []] and given.columns == [[1], [1]]
}

test "a clue is what splitting the line at its gaps leaves" (cells: List<Bool>) {
  pieces = cells.split_where(is_filled => not is_filled).map(piece => piece.size)
  expect clue_of(cells) == pieces.filter(size => size > 0)
}

expect numbers([]) == ["0"] and numbers([12, 1]) == ["12", "1"]
