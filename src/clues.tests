import ./samples { drawn }

test "rows are read left to right, and columns top to bottom" {
  given = for_picture(drawn("##.# .... #.## #..#").picture)
  expect given.rows == [[2, 1], [], [1, 2], [1, 1]]
  expect given.columns == [[1, 2], [1], [1], [1, 2]]
}

test "a clue is what splitting the line at its gaps leaves" (cells: List<Bool>) {
  pieces = cells.split_where(is_filled => not is_filled).map(piece => piece.size)
  expect clue_of(cells) == pieces.filter(size => size > 0)
}

expect numbers([]) == ["0"] and numbers([12, 1]) == ["12", "1"]
