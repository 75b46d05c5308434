import ./samples { Sample, drawn }

test "a saved drawing reads back the same" (sample: Sample) {
  expect parse(to_text(sample.drawing())) == sample.drawing()
}

test "a picture is saved as a line for each row" {
  expect to_text(Drawing(grid.toggled(pictures.blank(3, 2), Cell { x: 2, y: 0 }))) == "..#\n...\n"
}

test "@ is a filled starting cell, and x an empty one" {
  drawing = parse("#.@x")
  expect drawing.picture.rows == [[true, false, true, false]]
  expect drawing.starts.rows == [[false, false, true, true]]
  expect to_text(drawing) == "#.@x\n"
}

test "line ends from other editors are accepted" {
  expect parse("#.\r\n.#\r\n\r\n") == drawn("#. .#")
  expect parse("#.\n.#") == drawn("#. .#")
}

test "text that isn't a drawing is refused, with the line that's wrong" {
  expect parse(each("", "\n\n")) fails :no_cells
  expect parse("#.\n#{each("X", "o")}") fails :bad_character(2)
  expect parse("#.\n#.\n#") fails :uneven(3)
  expect parse("\n#") fails :uneven(2)
}

test "resizing keeps the top left" {
  expect drawn("#.# .##").resized(2, 3) == drawn("#. .# ..")
  expect drawn("@.@ x#@").resized(2, 3) == drawn("@. x# ..")
}
