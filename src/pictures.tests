import ./samples { Sample, drawn }

test "a saved picture reads back the same" (sample: Sample) {
  expect parse(to_text(sample.picture())) == sample.picture()
}

test "a picture is saved as a line for each row" {
  expect to_text(toggled(blank(3, 2), Cell { x: 2, y: 0 })) == "..#\n...\n"
}

test "line ends from other editors are accepted" {
  expect parse("#.\r\n.#\r\n\r\n") == drawn("#. .#")
  expect parse("#.\n.#") == drawn("#. .#")
}

test "anything else is refused, with its line" {
  expect parse(each("", "\n\n")) fails :no_cells
  expect parse("#.\n#x") fails :bad_character(2)
  expect parse("#.\n#.\n#") fails :uneven(3)
  expect parse("\n#") fails :uneven(2)
}

test "resizing keeps the top left" { expect resized(drawn("#.# .##"), 2, 3) == drawn("#. .# ..") }

test "one filled cell is enough not to be blank" {
  expect is_blank(drawn(".. ..")) and not is_blank(drawn(".. .#"))
}
