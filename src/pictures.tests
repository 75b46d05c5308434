import ./samples { drawn }

test "one filled cell is enough not to be blank" {
  expect is_blank(drawn(".. .x").picture) and not is_blank(drawn(".. .#").picture)
}
