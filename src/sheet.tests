import ./samples { drawn }

fn sheet_of(rows: Str) -> Text { to_text(Puzzle(drawn(rows))) }

test "a ready puzzle has its clues, an empty grid and its hints in order" {
  expect sheet_of("##.# .#.. ###.") == """
    Nonogram, 4 wide and 3 tall
    READY: it can be solved one line at a time, without guessing.

        | 1
        | 1 3 1 1
    ----+--------
    2 1 | _ _ _ _
      1 | _ _ _ _
      3 | _ _ _ _

    HINTS: read no further than you need.
    Each follows from its line's clue and the hints before it.
    Rows count from the top, and columns from the left.

    1. Row 1 (2 1): fill columns 1-2, 4; cross out column 3.
    2. Row 3 (3): fill columns 2-3.
    3. Column 1 (1 1): fill row 3; cross out row 2.
    4. Column 2 (3): fill row 2.
    5. Column 3 (1): cross out row 2.
    6. Column 4 (1): cross out rows 2-3.

    """
}

test "the sheet of a puzzle that isn't ready says so" {
  expect sheet_of("#. .#").lines()[1] == "NOT READY: the hints leave 4 cells open."
  expect sheet_of(".. ..").lines()[1] == "NOT READY: nothing is drawn."
}

test "starting cells are in the grid, and the words below it explain them" {
  expect sheet_of("@. x#").lines()[3..12] == [
    "  | 1 1",
    "--+----",
    "1 | # _",
    "1 | x _",
    "Starting cells: # is filled, x is empty.",
    "",
    "HINTS: read no further than you need.",
    "Each follows from its line's clue, the starting cells and the hints before it.",
    "Rows count from the top, and columns from the left.",
  ]
}

test "columns widen for a long run" {
  expect sheet_of("#. ".repeat(10)).lines()[3..6] == ["  | 10  0", "--+------", "1 |  _  _"]
  expect sheet_of("@x ".repeat(10)).lines()[5] == "1 |  #  x"
}

expect ranges([0, 2, 3, 4, 9, 10]) == "1, 3-5, 10-11"
