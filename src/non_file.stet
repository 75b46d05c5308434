// The .non file that nonogram apps open. It has a puzzle's clues, and no place for starting cells.
import ./clues { Clue }
import ./pictures { Picture }
import ./puzzles { Puzzle }

pub fn to_text(puzzle: Puzzle) -> Text {
  // Otherwise the title could say READY on the strength of cells that testers aren't sent.
  proved require puzzles.has_no_starts(puzzle)
  claim result.starts_with(`title "READY"`) == (puzzle.verdict() is :ready)

  given = puzzle.given()
  """
    title "{puzzle.verdict().label()}"
    width {given.width()}
    height {given.height()}

    rows
    {clue_lines(given.rows)}
    columns
    {clue_lines(given.columns)}
    """
}

fn clue_lines(side: [Clue]) -> Text {
  side.map(clue => "{clues.numbers(clue).join(",")}\n").join("")
}

// A tester whose file says READY can only arrive at the setter's picture, from just the numbers.
pub proof fn ready_file_has_one_solution(puzzle: Puzzle, found: Picture) {
  require puzzles.has_no_starts(puzzle), to_text(puzzle).starts_with(`title "READY"`)
  require found.width == puzzle.picture().width and found.height == puzzle.picture().height
  require every y in 0..found.height { puzzle.given().rows[y] == clues.runs(found.rows[y]) }
  require every x in 0..found.width {
    puzzle.given().columns[x] == clues.runs(found.rows.map(row => row[x]))
  }

  claim found == puzzle.picture()

  puzzles.ready_has_one_solution(puzzle, found)
}
