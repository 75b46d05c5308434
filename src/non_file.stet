// The .non file that nonogram apps open. It has a puzzle's clues, and no place for starting cells.
import ./clues { Clue }
import ./puzzles { Puzzle }

pub fn to_text(puzzle: Puzzle) -> Text {
  // Otherwise the title could say READY on the strength of cells that testers aren't sent.
  proved require puzzles.has_no_starts(puzzle)

  given = puzzle.given()
  """
    title "{puzzle.verdict().label()}"
    width {given.width()}
    height {given.height()}

    rows
    {clue_lines(given.rows)}
    columns
    {clue_lines(given.columns)}
    """
}

fn clue_lines(side: [Clue]) -> Text {
  side.map(clue => "{clues.numbers(clue).join(",")}\n").join("")
}
