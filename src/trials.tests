import ./model
import ./samples { Sample }

test "a trial ends where the slow model does with those starting cells" (
  sample: Sample,
  places: [(u8, u8); 3],
) {
  cells = places.map(((x, y)) => Cell { x: x % sample.width, y: y % sample.height })
  var trial = Trial(Frozen.of(Puzzle(sample.drawing())), [])
  for index, cell in cells {
    trial.add(cell)
    while trial.advance() {}
    outcome = model.solve_by_trying(sample.drawing().with_starts_added(cells[..index + 1]))
    expect trial.board.rows == outcome.known
    expect trial.is_complete() == (outcome.open_count() == 0)
  }
}
