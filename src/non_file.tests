import ./drawings { Drawing }
import ./model
import ./samples { Sample, drawn }

fn text_of(drawing: Drawing) -> Text { to_text(Puzzle(drawing).without_starts()) }

test "the file has a title, the size, and a line for each clue" {
  expect text_of(drawn("#.# ...")) == """
    title "READY"
    width 3
    height 2

    rows
    1,1
    0

    columns
    1
    0
    1

    """
}

test "a puzzle that needs its starting cells isn't READY, since the file has none" {
  expect Puzzle(drawn("@. .#")).verdict() is :ready
  expect text_of(drawn("@. .#")) == text_of(drawn("#. .#"))
  expect text_of(drawn("@. .#")).starts_with("title \"NOT READY\"\n")
}

test "a puzzle whose starting cells are all spare is READY" {
  expect text_of(drawn("@.# .x.")) == text_of(drawn("#.# ..."))
}

fn model_line(cells: [Bool]) -> Text {
  if cells.has(true) { model.run_lengths(cells).map(run => "{run}").join(",") } else { "0" }
}

test "any drawing gets the model's clues, and the model's verdict on those alone" (sample: Sample) {
  rows = sample.picture().rows
  is_ready = rows.any(row => row.has(true))
    and model.solve_by_trying(Drawing(sample.picture())).open_count() == 0

  var lines: List<Text> = [if is_ready { `title "READY"` } else { `title "NOT READY"` }]
  lines.extend(["width {sample.width}", "height {sample.height}", "", "rows"])
  for row in rows { lines.push(model_line(row)) }
  lines.extend(["", "columns"])
  for x in 0..sample.width { lines.push(model_line(rows.map(row => row[x]))) }
  expect text_of(sample.drawing()) == "{lines.join("\n")}\n"
}
