import system { FakeDisk }
import ./clues { Mark }
import ./drawings { Drawing }
import ./model
import ./samples { Sample, drawn, slow_to_solve, slow_to_stall }
import ./screens { app_for, app_with, frame_after, screen_after, sidebar_of }

with Fs, Disk, FileInfo, FileControl = FakeDisk.new()

test "t steps through the hints, and shows only what they've told" {
  var app = app_with("##.# .#.. ###.")
  first = screen_after(edit app, "th")
  expect first.contains("HINT 1 OF 6") and first.contains("1 ####><## 2 1")
  expect first.lines()[23].starts_with("left earlier")
  expect first.contains("3 ░░░░░░░░ 3")

  second = screen_after(edit app, "l")
  expect second.contains("1 ████ ·██ 2 1") and second.contains("3 ░░####░░ 3")
  expect screen_after(edit app, "llllll").contains("Solved.")

  // Keys don't draw while the hints are on show.
  expect screen_after(edit app, " ut").contains("READY")
  expect app.shop.puzzle.drawing == drawn("##.# .#.. ###.")
}

test "only the last hint says how the puzzle ends" {
  var app = app_with("##. .## ..#")
  (end, left, home) = ("\x1b[F", "\x1b[D", "\x1b[H")
  expect sidebar_of(frame_after(edit app, "t{end}"))
    == ["HINT 5 OF 5 Round 2", "Row 2 (2): cross out column 1.", "The rest needs a guess."]

  expect sidebar_of(frame_after(edit app, left))
    == ["HINT 4 OF 5 Round 1", "Column 3 (2): fill row 2."]
  expect sidebar_of(frame_after(edit app, home))
    == ["HINT 1 OF 5 Round 1", "Row 1 (2): fill column 2."]
}

fn expect_trail_matches_model(drawing: Drawing) {
  picture = drawing.picture
  outcome = model.solve_by_trying(drawing)
  var app = app_for(drawing)
  var known = List.filled_by(picture.height, y => List.filled_by(picture.width, x => {
    if drawing.starts.rows[y][x] { model.mark_for(picture.rows[y][x]) } else { Mark.unknown }
  }))

  for index, hint in outcome.hints {
    frame = frame_after(edit app, if index == 0 { "t" } else { "\x1b[C" })
    var words: List<Text> = [
      "HINT {index + 1} OF {outcome.hints.size} Round {hint.round}",
      sheet.hint_text(app.shop.puzzle.given(), hint),
    ]

    if index == outcome.hints.size - 1 {
      words.push(if outcome.open_count() > 0 { "The rest needs a guess." } else { "Solved." })
    }

    start_count = outcome.rounds.sum(row => row.count(round => round == 0))
    if start_count > 0 {
      words.push("{start_count.with_noun("starting cell", "starting cells")} @@ filled, x empty")
    }

    expect sidebar_of(frame) == words

    earlier = known
    for at, mark in hint.after { known[hint.line.cell(at).y][hint.line.cell(at).x] = mark }
    for y, row in screens.cell_looks(frame, picture) {
      for x, look in row {
        is_filled = known[y][x] is :filled
        if known[y][x] is :unknown {
          expect look.glyph == "░░"
        } else if earlier[y][x] is :unknown {
          expect look.glyph == if is_filled { "##" } else { "><" }
        } else {
          expect outcome.rounds[y][x] is some(round)
            and look == screens.found_look(is_filled, round)
        }
      }
    }
  }
}

test "each step shows the model's hint, and just the cells told so far" (sample: Sample) {
  expect_trail_matches_model(sample.drawing())
}

test "each step of a long trail shows the model's hint, whether it's solved or stalls" {
  expect_trail_matches_model(drawn(each(slow_to_solve, slow_to_stall)))
}
