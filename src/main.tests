// These tests run the real main on a fake terminal. Time is simulated, so waiting takes no time.
import file_changes
import tasks
import ./folders { file_text, folder_contents, put_file, saved }

with main

test "q quits, and the terminal is put back" {
  // If the q were lost, the program would rightly keep running.
  run_as_written()
  Stdin.after(1s, " l")
  Stdin.after(2s, "q")
  expect main() == 0 and Terminal.mode is :normal
  expect Stdout.out.contains("██")
}

test "q closes the list of keys and goes back to the hints, and a second q quits" {
  run_as_written()
  put_file("drawing.txt", "#.#\n...\n")
  Stdin.after(1s, "t?")
  Stdin.after(2s, "q")
  code = session_beside(:quit, () => {
    _ = tasks.sleep(1.5s)
    expect is_showing("Press any key to go back.")
    _ = tasks.sleep(1s)
    expect is_showing("HINT 1 OF") and not is_showing("Press any key to go back.")
  })

  expect code == 0
}

test "the mouse and paste modes are off at the end" {
  run_as_written()
  Stdin.after(1s, "q")
  expect main() == 0
  for mode in [1000, 1002, 1006, 2004] {
    switches = Stdout.out.utf8_lossy().split_text("\x1b[?{mode}").map(rest => rest[0])
    expect switches[1..] == ['h', 'l']
  }
}

test "Ctrl-C isn't a success, but the last stroke is saved" {
  run_as_written()
  Stdin.after(1s, " \x03")
  expect main() == 130 and saved() == "#..\n...\n"
}

test "after SIGTERM, the last stroke is saved and the terminal is put back" {
  run_as_written()  // If the signal were lost, the program would rightly keep running.
  Stdin.after(900ms, " ")
  Signals.after(1s, :term)
  _ = main()
  expect saved() == "#..\n...\n"
  expect Terminal.mode is :normal and Signals.exit_signal == :term
}

test "with no terminal, the program says so and exits with 1" {
  Terminal.attached = false
  expect main() == 1 and Log.lines.any(line => line.contains("can't use the terminal"))
}

test "a drawing carries on where it was left, at its own size" {
  run_as_written()
  put_file("drawing.txt", ".#\n")
  Stdin.after(1s, " q")
  expect main() == 0 and saved() == "##\n"
}

test "another editor's line ends are kept until the drawing changes" {
  run_as_written()
  put_file("drawing.txt", "#.\r\n.#\r\n\r\n")
  Stdin.after(1s, "leq")
  expect main() == 0 and saved() == "#.\r\n.#\r\n\r\n"
  Stdin.after(1s, " q")
  expect main() == 0 and saved() == "..\n.#\n"
}

test "a new drawing is 15 by 15 by default" {
  run_as_written()
  Env.arguments = ["cat"]
  Stdin.after(1s, " q")
  expect main() == 0 and saved().lines().map(line => line.size) == List.filled(15, 15)
}

test "a file that isn't a drawing is left alone" {
  run_as_written()
  put_file("drawing.txt", "shopping list")
  expect main() == 1 and saved() == "shopping list"
  expect Log.lines.any(line => line.contains("line 1 has something other than # and ."))
}

test "on a full disk there's a warning, and then the drawing is printed but not rescued" {
  run_as_written()
  put_file("drawing.txt", small_drawing)
  Fs.free_bytes = 0
  Stdin.after(1s, " ")
  Stdin.after(2s, "q")
  expect main() == 1 and folder_contents() == ["drawing.txt .../.../..."]
  expect Stdout.out.contains("Not saved") and Stdout.out.ends_with("#..\n...\n...\n")
  expect last_logged().contains("no rescue file could be written")
}

// What another program can do to drawing.txt.
type Meddling = replace | remove

fn meddle_after(time: Duration, meddling: Meddling) {
  _ = tasks.sleep(time)
  match meddling {
    :replace => put_file("drawing.txt", "##\n##\n")
    :remove => io.remove("cat/drawing.txt")
  }
}

test "a drawing whose file is replaced after the last stroke is printed at the end" {
  run_as_written()
  Stdin.after(1s, " ")
  Stdin.after(3s, "q")
  (code, _) = tasks.all(() => main(), () => meddle_after(2s, :replace))
  expect code == 1 and Stdout.out.ends_with("#..\n...\n") and saved() == "##\n##\n"
}

test "a drawing whose file is removed after the last stroke is saved again" {
  run_as_written()
  Stdin.after(1s, " ")
  Stdin.after(3s, "q")
  (code, _) = tasks.all(() => main(), () => meddle_after(2s, :remove))
  expect code == 0 and saved() == "#..\n...\n" and io.list_names("cat") == ["drawing.txt"]
}

const small_drawing = "...\n...\n...\n"

test "a drawing whose file was replaced is rescued when the terminal closes" {
  run_as_written()
  put_file("drawing.txt", small_drawing)
  Stdin.after(1s, " ")
  Signals.after(3s, :hup)
  _ = tasks.all(() => main(), () => meddle_after(2s, :replace))
  expect folder_contents() == ["drawing.txt ##/##", "rescued-1.txt #../.../..."]
  expect Signals.exit_signal == :hup
}

test "a rescue takes the lowest free number, and the last line names it" {
  run_as_written()
  put_file("drawing.txt", small_drawing)
  put_file("rescued-1.txt", "first")
  put_file("rescued-3.txt", "third")
  Stdin.after(1s, " ")
  Stdin.after(3s, "l q")
  (code, _) = tasks.all(() => main(), () => meddle_after(2s, :replace))
  expect folder_contents() == [
    "drawing.txt ##/##",
    "rescued-1.txt first",
    "rescued-2.txt ##./.../...",
    "rescued-3.txt third",
  ]
  expect code == 1 and Stdout.out.ends_with("##.\n...\n...\n")
  expect last_logged().ends_with("rescued-2.txt")
}

test "a rescue file in the folder is neither opened, mentioned nor changed" {
  run_as_written()
  put_file("rescued-1.txt", "##\n##\n")
  Env.arguments = ["cat", "--width", "3", "--height", "1"]
  Stdin.after(1s, " ")
  code = session_beside(:quit, () => {
    _ = tasks.sleep(500ms)
    expect is_showing("BLANK")
  })

  expect code == 0 and Log.lines.is_empty() and not Stdout.out.contains("rescue")
  expect saved() == "#..\n" and file_text("rescued-1.txt") == "##\n##\n"
}

test "starting cells are rescued and printed with the drawing" {
  run_as_written()
  put_file("drawing.txt", small_drawing)
  Stdin.after(1s, "s")
  Stdin.after(3s, " q")
  (code, _) = tasks.all(
    () => main(),
    () => {
      _ = tasks.sleep(1.5s)
      expect saved() == "x..\n...\n...\n"
      meddle_after(500ms, :replace)
    },
  )

  expect folder_contents() == ["drawing.txt ##/##", "rescued-1.txt @../.../..."]
  expect code == 1 and Stdout.out.ends_with("@..\n...\n...\n")
}

test "however the session ends, it stops S with nothing added" (leaving: Leaving) {
  run_as_written()
  diagonal = List.filled_by(80, y => "{".".repeat(y)}#{".".repeat(79 - y)}\n").join("")
  put_file("drawing.txt", diagonal)
  Stdin.after(20ms, "l S")
  expect session_beside(leaving, () => {}, end: 50ms) == leaving.code
  expect Stdout.out.contains("Working")
  expect saved() == "##{diagonal[2..]}"
}

type Happening = stroke | meddling(Meddling)

test "whatever touches the file, and however the session ends, what was drawn is in a file" (
  happenings: List<Happening>,
  leaving: Leaving,
) {
  run_as_written()
  steps = happenings.first_items(8)
  for index, step in steps {
    if step is :stroke { Stdin.after(1s * (index + 1), " ") }
  }

  code = session_beside(
    leaving,
    () => for step in steps {
      if step is :meddling(meddling) { meddle_after(1s, meddling) } else { _ = tasks.sleep(1s) }
    },
  )

  stroke_count = steps.count(step => step is :stroke)
  drawing = if stroke_count % 2 == 1 { "#../..." } else { ".../..." }
  is_replaced = steps.last_where(step => step is :meddling(_)) is some(:meddling(:replace))
  expect Signals.exit_signal == leaving.signal
  if stroke_count == 0 {
    expect folder_contents().join("") == if is_replaced { "drawing.txt ##/##" } else { "" }
    expect code == leaving.code and Log.lines.is_empty()
  } else if is_replaced {
    expect folder_contents() == ["drawing.txt ##/##", "rescued-1.txt {drawing}"]
    expect code == 1 and Stdout.out.ends_with("{drawing.replace("/", "\n")}\n")
    expect last_logged().contains("rescued-1.txt")
  } else {
    expect folder_contents() == ["drawing.txt {drawing}"]
    expect code == leaving.code and Log.lines.is_empty()
  }
}

// Begins to save a file, as another session would, and goes no further until `time` has passed.
fn freeze_in_save(name: Str, time: Duration) {
  folder = io.Folder.open_to_edit("cat")
  file_changes.with_uncommitted_file_in(folder, name, file_changes.SaveOptions {}, _ => {
    _ = tasks.sleep(time)
  })
}

test "beside a frozen save there's a warning, keys work, and the save is tried again" {
  run_as_written()
  put_file("drawing.txt", small_drawing)
  Stdin.after(1s, " ")
  Stdin.after(3s, "j")
  code = session_beside(:quit, () => {
    freeze_in_save("drawing.txt", 3.5s)
    expect is_showing("Not saved:") and is_showing("Cell 2,1") and saved() == small_drawing
    _ = tasks.sleep(500ms)
    expect saved() == "#..\n...\n...\n"
  })

  expect code == 0 and io.list_names("cat") == ["drawing.txt"]
}

test "whichever files others are frozen in saving, a stroke is kept and leaving is prompt" (
  is_frozen: [Bool; 5],
  leaving: Leaving,
) {
  run_as_written()
  put_file("drawing.txt", small_drawing)
  names = ["drawing.txt", "rescued-1.txt", "rescued-2.txt", "puzzle.txt", "puzzle.non"]
  stroked = "#..\n...\n...\n"
  Stdin.after(1s, " eE")
  Stdin.after(3s, "j")
  _ = tasks.all(
    () => {
      start = Clock.monotonic()
      _ = session_beside(leaving, end: 5s, others: () => {
        _ = tasks.sleep(2.9s)
        expect saved() == stroked or is_showing("Not saved:")
        _ = tasks.sleep(600ms)
        expect is_showing("Cell 2,1")
      })

      expect Clock.monotonic() - start < 10s
      first_free = is_frozen[1..3].find(false) else 2
      kept_as = if is_frozen[0] { "rescued-{first_free + 1}.txt" } else { "drawing.txt" }
      expect file_text(kept_as) == stroked
    },
    () => tasks.each_index(5, f: at => if is_frozen[at] { freeze_in_save(names[at], 1m) }),
  )
}

test "E makes a new drawing's folder, and puts just puzzle.non in it" {
  run_as_written()
  Stdin.after(1s, "Eq")
  expect main() == 0
  expect folder_contents()
    == [`puzzle.non title "NOT READY"/width 3/height 2//rows/0/0//columns/0/0/0`]
}

test "a size of 0 is refused" {
  Env.arguments = ["cat", "--width", "0"]
  expect main() == 2
}

test "a mistyped size is refused, even for a saved drawing" {
  run_as_written()
  put_file("drawing.txt", small_drawing)
  (option, size) = each(("--width", "301"), ("--height", "99999999"))
  Env.arguments = ["cat", option, size]
  Stdin.after(1s, " q")
  expect main() == 2 and last_logged().contains("300") and saved() == small_drawing
}

test "a size from 1 to 300 is used, and any other is refused with the limit" (number: i128) {
  run_as_written()
  size = each(number, 300 + number % 3)
  option = each("--width", "--height")
  Env.arguments = ["cat", option, "{size}"]
  Stdin.after(1s, " q")
  if 1 <= size <= 300 {
    expect main() == 0
    expect size == if option == "--width" { saved().lines()[0].size } else { saved().lines().size }
  } else {
    expect main() == 2 and last_logged().contains("300") and not io.exists("cat")
  }
}

test "a ] that's refused leaves the step to redo" {
  run_as_written()
  Env.arguments = ["cat", "--width", "300", "--height", "1"]
  Stdin.after(1s, " u]")
  Stdin.after(2s, "rq")
  expect main() == 0 and saved() == "#{".".repeat(299)}\n"
}

test "a saved drawing that's over the limit can be shrunk, restored, drawn on and exported" {
  run_as_written()
  put_file("drawing.txt", ".".repeat(302))
  (keys, width) = each(("[", 301), ("[]", 301), ("[]u", 302))
  Stdin.after(1s, "{keys} eq")
  expect main() == 0 and saved() == "#{".".repeat(width - 1)}\n" and io.exists("cat/puzzle.txt")
}
