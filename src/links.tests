// What opening, saving and both exports do when the folder or its files are links.
import file_details
import io
import tasks
import ./folders { file_text_if_any, folder_contents, put_file, saved }
import ./main { is_showing, last_logged, run_main, session_beside }
import ./screens { app_with, last_line_after, screen_after }

with main

test "a drawing.txt that's a link is refused, wherever it leads, and nothing is written" {
  run_as_written()
  for name in ["puzzle.txt", "puzzle.non", "v1.txt"] { put_file(name, "#.#\n...\n") }
  io.save("outside.txt", "#.#\n...\n")
  target: Path =
    each("puzzle.txt", "puzzle.non", "v1.txt", "missing.txt", "../outside.txt", "drawing.txt", ".")
  file_details.make_symlink(target, "cat/drawing.txt")
  changes_before = Fs.changes_tried
  Stdin.after(1s, "eE q")
  expect run_main() == 1 and last_logged().contains("drawing.txt is a link")
  expect Fs.changes_tried == changes_before
}

test "the folder may be a link" {
  run_as_written()
  put_file("drawing.txt", "...\n...\n...\n")
  file_details.make_symlink("cat", "kitten")
  Env.arguments = ["kitten"]
  Stdin.after(1s, " eEq")
  expect run_main() == 0 and saved() == "#..\n...\n...\n"
  expect io.list_names("cat") == ["drawing.txt", "puzzle.non", "puzzle.txt"]
}

test "a link to a missing folder opens blank, and the warning comes with the first change" {
  run_as_written()
  file_details.make_symlink("missing", "cat")
  Env.arguments = ["cat", "--width", "3", "--height", "1"]
  Stdin.after(2s, " ")
  code = session_beside(:quit, () => {
    _ = tasks.sleep(1.9s)
    expect is_showing("BLANK") and not is_showing("Not saved:")
    _ = tasks.sleep(1s)
    expect is_showing("Not saved:")
  })

  expect code == 1 and Stdout.out.ends_with("#..\n")
  expect last_logged().contains("no rescue file could be written")
}

test "a drawing.txt that's a hard link is saved, and its other name keeps the old drawing" {
  run_as_written()
  put_file("drawing.txt", "#.#\n...\n")
  file_details.make_hard_link("cat/drawing.txt", "cat/v1.txt")
  Stdin.after(1s, " q")
  expect run_main() == 0 and folder_contents() == ["drawing.txt ..#/...", "v1.txt #.#/..."]
}

test "strokes on a drawing.txt that has become a link are rescued" {
  run_as_written()
  put_file("drawing.txt", "...\n...\n...\n")
  Stdin.after(2s, " q")
  (code, _) = tasks.all(
    () => run_main(),
    () => {
      _ = tasks.sleep(1s)
      io.rename("cat/drawing.txt", "cat/v1.txt")
      file_details.make_symlink("v1.txt", "cat/drawing.txt")
    },
  )

  expect code == 1
  expect folder_contents()
    == ["drawing.txt .../.../...", "rescued-1.txt #../.../...", "v1.txt .../.../..."]

  // It's still a link.
  put_file("v1.txt", "#\n")
  expect saved() == "#\n"
}

test "a link named puzzle.non doesn't let E change another file" {
  var app = app_with("#.# ...")
  _ = screen_after(edit app, "e")
  put_file("drawing.txt", "#.#\n...\n")
  before = (file_text_if_any("drawing.txt"), file_text_if_any("puzzle.txt"))
  file_details.make_symlink(each("drawing.txt", "puzzle.txt"), "cat/puzzle.non")
  expect screen_after(edit app, "E").contains("Not exported:")
  expect (file_text_if_any("drawing.txt"), file_text_if_any("puzzle.txt")) == before
}

test "nothing is exported once drawing.txt has become a link" {
  put_file("drawing.txt", "#.#\n...\n")
  var app = app_with(".")
  io.rename("cat/drawing.txt", "cat/puzzle.non")
  file_details.make_symlink("puzzle.non", "cat/drawing.txt")
  expect last_line_after(edit app, each("E", "e")).starts_with("Not exported:")
  expect file_text_if_any("puzzle.non") == "#.#\n...\n" and file_text_if_any("puzzle.txt") is none
}

table FileName | text: Str {
  drawing      | "drawing.txt"
  sheet        | "puzzle.txt"
  non          | "puzzle.non"
  other        | "v1.txt"
}

type Link = symbolic | hard

// Moves a file, and leaves a link to it under its old name.
data Relinking { from: FileName, to: FileName, link: Link }

fn relink(step: Relinking) {
  if step.from == step.to { return }
  from: Path = "cat/{step.from.text}"
  to: Path = "cat/{step.to.text}"
  if file_details.metadata(from, follow: false) is none { return }
  if file_details.metadata(to, follow: false) is not none { return }
  io.rename(from, to)
  match step.link {
    :symbolic =>
      file_details.make_symlink_below(io.Folder.open_to_edit("cat"), step.from.text, step.to.text)
    :hard => file_details.make_hard_link(to, from)
  }
}

test "however the folder's files are linked, no export changes what drawing.txt holds" (
  steps: [Relinking; 6],
) {
  put_file("drawing.txt", "#.#\n...\n")
  var app = app_with(".")
  for step in steps { relink(step) }
  _ = screen_after(edit app, "eE")
  expect saved() == "#.#\n...\n"
}
