// Reads and writes the files in the tests' puzzle folder, which is called cat.
import io

pub fn put_file(name: Str, text: Str) {
  io.make_folders("cat")
  io.save("cat/{name}", text)
}

pub fn file_text(name: Str) -> Text { io.read_text("cat/{name}") }

pub fn file_text_if_any(name: Str) -> Text? {
  if io.exists("cat/{name}") { file_text(name) } else { none }
}

pub fn saved() -> Text { file_text("drawing.txt") }

// Returns each file in the folder, as in "drawing.txt #../...".
pub fn folder_contents() -> List<Text> {
  if not io.exists("cat") { return [] }
  io.list_names("cat").map(name => "{name} {file_text(name).lines().join("/")}")
}
