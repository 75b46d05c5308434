// The folder that holds one puzzle's files.
import file_changes { Snapshot }
import file_details
import io
import system { Disk }
import ./drawings { Drawing }
import ./non_file
import ./puzzles { Puzzle }
import ./sheet

const drawing_name = "drawing.txt"
pub const sheet_name = "puzzle.txt"
pub const non_name = "puzzle.non"

// How long to wait for another session that's writing the same file. It may be frozen, and no key
// works meanwhile.
const longest_wait = 50ms

pub type Folder {
  path: Path,
  // The drawing that needs no saving, or none if a failed save has left the file in doubt.
  saved: Drawing?,
  // What this session has read from the file or may have written there. Anything else in it is
  // somebody else's work.
  own_contents: List<List<u8>>,
  has_written: Bool = false,
}

pub type StorageError = unreadable(drawings.ParseError) | linked | changed_elsewhere | busy

pub StorageError is Shown {
  fn text(self) -> LogLine {
    match self {
      :unreadable(reason) => "{drawing_name} isn't a drawing: {reason}"
      :linked => "drawing.txt is a link, and has to be an ordinary file"
      :changed_elsewhere => "another program has changed {drawing_name}"
      :busy => "another program is in the middle of saving {drawing_name}"
    }
  }
}

fn drawing_path(folder: Path) -> Path { "{folder}/{drawing_name}" }

// Returns the folder and its drawing, or `fresh` if it has none yet. This writes nothing.
pub fn open(path: Path, take fresh: Drawing) -> (Folder, Drawing) {
  refuse_linked_drawing(path)
  contents = io.read(drawing_path(path)) catch io.Error { reason: :missing, .. } {
    return (Folder { path, saved: fresh, own_contents: [] }, fresh)
  }

  drawing = drawings.parse(contents.utf8_lossy()) catch e { fail StorageError.unreadable(e) }
  (Folder { path, saved: drawing, own_contents: [contents] }, drawing)
}

// A link could lead to a file that an export replaces.
fn refuse_linked_drawing(folder: Path) {
  found = file_details.metadata(drawing_path(folder), follow: false)
  if found?.kind == :link { fail StorageError.linked }
}

pub fn Folder.needs_save(self, drawing: Drawing) -> Bool { @saved != drawing }

// Replaces drawing.txt, unless it holds somebody else's work. That takes two looks at the file:
// 1. This one asks whether its contents are the session's own. It comes before the new text is
//    counted as such, and before any wait for another session.
// 2. Another program could still write before this session gets its turn, so `replace_if_unchanged`
//    then asks whether the file is still as it was seen.
pub fn Folder.save(edit self, drawing: Drawing) {
  // A drawing only counts as saved once its text has been written, and after a failure none does.
  claim if succeeds { @saved == drawing } else { @saved is none }
  claim if succeeds and old @saved != drawing {
    any replace_if_unchanged(_, path, written) returned _ {
      path == drawing_path(@path) and written == drawings.to_text(drawing).bytes
    }
  }

  // It only replaces what this session has read or written.
  claim before replace_if_unchanged(replaced, _, _) {
    if replaced.bytes is some(found) { (old @own_contents).has(found) }
  }

  claim never uses files except [io.make_folders, file_changes.snapshot, replace_if_unchanged]

  if not @needs_save(drawing) { return }
  @saved = none
  io.make_folders(@path)
  file = drawing_path(@path)
  seen = file_changes.snapshot(file)
  if seen.bytes is some(found) and not @own_contents.has(found) {
    fail StorageError.changed_elsewhere
  }

  // A save can fail after it has replaced the file, so until it succeeds, either may be there.
  contents = drawings.to_text(drawing).into_bytes()
  @own_contents.push_unique(contents)
  replace_if_unchanged(seen, file, contents)
  @saved = drawing
  @own_contents = [contents]
  @has_written = true
}

// Snapshot's own method waits for its turn without end, and a deadline around it would also cut off
// a slow disk's syncs. This limits just the wait.
fn replace_if_unchanged(seen: Snapshot, file: Path, contents: [u8]) {
  proved require not contents.is_empty()
  claim if succeeds {
    any io.update(path, _, _, _) returned _ { path == file }
  }

  // A claim can't name what a closure gives back to `io.update`, so this one looks at the disk. A
  // file that already has these bytes isn't written again.
  claim if succeeds and seen.bytes != contents {
    any Disk.write_at(_, _, written) returned :done { written == contents }
  }

  claim never uses files except [io.update]

  io.update(file, wait: longest_wait, f: found => {
    claim if found == seen.bytes { succeeds and result == contents } else { fails }

    if found != seen.bytes { fail StorageError.changed_elsewhere }
    copy contents
  }) catch io.Error { reason: :busy, .. } {
    fail StorageError.busy
  }
}

// Like `save`, but looks again at a file that this session has written, since another program may
// have replaced or removed it.
pub fn Folder.save_on_exit(edit self, drawing: Drawing) {
  claim if succeeds { Folder.save(drawing: drawing) returned _ }
  claim never uses files except [file_changes.snapshot, Folder.save]

  if @has_written {
    seen = file_changes.snapshot(drawing_path(@path))
    if seen.bytes != drawings.to_text(drawing).into_bytes() { @saved = none }
  }

  @save(drawing)
}

// Writes a drawing that can't be saved to a file of its own, and returns that file's name.
pub fn Folder.rescue(self, drawing: Drawing) -> Text {
  claim if succeeds {
    any io.save_new(_, written, _) returned _ { written == drawings.to_text(drawing).bytes }
  }

  // Neither of these replaces a file, even one that another session is just creating.
  claim never uses files except [io.make_folders, io.save_new]

  io.make_folders(@path)
  contents = drawings.to_text(drawing)
  var number = 1
  loop {
    name = "rescued-{number}.txt"
    io.save_new("{@path}/{name}", contents, wait: longest_wait) catch e {
      if e.reason is not :exists | :busy { fail e }
      number += 1
      continue
    }

    return name
  }
}

// The clues and the hints go in one file, so that they're always for the same drawing.
pub fn Folder.export_sheet(self, puzzle: Puzzle) {
  @write_export("{@path}/{sheet_name}", sheet.to_text(puzzle))
}

pub fn Folder.export_non(self, puzzle: Puzzle) {
  proved require puzzles.has_no_starts(puzzle)

  // It writes no other file, and only succeeds once the puzzle's text has been written.
  claim before io.save(path, _, _) { path == @non_path() }
  claim if succeeds {
    any io.save(_, written, _) returned _ { written == non_file.to_text(puzzle).bytes }
  }

  claim never uses files except [files.read, io.make_folders, io.save]

  @write_export(@non_path(), non_file.to_text(puzzle))
}

fn Folder.write_export(self, file: Path, text: Str) {
  refuse_linked_drawing(@path)
  io.make_folders(@path)
  io.save(file, text)
}

fn Folder.non_path(self) -> Path { "{@path}/{non_name}" }
