import file_details
import sim
import system { FakeDisk }
import tasks
import ./folders { file_text, put_file, saved }
import ./samples { Sample, drawn }

with Fs, Disk, FileInfo, FileControl = FakeDisk.new()

fn opened() -> Folder { open("cat", drawn("..")).0 }
fn on_disk() -> Drawing { open("cat", drawn("..")).1 }

test "a drawing that's saved is there the next time" {
  var folder = opened()
  folder.save(drawn("#. ##"))
  expect on_disk() == drawn("#. ##") and not folder.needs_save(drawn("#. ##"))
}

test "starting cells are saved and rescued with their picture" (sample: Sample) {
  var folder = opened()
  folder.save(Drawing(sample.picture()))
  folder.save(sample.drawing())
  expect on_disk() == sample.drawing()
  expect drawings.parse(file_text(folder.rescue(sample.drawing()))) == sample.drawing()
}

test "nothing is written until something is drawn" {
  var folder = opened()
  folder.save(drawn(".."))
  expect not io.exists("cat")
}

test "another program's change is left alone, even if it's a drawing that was saved earlier" {
  var folder = opened()
  folder.save(drawn("#."))
  folder.save(drawn("##"))
  theirs = each("#.\n", "shopping list", "")
  put_file("drawing.txt", theirs)
  expect folder.save(drawn(".#")) fails :changed_elsewhere

  // The last drawing that was saved is no longer there either.
  expect folder.save(drawn("##")) fails :changed_elsewhere
  expect saved() == theirs
}

test "of two sessions that save at once, one wins and the other is told" {
  var first = opened(), second = opened()
  winners = tasks.map([(first, drawn("#.")), (second, drawn(".#"))], ((session, drawing)) => {
    var folder = copy session
    folder.save(drawing) catch _ { return List<Drawing>() }
    [drawing]
  })

  expect winners[0] + winners[1] == [on_disk()]
}

test "after any disk faults, saving again works" {
  var folder = opened()
  simulate(
    () => for rows in ["#.", "##", ".#"] {
      folder.save(drawn(rows)) catch _ {}
    }
  )
  last = drawn(each("#.", "##", ".#", ".."))
  folder.save(last)
  expect on_disk() == last
}

test "a crash or a power cut leaves the old drawing or the new one" {
  var folder = opened()
  folder.save(drawn("#."))
  simulate(() => sim.with_crashes(() => {
    {
      var session = opened()
      session.save(drawn("## ##"))
    } catch _ {}
  }))

  Disk.restart(Sim.below(9))
  expect [drawn("#."), drawn("## ##")].has(on_disk())
}

test "a rescue file opens as the same drawing, once it's called drawing.txt" {
  expect opened().rescue(drawn("#. ##")) == "rescued-1.txt"
  io.rename("cat/rescued-1.txt", "cat/drawing.txt")
  expect on_disk() == drawn("#. ##")
}

test "a name isn't free if a folder, a link to nothing or a file that's off limits has it" {
  io.make_folders("cat/rescued-1.txt")
  file_details.make_symlink("nothing.txt", "cat/rescued-2.txt")
  put_file("rescued-3.txt", "#")
  file_details.chmod("cat/rescued-3.txt", 0)
  expect opened().rescue(drawn("#.")) == "rescued-4.txt" and not io.exists("cat/nothing.txt")
}

test "sessions that end together each get a rescue file of their own" {
  folder = opened()
  unsaved = [drawn("#."), drawn(".#"), drawn("##")]
  names = tasks.map(unsaved, drawing => folder.rescue(drawing))
  expect names.sorted() == ["rescued-1.txt", "rescued-2.txt", "rescued-3.txt"]
  expect names.map(name => drawings.parse(file_text(name))) == unsaved
}

test "whatever the disk does, a rescue harms no file, and one that's reported survives a power cut" {
  folder = opened()
  var rescued: List<(Text, Drawing)> = [(folder.rescue(drawn("##")), drawn("##"))]
  simulate(() => {
    outcomes = tasks.map([drawn("#."), drawn(".#")], drawing => {
      name = folder.rescue(drawing) catch _ { return List<(Text, Drawing)>() }
      [(name, drawing)]
    })

    rescued += outcomes[0] + outcomes[1]
  })

  Disk.restart(Sim.below(9))
  for (name, drawing) in rescued { expect drawings.parse(file_text(name)) == drawing }
}

fn non_text(rows: Str) -> Text { non_file.to_text(Puzzle(drawn(rows)).without_starts()) }

fn export_non(folder: Folder, rows: Str) { folder.export_non(Puzzle(drawn(rows)).without_starts()) }

test "whatever the disk does, puzzle.non is whole, and one that's reported survives a power cut" {
  folder = opened()
  export_non(folder, "#.")
  is_reported = simulate(() => sim.with_crashes(() => {
    export_non(folder, "## ##") catch _ { return false }
    true
  }))

  Disk.restart(Sim.below(9))
  found = file_text("puzzle.non")
  expect found == non_text("## ##") or (found == non_text("#.") and not is_reported)
}

test "of two sessions that export at once, one's file is left whole" {
  folder = opened()
  _ = tasks.all(() => export_non(folder, "#."), () => export_non(folder, "## ##"))
  expect [non_text("#."), non_text("## ##")].has(file_text("puzzle.non"))
}
