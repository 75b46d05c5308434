import sim
import system { FakeDisk }
import tasks
import ./samples { drawn }

with Fs, Disk, FileInfo, FileControl = FakeDisk.new()

fn opened() -> Folder { open("cat", drawn("..")).0 }
fn on_disk() -> Picture { open("cat", drawn("..")).1 }

test "a drawing that's saved is there the next time" {
  var folder = opened()
  folder.save(drawn("#. ##"))
  expect on_disk() == drawn("#. ##") and not folder.needs_save(drawn("#. ##"))
}

test "nothing is written until something is drawn" {
  var folder = opened()
  folder.save(drawn(".."))
  expect not io.exists("cat")
}

test "another program's change is left alone, even if it's a drawing that was saved earlier" {
  var folder = opened()
  folder.save(drawn("#."))
  folder.save(drawn("##"))
  theirs = each("#.\n", "shopping list", "")
  io.save("cat/drawing.txt", theirs)
  expect folder.save(drawn(".#")) fails :changed_elsewhere

  // The last drawing that was saved is no longer there either.
  expect folder.save(drawn("##")) fails :changed_elsewhere
  expect io.read_text("cat/drawing.txt") == theirs
}

test "of two sessions that save at once, one wins and the other is told" {
  var first = opened(), second = opened()
  winners = tasks.map([(first, drawn("#.")), (second, drawn(".#"))], ((session, picture)) => {
    var folder = copy session
    folder.save(picture) catch _ { return List<Picture>() }
    [picture]
  })

  expect winners[0] + winners[1] == [on_disk()]
}

test "after any disk faults, saving again works" {
  var folder = opened()
  simulate(
    () => for rows in ["#.", "##", ".#"] {
      folder.save(drawn(rows)) catch _ {}
    }
  )
  last = drawn(each("#.", "##", ".#", ".."))
  folder.save(last)
  expect on_disk() == last
}

test "a crash or a power cut leaves the old drawing or the new one" {
  var folder = opened()
  folder.save(drawn("#."))
  simulate(() => sim.with_crashes(() => {
    {
      var session = opened()
      session.save(drawn("## ##"))
    } catch _ {}
  }))

  Disk.restart(Sim.below(9))
  expect [drawn("#."), drawn("## ##")].has(on_disk())
}
