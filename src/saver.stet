// Decides when the drawing is saved. How it's saved is in storage.stet.
//
// A change is saved by the first of these that applies:
// 1. `before_showing`, at once, if the picture is large.
// 2. `on_timer`, a quarter of a second after the change.
// 3. `before_key`, if keys are keeping that timer from running, or Ctrl-Z is about to.
// 4. `put_away`, when the setter leaves.
//
// After a failure, drawing goes on under a warning, and the last three try again.
import extra/term_ui as ui
import extra/tui { Event }
import ./drawings { Drawing }
import ./storage { Folder }

const save_interval = 250ms

// Up to this size, a solve takes some 30 ms at worst, so a save can wait for its timer.
const max_quick_side = 100

pub type Saver {
  pub readonly folder: Folder,
  // Why the last save failed, or empty if it worked.
  pub readonly warning: Text = "",
  // From this time on, any change is saved before another key is handled.
  due: MonotonicTime = MonotonicTime.distant_past(),
}

pub fn Saver.new(take folder: Folder) -> Saver { Saver { folder } }

// A large picture may only be painted once it's saved, or under a warning. The 100 is README.md's
// promise, and is written out so that raising `max_quick_side` breaks the proof.
pub spec fn Saver.may_show(self, drawing: Drawing) -> Bool {
  max(drawing.picture.width, drawing.picture.height) <= 100
    or not @folder.needs_save(drawing)
    or not @warning.is_empty()
}

// Solving a large picture can hold up timers and painting for minutes, so its save can't be left
// for later. A small one's can, which spares quick strokes a wait for the disk.
pub fn Saver.before_showing(edit self, drawing: Drawing) {
  claim @may_show(drawing)

  if max(drawing.picture.width, drawing.picture.height) <= max_quick_side { return }
  if @warning.is_empty() and @folder.needs_save(drawing) { @save(drawing) }
}

// Call this in every pass of the view, since that's what keeps the timer running.
pub fn Saver.on_timer(edit self, drawing: Drawing) {
  if @folder.needs_save(drawing) and ui.every("save", save_interval) { @save(drawing) }
}

// Timers don't run while keys are waiting, or while Ctrl-Z has suspended the program.
pub fn Saver.before_key(edit self, drawing: Drawing, event: Event) {
  if Clock.monotonic() >= @due or event is :key(:char('z'), :ctrl) { @save(drawing) }
}

// Saves the drawing for the last time, or else rescues it. Returns what to tell the setter if it
// couldn't be saved.
pub fn Saver.put_away(edit self, drawing: Drawing) -> LogLine? {
  // It tries a rescue just when the save has failed, and only a save that works goes unreported.
  claim if result is none {
    Folder.save_on_exit(drawing: drawing) returned _ and Folder.rescue never called
  } else {
    Folder.rescue(drawing: drawing) called
  }

  claim before Folder.rescue(_, _) { Folder.save_on_exit failed _ }

  @folder.save_on_exit(drawing) catch unsaved {
    complaint: LogLine = "can't save the drawing, so it's printed above: {unsaved}"
    name = @folder.rescue(drawing) catch e {
      return "{complaint}; no rescue file could be written either: {e}"
    }

    return "{complaint}; a copy is in the puzzle's folder, as {name}"
  }

  none
}

fn Saver.save(edit self, drawing: Drawing) {
  @warning.clear()
  @folder.save(drawing) catch e { @warning = "Not saved: {e}" }
  @due = Clock.monotonic() + save_interval
}
