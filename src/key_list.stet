// The list of keys that ? opens.
import extra/term_ui as ui

const listing = """
  arrows, h j k l        move
  Space                  fill or clear the cell
  Shift-arrows, H J K L  move, and copy the cell along
  [ ]  \{ }               narrower, wider, shorter, taller
  s                      make or unmake a starting cell
  S                      add starting cells until it's ready
  C                      remove all the starting cells
  u  r                   undo, redo
  n                      go to the next suggested change
  t                      step through the hints
  Home  End              go to the first or the last hint
  e                      export the puzzle and its hints
  E                      export a .non file, for an app
  q                      quit (the drawing saves itself)
  """

pub fn show(edit is_open: Bool) {
  ui.dialog("help", "Keys", width: :fixed(62), gap: 1, () => {
    ui.text(listing)
    ui.label("Press any key to go back.", style: ui.theme().muted)
    ui.on_event(event => {
      if event is not :key(_, :plain) { return false }
      is_open = false
      true
    })
  })
}
