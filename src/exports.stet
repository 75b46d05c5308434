// The two exports, each of which returns what to tell the setter.
import ./puzzles { Puzzle }
import ./state { App }
import ./storage { Folder }

pub fn write_sheet(app: App) -> Text {
  app.saver.folder.export_sheet(app.shop.puzzle) catch e { return "Not exported: {e}" }
  "{exported_to(storage.sheet_name, app.shop.puzzle)}."
}

// Without its starting cells, a ready puzzle may not be ready.
pub fn write_non(app: App) -> Text {
  claim before Folder.export_non(_, exported) { exported.picture() == app.shop.puzzle.picture() }
  claim never uses files except [Folder.export_non]

  sent = app.shop.puzzle.without_starts()
  app.saver.folder.export_non(sent) catch e { return "Not exported: {e}" }
  caveat = if app.shop.puzzle.drawing.start_count() > 0 { " (clues only)" } else { "" }
  "{exported_to(storage.non_name, sent)}{caveat}."
}

fn exported_to(name: Str, sent: Puzzle) -> Text {
  "Exported to {name} in the puzzle's folder, marked {sent.verdict().label()}"
}
