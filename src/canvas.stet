// Paints a grid and its clues. The clues go to the right and below, so that the cells stay still
// while a stroke makes a clue longer or shorter.
import extra/tui { Frame, Style }
import ./clues { Clue, Clues }
import ./column_clues
import ./grid { Cell, Line }

// How to paint one cell. `glyph` is two columns wide.
pub data Look { glyph: Text, style: Style }

const muted = Style { dim: true }

// The part of one axis that's in view.
data Span { first: Int, end: Int }

// All of the cells are shown if that leaves room for the start of each clue. Otherwise they scroll,
// and a quarter of the room is kept for clues.
fn span_around(focus: Int, size: Int, room: Int) -> Span {
  if size <= room - 2 { return Span { first: 0, end: size } }
  count = min(size, max(room - room / 4, 1))
  first = (focus - count / 2).clamp(0, size - count)
  Span { first, end: first + count }
}

data Layout { xs: Span, ys: Span, margin: Int, cell_width: Int }

fn Layout.column_of(self, x: Int) -> Int { @margin + (x - @xs.first) * @cell_width }
fn Layout.row_of(self, y: Int) -> Int { 1 + y - @ys.first }

// Keeps `focus` in view, and highlights the clues of the `marked` lines.
pub fn draw(edit frame: Frame, given: Clues, focus: Cell, marked: [Line], look: fn(Cell) -> Look) {
  digits = "{given.height()}".size
  margin = digits + 1
  cell_width = max(digits, 2)  // A column's clue can have as many digits as the height.
  layout = Layout {
    xs: span_around(focus.x, given.width(), (frame.columns - margin) / cell_width),
    ys: span_around(focus.y, given.height(), frame.rows - 1),
    margin,
    cell_width,
  }

  draw_rulers(edit frame, layout, given)
  for y in layout.ys.first..layout.ys.end {
    for x in layout.xs.first..layout.xs.end {
      cell = look(Cell { x, y })
      frame.put(layout.column_of(x), layout.row_of(y), widened(cell.glyph, cell_width), cell.style)
    }

    draw_row_clue(edit frame, layout, y, given.rows[y], Style { reverse: marked.has(:row(y)) })
  }

  draw_column_clues(edit frame, layout, given, marked)
}

// A block is stretched, so that a run stays solid. Anything else is padded.
fn widened(glyph: Str, width: Int) -> Text {
  chars = glyph.char_list()
  if chars[0] == chars[1] { "{chars[0]}".repeat(width) } else { glyph.pad_start(width) }
}

// Numbers every row and every fifth column. An arrow says that there are more out of view.
fn draw_rulers(edit frame: Frame, layout: Layout, given: Clues) {
  for y in layout.ys.first..layout.ys.end {
    frame.put(0, layout.row_of(y), "{y + 1}".pad_start(layout.margin - 1), muted)
  }

  for x in layout.xs.first..layout.xs.end {
    if x == 0 or x % 5 == 4 {
      frame.put(layout.column_of(x), 0, "{x + 1}".pad_start(layout.cell_width), muted)
    }
  }

  if layout.ys.first > 0 { frame.put(0, 0, "↑", Style {}) }
  if layout.xs.first > 0 { frame.put(1, 0, "←", Style {}) }
  if layout.xs.end < given.width() {
    frame.put(layout.column_of(layout.xs.end) + 1, 0, "→", Style {})
  }

  if layout.ys.end < given.height() { frame.put(0, layout.row_of(layout.ys.end), "↓", Style {}) }
}

// A clue that doesn't fit loses whole numbers and ends in an ellipsis, so it's never misread.
fn draw_row_clue(edit frame: Frame, layout: Layout, y: Int, clue: Clue, style: Style) {
  column = layout.column_of(layout.xs.end) + 1
  var numbers = clues.numbers(clue), text = numbers.join(" ")
  while text.char_count() > frame.columns - column and numbers.pop() is not none {
    text = "{numbers.join(" ")}…"
  }

  frame.put(column, layout.row_of(y), text, style)
}

fn draw_column_clues(edit frame: Frame, layout: Layout, given: Clues, marked: [Line]) {
  // With room for only part of one cell, the edge would cut digits off.
  if layout.column_of(layout.xs.end) > frame.columns { return }

  top = layout.row_of(layout.ys.end)
  in_view = given.columns[layout.xs.first..layout.xs.end]
  for index, line in column_clues.arrange(in_view, layout.cell_width, frame.rows - top) {
    for at, slot in line {
      text = match slot {
        :blank => continue
        :number(digits) => digits
        :ellipsis => "…"
      }

      // Every other column is dimmed, which helps the eye to follow one down.
      x = layout.xs.first + at
      style = if marked.has(:column(x)) {
        Style { reverse: true }
      } else {
        Style { dim: x % 2 == 1 }
      }

      frame.put(layout.column_of(x), top + index, text.pad_start(layout.cell_width), style)
    }
  }
}
