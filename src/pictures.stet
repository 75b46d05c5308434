// The setter's drawing, and the text that it's saved as.
import ./grid { Cell, Grid, Side }

// A cell is true if it's filled.
pub type Picture = Grid<Bool>

pub fn blank(width: Side, height: Side) -> Picture { grid.filled_by(width, height, _ => false) }

pub fn is_blank(picture: Picture) -> Bool {
  claim result == every row in picture.rows {
    every is_filled in row { not is_filled }
  }

  picture.rows.all(row => not row.has(true))
}

pub fn toggled(picture: Picture, cell: Cell) -> Picture {
  claim result.width == picture.width and result.height == picture.height
  claim every other: Cell {
    if picture.has(other) { (result.at(other) != picture.at(other)) == (other == cell) }
  }

  var changed = picture
  changed.set(cell, not picture.at(cell))
  changed
}

// Crops or pads the picture at its right and bottom edges.
pub fn resized(picture: Picture, width: Side, height: Side) -> Picture {
  grid.filled_by(width, height, cell => picture.has(cell) and picture.at(cell))
}

pub fn to_text(picture: Picture) -> Text {
  var text = ""
  for row in picture.rows {
    for is_filled in row {
      text.push(if is_filled { '#' } else { '.' })
    }

    text.push('\n')
  }

  text
}

pub type ParseError = no_cells | bad_character(line_number: Int) | uneven(line_number: Int)

pub ParseError is Shown {
  fn text(self) -> LogLine {
    match self {
      :no_cells => "it has no cells"
      :bad_character(line_number) => "line {line_number} has something other than # and ."
      :uneven(line_number) => "line {line_number} isn't as long as the first"
    }
  }
}

// Reads what `to_text` writes. Blank space at the end, which editors add, is ignored.
pub fn parse(text: Str) -> Picture {
  lines = text.trim_end().lines()
  height = Side.of(lines.size) else fail ParseError.no_cells
  for y, line in lines {
    if line.bytes.any(byte => byte is not '#' | '.') { fail ParseError.bad_character(y + 1) }
    if line.size != lines[0].size { fail ParseError.uneven(y + 1) }
  }

  width = Side.of(lines[0].size) else fail ParseError.no_cells
  grid.filled_by(width, height, cell => lines[cell.y][cell.x] == '#')
}
