// All that the setter makes, a picture and its starting cells, and the text that it's saved as.
import ./grid { Cell, Grid, Side }
import ./pictures { Picture }

// A starting cell has no value of its own. It tells what the picture has there, so the two agree.
pub type Drawing { pub readonly picture: Picture, pub readonly starts: Grid<Bool> }
  claim @starts.width == @picture.width and @starts.height == @picture.height

// Returns a drawing with no starting cells.
pub fn Drawing.new(take picture: Picture) -> Drawing {
  starts = grid.filled_by(picture.width, picture.height, _ => false)
  Drawing { picture, starts }
}

pub fn Drawing.with_ink_toggled(self, cell: Cell) -> Drawing {
  Drawing { picture: grid.toggled(@picture, cell), starts: @starts }
}

pub fn Drawing.with_start_toggled(self, cell: Cell) -> Drawing {
  claim result.picture == @picture
  claim every other: Cell {
    if @starts.has(other) {
      (result.starts.at(other) != @starts.at(other)) == (other == cell)
    }
  }

  Drawing { picture: @picture, starts: grid.toggled(@starts, cell) }
}

pub fn Drawing.with_starts_added(self, cells: [Cell]) -> Drawing {
  claim result.picture == @picture
  claim every cell: Cell {
    if @starts.has(cell) {
      result.starts.at(cell) == (@starts.at(cell) or cells.has(cell))
    }
  }

  var starts = @starts
  for cell in cells { starts.set(cell, true) }
  Drawing { picture: @picture, starts }
}

pub fn Drawing.filled_count(self) -> Int {
  @picture.rows.sum(row => row.count(is_filled => is_filled))
}

pub fn Drawing.start_count(self) -> Int { @starts.rows.sum(row => row.count(is_start => is_start)) }

// Crops or pads the drawing at its right and bottom edges.
pub fn Drawing.resized(self, width: Side, height: Side) -> Drawing {
  Drawing {
    picture: grid.filled_by(width, height, cell => @picture.has(cell) and @picture.at(cell)),
    starts: grid.filled_by(width, height, cell => @starts.has(cell) and @starts.at(cell)),
  }
}

table symbol(is_filled: Bool, is_start: Bool) -> u8 {
  true  | false => '#'
  false | false => '.'
  true  | true  => '@'
  false | true  => 'x'
}

pub fn to_text(drawing: Drawing) -> Text {
  claim not result.is_empty()

  var text = ""
  for y, row in drawing.picture.rows {
    for x, is_filled in row { text.push(symbol(is_filled, drawing.starts.rows[y][x])) }
    text.push('\n')
  }

  text
}

pub type ParseError = no_cells | bad_character(line_number: Int) | uneven(line_number: Int)

pub ParseError is Shown {
  fn text(self) -> LogLine {
    match self {
      :no_cells => "it has no cells"
      :bad_character(line_number) =>
        "line {line_number} has something other than # and . (or @ and x, for starting cells)"
      :uneven(line_number) => "line {line_number} isn't as long as the first"
    }
  }
}

// Reads what `to_text` writes. Blank space at the end, which editors add, is ignored.
pub fn parse(text: Str) -> Drawing {
  lines = text.trim_end().lines()
  height = Side.of(lines.size) else fail ParseError.no_cells
  for y, line in lines {
    if line.bytes.any(byte => byte is not '#' | '.' | '@' | 'x') {
      fail ParseError.bad_character(y + 1)
    }

    if line.size != lines[0].size { fail ParseError.uneven(y + 1) }
  }

  width = Side.of(lines[0].size) else fail ParseError.no_cells
  Drawing {
    picture: grid.filled_by(width, height, cell => lines[cell.y][cell.x] is '#' | '@'),
    starts: grid.filled_by(width, height, cell => lines[cell.y][cell.x] is '@' | 'x'),
  }
}
