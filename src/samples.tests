// Drawings for the other tests.
import random
import ./drawings { Drawing }
import ./grid { Cell }
import ./pictures { Picture }

pub type SmallSide = Int where 1 <= it <= 7

// Stet generates these, and each stands for a picture of random cells.
pub data Sample { width: SmallSide, height: SmallSide, seed: u64 }

pub fn Sample.picture(self) -> Picture {
  var rng = random.new(@seed)
  tenths_filled = 2 + rng.below(6)
  grid.filled_by(@width, @height, _ => rng.below(10) < tenths_filled)
}

// Returns that picture with starting cells, which half of all seeds leave out.
pub fn Sample.drawing(self) -> Drawing {
  var rng = random.new(~@seed)
  one_in = [0, 0, 0, 3, 8, 20][rng.below(6)]
  rows = @picture().rows.map(row => row.map(is_filled => {
    symbols = if one_in > 0 and rng.below(one_in) == 0 { ["x", "@"] } else { [".", "#"] }
    copy symbols[Int(is_filled)]
  }))

  drawn(rows.map(row => row.join("")).join(" "))
}

// Reads a drawing whose rows are separated by spaces.
pub fn drawn(rows: Str) -> Drawing {
  drawings.parse(rows.replace(" ", "\n")) catch e { panic("a test's picture is wrong: {e}") }
}

// Fills or clears one cell by editing the drawing's text, which keeps a starting cell one.
pub fn redrawn(drawing: Drawing, cell: Cell) -> Drawing {
  var text = drawings.to_text(drawing).into_bytes()
  edit symbol = text[cell.y * (drawing.picture.width + 1) + cell.x]
  symbol = ".#x@"["#.@x".find(symbol) else panic("{cell} isn't in the drawing")]
  drawn(text.utf8_lossy())
}

// Random pictures seldom take many rounds. The first of these takes 10, and the second stalls in 9.
pub const slow_to_solve = "....#.. #..#..# ##..##. .#...## ##.#... .###..."
pub const slow_to_stall = "#..#..# #.##..# .##.#.. ..#.##. #...#.. #......"

const cat_file: [u8] = embed "../examples/cat/drawing.txt"

pub fn cat() -> Drawing { drawn(cat_file.utf8_lossy()) }

// S needs several turns for this, if it's 30 or more on a side.
pub fn diagonal(side: grid.Side) -> Drawing {
  Drawing(grid.filled_by(side, side, cell => cell.x == cell.y))
}
