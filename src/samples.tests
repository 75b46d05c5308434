// Pictures for the other tests.
import random
import ./grid
import ./pictures { Picture }

pub type SmallSide = Int where 1 <= it <= 7

// Stet generates these, and each stands for a picture of random cells.
pub data Sample { width: SmallSide, height: SmallSide, seed: u64 }

pub fn Sample.picture(self) -> Picture {
  var rng = random.new(@seed)
  tenths_filled = 2 + rng.below(6)
  grid.filled_by(@width, @height, _ => rng.below(10) < tenths_filled)
}

// Reads a picture whose rows are separated by spaces.
pub fn drawn(rows: Str) -> Picture {
  pictures.parse(rows.replace(" ", "\n")) catch e { panic("a test's picture is wrong: {e}") }
}

// Random pictures seldom take many rounds. The first of these takes 10, and the second stalls in 9.
pub const slow_to_solve = "....#.. #..#..# ##..##. .#...## ##.#... .###..."
pub const slow_to_stall = "#..#..# #.##..# .##.#.. ..#.##. #...#.. #......"

const cat_file: [u8] = embed "../examples/cat/drawing.txt"

pub fn cat() -> Picture { drawn(cat_file.utf8_lossy()) }
