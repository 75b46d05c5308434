// The picture that testers are to arrive at.
import ./grid { Grid, Side }

// A cell is true if it's filled.
pub type Picture = Grid<Bool>

pub fn blank(width: Side, height: Side) -> Picture { grid.filled_by(width, height, _ => false) }

pub fn is_blank(picture: Picture) -> Bool {
  claim result == every row in picture.rows {
    every is_filled in row { not is_filled }
  }

  picture.rows.all(row => not row.has(true))
}
