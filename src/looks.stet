// The glyphs and colors that say how a solver would fare with each cell.
import extra/tui { Color, Style }
import ./canvas { Look }
import ./solver

// The bands are fixed, so that a color means the same from one stroke or puzzle to the next.
// These stay different on a terminal with 16 colors, which shows the nearest that it has.
pub table Band | first_round: Int | title: Str | color: Color {
  first        | 1                | "1"        | :numbered(27)
  second       | 2                | "2"        | :numbered(44)
  middle       | 3                | "3-4"      | :numbered(41)
  late         | 5                | "5-7"      | :numbered(184)
  very_late    | 8                | "8+"       | :numbered(130)
}

pub const guess_style = Style { color: :red, bold: true }

// `round` is when deduction finds the cell, or none if it never does.
pub fn of_cell(is_filled: Bool, round: Int?) -> Look {
  found_in = round
    else return Look { glyph: if is_filled { "▒▒" } else { " ?" }, style: guess_style }
  if found_in == solver.start_round { return of_start(is_filled) }
  band = Band.all.last_where(band => band.first_round <= found_in) else panic("rounds start at 1")
  Look { glyph: if is_filled { "██" } else { " ·" }, style: Style { color: band.color } }
}

pub fn of_start(is_filled: Bool) -> Look {
  Look { glyph: if is_filled { "@@" } else { " x" }, style: Style { bold: true } }
}

pub fn of_cursor(is_filled: Bool) -> Look {
  Look { glyph: "[]", style: Style { bold: true, reverse: is_filled } }
}

// A suggestion to clear a filled cell or fill an empty one. The best is ranked 1.
pub fn of_fix(is_filled: Bool, rank: Int) -> Look {
  sign = if is_filled { "-" } else { "+" }
  Look { glyph: "{sign}{rank}", style: Style { color: :magenta, bold: true, reverse: is_filled } }
}

// A cell that the current hint settles.
pub fn of_just_found(is_filled: Bool) -> Look {
  Look {
    glyph: if is_filled { "##" } else { "><" },
    style: Style { bold: true, reverse: is_filled },
  }
}

// A cell that the hints haven't reached yet.
pub fn of_hidden() -> Look { Look { glyph: "░░", style: Style { dim: true } } }
