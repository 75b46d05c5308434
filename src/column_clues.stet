// Arranges the clues under the grid. A number is set to the right of its column, so one that's as
// wide as a cell would touch a number to its left. One of the two then drops to a lower line.
import ./clues { Clue }

// What one line of the screen shows under one column.
pub type Slot = blank | number(Text) | ellipsis

// Returns `line_count` lines, each with a slot for each column. A clue that doesn't fit loses whole
// numbers and ends in an ellipsis.
pub fn arrange(columns: [Clue], cell_width: Int, line_count: Int) -> List<List<Slot>> {
  // A number that follows another leaves a blank at the start of its cell.
  claim every line in result {
    every x in 1..line.size {
      if line[x - 1] is :number(_) and line[x] is :number(digits) { digits.size < cell_width }
    }
  }

  numbers = columns.map(clue => clues.numbers(clue))
  var lines = List<List<Slot>>(), shown = List.filled(columns.size, 0)
  for index in 0..line_count {
    var line = List.filled(columns.size, Slot.blank)

    // The clues that have shown least go first, so that a long one can't hold its neighbor back.
    for x in List.filled_by(columns.size, at => at).sorted_by(at => shown[at]) {
      number = numbers[x].get(shown[x]) else continue
      fits = has_room(line, x, number, cell_width)
      if index == line_count - 1 and (not fits or shown[x] + 1 < numbers[x].size) {
        line[x] = :ellipsis
      } else if fits {
        line[x] = :number(number)
        shown[x] += 1
      }
    }

    lines.push(line)
  }

  lines
}

fn has_room(line: [Slot], x: Int, number: Str, cell_width: Int) -> Bool {
  touches_left = number.size >= cell_width and line.get(x - 1) is some(:number(_))
  touches_right = line.get(x + 1) is some(:number(next)) and next.size >= cell_width
  not touches_left and not touches_right
}

test "neighbors that would touch take turns" {
  expect arrange([[1, 2, 3, 4], [10]], 2, 4) == [
    [:number("1"), :blank],
    [:blank, :number("10")],
    [:number("2"), :blank],
    [:ellipsis, :blank],
  ]
}
