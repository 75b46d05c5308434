// A slow and obvious solver to test the real one against. It calls none of the real one's code.
import ./clues { Mark }
import ./drawings { Drawing }
import ./grid { Line }
import ./solver { Hint }

pub fn all_fillings(size: Int) -> List<List<Bool>> {
  List.filled_by(1 << size, bits => List.filled_by(size, at => (bits >> at) % 2 == 1))
}

pub fn run_lengths(cells: [Bool]) -> List<Int> {
  cells.split_where(is_filled => not is_filled).map(run => run.size).filter(size => size > 0)
}

pub fn mark_for(is_filled: Bool) -> Mark {
  if is_filled { :filled } else { :empty }
}

// Tries every way to fill a line that has the same clue as `truth`, and keeps what they agree on.
pub fn deduce_by_trying(truth: [Bool], known: [Mark]) -> List<Mark> {
  clue = run_lengths(truth)
  fitting = all_fillings(known.size).filter(filling => {
    for at, mark in known {
      if mark != :unknown and mark != mark_for(filling[at]) { return false }
    }

    run_lengths(filling) == clue
  })

  List.filled_by(known.size, at => {
    if fitting.all(filling => filling[at] == truth[at]) { mark_for(truth[at]) } else { :unknown }
  })
}

// `known` has the rows of what's known at the end, and `rounds` says when each cell was found,
// which is 0 for a starting cell.
pub data Outcome { known: List<List<Mark>>, rounds: List<List<Int?>>, hints: List<Hint> = [] }

pub fn Outcome.open_count(self) -> Int { @known.sum(row => row.count(mark => mark is :unknown)) }

// The starting cells are known at first. Each round goes over every row and then every column,
// until one changes nothing.
pub fn solve_by_trying(drawing: Drawing) -> Outcome {
  truth = drawing.picture.rows
  (width, height) = (truth[0].size, truth.size)
  var round = 0
  var outcome = Outcome {
    known: List.filled(height, List.filled(width, Mark.unknown)),
    rounds: List.filled(height, List<Int?>.filled(width, none)),
  }

  for y, row in drawing.starts.rows {
    for x, is_start in row {
      if is_start {
        (outcome.known[y][x], outcome.rounds[y][x]) = (mark_for(truth[y][x]), 0)
      }
    }
  }

  loop {
    round += 1
    hint_count = outcome.hints.size
    for y in 0..height { outcome.try_line(truth, :row(y), round) }
    for x in 0..width { outcome.try_line(truth, :column(x), round) }
    if outcome.hints.size == hint_count { return outcome }
  }
}

fn Outcome.try_line(edit self, truth: [List<Bool>], line: Line, round: Int) {
  places: List<(Int, Int)> = match line {
    :row(y) => List.filled_by(truth[0].size, x => (Int(x), y))
    :column(x) => List.filled_by(truth.size, y => (x, Int(y)))
  }

  before = places.map(((x, y)) => @known[y][x])
  after = deduce_by_trying(places.map(((x, y)) => truth[y][x]), before)
  if after == before { return }
  for at, (x, y) in places {
    if after[at] != before[at] { (@known[y][x], @rounds[y][x]) = (after[at], round) }
  }

  @hints.push(Hint { line, round, before, after })
}
