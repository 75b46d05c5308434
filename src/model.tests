// A slow and obvious solver to test the real one against. It calls none of the real one's code.
import ./line_solver { Mark }

pub fn all_fillings(size: Int) -> List<List<Bool>> {
  List.filled_by(1 << size, bits => List.filled_by(size, at => (bits >> at) % 2 == 1))
}

pub fn run_lengths(cells: [Bool]) -> List<Int> {
  cells.split_where(is_filled => not is_filled).map(run => run.size).filter(size => size > 0)
}

pub fn mark_for(is_filled: Bool) -> Mark {
  if is_filled { :filled } else { :empty }
}

// Tries every way to fill a line that has the same clue as `truth`, and keeps what they agree on.
pub fn deduce_by_trying(truth: [Bool], known: [Mark]) -> List<Mark> {
  clue = run_lengths(truth)
  fitting = all_fillings(known.size).filter(filling => {
    for at, mark in known {
      if mark != :unknown and mark != mark_for(filling[at]) { return false }
    }

    run_lengths(filling) == clue
  })

  List.filled_by(known.size, at => {
    if fitting.all(filling => filling[at] == truth[at]) { mark_for(truth[at]) } else { :unknown }
  })
}

// Goes over every row and column until nothing changes, and returns the rows of what's known.
pub fn solve_by_trying(truth: [List<Bool>]) -> List<List<Mark>> {
  var known = truth.map(row => row.map(_ => Mark.unknown))
  loop {
    before = known
    for y, row in truth { known[y] = deduce_by_trying(row, known[y]) }
    for x in 0..truth[0].size {
      column = deduce_by_trying(truth.map(row => row[x]), known.map(row => row[x]))
      for y, mark in column { known[y][x] = mark }
    }

    if known == before { return known }
  }
}
