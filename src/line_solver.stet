// Finds all that one line's clue says about its cells, given those that are already known.
//
// The clue is spelled out as a pattern, with one gap around each run, so 2 1 becomes ".##.#.". To
// fill the line is to walk along the pattern, one place for each cell, lingering only on gaps. A
// cell is settled if every walk that fits the known cells gives it the same value.
import ./clues { Clue, Mark, ends_filled, runs }

part proofs/line_solver, proofs/line_solver_exhausts

pub spec fn agrees(filling: [Bool], marks: [Mark]) -> Bool {
  filling.size == marks.size and every at, mark in marks {
    (if mark is :filled { filling[at] }) and (if mark is :empty { not filling[at] })
  }
}

// Whether every way to fill a line that has this clue and agrees with `before` agrees with `after`.
pub spec fn follows(clue: [Int], before: [Mark], after: [Mark]) -> Bool {
  every filling: [Bool] {
    if runs(filling) == clue and agrees(filling, before) { agrees(filling, after) }
  }
}

// Whether some filling that has this clue and agrees with the marks gives a cell this value.
pub spec fn can_be(clue: [Int], marks: [Mark], at: Int, is_filled: Bool) -> Bool {
  any filling: [Bool] {
    runs(filling) == clue and agrees(filling, marks) and filling.get(at) == is_filled
  }
}

// Whether the clue has no more to give: any open cell that could be one thing could be the other.
pub spec fn is_exhausted(clue: [Int], marks: [Mark]) -> Bool {
  opaque

  every at, mark in marks {
    mark is not :unknown or can_be(clue, marks, at, true) == can_be(clue, marks, at, false)
  }
}

// Returns the known cells along with any that follow from them.
pub fn deduce(clue: Clue, known: [Mark]) -> List<Mark> {
  claim follows(clue, known, result)
  claim is_exhausted(clue, result)
  claim result.size == known.size
  claim every at, mark in known { mark is :unknown or result[at] == mark }

  pattern = pattern_of(clue)
  reached = places_reached(pattern, known)

  prove every filling: [Bool] {
    if runs(filling) == clue { walks(filling, pattern) }
  } by {
    walks_its_pattern(filling)
  }

  // Going back from the end, `live` keeps just the places from which a walk can finish.
  var marks = copy known, live = finishing_places(reached[known.size])
  for at in reverse 0..known.size {
    invariant every i, mark in known { mark is :unknown or marks[i] == mark }
    invariant every filling: [Bool] {
      if fits(filling, pattern, known) { live[place_after(filling, at)] and agrees(filling, marks) }
    }

    invariant every place, is_live in live {
      if is_live {
        can_reach(pattern, known, at, place) and can_finish(pattern, known, at, place)
      }
    }

    invariant every i in at..known.size {
      if marks[i] is :unknown {
        can_be(clue, known, i, true) == can_be(clue, known, i, false)
      }
    }

    // The live places give the cell just the values that it has in some filling.
    prove every place, is_live in live {
      if is_live { can_be(clue, known, at, pattern[place]) }
    } by {
      walk_is_filling(clue, known, at, place)
    }

    if known[at] is :unknown { marks[at] = common_mark(pattern, live) }
    live = step_back(pattern, live, reached[at])
  }

  marks
}

fn pattern_of(clue: Clue) -> List<Bool> {
  claim result == spelled(clue)

  var pattern: List<Bool> = [false]
  for run in clue {
    pattern.grow_by(run, true)
    pattern.push(false)
  }

  pattern
}

// A set of places in a pattern, with a flag for each.
type Places = List<Bool>

// Returns where a walk can be after no cells, after one, and so on to the end of the line.
fn places_reached(pattern: [Bool], known: [Mark]) -> List<Places> {
  claim result.size == known.size + 1 and every places in result { places.size == pattern.size }
  claim every filling: [Bool] {
    if fits(filling, pattern, known) { stays_within(filling, result) }
  }

  claim every count, places in result {
    every place, is_reached in places { is_reached == can_reach(pattern, known, count, place) }
  }

  var reached: List<Places> = [List.filled_by(pattern.size, place => place == 0)]
  for at, mark in known { reached.push(step_forward(pattern, reached[at], mark)) }

  reached
}

fn step_forward(pattern: [Bool], from: [Bool], mark: Mark) -> Places {
  List.filled_by(pattern.size, place => {
    arrives = place > 0 and from[place - 1]
    lingers = from[place] and not pattern[place]
    (arrives or lingers) and mark.allows(pattern[place])
  })
}

// A walk ends on the last run's last cell, or in the gap after it.
fn finishing_places(reached: [Bool]) -> Places {
  List.filled_by(reached.size, place => reached[place] and place >= reached.size - 2)
}

// Returns the places in `reached` that are one step before a place in `live`.
fn step_back(pattern: [Bool], live: [Bool], reached: [Bool]) -> Places {
  List.filled_by(pattern.size, place => {
    moves_on = place + 1 < pattern.size and live[place + 1]
    lingers = live[place] and not pattern[place]
    reached[place] and (moves_on or lingers)
  })
}

fn common_mark(pattern: [Bool], live: [Bool]) -> Mark {
  require live.size == pattern.size
  claim every place, is_live in live {
    if is_live { result.allows(pattern[place]) }
  }

  claim if result is :unknown {
    (any place, is_live in live { is_live and pattern[place] })
      == any place, is_live in live { is_live and not pattern[place] }
  }

  var can_be_filled = false, can_be_empty = false
  for place, is_live in live {
    invariant can_be_filled == any i in 0..place { live[i] and pattern[i] }
    invariant can_be_empty == any i in 0..place { live[i] and not pattern[i] }

    can_be_filled = can_be_filled or (is_live and pattern[place])
    can_be_empty = can_be_empty or (is_live and not pattern[place])
  }

  if can_be_filled == can_be_empty { :unknown } else if can_be_filled { :filled } else { :empty }
}
