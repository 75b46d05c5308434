// Why the line solver leaves no cell open without cause: each walk that it counts is a filling.
part of line_solver

// Whether a walk can go from one place to another as it passes the cell at `at`.
spec fn can_step(pattern: [Bool], known: [Mark], at: Int, from: Int, to: Int) -> Bool {
  0 <= at < known.size
    and 0 <= from <= to < pattern.size
    and (to == from + 1 or (to == from and not pattern[to]))
    and known[at].allows(pattern[to])
}

// Whether a walk can be at this place after `count` cells.
spec fn can_reach(pattern: [Bool], known: [Mark], count: Int, place: Int) -> Bool {
  if count <= 0 { return place == 0 }
  at = count - 1
  (can_step(pattern, known, at, place, place) and can_reach(pattern, known, at, place))
    or (can_step(pattern, known, at, place - 1, place) and can_reach(pattern, known, at, place - 1))
}

// Whether a walk that's at this place after `count` cells can go on to the end.
spec fn can_finish(pattern: [Bool], known: [Mark], count: Int, place: Int) -> Bool {
  decreases known.size - count

  if count >= known.size { return place >= pattern.size - 2 }
  next = place + 1
  (can_step(pattern, known, count, place, place) and can_finish(pattern, known, count + 1, place))
    or (can_step(pattern, known, count, place, next)
      and can_finish(pattern, known, count + 1, next))
}

// Whether these cells start the line, and take a walk as far as this place.
spec fn leads_to(cells: [Bool], pattern: [Bool], known: [Mark], place: Int) -> Bool {
  cells.size <= known.size
    and 0 <= place < pattern.size
    and agrees(cells, known[..cells.size])
    and squeezed(cells) == pattern[..place + 1]
}

spec fn has_single_gaps(pattern: [Bool]) -> Bool {
  pattern.first() == false
    and pattern.last() == false
    and every place in 1..pattern.size { pattern[place - 1] or pattern[place] }
}

proof fn step_leads_on(cells: [Bool], pattern: [Bool], known: [Mark], from: Int, to: Int) {
  require has_single_gaps(pattern), leads_to(cells, pattern, known, from)
  require can_step(pattern, known, cells.size, from, to)
  claim leads_to(cells + [pattern[to]], pattern, known, to)
}

// The cells of one walk that reaches this place.
spec fn walk_to(pattern: [Bool], known: [Mark], count: Int, place: Int) -> [Bool] {
  require has_single_gaps(pattern), count >= 0, can_reach(pattern, known, count, place)
  claim result.size == count and leads_to(result, pattern, known, place)

  if count == 0 { return [] }
  at = count - 1
  lingers = can_step(pattern, known, at, place, place) and can_reach(pattern, known, at, place)
  from = if lingers { place } else { place - 1 }
  start = walk_to(pattern, known, at, from)
  proof step_leads_on(start, pattern, known, from, place)
  start + [pattern[place]]
}

// The cells of one whole walk that begins with `start`.
spec fn walk_on(start: [Bool], pattern: [Bool], known: [Mark], place: Int) -> [Bool] {
  require has_single_gaps(pattern), leads_to(start, pattern, known, place)
  require can_finish(pattern, known, start.size, place)
  decreases known.size - start.size
  claim start.is_prefix_of(result) and agrees(result, known) and spelled(runs(result)) == pattern

  at = start.size
  if at == known.size {
    proof squeezes_to_pattern(start)
    return start
  }

  lingers = can_step(pattern, known, at, place, place) and can_finish(pattern, known, at + 1, place)
  to = if lingers { place } else { place + 1 }
  proof step_leads_on(start, pattern, known, place, to)
  walk_on(start + [pattern[to]], pattern, known, to)
}

proof fn solid_is_one_run(start: [Bool], length: Int) {
  require not ends_filled(start), length >= 1
  claim runs(start + solid(length)) == runs(start) + [length]

  if length > 1 { solid_is_one_run(start, length - 1) }
}

// A pattern is itself a line with that clue, so no two clues share one.
proof fn pattern_has_its_clue(clue: [Int]) {
  require every run in clue { run >= 1 }
  claim has_single_gaps(spelled(clue)) and runs(spelled(clue)) == clue

  if clue.last() is some(last) {
    pattern_has_its_clue(clue[..clue.size - 1])
    solid_is_one_run(spelled(clue[..clue.size - 1]), last)
  }
}

proof fn walk_is_filling(clue: [Int], known: [Mark], at: Int, place: Int) {
  require every run in clue { run >= 1 }
  require 0 <= at < known.size <= 1 << 48, 0 <= place < spelled(clue).size
  require can_reach(spelled(clue), known, at + 1, place)
  require can_finish(spelled(clue), known, at + 1, place)
  claim can_be(clue, known, at, spelled(clue)[place])

  pattern = spelled(clue)
  filling = walk_on(walk_to(pattern, known, at + 1, place), pattern, known, place)
  pattern_has_its_clue(runs(filling))
}
