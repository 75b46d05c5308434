// Why the line solver overlooks no filling: each one is a walk along its own clue's pattern.
part of line_solver

// The pattern for a clue.
spec fn spelled(clue: [Int]) -> [Bool] {
  claim result.size >= 1

  last = clue.last() else return [false]
  spelled(clue[..clue.size - 1]) + solid(last) + [false]
}

spec fn solid(length: Int) -> [Bool] {
  claim result.size == max(length, 0) and every cell in result { cell }

  if length <= 0 { [] } else { solid(length - 1) + [true] }
}

// The cells after a gap, with each gap cut down to one cell. This is the part of the pattern that
// they walk over.
spec fn squeezed(cells: [Bool]) -> [Bool] {
  claim result.size >= 1 and result[result.size - 1] == ends_filled(cells)

  last = cells.last() else return [false]
  rest = cells[..cells.size - 1]
  if last or ends_filled(rest) { squeezed(rest) + [last] } else { squeezed(rest) }
}

spec fn place_after(filling: [Bool], count: Int) -> Int {
  if 0 <= count <= filling.size { squeezed(filling[..count]).size - 1 } else { 0 }
}

spec fn takes_step(filling: [Bool], pattern: [Bool], at: Int) -> Bool {
  from = place_after(filling, at)
  to = place_after(filling, at + 1)
  0 <= at < filling.size
    and 0 <= from <= to < pattern.size
    and pattern[to] == filling[at]
    and (to == from + 1 or (to == from and not pattern[to]))
}

spec fn walks(filling: [Bool], pattern: [Bool]) -> Bool {
  place_after(filling, 0) == 0
    and pattern.size - 2 <= place_after(filling, filling.size) < pattern.size
    and every at in 0..filling.size { takes_step(filling, pattern, at) }
}

spec fn fits(filling: [Bool], pattern: [Bool], known: [Mark]) -> Bool {
  walks(filling, pattern) and agrees(filling, known)
}

spec fn stays_within(filling: [Bool], reached: [List<Bool>]) -> Bool {
  every count, places in reached { places.get(place_after(filling, count)) == true }
}

proof fn squeezes_to_pattern(cells: [Bool]) {
  claim spelled(runs(cells)) == squeezed(cells) + if ends_filled(cells) { [false] } else { [] }

  if cells.size > 0 { squeezes_to_pattern(cells[..cells.size - 1]) }
}

proof fn squeezes_in_order(cells: [Bool], count: Int) {
  require 0 <= count <= cells.size
  claim squeezed(cells[..count]).is_prefix_of(squeezed(cells))

  if count < cells.size { squeezes_in_order(cells[..cells.size - 1], count) }
}

proof fn walks_its_pattern(filling: [Bool]) {
  claim walks(filling, spelled(runs(filling)))

  // The whole filling squeezes to the pattern, and each start of it to a start of the pattern.
  squeezes_to_pattern(filling)
  prove every at in 0..filling.size { takes_step(filling, spelled(runs(filling)), at) } by {
    squeezes_in_order(filling, at + 1)
  }
}
