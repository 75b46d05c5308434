import ./model

table mark_of(char: Char) -> Mark {
  '#'  => :filled
  '.'  => :empty
  else => :unknown
}

fn marks(text: Str) -> List<Mark> { text.char_list().map(char => mark_of(char)) }

test "a long run overlaps itself" { expect deduce([4], marks("??????")) == marks("??##??") }

test "a clue that just fits settles the line" {
  expect deduce([2, 1], marks("????")) == marks("##.#")
  expect deduce([], marks("???")) == marks("...")
}

test "known cells narrow the rest" {
  expect deduce([3], marks("?#??????")) == marks("?##?....")
  expect deduce([1, 2], marks("???.?.???")) == marks("???.?.?#?")
  expect deduce([2, 2], marks("???.?.???")) == marks("?#?...?#?")
}

test "a gap is found that sliding the runs to each end would miss" {
  expect deduce([1, 1], marks("???#???")) == marks("??.#.??")
}

test "a clue that can't fit settles nothing" { expect deduce([3], marks("?.??")) == marks("?.??") }

test "a line can be long" {
  expect deduce([150], List.filled(200, Mark.unknown)).count(mark => mark is :filled) == 100
}

fn expect_same_as_model(truth: [Bool], is_shown: [Bool]) {
  known: List<Mark> = List.filled_by(truth.size, at => {
    if is_shown[at] { model.mark_for(truth[at]) } else { :unknown }
  })

  expect deduce(clues.clue_of(truth), known) == model.deduce_by_trying(truth, known)
}

test "deduction agrees with trying every filling, on every line of up to 6 cells" {
  fillings = model.all_fillings(each(1..=6))
  for truth in fillings {
    for is_shown in fillings { expect_same_as_model(truth, is_shown) }
  }
}

test "deduction agrees with trying every filling, on lines of 11 cells" (
  truth: [Bool; 11],
  dice: [u8; 11],
) {
  expect_same_as_model(truth, dice.map(die => die % 4 == 1))
}
