fn sample() -> Numbering {
  Numbering.new([30, 12, 14], Map(), 10, 2) else panic("the numbers are small")
}

test "parts are numbered in order, and suffixes follow" {
  expect sample().renumbered(Label { number: 30 }) == Label { number: 10 }
  expect sample().renumbered(Label { number: 14, suffix: "b" }) == Label { number: 14, suffix: "b" }
  expect sample().renumbered(Label { number: 10 }) is none
}

test "only the parts' new numbers are given out" {
  number: Size = each(0..40)
  expect sample().gives_out(number) == (number is 10 | 12 | 14)
}

test "numbers are consecutive if they rise and skip no part" {
  expect sample().is_consecutive([10, 12, 14])
  expect not sample().is_consecutive([10, 14]) and not sample().is_consecutive([12, 10])
}

test "numbers that would overflow are refused" {
  expect Numbering.new([1], Map(), Size.largest(), 1) is not none
  expect Numbering.new([1, 2], Map(), Size.largest(), 1) is none
}
