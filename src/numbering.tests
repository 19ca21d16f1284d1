import ./families { Positive }
import ./references { Owners }

fn numbered(
  order: [Size],
  owners: Owners,
  start: Positive,
  step: Positive,
  kept: [Size] = [],
) -> Numbering? {
  Numbering.new(Roster { order: copy order, owners, kept: copy kept }, Steps { start, step })
}

fn sample() -> Numbering {
  numbered([30, 12, 14], Map(), 10, 2) else panic("the numbers are small")
}

test "parts are numbered in order, and suffixes follow" {
  expect sample().renumbered(Label { number: 30 }) == Label { number: 10 }
  expect sample().renumbered(Label { number: 14, suffix: "b" }) == Label { number: 14, suffix: "b" }
  expect sample().renumbered(Label { number: 10 }) is none
}

test "only the parts' new numbers are given out" {
  number: Size = each(0..40)
  expect sample().gives_out(number) == (number is 10 | 12 | 14)
}

test "a range is kept if its new numbers rise and skip no part" {
  expect sample().keeps_range([30, 12, 14])
  expect not sample().keeps_range([30, 14]) and not sample().keeps_range([12, 30])
}

// The lens 110 has a face 111 and a rim 150, and the stop 120 comes first.
fn with_members(start: Positive, step: Positive) -> Numbering {
  owners = Map.of_pairs<Size, Size>([(111, 110), (150, 110)])
  numbered([150, 120, 111, 110, 130], owners, start, step) else panic("the numbers are small")
}

test "a family moves as one, and the next starts at the first step above it" {
  (start, step, expected) = each(
    (10, 2, [10, 12, 13, 52, 54]),
    (10, 1, [10, 11, 12, 51, 52]),
    (5, 40, [5, 45, 46, 85, 125]),
    (5, 41, [5, 46, 47, 86, 87]),
  )
  plan = with_members(start, step)
  for at, number in [120, 110, 111, 150, 130] {
    expect plan.renumbered(Label { number })?.number == expected[at]
  }

  for number in 0..200 { expect plan.gives_out(number) == expected.has(number) }
}

test "a range may pass over members, but can't take in both a part and its owner" {
  plan = with_members(10, 2)
  expect plan.keeps_range([120, 110, 130]) and plan.keeps_range([111, 150, 130])
  expect not plan.keeps_range([111, 130]) and not plan.keeps_range([120, 150])
  expect not plan.keeps_range([120, 110, 150])
}

test "numbers that would overflow are refused" {
  expect numbered([1], Map(), Size.largest(), 1) is not none
  expect numbered([1, 2], Map(), Size.largest(), 1) is none

  owners = Map.of_pairs<Size, Size>([(3, 1)])
  expect numbered([1, 3], owners, Size.largest() - 2, Int.max_value()) is not none
  expect numbered([1, 3], owners, Size.largest() - 1, 1) is none
}

test "numbers that a kept one pushes too far are refused, but the kept one isn't" {
  top = Size.largest()
  expect numbered([top, 1], Map(), top, 1, [top]) is none
  expect numbered([5, 1], Map(), 5, Int.max_value(), [5]) is none
  expect numbered([top, 1], Map(), top - 1, 1, [top]) is not none
  expect numbered([top], Map(), Int.max_value(), Int.max_value(), [top]) is not none
}
