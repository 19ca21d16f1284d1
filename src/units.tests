import ./tokens { tokenize }

fn unit_in(text: Str) -> Unit? { unit_at(tokenize(text), 2) }

test "a listed unit on the number's own line is certain" {
  certain = each(
    "12 mm",
    "12\u{a0}µm",
    "12 μm",
    "12 Millimeters",
    "12 mm\nthick",
    "12°",
    "12 %",
    "12 lp/mm",
    "12-mm",
    "12 mm2",
    "12 mm-thick",
    "12 m",
    "12 m/s",
    "12 D",
    "12 in. from",
    "12 in thick",
    "12 inches",
    "12 feet",
  )
  expect unit_in(certain) == :certain
}

test "a unit that the number's own line doesn't show is wrapped" {
  expect unit_in(each("12\nMillimeters", "12\nD is", "12 square\nmm", "12 in\nthick")) == :wrapped
}

test "a word with another reading is only a possible unit" {
  expect unit_in(each("12 times", "12-element", "12\" thick", "12 pixels", "12× zoom")) == :possible
}

test "an everyday word, or a unit in the next paragraph, isn't a number's unit" {
  expect unit_in(each("12 in the barrel", "12 in. The", "12 x-axis", "12 a", "12\n\nmm", "12 is"))
    is none
}
