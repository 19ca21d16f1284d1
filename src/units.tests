import ./tokens { tokenize }

fn unit_in(text: Str) -> Unit? { unit_at(tokenize(text), 2) }

test "units" {
  certain = each(
    "12 mm",
    "12\u{a0}µm",
    "12 μm",
    "12 Millimeters",
    "12 mm\nthick",
    "12°",
    "12 %",
    "12 lp/mm",
    "12-mm",
    "12 mm2",
    "12 mm-thick",
    "12 m",
    "12 m/s",
    "12 D",
    "12 in. from",
    "12 in thick",
    "12 inches",
    "12 feet",
  )
  expect unit_in(certain) == :certain
}

test "units that the number's own line doesn't show" {
  expect unit_in(each("12\nMillimeters", "12\nD is", "12 square\nmm", "12 in\nthick")) == :wrapped
}

test "words that may or may not be units" {
  expect unit_in(each("12 times", "12-element", "12\" thick", "12 pixels", "12× zoom")) == :possible
}

test "words that aren't units" {
  expect unit_in(each("12 in the barrel", "12 in. The", "12 x-axis", "12 a", "12\n\nmm", "12 is"))
    is none
}
