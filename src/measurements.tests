import ./tokens { tokenize }

fn unit_in(text: Str) -> Unit? { unit_at(tokenize(text), 2) }

fn has_quantity(text: Str) -> Bool {
  all = tokenize(text)
  is_quantity(
    all,
    runs.read_run(all, all.find_where(token => token.kind == :number) else panic("")),
  )
}

test "units" {
  certain = each(
    "12 mm",
    "12\u{a0}µm",
    "12 μm",
    "12 Millimeters",
    "12 mm\nthick",
    "12°",
    "12 %",
    "12 lp/mm",
    "12-mm",
    "12 mm2",
    "12 mm-thick",
    "12 m",
    "12 m/s",
    "12 D",
    "12 in. from",
    "12 in thick",
    "12 inches",
    "12 feet",
  )
  expect unit_in(certain) == :certain
}

test "units that the number's own line doesn't show" {
  expect unit_in(each("12\nMillimeters", "12\nD is", "12 square\nmm", "12 in\nthick")) == :wrapped
}

test "words that may or may not be units" {
  expect unit_in(each("12 times", "12-element", "12\" thick", "12 pixels", "12× zoom")) == :possible
}

test "words that aren't units" {
  expect unit_in(each("12 in the barrel", "12 in. The", "12 x-axis", "12 a", "12\n\nmm", "12 is"))
    is none
}

test "quantities without units" {
  expect has_quantity(
    each(
      "f/12",
      "n = 12",
      "12 < v",
      "at -12",
      `r^{12}`,
      "16:9",
      "1/12",
      "at least 12",
      "is about 12",
      "an Abbe number between 20 and 40",
      "an f-number of 12",
      "has 12 thin blades",
      "less than 12",
    )
  )
}

test "numbers that may be parts" {
  expect not has_quantity(
    each(
      "between 12 and 14",
      "the rim of 12",
      "the rim of 12 faces the stop",
      "lens-12",
      "12",
      "(12)",
      "is above 12",
      "is thicker than 12",
    )
  )
}

test "rows of data" {
  expect is_data_row(tokenize(each("12  35.2  4.1  N-BK7", "| 14 (stop) | Infinity | 2.0 |")))
  expect not is_data_row(tokenize(each("12 is 3.5 thick", "12 (n=1.52)", "12 and 14", "12 3.5 mm")))
}
