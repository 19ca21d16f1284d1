import ./testing/drafts { first_run }
import ./tokens { tokenize }

fn has_quantity(text: Str) -> Bool {
  tokens = tokenize(text)
  is_quantity(tokens, first_run(tokens))
}

test "a value, a ratio or a count is a quantity, though it has no unit" {
  expect has_quantity(
    each(
      "f/12",
      "n = 12",
      "12 < v",
      "at -12",
      `r^{12}`,
      "16:9",
      "1/12",
      "at least 12",
      "is about 12",
      "an Abbe number between 20 and 40",
      "an f-number of 12",
      "has 12 thin blades",
      "less than 12",
    )
  )
}

test "a number that may be a part's isn't a quantity" {
  expect not has_quantity(
    each(
      "between 12 and 14",
      "the rim of 12",
      "the rim of 12 faces the stop",
      "lens-12",
      "12",
      "(12)",
      "is above 12",
      "is thicker than 12",
    )
  )
}
