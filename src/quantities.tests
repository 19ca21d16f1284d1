import ./testing/annotations { expect_annotated }
import ./testing/drafts { first_run }
import ./tokens { tokenize }

fn has_quantity(text: Str) -> Bool {
  tokens = tokenize(text)
  is_quantity(tokens, first_run(tokens))
}

test "a value, a ratio or a count is a quantity, though it has no unit" {
  expect has_quantity(
    each(
      "f/12",
      "n = 12",
      "12 < v",
      "at -12",
      `r^{12}`,
      "16:9",
      "1/12",
      "at least 12",
      "is about 12",
      "an Abbe number between 20 and 40",
      "an f-number of 12",
      "has 12 thin blades",
      "less than 12",
    )
  )
}

test "a number that may be a part's isn't a quantity" {
  expect not has_quantity(
    each(
      "between 12 and 14",
      "the rim of 12",
      "the rim of 12 faces the stop",
      "lens-12",
      "12",
      "(12)",
      "is above 12",
      "is thicker than 12",
    )
  )
}

test "a number that no part has needs no explanation" {
  expect_annotated(
    "the gap between 3 and 5, the stop 3 times, the iris uses 9 blades, the first 3 lenses"
  )
}

test "a bracketed unit, a patent's number, an f-number and a count aren't mentions" {
  expect_annotated("""
    the stop 18 [mm] away, the front element ?12 (mm) and the sensor 24 oz or 12 lbs, after 12 years
    US 12,345,678, at F 16 or Fno. 16, is preferably 12, needs 12 or more
    It consists of 14 thin elements in 12 groups, and holds 12 lenses.
    """)
}

test "a verb doesn't make a count of the number before it" {
  expect_annotated("The rim of ?12 tilts. The mirror !12 steps aside. So does element number ?12.")
}
