import ./testing/drafts { first_run }
import ./tokens { tokenize }

// Returns the kind of the first citation in `text`, and how many numbers it covers.
fn cited(text: Str) -> (Citation, Int)? {
  tokens = tokenize(text)
  run = first_run(tokens)
  (citation, word) = try citation_of(tokens, run)
  (citation, cited_count(tokens, run, word))
}

test "figures, claims and formulas are cited" {
  one = each("FIG. 12", "Fig.12A", "figure\n12", "FIG 12", "claim 12", "condition (12)", "May 12")
  expect cited(one) == (:certain, 1)
  expect cited(each("FIGS. 10, 12 and 14", "Figures 10-12 or 14")) == (:certain, 3)
  expect cited("Table 12") == (:possible, 1)
}

test "a citation ends where its list does" {
  expect cited("In FIG. 3, 12 denotes") == (:certain, 1)
  expect cited("In FIGS. 3 and 4, 12 denotes") == (:certain, 2)
}

test "a citation doesn't reach into the next sentence" {
  expect cited(each("in the figure. 12 is", "FIG.\n\n12", "12", "the lens 12")) is none
}

test "items, notes and days are ordinals" {
  tokens = tokenize(each("12. A lens", "Claims\n12) A", "a stop.\n(12) A", "see [12]", "on 12 May"))
  expect is_ordinal(tokens, first_run(tokens))
}

test "a number that ends a wrapped sentence isn't an ordinal" {
  tokens = tokenize(each("faces the mirror\n12. It", "faces 12. It", "the mirror\n(12) and"))
  expect not is_ordinal(tokens, first_run(tokens))
}
