import ./testing/annotations { expect_annotated }
import ./testing/drafts { first_run }
import ./testing/meant { expect_no_harm }
import ./tokens { tokenize }

// Returns the kind of the first citation in `text`, and how many numbers it covers.
fn cited(text: Str) -> (Citation, Int)? {
  tokens = tokenize(text)
  run = first_run(tokens)
  (citation, word) = try citation_of(tokens, run)
  (citation, cited_count(tokens, run, word))
}

test "figures, claims and formulas are cited" {
  one = each("FIG. 12", "Fig.12A", "figure\n12", "FIG 12", "claim 12", "condition (12)", "May 12")
  expect cited(one) == (:certain, 1)
  expect cited(each("FIGS. 10, 12 and 14", "Figures 10-12 or 14")) == (:certain, 3)
  expect cited("Table 12") == (:possible, 1)
}

test "a citation ends where its list does" {
  expect cited("In FIG. 3, 12 denotes") == (:certain, 1)
  expect cited("In FIGS. 3 and 4, 12 denotes") == (:certain, 2)
}

test "a citation doesn't reach into the next sentence" {
  expect cited(each("in the figure. 12 is", "FIG.\n\n12", "12", "the lens 12")) is none
}

test "items, notes and days are ordinals" {
  tokens = tokenize(each("12. A lens", "Claims\n12) A", "a stop.\n(12) A", "see [12]", "on 12 May"))
  expect is_ordinal(tokens, first_run(tokens))
}

test "a number that ends a wrapped sentence isn't an ordinal" {
  tokens = tokenize(each("faces the mirror\n12. It", "faces 12. It", "the mirror\n(12) and"))
  expect not is_ordinal(tokens, first_run(tokens))
}

test "figures and claims aren't mentions" {
  expect_annotated("""
    FIG. 12, FIGS. 12-16 and 18a, Figure 14 and claim 16 of U.S. Pat. No. 12,014,016
    12. The lens of claim 12, as in Section 12, column 12, lines 14-16, on May 12, 2020
    In FIG. 3, ?12 denotes the front element.
    the rotary table <30, the table <30, Table ?30, table ?12 and the sheet !12
    """)
}

test "a list of figures may run into the part that the sentence is about" {
  expect_annotated("""
    In FIGS. 1 to 3, ?12 denotes the front element. In FIGS. 1A-1C, ?18 is the stop.
    It's shown in FIG. 1 and ?12 denotes the front element.
    In FIGS. 12, 14 and 16, it's thin. FIGS. 1-3, 12 and 14 represent it, as in FIGS. 1, 12 and 14.
    The lens in FIGS. 12, 14 and 16 is thin. In FIGS. 12-16 light enters.
    """)
}

test "no way of citing figures hides the number that a sentence goes on with" {
  cited = each(
    "FIG. 1",
    "FIGS. 1 and 2",
    "FIGS. 1-3",
    "FIGS. 1 to 3",
    "FIGS. 1, 2",
    "FIGS. 1A-1C",
    "Figures 1(a)-1(c)",
    "FIGS. 1-3, 5-7",
    "FIGS. 1, 2, and 5 through 7",
    "Figs. 1/2",
    "Examples 1-3",
    "Tables 1-3",
  )
  for rest in [
    "@12 denotes it",
    "@12 is it",
    "@12 faces it",
    "@12 and @14 are thin",
    "@12, @14 and @16 are thin",
    "@12-@16 tilt",
  ] {
    expect_no_harm("In {cited}, {rest}.")
  }

  for joiner in [",", " and", ", and"] { expect_no_harm("See {cited}{joiner} @12 designates it.") }
}
