import ./draft
import ./renumbering

fn problems_in(text: Str) -> List<Text> {
  draft.read(text).problems.map(problem => problem.message("d"))
}

fn names_in(text: Str) -> List<Text> { draft.read(text).catalog.parts.map((_, part) => part.name) }

// Each number in these is 4, which is also the number of a lens below.
const starts: List<Text> = [
  "λ/4",
  "4°",
  "4D",
  "4f",
  "Nd:YAG",
  "f/4.4",
  "4-element",
  "4/4 wave",
  "4:4",
  "4%",
  "4mm",
  `4/4"`,
  "+4 diopter",
  "Cr4+:YAG",
  "R+G",
  "R&D",
  "I.R.",
  "CO₂",
  "4,444-nm",
  "¼-wave",
  "thin λ/4",
  "4° λ/4",
  "4-nm Nd:YAG",
  "4D time of flight",
  "lens 4D",
  "lens 4th",
  "lens4",
]

test "any word of a name but the last may hold digits and signs" {
  start = each(starts)
  for mark in ["# rim 12", "a # rim (12)", "# rim “12”", "#\nrim 12a", "# rims 12 and 14"] {
    for words in [start, start.replace(" ", "\n")] {
      text = "A \{{mark.replace("#", words)}} tilts."
      expect (text, problems_in(text)) == (text, [])
      expect spelling_of(names_in(text)[0]) == spelling_of("{start} rim")
    }
  }
}

test "a bare number, a word in brackets and a last word with digits are still reported" {
  name = each(
    "50 mm lens",
    "1.5 inch lens",
    "1,000 mm lens",
    "λ/4 5 plate",
    "half-wave (λ/2) plate",
    "(thin) λ/2 plate",
    "“flat” λ/2 plate",
    "R & D lens",
    "thin, λ/2 plate",
    "lens 3a, plate",
    "λ/4-plate",
    "sensor 3D",
  )
  found = draft.read("\{{name} 12}")
  expect found.catalog.parts.is_empty() and found.problems[0].trouble is :bad_mark(_)
}

test "a formula's braces aren't marks" {
  formula = each(
    `{1 + k}`,
    `{λ/4 + δ 2}`,
    `{2π sin 30}`,
    `{n+1 choose 2}`,
    `{x^2 over 2}`,
    `{1+k cr 2}`,
    `{i=1 to 12}`,
    `r^{λ/4 plate 2}`,
    `\frac{2n-1 ab 2}{λ/4}`,
  )
  expect names_in(formula) == [] and problems_in(formula) == []
}

// Renumbers `text`, in which # is the name and each @ stands before a part's number.
fn expect_renumbered(name: Str, text: Str) {
  meant = "A \{lens @4}, a \{# @12}.\n\n{text}".replace("#", name)
  renumbered = renumbering.renumber(meant.replace("@", ""), 100, 10)
  expect renumbered.text == meant.replace("@4", "100").replace("@12", "110")
}

test "renumbering never changes a name, wherever it's mentioned" {
  name = "{each(starts)} rim"
  for text in [
    "The # @12 faces the lens @4.",
    "# @12 tilts, and so does the rim @12.",
    "It has the lens @4, # @12 and (# @12).",
    "It has the lens @4 and # @12, the “#” and **# @12**.",
    "It moves the lens @4 to # @12, or the lens @4\n# @12.",
    "The # is thin. The #s @12a and @12b are too.",
    "Parts\n@12 #\n@4 lens",
    "@4: lens; @12: #.",
    "3.2 # @12",
    "Nothing in \{=the # 12} changes.",
  ] {
    expect_renumbered(name, text)
  }
}

test "case, hyphens and line breaks don't matter in such a name" {
  for name in ["Λ/4 Wave Plate", "λ/4-wave plate", "λ/4-wave-plate", "λ/4\nwave\nplate"] {
    marked = `{λ/4 wave plate 12} {λ/2 wave plate 14} `
    expect problems_in("{marked}{name} 12") == []
    expect draft.read("{marked}{name} 14").problems.map(problem => problem.trouble)
      is [:two_names(_, _, _)]
  }
}
