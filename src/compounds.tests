import server/scenarios { CommandResult }
import ./draft
import ./main { run_on }
import ./testing/drafts { labels_in, problems_in }
import ./testing/meant { expect_whole_draft_as_meant }

fn names_in(text: Str) -> List<Text> { draft.read(text).catalog.parts.map((_, part) => part.name) }

// Each number in these is 4, which is also the number of a lens below.
const starts: List<Text> = [
  "λ/4",
  "4°",
  "4D",
  "4f",
  "Nd:YAG",
  "f/4.4",
  "4-element",
  "4/4 wave",
  "4:4",
  "4%",
  "4mm",
  `4/4"`,
  "+4 diopter",
  "Cr4+:YAG",
  "R+G",
  "R&D",
  "I.R.",
  "CO₂",
  "4,444-nm",
  "¼-wave",
  "thin λ/4",
  "4° λ/4",
  "4-nm Nd:YAG",
  "4D time of flight",
  "lens 4D",
  "lens 4th",
  "lens4",
]

test "any word of a name but the last may hold digits and signs" {
  start = each(starts)
  for mark in ["# rim 12", "a # rim (12)", "# rim “12”", "#\nrim 12a", "# rims 12 and 14"] {
    for words in [start, start.replace(" ", "\n")] {
      text = "A \{{mark.replace("#", words)}} tilts."
      expect (text, problems_in(text)) == (text, [])
      expect spelling_of(names_in(text)[0]) == spelling_of("{start} rim")
    }
  }
}

test "a mark with a bare number, a word in brackets or digits in its last word is reported" {
  name = each(
    "50 mm lens",
    "1.5 inch lens",
    "1,000 mm lens",
    "λ/4 5 plate",
    "half-wave (λ/2) plate",
    "(thin) λ/2 plate",
    "“flat” λ/2 plate",
    "R & D lens",
    "thin, λ/2 plate",
    "lens 3a, plate",
    "λ/4-plate",
    "sensor 3D",
  )
  found = draft.read("\{{name} 12}")
  expect found.catalog.parts.is_empty() and found.problems[0].trouble is :bad_mark(_)
}

test "a formula's braces aren't marks" {
  formula = each(
    `{1 + k}`,
    `{λ/4 + δ 2}`,
    `{2π sin 30}`,
    `{n+1 choose 2}`,
    `{x^2 over 2}`,
    `{1+k cr 2}`,
    `{i=1 to 12}`,
    `r^{λ/4 plate 2}`,
    `\frac{2n-1 ab 2}{λ/4}`,
  )
  expect names_in(formula) == [] and problems_in(formula) == []
}

test "renumbering never changes a name, wherever it's mentioned" {
  name = "{each(starts)} rim"
  for text in [
    "The # @12 faces the lens @4.",
    "# @12 tilts, and so does the rim @12.",
    "It has the lens @4, # @12 and (# @12).",
    "It has the lens @4 and # @12, the “#” and **# @12**.",
    "It moves the lens @4 to # @12, or the lens @4\n# @12.",
    "The # is thin. The #s @12a and @12b are too.",
    "Parts\n@12 #\n@4 lens",
    "@4: lens; @12: #.",
    "3.2 # @12",
    "Nothing in \{=the # 12} changes.",
  ] {
    expect_whole_draft_as_meant("A \{lens @4}, a \{# @12}.\n\n{text}".replace("#", name))
  }
}

test "case, hyphens and line breaks don't matter in a name with digits or signs" {
  for name in ["Λ/4 Wave Plate", "λ/4-wave plate", "λ/4-wave-plate", "λ/4\nwave\nplate"] {
    marked = `{λ/4 wave plate 12} {λ/2 wave plate 14} `
    expect problems_in("{marked}{name} 12") == []
    expect draft.read("{marked}{name} 14").problems.map(problem => problem.trouble)
      is [:two_names(_, _, _)]
  }
}

// Returns what's made of `text`, with <A>, <B> and <C> in it replaced by `words`.
fn read_with_words(text: Str, words: [Str]) -> (List<Text>, List<Text>) {
  marks = `{<A> plate 12} {<B> plate 14} {first <A> lens 16} {second <B> lens 18} {stop 2} {rim 4} `
  var whole = marks + text
  for index, letter in ["<A>", "<B>", "<C>"] { whole = whole.replace(letter, words[index]) }

  found = draft.read(whole)
  problems = found.problems.map(problem => match problem.trouble {
    :two_names(label, name, _) => {
      var shown = "{label} {name}"
      for index, word in words { shown = shown.replace(word, "{index}") }
      shown
    }
    else => "{problem.trouble}".cut(',').0
  })

  (labels_in(found), problems)
}

test "a name's word with digits or signs is compared just as a plain one is" {
  words = each(["λ/4", "λ/2", "λ/8"], ["4°", "2°", "8°"], ["4x", "2x", "8x"], ["a:b", "a:c", "a:d"])
  for text in [
    "the plate 12 and the plate 14",
    "the <A> plate 12, the <B> plate 12, the <C> plate 12 and the <C> plate 20",
    "<A> plate 12 and <B> plate 12; <C> plate 12",
    "the thin <A> plate 12, the thin <B> plate 12, the <A> plate 20",
    "the <A> glass plate 12, the <B> glass plate 12 and <B> glass plate 12",
    "the <A> and <B> plates 12 and 14, the <A> and <B> plates 14 and 12",
    "<B> or <A> glass plates 12 and 14, the <B> and the <A> plate 14, 12",
    "the <A>, <B> and <A> plates 12, 14 and 14",
    "the first <A> lens 16, the second <A> lens 16, the first <B> lens 16",
    "the first and second <A> lenses 16 and 18",
    "the <A>-plate 12, the <B>-plate 12 and the <C>-plate 12",
    "Parts\n12 <A> plate\n12 <B> plate\n14: <B> plate",
    "the <A> plate 12a and the <C> plate 12a",
  ] {
    expect (text, read_with_words(text, words))
      == (text, read_with_words(text, ["aleph", "beth", "gimel"]))
  }
}

test "a word that no mark has is part of the name that's shown" {
  marked = `{λ/4 plate 12} {second 3D sensor 2} `
  for (name, number) in [("2D sensor", 2), ("first 2D sensor", 2), ("thin λ/8 plate", 2)] {
    expect draft.read("{marked}The {name} {number}.").problems.map(problem => problem.trouble)
        is [:two_names(_, shown, _)]
      and shown == name
  }
}

const others = `{face 3} {stop 14} {rim 14a} {rim 14b} `

// Returns the places of the references and the problems on the lines after the marks.
fn seen_after(marks: Str, text: Str) -> List<Text> {
  found = draft.read("{marks}\n\n{text}")
  references = found.references.filter(reference => reference.first().place.line > 1)
  references.map(reference => "{reference.first().place}")
    + found.problems.map(problem => "{problem.place} {"{problem.trouble}".cut(',').0}")
}

test "a part's number before a noun is read alike, whether or not its mark has digits" {
  before = each(
    "The rim 14a",
    "The mirror 14a",
    "The stop 14",
    "The stop 14,",
    "The stop 14.",
    "The stop 14:",
    "The stop (14)",
    "The stop 14's",
    "The stop/14",
    "The stop-14",
    "The stop 14.1",
    "The stop 14:3",
    "The stop 14 mm²",
    "The stop 14 °C",
    "The rims 14a-14b",
    "The rims 14a and 14b",
    "The rim of 14a",
    "The first 14a",
    "In FIG. 14A",
    "The rims'",
    "The stop 14 to 45° and the",
  )
  for between in [" ", "\n", " facing ", " and "] {
    text = "{before}{between}plate 12 tilts."
    expect (text, seen_after(others + `{45° plate 12}`, text))
      == (text, seen_after(others + `{flat plate 12}`, text))
  }
}

test "a name's word that may as well be a part's number is reported" {
  marked = others + `{3D sensor 16} `
  for text in ["The face 3D facing sensor 16.", "The faces 3C and 3D facing sensor 16."] {
    expect draft.read(marked + text).problems.map(problem => problem.trouble) is [:unclear(_, _)]
  }

  expect problems_in(marked + "The stop 14 and 3D image sensor 16.") == []
}

test "before another noun, words with digits or signs are read as if no mark had them" {
  text =
    each("the 45° stop 14", "the λ/3 rim 14a", "the 3D stop 14", "a 14-plate stop 14", "face 3D")
  expect seen_after(others + `{45° λ/3 3D plate 12}`, text)
    == seen_after(others + `{plate 12}`, text)
}

test "a name may hold digits and signs, and they're never renumbered" with scenarios {
  text = """
    A \{λ/4 plate 4} follows a \{λ/2 plate 2} and a \{45° mirror 45}.
    The λ/4 plate 4 faces the 45° mirror 45, and the plate 2 faces a \{3D sensor 3}.

    """
  with_wrong_name = "A \{λ/4 plate 12} follows a \{λ/2 plate 14}.\nThe λ/2 plate 12 is thin.\n"
  renumbered = run_on("renumber", text)
  expect renumbered.exit_code == 0
  expect renumbered.stdout == """
    A \{λ/4 plate 10} follows a \{λ/2 plate 12} and a \{45° mirror 14}.
    The λ/4 plate 10 faces the 45° mirror 14, and the plate 12 faces a \{3D sensor 16}.

    """
  expect run_on("list", text) == CommandResult {
    stdout: """
      No.  Part        Mentions  First line
      2    λ/2 plate          2           1
      3    3D sensor          1           2
      4    λ/4 plate          2           1
      45   45° mirror         2           1

      """,
  }

  expect run_on("check", with_wrong_name) == CommandResult {
    exit_code: 1,
    stdout: """
      d.txt:2:15: 12 is "λ/2 plate" here, but "λ/4 plate" at d.txt:1:14
      2 parts, 1 problem

      """,
  }
}
