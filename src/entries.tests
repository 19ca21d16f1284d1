// Lists of parts, and what only looks like one.
import server/scenarios { CommandResult }
import ./main { run_on }
import ./testing/annotations { expect_annotated }
import ./testing/commands { lens_and_stop, refused_at, renumbered_after_marks }
import ./testing/meant {
  common_marks, expect_as_meant, expect_no_harm, expect_no_harm_if_wrapped,
  expect_whole_draft_as_meant, outcome_of, wrapped,
}

test "a list of parts has its numbers before their names" {
  expect_annotated("""
    Reference Signs List⏎<12 front element⏎<30 rotary table⏎<18 stop⏎<18a rim
    <12: front element, <18: stop; <14, <16 ... elements.
    | <12 | front element |⏎- <12-16 elements⏎!12 rear element
    ?12. Front element⏎⏎It faces the stop <18. Front element, it says.
    It has⏎12 elements.
    It has these: 12 elements.
    """)
}

test "a line that starts with a part's number and its name is unclear if it has more on it" {
  expect_annotated(
    "?12  front element  35.2  4.1⏎?18 = stop (round)⏎(?24) sensor with a cover glass"
  )
}

test "a type's number that wraps isn't an entry in a list of parts" {
  expect_annotated("See Type⏎?12 element.")
}

test "a figure's number after a blank line isn't an entry in a list of parts" {
  expect_annotated("See FIG.⏎⏎?18 stop.")
}

test "a quantity before a part's name isn't an entry in a list of parts" {
  expect_annotated(
    "It is an f/12 element, a +12 element; a -12 element, an f:18 stop, or an f / 18 stop."
  )
}

test "nothing on a line that starts with a part's number and its name hides the number" {
  (before, after) =
    each(("", ""), ("", "."), ("", ":"), ("", " ="), ("(", ")"), ("[", "]"), ("| ", " |"))
  for rest in ["", " (glass)", " of glass", "  35.2  4.1", " | 35.2", " = 3", ", 3.5 mm thick"] {
    expect_no_harm("{before}@12{after} front element{rest}")
  }
}

const citing_words: List<Text> = [
  "FIG.", "Figs.", "figure", "DRAWING", "claim", "CLAIMS", "Example", "embodiments", "Table",
  "table", "No.", "May", "§",
]

const heading_words: List<Text> = [
  "DRAWINGS", "Drawings", "drawings", "FIGURES", "Figures", "figures",
]

// In these, # is the number.
const entry_forms: List<Text> = [
  "# NAME", "#\tNAME", "#: NAME", "# – NAME;", "#... NAME", "(#) NAME", "#. NAME", "# NAME (new)",
  "# NAME that tilts",
]

fn entry(form: Str, number: Str, name: Str) -> Text {
  form.replace("#", number).replace("NAME", name)
}

test "no entry in a list of parts is left behind, whatever ends the line above" {
  others: List<Text> = ["parts", "List", "are", "of", "at least", "has", "f/", "n =", "them,"]
  word = each(citing_words + heading_words + others)
  for form in entry_forms {
    for rest in ["", "\n" + entry(form, "@18", "stop")] {
      expect_no_harm("Signs in the {word}\n{entry(form, "@12", "front element")}{rest}")
    }
  }
}

test "an entry on the same line as a citing word isn't left behind, if another follows" {
  word = each(heading_words + ["are", "comprises", "FIG. 1,", "where"])
  for link in [", ", "; "] {
    expect_no_harm("See {word} @12 front element{link}@18 stop.")
  }
}

test "an entry whose name starts like a unit isn't left behind" {
  name = each("C mount", "X stage", "HR coating", "foot", "frames", "in long grip")
  for form in entry_forms {
    for lead in ["\n", "\nParts\n", "\n@18 stop\n"] {
      expect_no_harm("A \{{name} @40}.\n{lead}{entry(form, "@40", name)}")
    }
  }

  expect_no_harm("A \{{name} @40}. It has these: @40 {name}; @18 stop.")
}

test "a blank line makes no difference to an entry after \"drawings\" or \"figures\"" {
  heading = "Signs in the {each(heading_words)}"
  for form in entry_forms {
    for (number, name) in [
      ("12", "element"),
      ("12", "stop"),
      ("20", "stop"),
      ("12, 14", "elements"),
    ] {
      for rest in ["", "\n" + entry(form, "18", "stop")] {
        list = entry(form, number, name) + rest
        expect (list, outcome_of("{heading}\n{list}")) == (list, outcome_of("{heading}\n\n{list}"))
      }
    }
  }

  expect outcome_of("{heading}\n12 mirror\n18 stop")
    == outcome_of("{heading}\n\n12 mirror\n18 stop")
}

test "figures are cited by a word that ends the line above" {
  word = each(heading_words + ["FIGS."])
  for rest in [
    "",
    ".",
    " show it.",
    " respectively.",
    ", elements @12 and @14 tilt.",
    " stop @18 tilts.",
  ] {
    expect_as_meant("See {word}\n12 and 14{rest}")
  }

  expect_no_harm_if_wrapped("In {word}\n12 and 14 elements @12 and @14 tilt.")
}

test "what wraps after \"drawings\" or before a dash isn't taken for an entry" {
  expect_as_meant("They are shown in the drawings\n12 mm apart.")
  expect_no_harm("See the FIGS. 10\n-12 front element.")
}

// Each is what comes before a list, between its entries and after it.
const list_shapes: List<(Text, Text, Text)> = [
  ("In the figures: ", "; ", "."),
  ("In the figures: ", ", ", "."),
  ("In the figures, ", ", ", ". It is thin."),
  ("In the figures: ", " and ", "."),
  ("", "\n", ""),
  ("", ";\n", "."),
  ("", "\n\n", ""),
  ("", " (new)\n", " (new)"),
  ("PARTS\n", ",\n", "\nIt is thin."),
  ("list of parts\n", "\n", ""),
  ("DRAWINGS\n", "\n", ""),
  ("- ", "\n- ", ""),
  ("| ", " |\n| ", " |"),
]

// Some of these have the right name, some another part's, and some one that no mark has.
const listed: List<(Text, Text)> = [
  ("12", "front element"),
  ("18", "stop"),
  ("18a", "rim"),
  ("12, 14", "elements"),
  ("12-16", "elements"),
  ("12", "stop"),
  ("20", "stop"),
  ("14", "mirror"),
]

test "in a list of parts, a hyphen is read just as an en dash is" {
  (start, link, end) = each(list_shapes)
  for (number, name) in listed {
    for other in ["24–sensor", "30–rotary table", "24–fold mirror"] {
      for entries in [["{number}–{name}", other], [other, "{number}–{name}"]] {
        list = start + entries.join(link) + end

        // That may be a count, as in "a compact, 12-element, 24-group design".
        if not (start.ends_with(", ") and entries[1] == "24–fold mirror") {
          (found, expected) = (outcome_of(list.replace("–", "-")), outcome_of(list))
          expect (list, found.labels, found.columns) == (list, expected.labels, expected.columns)
        }
      }
    }
  }
}

test "any bullet is read just as • is" {
  bullet = each("· ", "·\t", "·", "+ ", "+\t", "+", "-", "–")
  for start in ["", "Parts:\n", "PARTS\n", "Parts of FIG. 1\n", "It has the stop 18\n"] {
    for (number, name) in listed {
      for form in ["# NAME", "#: NAME", "#-NAME", "# NAME (new)"] {
        // The 18 is reported there, since "18-12-element" may have wrapped.
        if start.ends_with("18\n") and form == "#-NAME" and bullet is "-" | "–" { continue }

        list = "{start}•{entry(form, number, name)}\n•24 sensor"
        found = outcome_of(list.replace("•", bullet))
        expected = outcome_of(list.replace("•", "• "))
        expect (list, found.without_columns()) == (list, expected.without_columns())
      }
    }
  }
}

test "no sign before or after its number hides an entry" {
  sign = each(`!#$&*+-/:;<=>?\^_|~–—−·≈§†…•◦▪→`.char_list())
  for gap in ["", " "] {
    expect_no_harm("{sign}{gap}@12 front element\n{sign}{gap}@18 stop")
    expect_no_harm("@12{gap}{sign}{gap}front element\n@18{gap}{sign}{gap}stop")
  }

  expect_no_harm("@12 front element · @18 stop · @24 sensor")
}

test "no way to lead into a list of parts, or to wrap one, hides an entry" {
  start = each("Key: ", "where ", "in which ", "Key ", "It is thin (", "The signs are ", "FIG. 1: ")
  for form in ["#-NAME", "# = NAME", "#=NAME", "# = the NAME"] {
    for link in [", ", "; ", " and "] {
      entries = [entry(form, "@12", "front element"), entry(form, "@18", "stop")]
      expect_no_harm_if_wrapped("{start}{entries.join(link)}.")
    }
  }
}

test "a hyphen doesn't hide an entry whose name has digits or signs, or starts like a unit" {
  name = each("λ/4 plate", "3D camera", "45° mirror", "Nd:YAG laser", "X stage", "foot")
  for list in ["Key: @40-{name}; @18-stop.", "@18-stop\n@40-{name}"] {
    expect_whole_draft_as_meant("{common_marks} A \{{name} @40}.\n\n{list}")
  }
}

test "a count or a signed value in a sentence stays, and a count isn't reported" {
  count = each(
    "A 12-element array is thin.",
    "12-element arrays are thin.",
    "It is thin. 12-element arrays work.",
    "It is a compact, 12-element array.",
    "It is a compact, 12-element, wide design.",
    "It is a 12-element, 18-stop camera.",
    "It is a compact, 12-element, 18-stop, wide design.",
    "It is a compact, 12-element, 24-group design.",
    "Output: 12-bit, 14-bit. Power: 12-fold. Width: 12-mm.",
    "Options: 12-element and 14-element designs are known.",
    "It has two kinds: 12-element or larger arrays, and small ones.",
    "Parts: @18-stop. A 12-element array is thin.",
  )
  for at in 0..=count.count(" ") { expect_as_meant(wrapped(count, gap => gap == at)) }

  for value in ["-12", "+12", "+ 12"] { expect_no_harm_if_wrapped("It is a {value} element.") }
}

test "a number that a capitalized word leads into stays, wherever the line breaks" {
  word = each("Type", "Model", "Class", "Grade", "Series", "Mark", "Schott", "Sample")
  for rest in ["", ".", ", which is thin.", ".\nIt is thin.", "; the stop @18."] {
    expect_no_harm("It has a {word}\n12 front element{rest}")
  }
}

test "a list of parts may start straight under a heading that ends with \"drawings\""
    with scenarios {
  start = "Both are shown in figures\n12 and 14.\n\nREFERENCE NUMERALS IN THE DRAWINGS"
  expect renumbered_after_marks("{start}\n12 lens\n14 stop\n") == "{start}\n10 lens\n12 stop\n"
  for word in ["FIG.", "claim"] {
    expect refused_at("{lens_and_stop}\nParts of the {word}\n12 lens\n14 stop\n") == ["3:1"]
  }
}

test "a list of parts may have hyphens, equals signs or other bullets" with scenarios {
  text = """
    A 12-lens array is not needed.

    In the figures: <lens>-lens; <stop>-stop.

    FIG. 1 is a section, where <lens> = lens, <stop> = stop.

    ·\t<lens> lens
    ·\t<stop> stop

    + <lens> lens
    -<stop> stop

    """
  expect renumbered_after_marks(text.replace("<lens>", "12").replace("<stop>", "14"))
    == text.replace("<lens>", "10").replace("<stop>", "12")
  expect refused_at("{lens_and_stop}\nIn the figures: 12-stop; 14-stop.\n") == ["2:17"]
}

test "entries of every shape are renumbered in one draft, and the counts among them stay"
    with scenarios {
  text = """
    A \{front element 12}, a \{rear element 16}, a \{middle element 14} and a \{stop 18}.

    Reference Signs List
    12: front element; 18: stop.

    | 16 | rear element |

    - 12-16 elements

    + 14 middle element
    + 18 stop

    It has these: 12 elements.
    Output: 12-bit, 14-bit.

    """
  result = run_on("renumber --start 100", text)
  expect result.exit_code == 0
  expect result.stdout == """
    A \{front element 100}, a \{rear element 102}, a \{middle element 104} and a \{stop 106}.

    Reference Signs List
    100: front element; 106: stop.

    | 102 | rear element |

    - 100, 104 and 102 elements

    + 104 middle element
    + 106 stop

    It has these: 12 elements.
    Output: 12-bit, 14-bit.

    """
}

test "an entry is reported if it may be a quantity, a citation, a heading or a row of data"
    with scenarios {
  text = """
    A \{C mount 12} holds a \{lens 14}.

    12 C mount

    It is as in claim
    14 lens

    14. Lens

    14  lens  35.2  4.1

    It takes a
    -14 lens.

    """
  expect run_on("check", text) == CommandResult {
    exit_code: 1,
    stdout: """
      d.txt:3:1: 12 may be "C mount" at d.txt:1:12; write \{C mount 12} if it is, or \{=12} if it isn't
      d.txt:6:1: 14 may be "lens" at d.txt:1:30; write \{lens 14} if it is, or \{=14} if it isn't
      d.txt:8:1: 14 may be "lens" at d.txt:1:30; write \{lens 14} if it is, or \{=14} if it isn't
      d.txt:10:1: 14 may be "lens" at d.txt:1:30; write \{lens 14} if it is, or \{=14} if it isn't
      d.txt:13:2: 14 may be "lens" at d.txt:1:30; write \{lens 14} if it is, or \{=14} if it isn't
      2 parts, 5 problems

      """,
  }
}
