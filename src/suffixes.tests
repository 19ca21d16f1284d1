// Letters and primes after a number, and the names that an unmarked suffix goes by.
import server/scenarios { CommandResult }
import ./draft
import ./main { run_on }
import ./testing/commands { lens_and_stop, refused_at, renumbered_after_marks }
import ./testing/drafts { problems_in }
import ./testing/meant { expect_as_meant, expect_no_harm, outcome_of }

const family = `{lens 12} {convex face 12a} {concave face 12b}`

test "a number with no mark of its own can't go by two relatives' names" {
  expect problems_in("{family}\nThe lens 12c.\nThe convex face 12c.")
    == [`d:3:17: 12c is "convex face" here, but "lens" at d:2:10`]
  expect problems_in("{family}\nThe face 12c, the convex face 12c and the concave face 12c.")
    == [`d:2:56: 12c is "concave face" here, but "convex face" at d:2:31`]
  expect problems_in("{family}\nFaces 12b-12e, and lens 12d.")
    == [`d:2:25: 12d is "lens" here, but "Faces" at d:2:7`]
}

test "an unmarked suffix can go by one relative's name, however that's shortened" {
  expect problems_in("{family}\nThe face 12c, part 12c, the convex face 12c and the lens 12d.")
    == []
}

test "each letter of a short range goes by its name" {
  expect problems_in(`{face 12a} {rim 12b} {rear face 12c} Faces 12a-c.`)
    == [`d:1:44: 12b is "Faces" here, but "rim" at d:1:17`]
}

test "a range of letters has the same problems, whether or not its number is repeated" {
  name = each("faces", "rims", "lenses", "convex faces")
  for (from, to) in [("a", "b"), ("a", "d"), ("b", "c"), ("c", "e")] {
    start = "{family} \{rim 12c} The {name} 12{from}-"
    expect draft.read("{start}{to}").problems.map(problem => problem.trouble)
      == draft.read("{start}12{to}").problems.map(problem => problem.trouble)
  }
}

// Returns the line of each conflict, and that of the place that it's shown with.
fn conflict_lines(text: Str) -> List<(Int, Int?)> {
  draft.read(text).problems.map(problem => match problem.trouble {
    :two_names(_, _, other) => (problem.place.line, some(other.place.line))
    else => (problem.place.line, none)
  })
}

test "a suffix's other names are each shown with the first place that it has a relative's" {
  as_lens = ["The lens 12c tilts.", "Lenses 12b-12d tilt."]
  as_any = ["Here part 12c tilts."]
  as_other = [
    "The prism 12c is glass.",
    "Prism 12c transmits light.",
    "The stop 12c is round.",
    "The rear lens 12c tilts.",
    "The stop part 12c tilts.",
    "3.2 Prism 12c",
  ]
  all = as_lens[..] + as_any[..] + as_other[..]
  first = each(all)
  for second in all {
    for third in all {
      lines = ["\{front lens 12} \{stop 14}", first, second, third]
      text = lines.join("\n")
      lens_line = lines.find_where(line => as_lens.has(line)).map(index => index + 1)
      expected = [1, 2, 3].filter(at => as_other.has(lines[at])).map(at => (at + 1, lens_line))
      expect (text, conflict_lines(text)) == (text, expected)
    }
  }
}

test "an unmarked suffix with two names is shown with both places" with scenarios {
  text = "A \{lens 12} faces a \{stop 14}.\nThe lens 12c is glass.\nThe prism 12c is glass.\n"
  expect run_on("check", text) == CommandResult {
    exit_code: 1,
    stdout: """
      d.txt:3:11: 12c is "prism" here, but "lens" at d.txt:2:10
      2 parts, 1 problem

      """,
  }
}

// In these, # is a number with a suffix.
const suffix_places: List<Text> = [
  "It is shown at #.",
  "It has edges # and #.",
  "# tilts.",
  "Mirror # tilts.",
  "The mirror # tilts.",
  "It has a tilt of #.",
  "It is between 24 and #.",
  "It is between 3' and #.",
  "It tilts (#).",
  "The front element 12 (#) tilts.",
  "The front element # tilts.",
  "It has edges #, 3 mm wide.",
  "It has edges #-14a.",
  "In FIG. 3, # is thin.",
  "It is designated “#”.",
  "#: mirror",
  "# = mirror",
  "Parts: #-mirror; 18-stop.",
  "The element is #.",
  "3.2 Mirror #",
  "# element  35.2  4.1",
  "FIG. #",
  "n = #",
  "It is about #.",
  "It is # mm wide.",
  "[#]",
  "It is # x 14 wide.",
  "3.5  #  4.1",
]

test "a prime or a long suffix is shown wherever a plain suffix is, and only there" {
  suffix = each("'", "''", "’", "′", "\u{2033}", "a'", "B′′", "a1", "b12", "A2'", "e'", "x'")
  for place in suffix_places {
    plain = outcome_of(place.replace("#", "12a"))
    is_shown = plain.labels.has("12a") or plain.troubles.size > 0
    troubles = outcome_of(place.replace("#", "12{suffix}")).troubles
    expect (place, troubles.size > 0) == (place, is_shown)
  }
}

test "an angle, a length, a product or a power of ten stays, even beside a marked prime" {
  value = each("1°12'", "1° 12′", "1°12'30\"", "1°30'12''", "12'6\"", "12x12", "12X14", "12e3")
  for text in ["It has a tilt of #.", "# is its tilt.", "It tilts (#).", "It is from 0 to #."] {
    for mark in ["", `A {thin element @12'}, an {end element @12''} and a {flat element @12′}. `] {
      expect_as_meant("{mark}{text.replace("#", value)}")
    }
  }

  expect_no_harm("The front element @12, {value}, is thin.")
}

test "a part's number with a prime or a long suffix is reported" with scenarios {
  for (text, places) in [
    ("The stop 14 moves to the place shown at 14'.", "2:41"),
    ("It is shown at 12a'.", "2:16"),
    ("It has edges 12a1 and 12a2.", "2:14 2:23"),
    ("It has a tilt of 12'.", "2:18"),
  ] {
    expect refused_at("{lens_and_stop}\n{text}\n").join(" ") == places
  }
}

test "a prime follows its parent past a semicolon, and an angle's minutes stay" with scenarios {
  expect renumbered_after_marks("""
    A thinner \{lens 12'} may replace it. The wedge is 1°12'.
    1. A camera comprising a lens (12; 12') and a stop (14).
    It has a grid of 12x12 and a gain of 12e3.
    """)
    == """
      A thinner \{lens 10'} may replace it. The wedge is 1°12'.
      1. A camera comprising a lens (10; 10') and a stop (12).
      It has a grid of 12x12 and a gain of 12e3.
      """
}
