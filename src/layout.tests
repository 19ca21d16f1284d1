import server/scenarios { CommandResult }
import ./draft
import ./main { run_on }
import ./testing/annotations { expect_annotated }
import ./testing/drafts { asks_about, lenses_and_stop, misnamed, problems_in }
import ./testing/meant { expect_no_harm }
import ./tokens { tokenize }

test "a row of data has several numbers, a decimal and nothing of a sentence" {
  expect is_data_row(tokenize(each("12  35.2  4.1  N-BK7", "| 14 (stop) | Infinity | 2.0 |")))
  expect not is_data_row(tokenize(each("12 is 3.5 thick", "12 (n=1.52)", "12 and 14", "12 3.5 mm")))
}

test "tables of data and the numbers of formulas aren't mentions" {
  expect_annotated("""
    12  35.2  4.1  N-BK7  front element <12⏎14*  -80.5  12⏎| 18 (stop) | Infinity | 2.0 |
    Stop    ?18    2.5
    f1/f = 0.5   (12)⏎where f1 is the focal length of the element (<12)⏎and of (?14)
    """)
}

test "a sentence that wraps doesn't hide a mention in what looks like a row of data" {
  expect_annotated("""
    The stop⏎?18 measures 3.5⏎mm.
    17  35.2  4.1  stop⏎18  Infinity  2.0
    The stop⏎?18.1 faces sensor <24
    17  35.2  4.1  stop⏎18.5  Infinity  2.0
    """)
}

test "the next item's number doesn't belong to the name that ends the line above" {
  expect_annotated("""
    11. Polish the front element⏎?12. Clean it
    (17) Fit the stop⏎(?18) Close it
    """)
}

test "no item of a numbered list is renumbered, whatever the lines before it end with" {
  form = each("#.", "#)", "(#)")
  for ending in ["front element", "the element", "the stop", "elements", "part", "it."] {
    for first in 10..=12 {
      for gap in ["\n", "\n\n"] {
        var list = "How to fit {ending}"
        for number in first..first + 2 {
          list += "{gap}{form.replace("#", "{number}")} Clean\nand fit {ending}"
        }

        expect_no_harm(list)
      }
    }
  }
}

test "a heading with a section number can't give a part another name" {
  expect problems_in("A \{lens 12}.\n\n3.2 Mirror 12\n\n3.3 Example 12\n")
    == [`d:3:12: 12 is "Mirror" here, but "lens" at d:1:9`]
}

fn troubles_in(text: Str) -> List<Text> {
  draft.read(text).problems.map(problem => "{problem.trouble}")
}

test "a section number makes no difference to the name and the part's number after it" {
  section = each("3.2 ", "3.2.1\t", "10.12  ", "## 3.2 ", "§ 3.2 ", "(3.2) ", "3.2: ", "3.2 – ")
  for words in [
    "Mirror", "FOLD MIRROR", "Second mirror", "Stop", "Rear Lens", "Front lens", "Mirrors", "Part",
    "Example", "Embodiment", "Table", "Power",
  ] {
    for number in [" 12", " (12)", " 12a", " 14"] {
      for next in ["", "\nIt tilts.", "\n3.3 Stop 14", "\n\nIt tilts."] {
        text = "{words}{number}{next}"
        expect (text, troubles_in(lenses_and_stop + section + text))
          == (text, troubles_in(lenses_and_stop + text))
      }
    }
  }
}

test "a heading's number may be set apart, but is then never renumbered" {
  expect misnamed("{lenses_and_stop}3.2 Mirror\t12\n3.3 Stop\t12") == ["12", "12"]
  expect asks_about("3.2 Front lens\t", "12")
}

test "a line with more than a heading has is a row of data, and a number of no part is left" {
  row = each(
    "3.2  BK7  12  4.1",
    "1  3.2  BK7  12",
    "| 3.2 | BK7 | 12 |",
    "-3.2  BK7  12",
    "3.2 BK7 20",
  )
  found = draft.read(lenses_and_stop + row)
  expect found.problems == [] and found.strays == []
}

test "a heading and a kind of part are checked, and \"Numeral\" suits any part" with scenarios {
  text = """
    A \{lens 12} faces a \{prism 14}.

    3.2 Mirror 12

    The prism part 12 is coated.
    The optical component 12 is glass.
    Numeral 12 denotes the lens.

    3.3 Example 12

    """
  expect run_on("check", text) == CommandResult {
    exit_code: 1,
    stdout: """
      d.txt:3:12: 12 is "Mirror" here, but "lens" at d.txt:1:9
      d.txt:5:16: 12 is "prism part" here, but "lens" at d.txt:1:9
      2 parts, 2 problems

      """,
  }
}
