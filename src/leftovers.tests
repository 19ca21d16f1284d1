// What starts with a part's number after its name, as 12.1 does, but isn't a label.
import server/scenarios { CommandResult }
import ./main { run_on }
import ./testing/drafts { asks_about, lenses_and_stop, problems_in }

// Each of these starts with the whole number 12, and is more than a part's number.
const twelves: List<Text> = [
  "12.1", "12.1.3", "12.10a", "12_1", "12a.1", "12:14", "12a:14", "12,35.2", "12-3.5", "12/3.5",
  "12·1", "12½", "12 × 3", "12 ± 1", "12 +/- 1", "12th", "１２", "１２ａ", "1２", "１２．５",
  "12．5", "𝟏𝟐",
]

test "however a part's number goes on after its name, it's shown unless a unit settles it" {
  start = each("The lens ", "Front lenses ", "the lens\n", "the lens (", "Lens\t", "numeral ")
  for number in twelves {
    for rest in ["", ".", ") tilts", " is thin", ", 3 mm thick", " 2.5 mm away", "\n\nIt is"] {
      text = number + rest
      expect (text, asks_about(start, text)) == (text, true)
    }
  }
}

test "a unit on the next line, or with another reading, doesn't settle the 12.1 of a lens 12" {
  rest = each("\nmm away", "\nD is its width", " F number", " in wide angle", " lines up")
  for number in ["12.1", "12:14", "12,35.2", "１２"] {
    expect (number, asks_about("The lens ", number + rest)) == (number, true)
  }
}

test "12.1 and the like are shown after a joined name or a suffix's, and in quotation marks" {
  expect asks_about("The front and rear lenses ", "12:16")
  expect asks_about("\{rim 12a} The rim ", "12.1")
  expect asks_about("The lens “", "12.1”") and asks_about("The lens “", "１２”")
}

test "a measurement after a part's name needs no settling" {
  unit = each(" mm away", "°", "-mm wide", "-15 mm", " m from it", "ｍｍ")
  for number in [
    "12.5", "12,5", "12·5", "12½", "12-13.5", "12 × 3", "12.5 +/- 1", "１２", "１２．５",
  ] {
    text = "Put the lens {number}{unit}."
    expect (text, problems_in(lenses_and_stop + text)) == (text, [])
  }

  expect asks_about("Put the lens ", "12 +/- 1{unit}.")  // That may be how far the lens 12 is put.
}

test "12.1 and the like pass if exempt, if they share a unit, or if no part 12 is named" {
  expect twelves.all(number => problems_in("{lenses_and_stop}The lens \{={number}} tilts.") == [])

  text = each(
    "lens 120.5",
    "lens 12.5 to 15 mm",
    "lens １２０",
    "lens 012.1",
    "stop 12.1",
    "FIG. 12.1",
    "a gap of 12.1",
  )
  expect problems_in(lenses_and_stop + text) == []
}

test "a full-width number is shown at the end of a list too" {
  expect asks_about("The lenses 16{each(" and ", ", ", ", or ", "-", " to ")}", "１２")
  expect problems_in("{lenses_and_stop}The lens 16 and １２ mm, and the stop 14 and １２ rays.")
    == []
}

test "what starts with a part's number after its name is reported if it has no unit"
    with scenarios {
  marks = `A {lens 12} faces a {stop 14}.`
  text = """
    {marks}
    The lens 12.1 is convex.
    Put the lens 12.5 mm from the stop 14.
    The lens \{=12.2} is concave.

    """
  unclear = `12 may be "lens" at d.txt:1:9; write {lens 12} if it is, or {=12} if it isn't`
  expect run_on("check", text)
    == CommandResult { exit_code: 1, stdout: "d.txt:2:10: {unclear}\n2 parts, 1 problem\n" }
  expect run_on("renumber --start 100", "{marks}\nThe lens １２ is convex.\n") == CommandResult {
    exit_code: 1,
    stderr: "d.txt:2:10: {unclear}\npartkeeper: 1 problem, so nothing was renumbered\n",
  }
}
