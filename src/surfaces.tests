// Lens tables, whose surfaces have the same numbers as the draft's parts.
import server/scenarios { CommandResult }
import ./draft
import ./main { run_on }
import ./renumbering

const marked = `A {front element 12} faces a {stop 14} and a {filter 16}.`
const marked_anew = `A {front element 11} faces a {stop 13} and a {filter 15}.`

// The new numbers are among the surfaces' too.
fn expect_left_alone(table_text: Str) {
  text = "{marked}\n\n{table_text}"
  found = draft.read(text)
  expect (table_text, found.problems.map(problem => problem.message("d"))) == (table_text, [])
  expect (table_text, found.references.size) == (table_text, 3)
  expect renumbering.renumber(text, 11, 2).text == "{marked_anew}\n\n{table_text}"
}

const column_gaps: List<Text> = [" ", "    ", "\t"]

const titles: List<Text> = [
  "Glass", "Medium", "vd", "Abbe number", "Stop", "part", "Ref.", "Part No.", "(mm) Number",
]

// Each of these is one or more cells.
const surfaces: List<Text> = ["#", "#*", "*#", "(#)", "# (stop)", "#(Aperture Stop)", "| # |"]

const radii: List<Text> = [
  "Infinity", "Plano", "INF", "Inf.", "infinity", "Flat", "∞", "35.2", "-61.5", "−61.5*", "100",
  "35.2(ASP)", "35.2 mm",
]

const thicknesses: List<Text> = [
  "2.0", "0.35", "14.5", "2", "12", "13", "2.0 mm", "D14", "d(14)", "DD[14]", "Variable", "BF",
]

const media: List<Text> = [
  "", "N-BK7", "Silica", "air", "D13", "1.5168 64.2", "stop", "Filter", "(stop)", "FS", "PS",
  "MP-LAC130", "No", "in air",
]

data DrawnRow { surface: u8, radius: u8, thickness: u8, medium: u8 }

fn pick(choices: [Text], index: u8) -> Str { choices[Int(index) % choices.size] }

fn DrawnRow.text(self, number: Int) -> Text {
  surface = pick(surfaces, @surface).replace("#", "{number}")
  cells = "{surface} {pick(radii, @radius)} {pick(thicknesses, @thickness)} {pick(media, @medium)}"
  cells.trim_end()
}

type Rows = List<DrawnRow> where 1 <= it.size <= 8
type FirstSurface = Int where 10 <= it <= 16

test "a lens table is left alone" (rows: Rows, first: FirstSurface, title: u8, gap: u8) {
  var text = "Surface Radius Thickness {pick(titles, title)}\n"
  for index, row in rows { text.add("{row.text(first + index)}\n") }
  text.add("{first + rows.size} 35.2 4.1\n")  // So the table has decimals, whatever was drawn.
  expect_left_alone(text.replace(" ", pick(column_gaps, gap)))
}

test "each form of a surface's row is left alone, whatever ends the line above" {
  ending = each(titles + media)
  for surface in surfaces {
    for radius in radii {
      for rest in ["2.0", "D14", "d(14)", "2 FS", "12"] {
        text = "13 35.2 4.1 {ending}\n{surface.replace("#", "14")} {radius} {rest}"
        for gap in column_gaps { expect_left_alone(text.replace(" ", gap)) }
      }
    }
  }
}

test "a surface's number stays if its row has no decimal, or its glass is spelled like a unit" {
  for ending in ["stop", "N-BK7", "(stop)"] {
    expect_left_alone("13 35.2 4.1 {ending}\n{each("14 Infinity D14", "14 -61.5 4.1 FS")}")
  }
}

test "a flat surface is left alone if it has no thickness, or no numbered row next to it" {
  row = "14 {each("Infinity", "Plano", "∞")}{each("", " -", " D14", " 2.0 FS")}"
  for ending in media {
    expect_left_alone("STO Infinity 2.0 {ending}\n{row}\nIMA Infinity")
  }
}

// Returns true if the 14 in `text` is a mention, or is shown to the author.
fn is_stop_seen(text: Str) -> Bool {
  found = draft.read("{marked}\n\n{text}")
  found.references.count(reference => reference.first().label.number == 14) > 1
    or found.problems.any(problem => problem.message("d").contains(": 14 "))
}

test "a part's number isn't passed over in what only starts like a surface's row" {
  text = each(
    "Move stop\n14 2.5 mm 3 times.",
    "Move stop\n14 2.5 +0.1 mm from it.",
    "Hold stop\n14 flat 2.0 mm from it.",
    "It holds stop\n14. Infinity\nis in focus.",
    "It has parts\n14, 12, 16,\n12, 16, 12 at 3.5 mm.",
    "12 22 32\n14 24 34",
    "12: 3.5 mm element\n14: 4.5 mm stop",
    "12 3.5 mm\n14 4.5 mm",
    "12 Plano convex element 3.5 mm\n14 Flat stop",
    "13 35.2 4.1\n14 stop Infinity 2.0",
    "13 35.2 4.1\n15 Infinity D15 stop 14",
    "13 35.2 4.1\n15 Infinity D15 mirror 14",
    "The stop\n14 Infinity D14",
    "The stop:\n\n14 Infinity 2.0",
  )
  expect (text, is_stop_seen(text)) == (text, true)
}

test "a thickness may be a part's number, and is only shown if the radius is that part's name" {
  expect_left_alone("13 35.2 4.1\n15 (stop) ∞ 14")
  expect draft.read("A \{flat 14}.\n\n13 35.2 4.1\n15 Flat 14").problems is [problem]
    and problem.trouble is :unclear(_, _)
}

const three_parts = `A {front element 12} faces a {stop 14} and a {filter 16}.`

const three_renumbered = `A {front element 100} faces a {stop 102} and a {filter 104}.`

const glass_table = """
  Surface  Radius    Thickness  Glass
  12       35.2      4.1        N-BK7
  14       Infinity  2.0

  """

test "a flat surface's number in a lens table is left alone, and isn't a mention" with scenarios {
  tabbed = """
    Surface\tRadius\tThickness\tGlass
    11\t35.2\t4.1\tSilica
    12\tPlano\t2.0
    13\t-61.5\tD13
    14\tInfinity\t0.3
    15\tInfinity\t0.5\tS-BSL7
    16\tInfinity\t1.25

    """
  spaced = """
    Surface Radius Thickness Medium
    12 Infinity 1.0
    13 35.2 4.1 air
    14 (stop) Infinity 2.0

    """
  expect run_on("check", "{three_parts}\n\n{glass_table}")
    == CommandResult { stdout: "3 parts, 0 problems\n" }

  for (before, after) in [
    ("{tabbed}\nThe filter 16 is flat.\n", "{tabbed}\nThe filter 104 is flat.\n"),
    (spaced, spaced),
  ] {
    renumbered = run_on("renumber --start 100", "{three_parts}\n\n{before}")
    expect (renumbered.exit_code, renumbered.stdout) == (0, "{three_renumbered}\n\n{after}")
  }

  expect run_on("list", "{three_parts}\n\n{tabbed}") == CommandResult {
    stdout: """
      No.  Part           Mentions  First line
      12   front element         1           1
      14   stop                  1           1
      16   filter                1           1

      """,
  }
}

test "a heading or a wrapped sentence is reported even after a lens table" with scenarios {
  start = "{three_parts}\n\n{glass_table}\n"
  conflict = `d.txt:7:12: 12 is "Mirror" here, but "front element" at d.txt:1:18`
  unclear =
    `d.txt:8:1: 14 may be "stop" at d.txt:1:36; write {stop 14} if it is, or {=14} if it isn't`
  expect run_on("check", "{start}3.2 Mirror 12\n")
    == CommandResult { exit_code: 1, stdout: "{conflict}\n3 parts, 1 problem\n" }
  expect run_on("check", "{start}The stop\n14 measures 3.5\n")
    == CommandResult { exit_code: 1, stdout: "{unclear}\n3 parts, 1 problem\n" }
}

test "the number in a row that starts with a part's name is that part's" with scenarios {
  expect run_on("renumber", "A \{stop 14}.\n\n13 35.2 4.1\nStop 14 Infinity 2.0\n").stdout
    == "A \{stop 10}.\n\n13 35.2 4.1\nStop 10 Infinity 2.0\n"
}
