// Where a line breaks never gets a measurement renumbered, or hides a part's number.
import server/scenarios { CommandResult }
import ./main { run_on, sound }
import ./testing/annotations { annotated, expect_annotated, is_seen }

test "a unit on the next line leaves a number unclear only after a part's name" {
  expect_annotated("""
    the front element ?12⏎D is the diameter, the stop ?18⏎mm away, elements ?12-?16⏎mm thick
    elements ?12 and ?14⏎N is their index, the element <12, ?14⏎K is, the stop ?18⏎± 0.1 mm wide
    the gap is 14⏎mm, a distance 14⏎mm, the distance 14⏎mm, 12 to 14⏎mm, in FIG. 3, 12⏎mm apart
    the front element <12, 14⏎mm thick, moves the element <12 by 14⏎mm
    the stop 18 mm⏎D is, the stop 18mm⏎D is, the stop ?18.5⏎mm, the stop ?18 ± 1⏎mm, the stop 3⏎mm
    the stop ?18⏎⏎mm, the stop ?18⏎D⏎= 3, the stop ?18⏎%: 3, the stop 18 mm: wide
    """)
}

// In each of these, 12 follows its own part's name, and nothing shows that it's a measurement.
const named_endings: List<Text> = [
  "the front element 12",
  "element 12a",
  "the element 12(a)",
  "the element (12",
  "reference numeral 12",
  "element No. 12",
  "element number 12",
  "elements 12-16",
  "elements 12 to 16",
  "elements 12a-c",
  "elements 14 and 12",
  "the element 14, 12",
  "elements 14 and 16, 12",
]

// These end with what may be the first half of a unit.
const open_endings: List<Text> = ["the element 12 square", "the element 12 in", "the element 12-"]

const line_starts: List<Text> = [
  "D", "K", "N", "f", "x", "ft", "mm", "λ", "ω", "%", "°", "m/s", "inches", "pixels", "deep", "in",
  "in. from", "square", "or more", "(mm)", "½", "+/- 1", "± 0.1", "/ 3.5", "-", "500", "1/2", "3.5",
  "to 14", "blades", "May", "is", ":", "=", "",
]

test "nothing on the next line hides a number that follows its part's name" {
  ending = each(named_endings + open_endings)
  for first in line_starts {
    for second in line_starts { expect is_seen("{ending}\n{first} {second}", "12") }
  }

  expect line_starts.all(start => is_seen("Table 30\n{start}", "30"))
}

test "a measurement that wraps in the middle isn't taken for a mention" {
  expect_annotated("""
    a stop ?18⏎1/2 inches wide, a stop ?18⏎500 mm away, a stop ?18⏎- 24 mm wide
    a stop ?18-⏎mm wide, a stop ?18-⏎element lens
    an f/⏎?12 element, at F⏎?12 element, N =⏎?12 element
    the stop <18⏎1/f = 2, the stop <18⏎500 rays, the stop <18⏎- 3 blades, the stop <18⏎2.5 mm away
    Parts⏎=====⏎<12 front element
    """)
}

// Returns every way to wrap `text`: at its spaces, and after a hyphen or a slash.
fn wrappings(text: Str) -> List<Text> {
  var all: List<Text> = [""]
  for at, byte in text.bytes {
    kept = all.map(start => "{start}{Char(byte)}")
    all = if byte == ' ' {
      kept + all.map(start => "{start}\n")
    } else if byte is '-' | '/' and text.get(at + 1) != ' ' {
      kept + kept.map(start => "{start}\n")
    } else {
      kept
    }
  }

  all
}

test "a measurement or a figure's number is never a mention, wherever its lines wrap" {
  text = each(
    "a stop 18 mm wide",
    "a stop 18-mm wide",
    "a stop 18 [mm] wide",
    "a stop 18 in. from it",
    "a stop 18 square mm in area",
    "a stop 18 1/2 inches wide",
    "a stop 18 500 mm away",
    "a stop 18 +/- 1 mm wide",
    "a stop 18 x 24 mm",
    "a stop 18 or more mm wide",
    "elements 12-16 mm thick",
    "elements 12 - 16 mm thick",
    "elements 12 to 16 mm thick",
    "elements 12, 14 and 16 mm thick",
    "a sensor 24-element array",
    "an f/12 element.",
    "an f / 12 element.",
    "an F 12 element.",
    "n = 12 element.",
    "see FIG. 12 front element.",
    "see FIGS. 12-16 elements.",
    "see Figures 12 - 16, elements.",
  )
  for lines in wrappings(text) { expect not annotated(lines).contains("<") }
}

test "a number that follows its part's name is always seen, wherever its lines wrap" {
  text = each(
    "The front element 12 measures 3.5 mm.",
    "Rays strike element 12 twice 3.5 mm apart.",
    "Elements 12-16 span 3.5 mm.",
    "The element 12, 14 mm thick.",
    "It moves element 12 by 14 mm.",
    "Reference numeral 12 denotes it.",
    "It has element 12; D is 3.5 mm.",
  )
  for lines in wrappings(text) { expect is_seen(lines, "12") }
}

test "before a line that defines a symbol, a number is read as at the end of a paragraph" {
  others: List<Text> = [
    "the mirror 12", "the gap is 14", "the rim of 12", "it has 12", "FIG. 3, 12", "the stop 18.5",
  ]
  ending = each(named_endings + others)
  for symbol in ["D", "K", "f", "x", "ft", "fw", "mm", "λ", "ω", "m/s", "pixels", "blades", "May"] {
    for sign in [":", " : ", "=", "\t= "] {
      definition = "{symbol}{sign}1.5 at the stop 18"
      expect annotated("{ending}\n{definition}")
        == annotated("{ending}\n\n{definition}").replace("\n\n", "\n")
    }
  }
}

test "a part's number may end a line in a list of symbols" with scenarios {
  symbols = """
    A \{front element 12} faces a \{stop 14} and a \{sensor 16}, where
    f: focal length of the front element 12
    D: diameter of the stop 14
    ω: half angle of view at the sensor 16

    """
  with_wrong_name = """
    A \{front element 12} faces a \{stop 14}, where
    fw: focal length of the mirror 12
    ft : focal length at the long end

    """
  renumbered = run_on("renumber", symbols)
  expect renumbered.exit_code == 0
  expect renumbered.stdout == """
    A \{front element 10} faces a \{stop 12} and a \{sensor 14}, where
    f: focal length of the front element 10
    D: diameter of the stop 12
    ω: half angle of view at the sensor 14

    """
  expect run_on("list", symbols) == CommandResult {
    stdout: """
      No.  Part           Mentions  First line
      12   front element         2           1
      14   stop                  2           1
      16   sensor                2           1

      """,
  }

  expect run_on("check", with_wrong_name) == CommandResult {
    exit_code: 1,
    stdout: """
      d.txt:2:32: 12 is "mirror" here, but "front element" at d.txt:1:18
      2 parts, 1 problem

      """,
  }
}

test "a range may end a line before a formula, and a measurement may wrap" with scenarios {
  text = """
    A \{front element 12}, a \{rear element 16} and a \{middle element 14}.
    Aspheric data for elements 12-14
    K = -1.2
    The gap is 16
    mm, and the power is 12
    D at most. It puts the rear element 16 mm from the object.

    """
  renumbered = run_on("renumber", text)
  expect renumbered.exit_code == 0
  expect renumbered.stdout == """
    A \{front element 10}, a \{rear element 12} and a \{middle element 14}.
    Aspheric data for elements 10 and 14
    K = -1.2
    The gap is 16
    mm, and the power is 12
    D at most. It puts the rear element 16 mm from the object.

    """
}

test "a number between a name and a line that may start with its unit is shown" with scenarios {
  symbols = """
    A \{front element 12} faces a \{stop 14}, where
    f is the focal length of the front element 12
    D is the diameter of the stop 14

    """
  unclear = `12 may be "front element" at d.txt:1:18; write {front element 12} if it is, or {=12} if it isn't`
  expect run_on("check", symbols)
    == CommandResult { exit_code: 1, stdout: "d.txt:2:44: {unclear}\n2 parts, 1 problem\n" }
  expect run_on("renumber", "{sound}\nIt puts the front element 12\nmm from the stop 14.\n")
    == CommandResult {
      exit_code: 1,
      stderr: "d.txt:2:27: {unclear}\npartkeeper: 1 problem, so nothing was renumbered\n",
    }
}
