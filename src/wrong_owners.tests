import server/scenarios { CommandResult }
import ./draft
import ./main { run_on }

const marked = `{wide camera 100} {first lens 110 of 100} {front surface 111 of 110} `
  + `{zoom camera 200} {second lens 220 of 200} {surfaces 221, 222 and 223 of 220} {rim 221a} `
  + `{barrel 300} {λ/4 lens 310} {doublet-lens 320} {stop 330}`

// Returns `text`, read after the marks above, with ! before each number that has the wrong owner.
// There mustn't be any other problem.
fn with_wrong_owners_shown(text: Str) -> Text {
  var lines = text.lines().map(line => "{line}")
  for problem in draft.read("{marked}\n{text}").problems.reversed() {
    expect problem.trouble is :two_owners(_, _, _)
    lines[problem.place.line - 2].insert(problem.place.column - 1, "!")
  }

  lines.join("\n")
}

// Each line of `cases` is a text as `with_wrong_owners_shown` should show it, however it's wrapped.
fn expect_wrong_owners(cases: Str) {
  for line in cases.lines() {
    for expected in [line, line.replace(" ", "\n")] {
      expect with_wrong_owners_shown(expected.replace("!", "")) == expected
    }
  }
}

test "a member is reported with another part of its owner's kind, however that's named" {
  expect_wrong_owners("""
    The surface !221 of the first lens 110 is convex.
    The surface !221 of lens 110, 3 mm thick, is convex.
    said surface (!221) of said first lens (110)
    THE SURFACE "!221" OF THE LENS "110"
    The surface !221 of this thin cemented first lens 110.
    The surface !221 of the adjacent first lens 110.
    The surface !221 of part 110, and the surface !222 of the lens part 110.
    The surface !221 of the λ/4 lens 310.
    The surface !221 of the doublet lens 320.
    The surface !221 of the first lens 110 and the surface !111 of the second lens 220.
    The surface !221 of the first lens !110 of the zoom camera 200.
    """)
}

test "each member of a list or a range is checked against the owner after it" {
  expect_wrong_owners("""
    The surfaces !221, 111 and !222 of the first lens 110.
    The surfaces (!221) and (!223) of the first lens (110).
    The surfaces !!221-!223 of the first lens 110.
    The surfaces !221 and !222 of the first lens 110 and the stop 330.
    The surfaces !221 and !222 of the first lens 110, and the second lens 220, are thin.
    The parts 330 and !221 of the first lens 110.
    """)
}

test "a wrong owner is found if either the member or the owner is in a mark" {
  expect_wrong_owners("""
    The \{surface !221} of the first lens 110.
    A \{rear face !224 of 220} of the first lens 110.
    The surface !221 of a thin \{third lens 230 of 200}.
    """)
}

test "a member may be said to be of its owner at any depth, or of a part of another kind" {
  expect_wrong_owners("""
    The surfaces 221-223 of the second lens 220 of the zoom camera 200.
    The surface 221 of the barrel 300, and the surface 221 of the wide camera 100.
    A \{crown lens 225 of 220} has a \{face 226 of 225}, the face 226 of the second lens 220.
    """)
}

test "a suffix of an owner at any depth counts as that owner, and another part's doesn't" {
  expect_wrong_owners("""
    The surfaces 221-223 of a \{crown lens 220a}, and the surface 221 of the crown lens 220a.
    A \{crown lens 225 of 220} has a \{face 226 of 225}, the face 226 of a \{flint lens 220b}.
    The surface !221 of a \{crown lens 110a}, and the surface 111 of the crown lens 110a.
    A \{crown lens 225 of 220} faces the surface !221 of a \{flint lens 225a}.
    The surfaces 111 and 221 of the first lens 110 and a \{crown lens 220a}.
    The surfaces 111 and 221 of the first lens 110 and the lens 220a.
    The surfaces 111 and 221 of a \{crown lens 110a} and the second lens 220.
    The surfaces !111 and 221 of a \{crown lens 220a} and a \{flint lens 220b}.
    """)
}

test "an owner is only checked after \"of\" and as one named part" {
  expect_wrong_owners("""
    The surface 221 faces the first lens 110.
    The surface 221 of the cell facing lens 110.
    The surface 221 of the cell opposite lens 110.
    The surface 221 of the cell touches lens 110.
    The surfaces 221 and 222 of the lens touch lens 110.
    The surface 221 of glass on the first lens 110.
    The surfaces 111 and 221 of the lenses 110 and 220.
    The surfaces 111 and 221 of the first lens 110 and the second lens 220.
    The surfaces (111, 221) of the first lens (110) and of the second lens (220).
    The rim 221a of the first lens 110, and the surface 221 of the lens 110a.
    """)
}

test "a wrong owner is shown with the member's first mark that has an owner" {
  text =
    "\{lens 10} \{rear lens 20} \{face 21}\n\{face 21 of 20}\n\{face 21 of 20}\nface 21 of lens 10"
  expect draft.read(text).problems.map(problem => problem.message("d"))
    == ["d:4:6: 21 belongs to 10 here, but to 20 at d:2:7"]
}

test "the wrong owner is reported with both places, in a sentence, a claim or a mark"
    with scenarios {
  text = """
    A \{first lens 110} in a \{barrel 200} has a \{front surface 111 of 110}.
    A \{second lens 120} has a \{front surface 121 of 120} and a \{rear surface 122 of 120}.
    The surface 121 of the first lens 110 is convex.
    The surface 121 of the barrel 200 is black.
    The \{rear surface 122 of 110} is flat.
    It coats the front surface (111) of the second lens (120).

    """
  expect run_on("check", text) == CommandResult {
    exit_code: 1,
    stdout: """
      d.txt:3:13: 121 belongs to 110 here, but to 120 at d.txt:2:42
      d.txt:5:19: 122 belongs to 110 here, but to 120 at d.txt:2:74
      d.txt:6:29: 111 belongs to 120 here, but to 110 at d.txt:1:59
      6 parts, 3 problems

      """,
  }
}

test "a member may be said to be of its owner's suffix" with scenarios {
  text =
    "A \{first lens 110} faces a \{cemented lens 120}, which has a \{crown lens 120a} and a " + """
      \{front surface 121 of 120}.
      The surface 121 of the crown lens 120a is convex.
      The surface 121 of the first lens 110 is coated.

      """
  expect run_on("check", text) == CommandResult {
    exit_code: 1,
    stdout: "d.txt:3:13: 121 belongs to 110 here, but to 120 at d.txt:1:100\n4 parts, 1 problem\n",
  }
}
