// Marking a part as a member of another, and listing and renumbering its family.
import server/scenarios { CommandResult }
import ./draft
import ./main { run_on }
import ./marks
import ./testing/drafts { problems_in }

test "an owner may be marked anywhere, and a member again with or without it" {
  text = each(
    `{lens 110} {face 111 of 110} {face 111} {face 111 of 110}`,
    `{face 111} {face 111 of 110} {lens 110}`,
    `{λ/4 face 111 of 110} {45° lens 110} The λ/4 face 111.`,
  )
  expect problems_in(text) == [] and draft.read(text).catalog.owners == Map.of_pairs([(111, 110)])
}

test "a mark is reported if its parts can't be members of that owner" {
  (mark, flaw) = each(
    (`{face 111a of 110}`, marks.Flaw.suffixed),
    (`{face 111(a) of 110}`, marks.Flaw.suffixed),
    (`{face 111 of 110a}`, marks.Flaw.suffixed),
    (`{face 111 of 100}`, marks.Flaw.no_owner),
    (`{face 121 of 120}`, marks.Flaw.no_owner),
    (`{faces 111 and 105 of 110}`, marks.Flaw.below_owner),
    (`{lens 110 of 110}`, marks.Flaw.below_owner),
  )
  text = "\{lens 110} \{rim 110a} \{edge 120a}\nA {mark}."
  expect problems_in(text) == ["d:2:3: {flaw.advice}"]
    and draft.read(text).catalog.owners.is_empty()
}

test "two owners are shown with both places, whatever else is wrong with the marks" {
  owners = ["100", "110", "120", "105", "110a", "111"]
  (first, second) = (each(owners), each(owners))
  name = each("face", "edge")
  text = "\{camera 100} \{lens 110 of 100} \{stop 120} \{face 111}\n"
    + "\{face 111 of {first}}\n\{{name} 111 of {second}}"
  expect problems_in(text).has("d:3:7: 111 belongs to {second} here, but to {first} at d:2:7")
    == (first != second)
}

test "parts may have one name just if they're members of different owners" {
  owners = ["", " of 10", " of 20"]
  chosen = [each(owners), each(owners), each(owners)]

  // An owner counts even if it's only given by a later mark.
  is_late = each(false, true)
  var text = "", late = "\{lens 10} \{stop 20}", expected = List<Text>()
  for at, owner in chosen {
    text += "\{face {31 + at}{if is_late { "" } else { owner }}}\n"
    late += " \{face {31 + at}{owner}}"
    if chosen[..at].find_where(other => owner == "" or other == "" or other == owner)
        is some(first) {
      expected.push("d:{at + 1}:7: \"face\" is {31 + at} here, but {31 + first} at d:{first + 1}:7")
    }
  }

  expect problems_in(text + late) == expected
}

test "members that share a mark may share its name, and no later one of that owner may" {
  text = `{lens 10} {stop 20} {faces 11 and 12 of 10} {faces 21 and 22 of 20}`
  expect problems_in(text) == []
  expect problems_in("{text}\n\{face 23 of 20}") == [`d:2:7: "face" is 23 here, but 21 at d:1:52`]
}

test "a member with a wrong mark or two owners isn't renumbered" with scenarios {
  start = "A \{lens 110} has a \{face 111 of 110}.\n"
  for (rest, problem) in [
    (`It has a {rim 105 of 110}.`, "d.txt:2:10: a member's number is greater than its owner's"),
    (
      `A {stop 100} has the {face 111 of 100}.`,
      "d.txt:2:28: 111 belongs to 100 here, but to 110 at d.txt:1:26",
    ),
  ] {
    result = run_on("renumber", start + rest)
    expect result.exit_code == 1 and result.stdout == "" and result.stderr.starts_with(problem)
  }
}

test "a name that can't be shared is reported, and so is a range that leaves out its end"
    with scenarios {
  text = """
    A \{first lens 110} has a \{front surface 111 of 110} and a \{front surface 112 of 110}.
    A \{second lens 120} has a \{front surface 121 of 120} and a \{rear surface 122 of 120}.
    A \{rear surface 130} follows.
    The surfaces 111-122 are coated.

    """
  expect run_on("check", text) == CommandResult {
    exit_code: 1,
    stdout: """
      d.txt:1:74: "front surface" is 112 here, but 111 at d.txt:1:41
      d.txt:3:17: "rear surface" is 130 here, but 122 at d.txt:2:74
      d.txt:4:14: can't tell which parts 111 to 122 are; list each of them
      7 parts, 3 problems

      """,
  }
}

test "the list shows a member's owner, and the table of changes doesn't" with scenarios {
  text = `A {lens 10} has a {front surface 12 of 10}, with an {edge 12a}.`
  expect run_on("list", text) == CommandResult {
    stdout: """
      No.  Part                   Mentions  First line
      10   lens                          2           1
      12   front surface (of 10)         1           1
      12a  edge                          1           1

      """,
  }

  expect run_on("renumber --start 20", text) == CommandResult {
    stdout: `A {lens 20} has a {front surface 22 of 20}, with an {edge 22a}.`,
    stderr: "Old  New  Part\n10   20   lens\n12   22   front surface\n12a  22a  edge\n",
  }
}

const two_lenses = """
  A \{first lens 110} has a \{front surface 111 of 110} and a \{rear surface 112 of 110}.
  A \{second lens 120} has a \{front surface 121 of 120} and a \{rear surface 122 of 120}.
  Lenses 110-120 sit in a \{barrel 200}.
  The surfaces 121-122 of the second lens 120 are 112 mm across (see FIG. 111).

  """

test "a range of lenses doesn't mention their surfaces" with scenarios {
  expect run_on("list", two_lenses) == CommandResult {
    stdout: """
      No.  Part                    Mentions  First line
      110  first lens                     4           1
      111  front surface (of 110)         1           1
      112  rear surface (of 110)          1           1
      120  second lens                    5           2
      121  front surface (of 120)         2           2
      122  rear surface (of 120)          2           2
      200  barrel                         1           3

      """,
  }
}

test "members keep their distances, and a range of their owners stays one" with scenarios {
  result = run_on("renumber", two_lenses)
  expect result.exit_code == 0
  expect result.stdout == """
    A \{first lens 10} has a \{front surface 11 of 10} and a \{rear surface 12 of 10}.
    A \{second lens 14} has a \{front surface 15 of 14} and a \{rear surface 16 of 14}.
    Lenses 10-14 sit in a \{barrel 18}.
    The surfaces 15-16 of the second lens 14 are 112 mm across (see FIG. 111).

    """
}

test "a range is written out once another family comes between its parts" with scenarios {
  text = """
    A \{first lens 110} has a \{front surface 111 of 110}.
    A \{corrector lens 150} has a \{rear surface 152 of 150}, with an \{edge 152a}.
    A \{second lens 120} has \{surfaces 121 and 122 of 120}, and a \{third lens 130} follows.
    Lenses 110-130 are plastic, and lenses 120-130 are cemented.

    """
  result = run_on("renumber --start 110 --step 10", text)
  expect result.exit_code == 0
  expect result.stdout == """
    A \{first lens 110} has a \{front surface 111 of 110}.
    A \{corrector lens 120} has a \{rear surface 122 of 120}, with an \{edge 122a}.
    A \{second lens 130} has \{surfaces 131 and 132 of 130}, and a \{third lens 140} follows.
    Lenses 110, 130 and 140 are plastic, and lenses 130-140 are cemented.

    """
}

test "families of any depth are numbered in the order of their heads' own marks" with scenarios {
  text = """
    A \{stop 205 of 200} is fixed.
    A \{wide camera 100} has a \{first lens 110 of 100} with a \{front surface 111 of 110}.
    A \{zoom camera 200} has a \{first lens 210 of 200} with a \{front surface 211 of 210}.
    The surface 211 of the zoom camera 200 faces a \{sensor 50}.

    """
  result = run_on("renumber", text)
  expect result.exit_code == 0
  expect result.stdout == """
    A \{stop 27 of 22} is fixed.
    A \{wide camera 10} has a \{first lens 20 of 10} with a \{front surface 21 of 20}.
    A \{zoom camera 22} has a \{first lens 32 of 22} with a \{front surface 33 of 32}.
    The surface 33 of the zoom camera 22 faces a \{sensor 34}.

    """
}

test "a number that nothing explains is never given to a member" with scenarios {
  result = run_on("renumber", "A \{lens 110} has a \{face 111 of 110}.\nThe flaw is shown at 11.\n")
  expect result.exit_code == 1 and result.stdout == ""
  expect result.stderr.starts_with("d.txt:2:22: a part would be given this number")
}
