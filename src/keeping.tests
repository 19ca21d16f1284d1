// Letting parts keep their numbers, by --keep.
import server/scenarios { CommandResult, read_file, run_command }
import ./main { on_machine, run_on }

const barrel_draft = """
  A \{front element 7} sits in a \{barrel 200}, before a \{stop 3}.
  The barrel 200 is 7 mm long, and holds the element 7 and the stop 3 (see FIG. 3).

  """

test "a kept part has its old number, doesn't use up a turn, and is in the table" with scenarios {
  after = """
    A \{front element 10} sits in a \{barrel 200}, before a \{stop 12}.
    The barrel 200 is 7 mm long, and holds the element 10 and the stop 12 (see FIG. 3).

    """
  stderr = "Old  New  Part\n7    10   front element\n3    12   stop\n200  200  barrel\n"
  expect run_on("renumber --keep 200", barrel_draft) == CommandResult { stdout: after, stderr }
  expect run_on("renumber --keep 3 --keep 7 --keep 200", barrel_draft).stdout == barrel_draft
  on_machine([("d.txt", barrel_draft)], () => {
    expect run_command("renumber d.txt --keep 200 --out new") == CommandResult { stderr }
    expect run_command("renumber d.txt --keep 200 --in-place") == CommandResult { stderr }
    expect read_file("new") == after and read_file("d.txt") == after
    expect run_command("renumber --help").stdout.contains("--keep N")
  })
}

test "--keep may be repeated, in any order, and suffixes stay too" with scenarios {
  text = """
    A \{camera 5} has a \{front element 12}, a \{rear element 14} and a \{sensor 50}.
    The sensor 50 has a \{cover 50a}, and the element 14 has a \{rim 14a}.
    1. A camera (5) comprising elements (12-14), a sensor (50) and a cover (50a).

    """
  expect run_on("renumber --keep 50 --start 100 --keep 5 --step 10 --keep 50", text).stdout == """
    A \{camera 5} has a \{front element 100}, a \{rear element 110} and a \{sensor 50}.
    The sensor 50 has a \{cover 50a}, and the element 110 has a \{rim 110a}.
    1. A camera (5) comprising elements (100-110), a sensor (50) and a cover (50a).

    """
}

test "keeping an owner or its member keeps the family" with scenarios {
  text = """
    A \{first lens 110} has a \{front surface 111 of 110}.
    A \{second lens 120} has a \{front surface 121 of 120} and a \{rear surface 122 of 120}.
    A \{stop 130} faces the surface 111 of the first lens 110.

    """
  for number in [110, 111] {
    expect run_on("renumber --keep {number}", text).stdout == """
      A \{first lens 110} has a \{front surface 111 of 110}.
      A \{second lens 10} has a \{front surface 11 of 10} and a \{rear surface 12 of 10}.
      A \{stop 14} faces the surface 111 of the first lens 110.

      """
  }
}

test "a family isn't kept among another's numbers" with scenarios {
  text = `A {lens 110} has a {rim 150 of 110}, and faces a {stop 120}.`
  on_machine([("d.txt", text)], () => {
    expect run_command("renumber d.txt --in-place --keep 120 --keep 150") == CommandResult {
      exit_code: 2,
      stderr: "partkeeper: --keep can't hold both 110 and 120, since 120 is among 110's family "
        + "(see --help)\n",
    }

    expect read_file("d.txt") == text
  })

  refused = run_on("renumber --keep 150 --keep 120", text)
  expect refused.exit_code == 2 and refused.stdout == "" and refused.stderr.contains("110")
  expect run_on("renumber --keep 120 --start 100", text).stdout
    == `A {lens 122} has a {rim 162 of 122}, and faces a {stop 120}.`
  expect run_on("renumber --keep 110 --start 120", text).stdout
    == `A {lens 110} has a {rim 150 of 110}, and faces a {stop 152}.`
}

test "a family that moves goes wholly above a kept part" with scenarios {
  text = "A \{lens 30} has a \{face 33 of 30}.\nA \{stop 12} faces a \{sensor 40}.\n"
  result = run_on("renumber --keep 12", text)
  expect result.exit_code == 0
  expect result.stdout
    == "A \{lens 14} has a \{face 17 of 14}.\nA \{stop 12} faces a \{sensor 18}.\n"
}
