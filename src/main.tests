// These tests run the real main on a simulated machine.
import server/scenarios { CommandResult, run_command, write_file }

const sound = `A {front element 12} faces a {stop 14}.`
const conflicting = "A \{front element 12}.\nA \{mirror 12}.\n"

fn with_drafts(scene: fn()) {
  scenarios.run(
    main,
    autostart: false,
    files: [("sound", sound), ("conflicting", conflicting)],
    scene,
  )
}

test "check exits with 1 only if there are problems" with scenarios {
  with_drafts(() => {
    expect run_command("check sound") == CommandResult { stdout: "2 parts, 0 problems\n" }
    expect run_command("check conflicting") == CommandResult {
      exit_code: 1,
      stdout: """
        conflicting:2:11: 12 is "mirror" here, but "front element" at conflicting:1:18
        1 part, 1 problem

        """,
    }
  })
}

test "a draft that can't be read exits with 2" with scenarios {
  with_drafts(() => {
    expect run_command("check absent")
      == CommandResult { exit_code: 2, stderr: "partkeeper: \"absent\": no such file or folder\n" }

    write_file("latin1", [0x31, 0xb5])
    expect run_command("check latin1")
      == CommandResult { exit_code: 2, stderr: "partkeeper: \"latin1\": it isn't UTF-8 text\n" }
  })
}

test "list prints the parts in order, and counts mentions within ranges" with scenarios {
  with_drafts(() => {
    write_file(
      "zoo",
      "\{rear lens 100} \{rim 20a}\n\{front lens 8} \{lens 20}\nlenses 8-100, lens 8b",
    )
    expect run_command("list zoo") == CommandResult {
      stdout: """
        No.  Part        Mentions  First line
        8    front lens         2           2
        8b   (see 8)            1           3
        20   lens               2           2
        20a  rim                1           1
        100  rear lens          2           1

        """,
    }
  })
}

test "list says if it may be wrong" with scenarios {
  with_drafts(() => {
    expect run_command("list conflicting") == CommandResult {
      exit_code: 1,
      stdout: """
        No.  Part           Mentions  First line
        12   front element         2           1

        """,
      stderr: """
        conflicting:2:11: 12 is "mirror" here, but "front element" at conflicting:1:18
        partkeeper: 1 problem, so the list may be wrong

        """,
    }
  })
}
