// These tests run the real main on a simulated machine.
import server/scenarios {
  CommandResult, check_all_or_nothing, check_concurrent, read_file, read_file_bytes, run_command,
  write_file,
}

pub const sound = `A {front element 12} faces a {stop 14}.`

const conflicting = "A \{front element 12}.\nA \{mirror 12}.\n"

// Runs `scene` on a machine that has these files.
pub fn on_machine(files: [(Str, [u8])], scene: fn()) {
  scenarios.run(main, autostart: false, files: files, scene)
}

// Runs a command on a machine that has just one draft, which is called d.txt.
pub fn run_on(command: Str, text: Str) -> CommandResult {
  var result = CommandResult {}
  on_machine([("d.txt", text.bytes)], () => { result = run_command("{command} d.txt") })
  result
}

fn with_drafts(scene: fn()) {
  on_machine([("sound", sound), ("conflicting", conflicting)], scene)
}

test "check exits with 1 only if there are problems" with scenarios {
  with_drafts(() => {
    expect run_command("check sound") == CommandResult { stdout: "2 parts, 0 problems\n" }
    expect run_command("check conflicting") == CommandResult {
      exit_code: 1,
      stdout: """
        conflicting:2:11: 12 is "mirror" here, but "front element" at conflicting:1:18
        1 part, 1 problem

        """,
    }
  })
}

test "a draft that can't be read exits with 2" with scenarios {
  on_machine([], () => {
    expect run_command("check absent")
      == CommandResult { exit_code: 2, stderr: "partkeeper: \"absent\": no such file or folder\n" }

    write_file("latin1", [0x31, 0xb5])
    expect run_command("check latin1")
      == CommandResult { exit_code: 2, stderr: "partkeeper: \"latin1\": it isn't UTF-8 text\n" }
    expect run_command("renumber latin1 --in-place") == run_command("check latin1")
    expect read_file_bytes("latin1") == [0x31, 0xb5]
  })
}

test "list prints the parts in order, and counts mentions within ranges" with scenarios {
  text = "\{rear lens 100} \{rim 20a}\n\{front lens 8} \{lens 20}\nlenses 8-100, lens 8b"
  expect run_on("list", text) == CommandResult {
    stdout: """
      No.  Part        Mentions  First line
      8    front lens         2           2
      8b   (see 8)            1           3
      20   lens               2           2
      20a  rim                1           1
      100  rear lens          2           1

      """,
  }
}

test "list says if it may be wrong" with scenarios {
  with_drafts(() => {
    expect run_command("list conflicting") == CommandResult {
      exit_code: 1,
      stdout: """
        No.  Part           Mentions  First line
        12   front element         2           1

        """,
      stderr: """
        conflicting:2:11: 12 is "mirror" here, but "front element" at conflicting:1:18
        partkeeper: 1 problem, so the list may be wrong

        """,
    }
  })
}

const renumbered_sound = `A {front element 10} faces a {stop 12}.`

const changes = "Old  New  Part\n12   10   front element\n14   12   stop\n"

test "renumber prints the new draft and the changes, and leaves the file alone" with scenarios {
  with_drafts(() => {
    expect run_command("renumber sound")
      == CommandResult { stdout: renumbered_sound, stderr: changes }
    expect run_command("renumber sound --start 100 --step 10").stdout
      == `A {front element 100} faces a {stop 110}.`
    expect read_file("sound") == sound
  })
}

test "renumber saves to another file, or in place" with scenarios {
  with_drafts(() => {
    expect run_command("renumber sound -o new") == CommandResult { stderr: changes }
    expect read_file("new") == renumbered_sound and read_file("sound") == sound
    expect run_command("renumber sound --in-place") == CommandResult { stderr: changes }
    expect read_file("sound") == renumbered_sound
  })
}

test "renumber writes nothing while there's a problem" with scenarios {
  with_drafts(() => {
    for options in ["", "--in-place", "--out sound", "--keep 12", "--keep 99"] {
      expect run_command("renumber conflicting {options}") == CommandResult {
        exit_code: 1,
        stderr: """
          conflicting:2:11: 12 is "mirror" here, but "front element" at conflicting:1:18
          partkeeper: 1 problem, so nothing was renumbered

          """,
      }
    }

    expect read_file("conflicting") == conflicting and read_file("sound") == sound
  })
}

test "renumber refuses a bad command line, and changes nothing" with scenarios {
  cases = [
    ("sound --in-place --step 0", "must be at least 1"),
    ("sound --in-place --start 0", "must be at least 1"),
    ("sound --in-place --start 72057594037927936", "too large"),
    ("sound --in-place --keep 12a", "--keep has to be an integer"),
    ("sound --in-place --keep 12.0", "--keep has to be an integer"),
    ("sound --in-place --keep 12,14", "--keep has to be an integer"),
    ("conflicting --in-place --keep -12", "--keep must be at least 0"),
    ("sound --in-place --keep 12 --keep 99", "--keep 99: no marked part has that number"),
    ("sound --out new --keep 10", "--keep 10: no marked part"),
    ("sound --keep 0", "--keep 0: no marked part"),
    ("sound --keep 9223372036854775807", "--keep 9223372036854775807: no marked part"),
    ("sound --in-place --out new", "can't be used together"),
    ("sound --out ./sound", "--out is the draft"),
    ("new --in-place", "no such file"),
  ]
  with_drafts(() => {
    for (arguments, message) in cases {
      result = run_command("renumber {arguments}")
      expect result.exit_code == 2 and result.stdout == "" and result.stderr.contains(message)
    }

    expect read_file("sound") == sound and read_file("new") is none
  })
}

test "whatever fails, a file is either as it was or wholly renumbered" with scenarios {
  options = each("--in-place", "--out conflicting")
  with_drafts(() => check_all_or_nothing("renumber sound {options}"))
}

test "two commands at once act as if one ran after the other" with scenarios {
  other = each("renumber sound --in-place --start 100", "list sound")
  with_drafts(() => check_concurrent("renumber sound --in-place", other))
}

const not_text = CommandResult {
  exit_code: 2,
  stderr: "partkeeper: \"d.txt\": it isn't UTF-8 text\n",
}

test "a UTF-16 draft with no byte-order mark is refused" with scenarios {
  text = "A \{lens 12}.\n".char_list().map(c => "{c}\u{0}").join("")
  expect run_on("check", text) == not_text
}

test "no command takes a file with a zero byte, wherever it is, or writes anything" with scenarios {
  command = each("check", "list", "renumber", "renumber --in-place", "renumber --out new")
  texts: List<Text> = [
    "\u{0}",
    "\u{0}{sound}",
    "{sound}\u{0}",
    "{sound} \{=\u{0}}",
    "{conflicting}\u{0}{sound}",
    sound.char_list().map(c => "\u{0}{c}").join(""),
    sound.char_list().map(c => "{c}\u{0}\u{0}\u{0}").join(""),
  ]
  on_machine([], () => {
    for text in texts {
      write_file("d.txt", text)
      expect run_command("{command} d.txt") == not_text
      expect read_file("d.txt") == text and read_file("new") is none
    }
  })
}

const readme: Str = embed "../README.md"

const example: Str = embed "../examples/triplet.txt"
const short_example: Str = embed "../examples/short.txt"

test "the commands in README.md succeed on the example drafts, in their order" with scenarios {
  commands = readme.lines().filter_map(line => line.strip_prefix("    partkeeper "))
  expect commands.size > 0
  on_machine([("examples/triplet.txt", example), ("examples/short.txt", short_example)], () => {
    for command in commands {
      expect (command, run_command(command).exit_code) == (command, 0)
    }

    expect run_command("check examples/triplet.txt").stdout == "9 parts, 0 problems\n"
  })
}

fn as_code_block(text: Str) -> Text {
  "\n\n" + text.lines().map(line => "    {line}\n").join("") + "\n"
}

test "README.md shows the short example, and just what renumbering it prints" with scenarios {
  result = run_on("renumber", short_example)
  expect readme.contains(as_code_block(short_example))
  expect readme.contains(as_code_block(result.stdout + result.stderr))
}

test "renumbering keeps a draft's quantities, its CR LFs and its byte-order mark" with scenarios {
  text = "\u{feff}"
    + """
      A \{lens 12} faces a \{stop 14}.
      The lens 12, 14 mm thick, works at f/14 with an Abbe number of 12 to 14.
      The stop 14 has 12 blades, and covers 12 x 14 mm.
      Its sag has a term in r^\{12}, and \{=the stop 14 of r^\{14}} is prior art.

      """.replace("\n", "\r\n")
  after = "\u{feff}"
    + """
      A \{lens 100} faces a \{stop 102}.
      The lens 100, 14 mm thick, works at f/14 with an Abbe number of 12 to 14.
      The stop 102 has 12 blades, and covers 12 x 14 mm.
      Its sag has a term in r^\{12}, and \{=the stop 14 of r^\{14}} is prior art.

      """.replace("\n", "\r\n")
  result = run_on("renumber --start 100", text)
  expect (result.exit_code, result.stdout) == (0, after)
}

test "a saved draft has its ranges written out, and can be listed" with scenarios {
  text = """
    A \{front element 12}, a \{rear element 16}, a \{middle element 14} and a \{stop 18}.
    Elements 12 through 16 are glass, and the elements 12a-12c are coated.
    1. A camera comprising elements (12-14) and a stop (18).

    """
  on_machine([("d.txt", text)], () => {
    saved = run_command("renumber d.txt --start 100 --out new.txt")
    expect saved.exit_code == 0 and saved.stdout == "" and saved.stderr.contains("100c")
    expect read_file("new.txt") == """
      A \{front element 100}, a \{rear element 102}, a \{middle element 104} and a \{stop 106}.
      Elements 100, 104 and 102 are glass, and the elements 100a-100c are coated.
      1. A camera comprising elements (100, 104) and a stop (106).

      """
    expect run_command("list new.txt") == CommandResult {
      stdout: """
        No.   Part            Mentions  First line
        100   front element          3           1
        100a  (see 100)              1           2
        100b  (see 100)              1           2
        100c  (see 100)              1           2
        102   rear element           2           1
        104   middle element         3           1
        106   stop                   2           1

        """,
    }
  })
}
