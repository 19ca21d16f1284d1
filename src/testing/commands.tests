// Helpers that run renumber through the real main.
import ../main { run_on }

// Returns the place of each problem, as "2:14", if renumber refuses the draft.
pub fn refused_at(text: Str) -> List<Text> {
  outcome = run_on("renumber", text)
  expect (text, outcome.exit_code, outcome.stdout) == (text, 1, "")
  outcome.stderr.lines().filter_map(line => "{(try line.strip_prefix("d.txt:")).cut_text(": ").0}")
}

pub const lens_and_stop = `A {lens 12} faces a {stop 14}.`

// Returns what `text` becomes after a line that turns a lens 12 and a stop 14 into 10 and 12.
pub fn renumbered_after_marks(text: Str) -> Text {
  outcome = run_on("renumber", "{lens_and_stop}\n{text}")
  expect (text, outcome.exit_code) == (text, 0)
  outcome.stdout.trim_prefix("A \{lens 10} faces a \{stop 12}.\n")
}
