// Helpers that read a draft, and pick out what a test looks at.
import ../draft { Draft }
import ../runs { Run }
import ../tokens { Place, Tokens }

// Returns the run that starts at the first number that's at the byte `from` or later.
pub fn first_run(tokens: Tokens, from: Size = 0) -> Run {
  at = tokens.find_where(token => token.kind == :number and token.start >= from)
  runs.read_run(tokens, at else panic("no number"))
}

pub fn labels_in(found: Draft) -> List<Text> {
  found.references.flat_map(reference => reference.labels()).map(label => label.text())
}

pub fn problems_in(text: Str) -> List<Text> {
  draft.read(text).problems.map(problem => problem.message("d"))
}

// Returns the numbers that `text` is said to use with two names.
pub fn misnamed(text: Str) -> List<Text> {
  draft.read(text).problems.map(problem => match problem.trouble {
    :two_names(label, _, _) => label.text()
    else => problem.message("d")
  })
}

pub const lenses_and_stop = "\{front lens 12} \{rear lens 16} \{stop 14}\n\n"

// Returns true if the draft's only problem is that the number after `start` may be part 12's.
pub fn asks_about(start: Str, rest: Str) -> Bool {
  lines = "{lenses_and_stop}{start}.".lines()
  place = Place { line: lines.size, column: lines[lines.size - 1].char_count() }
  draft.read("{lenses_and_stop}{start}{rest}").problems is [problem]
    and problem.place == place
    and problem.trouble is :unclear(label, part)
    and label.number == 12
    and part.name == "front lens"
}
