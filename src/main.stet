must not panic

import cli
import io
import ./draft
import ./families { Positive }
import ./problems { Problem }
import ./renumbering { Refusal }
import ./reports

// Keeps track of the numbered parts in a patent draft. Mark each part's first mention with braces,
// as in {front element 12}.
type Command =
  | check(draft: cli.File)               // report names and numbers that disagree
  | list(draft: cli.File)                // print the parts list
  | renumber(draft: cli.File, Renumber)  // number the parts in the order of their marks

type Whole = Int where it >= 0

data Renumber {
  start: Positive = 10,  // the first part's number
  step: Positive = 2,    // how far apart the numbers are
  keep: List<Whole>,     // let part N and its family keep their numbers
  out: cli.File?,        // save the new draft here, instead of printing it
  in_place: Bool,        // replace the draft, instead of printing it
} where out is none or not in_place, "--out and --in-place can't be used together"

Command is cli.Cli

Renumber is cli.Cli {
  start as "--start N", step as "--step N", keep as "--keep N", out as "-o --out FILE"
}

const exit_ok: u8 = 0
const exit_problems: u8 = 1
const exit_trouble: u8 = 2

// A file in UTF-16 can be valid UTF-8 too, but its zero bytes give it away.
fn decoded(bytes: [u8], path: Path) -> Str {
  if bytes.has(0) { fail io.error(path, :not_utf8) }
  bytes.utf8() else fail io.error(path, :not_utf8)
}

fn read_draft(path: Path) -> Text { decoded(io.read(path), path) }

fn check(file: cli.File) -> u8 {
  claim never uses files except [files.read]

  found = draft.read(read_draft(file.path()))
  io.write_stdout(reports.check_report(found, file.text()))
  if found.problems.is_empty() { exit_ok } else { exit_problems }
}

fn list(file: cli.File) -> u8 {
  claim never uses files except [files.read]

  found = draft.read(read_draft(file.path()))
  io.write_stdout(reports.parts_list(found))
  if found.problems.is_empty() { return exit_ok }

  report_problems(found.problems, file, "the list may be wrong")
}

fn renumber(file: cli.File, options: Renumber) -> u8 {
  // Each of these replaces a file in one step.
  claim never uses files except [files.read, io.is_same_file, io.save_or_print, io.update]

  if options.out is some(out) and io.is_same_file(file.path(), out.path()) {
    return report_usage("--out is the draft; use --in-place to replace it")
  }

  changes = write_renumbered(file.path(), options) catch Refusal(refusal) {
    return match refusal {
      :unsettled(problems) => report_problems(problems, file, "nothing was renumbered")
      :numbers_too_large => report_usage("--start or --step is too large")
      :no_such_part(number) => report_usage("--keep {number}: no marked part has that number")
      :kept_among(head, other) => report_usage(
        "--keep can't hold both {head} and {other}, since {other} is among {head}'s family"
      )
    }
  }

  io.print_error(changes.trim_end())
  exit_ok
}

// Returns the list of changes.
fn write_renumbered(path: Path, options: Renumber) -> Text {
  if not options.in_place {
    renumbered = renumbering.renumber(read_draft(path), options.start, options.step, options.keep)
    io.save_or_print(options.out?.path(), add => add(renumbered.text))
    return reports.change_list(renumbered)
  }

  var changes = ""
  io.update(path, contents => {
    bytes = contents else fail io.error(path, :missing)
    renumbered =
      renumbering.renumber(decoded(bytes, path), options.start, options.step, options.keep)
    changes = reports.change_list(renumbered)
    copy renumbered.text.bytes
  })

  changes
}

fn report_problems(problems: [Problem], file: cli.File, outcome: Str) -> u8 {
  count = problems.size.with_noun("problem", "problems")
  io.print_error("{reports.problem_list(problems, file.text())}partkeeper: {count}, so {outcome}")
  exit_problems
}

fn report_usage(message: LogLine) -> u8 { cli.report(cli.invalid("partkeeper", message)) }

fn run(command: Command) -> u8 {
  match command {
    :check(file) => check(file)
    :list(file) => list(file)
    :renumber(file, options) => renumber(file, options)
  }
}

fn main() -> u8 {
  command = cli.read<Command>("partkeeper") catch e { return cli.report(e) }
  run(command) catch e { io.report(exit_trouble, "partkeeper: {e}") }
}
