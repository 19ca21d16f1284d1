import cli
import io
import ./draft
import ./problems { Problem }
import ./reports

// Keeps track of the numbered parts in a patent draft. Mark each part's first mention with braces,
// as in {front element 12}.
type Command =
  | check(draft: cli.File)  // report names and numbers that disagree
  | list(draft: cli.File)   // print the parts list

Command is cli.Cli

const exit_ok: u8 = 0
const exit_problems: u8 = 1
const exit_trouble: u8 = 2

fn check(file: cli.File) -> u8 {
  found = draft.read(io.read_text(file.path()))
  io.write_stdout(reports.check_report(found, file.text()))
  if found.problems.is_empty() { exit_ok } else { exit_problems }
}

fn list(file: cli.File) -> u8 {
  found = draft.read(io.read_text(file.path()))
  io.write_stdout(reports.parts_list(found))
  if found.problems.is_empty() { return exit_ok }

  report_problems(found.problems, file, "the list may be wrong")
}

fn report_problems(problems: [Problem], file: cli.File, outcome: Str) -> u8 {
  count = problems.size.with_noun("problem", "problems")
  io.print_error("{reports.problem_list(problems, file.text())}partkeeper: {count}, so {outcome}")
  exit_problems
}

fn run(command: Command) -> u8 {
  match command {
    :check(file) => check(file)
    :list(file) => list(file)
  }
}

fn main() -> u8 {
  command = cli.read<Command>("partkeeper") catch e { return cli.report(e) }
  run(command) catch e { io.report(exit_trouble, "partkeeper: {e}") }
}
