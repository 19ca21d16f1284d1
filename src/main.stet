import cli
import io
import ./draft
import ./reports

// Keeps track of the numbered parts in a patent draft. Mark each part's first mention with braces,
// as in {front element 12}.
type Command =
  | check(draft: cli.File)  // report names and numbers that disagree

Command is cli.Cli

const exit_ok: u8 = 0
const exit_problems: u8 = 1
const exit_trouble: u8 = 2

fn check(file: cli.File) -> u8 {
  found = draft.read(io.read_text(file.path()))
  io.write_stdout(reports.check_report(found, file.text()))
  if found.problems.is_empty() { exit_ok } else { exit_problems }
}

fn run(command: Command) -> u8 {
  match command {
    :check(file) => check(file)
  }
}

fn main() -> u8 {
  command = cli.read<Command>("partkeeper") catch e { return cli.report(e) }
  run(command) catch e { io.report(exit_trouble, "partkeeper: {e}") }
}
