// What the commands print.
import ./draft { Draft }
import ./problems { Problem }

pub fn problem_list(problems: [Problem], file: Str) -> Text {
  problems.map(problem => "{problem.message(file)}\n").join("")
}

pub fn check_report(draft: Draft, file: Str) -> Text {
  parts = draft.catalog.parts.size.with_noun("part", "parts")
  problems = draft.problems.size.with_noun("problem", "problems")
  "{problem_list(draft.problems, file)}{parts}, {problems}\n"
}
