// What the commands print.
import unicode
import ./draft { Draft }
import ./problems { Problem }
import ./references
import ./renumbering { Renumbered, new_label }
import ./runs { Label }

pub fn problem_list(problems: [Problem], file: Str) -> Text {
  problems.map(problem => "{problem.message(file)}\n").join("")
}

pub fn check_report(draft: Draft, file: Str) -> Text {
  parts = draft.catalog.parts.size.with_noun("part", "parts")
  problems = draft.problems.size.with_noun("problem", "problems")
  "{problem_list(draft.problems, file)}{parts}, {problems}\n"
}

type Row { label: Label, name: Text, mentions: Int, first_line: Int }

// Returns a row for each label that the draft uses, in rising order. One that isn't marked, such as
// the 12a of "lens 12a", points to a relative that is.
fn rows_of(draft: Draft) -> List<Row> {
  proved require draft.refers_to(draft.catalog.numbers())
  claim every row in result { draft.catalog.has_number(row.label.number) }

  var rows = Map<Label, Row>()
  for index, reference in draft.references {
    invariant every _, row in rows {
      draft.catalog.has_number(row.label.number) and row.mentions <= index
    }

    proof references.has_no_label_twice(reference, draft.catalog.numbers(), draft.catalog.owners)
    labels = reference.labels()
    for at, label in labels {
      invariant every key, row in rows {
        draft.catalog.has_number(row.label.number)
          and (row.mentions <= index or (row.mentions == index + 1 and labels[..at].has(key)))
      }

      part = draft.catalog.nearest(label) else panic("a reference is to a marked number")
      name = if part.label == label { part.name } else { "(see {part.label})" }
      first_line = reference.first().place.line
      rows.get_or_insert(label, Row { label, name, mentions: 0, first_line }).mentions += 1
    }
  }

  rows.values().sorted_by(row => row.label)
}

pub fn parts_list(draft: Draft) -> Text {
  proved require draft.refers_to(draft.catalog.numbers())

  var cells: List<List<Text>> = [["No.", "Part", "Mentions", "First line"]]
  for row in rows_of(draft) {
    name = if draft.catalog.owner_of(row.label) is some(owner) {
      "{row.name} (of {owner})"
    } else {
      row.name
    }

    cells.push([row.label.text(), name, "{row.mentions}", "{row.first_line}"])
  }

  unicode.format_table(cells, [:left, :left, :right, :right])
}

// The drawings have to be relabeled to match, so this lists every label, in its new order.
pub fn change_list(renumbered: Renumbered) -> Text {
  proved require renumbered.before.refers_to(renumbered.before.catalog.numbers())
  proved require renumbered.numbering.roster.order == renumbered.before.catalog.numbers()

  changes = rows_of(renumbered.before).map(row => (new_label(row.label, renumbered.numbering), row))
  var cells: List<List<Text>> = [["Old", "New", "Part"]]
  for (new, row) in changes.sorted_by(change => change.0) {
    cells.push([row.label.text(), new.text(), row.name])
  }

  unicode.format_table(cells, [])
}
