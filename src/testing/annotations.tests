// Helpers for tests that write what the reader makes of each number into the text itself.
import ../draft

const marked = `{front element 12} {middle element 14} {rear element 16} {stop 18} {rim 18a} `
  + `{sensor 24} {rotary table 30}`
  + "\n\n"

// Returns `text`, read after the marks above, with < before each reference, ? before each unclear
// number and ! before each other problem. `text` has to be ASCII wherever it has a problem.
pub fn annotated(text: Str) -> Text {
  whole = marked + text
  found = draft.read(whole)
  var notes = found.references.map(reference => (reference.first().start, "<"))
  for problem in found.problems {
    lines_before = whole.split_inclusive('\n')[..problem.place.line - 1]
    start = lines_before.sum(line => line.size) + problem.place.column - 1
    notes.push((start, if problem.trouble is :unclear(_, _) { "?" } else { "!" }))
  }

  var shown: Text = text
  for (start, note) in notes.sorted_by(entry => -entry.0) {
    if start >= marked.size { shown.insert(start - marked.size, note) }
  }

  shown
}

// Each line of `cases` is a text as `annotated` should show it, with ⏎ for a line break.
pub fn expect_annotated(cases: Str) {
  for line in cases.lines() {
    expected = line.replace("⏎", "\n")
    expect annotated(expected.replace("<", "").replace("?", "").replace("!", "")) == expected
  }
}

// Returns true if `number`, where `text` first has it, is renumbered or is shown to the author.
pub fn is_seen(text: Str, number: Str) -> Bool {
  before = annotated(text).cut_text(number).0
  ["<", "?", "!"].any(note => before.ends_with(note))
}
