// Renumbering reads its own result back, so it can't notice what both readings get wrong. Here the
// author says what each number is instead: @ stands before a part's number, and every other number
// has to stay, though most are some part's number too.
import ../draft
import ../renumbering
import ../tokens { Place }
import ./drafts { labels_in }

pub const common_marks =
  `A {front element @12}, a {rear element @16}, a {middle element @14}, a {stop @18}, `
    + `a {rim @18a}, a {rotary table @30} and a {sensor @24}.`

fn as_written(meant: Str) -> Text { meant.replace("@", "") }

// The parts become 100, 110 and so on, in the order in which they first appear.
fn as_renumbered(meant: Str) -> Text {
  pieces = meant.split('@').list()
  var text: Text = pieces[0], numbers = List<Text>()
  for piece in pieces[1..] {
    number = piece[..piece.skip(0, ascii_set("0123456789"))]
    numbers.push_unique(number)
    rank = numbers.find(number) else panic("it was just added")
    text.add("{100 + 10 * rank}{piece[number.size..]}")
  }

  text
}

// The draft has marks of its own.
pub fn expect_whole_draft_as_meant(meant: Str) {
  expect renumbering.renumber(as_written(meant), 100, 10).text == as_renumbered(meant)
}

// After the common marks, the text is accepted, and just its parts' numbers change.
pub fn expect_as_meant(body: Str) { expect_whole_draft_as_meant("{common_marks}\n\n{body}") }

// Returns where each @ would be once they're all taken out.
fn part_places(meant: Str) -> List<Place> {
  var places = List<Place>()
  for index, line in meant.lines() {
    var column = 1
    for c in line.chars {
      if c == '@' { places.push(Place { line: index + 1, column }) } else { column += 1 }
    }
  }

  places
}

// A draft that's refused is checked too, since settling one number would let the others through.
pub fn expect_no_harm(body: Str) {
  meant = "{common_marks}\n\n{body}"
  found = draft.read(as_written(meant))
  if found.problems.is_empty() { return expect_whole_draft_as_meant(meant) }

  taken = found.references.flat_map(reference => match reference {
    :single(site) => [site.place]
    :range(range) => [range.from.place, range.to.place]
  })

  seen = taken + found.problems.map(problem => problem.place)
  parts = part_places(meant)
  expect (body, taken.filter(place => not parts.has(place))) == (body, [])
  expect (body, parts.filter(place => not seen.has(place))) == (body, [])
}

pub fn expect_nothing_else_taken(body: Str) {
  meant = "{common_marks}\n\n{body}"
  parts = part_places(meant)
  for reference in draft.read(as_written(meant)).references {
    expect (meant, parts.has(reference.first().place)) == (meant, true)
  }
}

// Breaks the line at the spaces that `breaks` picks, counting from 1.
pub fn wrapped(text: Str, breaks: fn(Int) -> Bool) -> Text {
  var lines = ""
  for gap, word in text.split(' ').list() {
    if gap > 0 {
      lines.add(if breaks(gap) { "\n" } else { " " })
    }

    lines.add(word)
  }

  lines
}

// Checks the text on one line, and with one break or a blank line at each of its spaces.
pub fn expect_no_harm_if_wrapped(text: Str) {
  for at in 0..=text.count(" ") {
    lines = wrapped(text, gap => gap == at)
    expect_no_harm(lines)
    expect_nothing_else_taken(lines.replace("\n", "\n\n"))
  }
}

// The labels that a text refers to, marks included, and what's wrong with it and in which columns.
pub data Outcome { labels: List<Text>, troubles: List<Text>, columns: List<Int> }

// Returns what's made of the text after the common marks.
pub fn outcome_of(body: Str) -> Outcome {
  found = draft.read(as_written("{common_marks}\n\n{body}"))
  Outcome {
    labels: labels_in(found),
    troubles: found.problems.map(problem => "{problem.trouble}"),
    columns: found.problems.map(problem => problem.place.column),
  }
}

// This is for comparing two texts whose numbers aren't in the same columns.
pub fn Outcome.without_columns(self) -> Outcome { Outcome { ..self, columns: [] } }
