// Replaces stretches of a text, and keeps everything else.

pub data Edit { start: Size, end: Size, replacement: List<u8> } where start <= end

// The first `end` bytes of `source`, with `edits` made.
spec fn edited(source: [u8], edits: [Edit], end: Int) -> [u8] {
  last = edits.last() else return source.slice(0, end) else []
  before = edited(source, edits[..edits.size - 1], last.start)
  before + last.replacement + (source.slice(last.end, end) else [])
}

// The edits have to be in order, and mustn't overlap.
pub fn apply(source: [u8], edits: [Edit]) -> List<u8> {
  require every change in edits { change.end <= source.size }
  require every i in 1..edits.size { edits[i - 1].end <= edits[i].start }

  // Every byte outside the edits is kept, in its order.
  claim result == edited(source, edits, source.size)

  var output = List<u8>(), copied: Size = 0
  for index, change in edits {
    invariant copied == if index == 0 { 0 } else { edits[index - 1].end }
    invariant every end in copied..=source.size {
      edited(source, edits[..index], end) == output + source[copied..end]
    }

    output.extend(source[copied..change.start])
    output.extend(change.replacement)
    copied = change.end
  }

  output.extend(source[copied..])
  output
}

test "edits may grow or shrink the text, and may touch its ends" {
  changes = [
    Edit { start: 0, end: 1, replacement: copy "100".bytes },
    Edit { start: 4, end: 6, replacement: copy "2".bytes },
  ]
  expect apply("8 a 12".bytes, changes) == "100 a 2".bytes
}
