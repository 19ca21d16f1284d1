// Replaces stretches of a text, and keeps everything else.

pub data Edit { start: Size, end: Size, replacement: Text } where start <= end

// The first `end` bytes of `source`, with `edits` made.
pub spec fn edited(source: [u8], edits: [Edit], end: Int) -> [u8] {
  last = edits.last() else return source.slice(0, end) else []
  before = edited(source, edits[..edits.size - 1], last.start)
  before + last.replacement.bytes + (source.slice(last.end, end) else [])
}

// The edits are in order, don't overlap, and split no character of `source`.
pub spec fn fit(edits: [Edit], source: [u8]) -> Bool {
  (every change in edits {
    source.is_boundary(change.start) and source.is_boundary(change.end)
  }) and every i in 1..edits.size { edits[i - 1].end <= edits[i].start }
}

pub fn apply(source: Str, edits: [Edit]) -> Text {
  proved require fit(edits, source)

  // Every byte outside the edits is kept, in its order.
  claim result.bytes == edited(source, edits, source.size)

  var output = "", copied: Size = 0
  for index, change in edits {
    // The output has the edits so far, and the source up to the end of the last one.
    invariant copied == if index == 0 { 0 } else { edits[index - 1].end }

    // So it only needs the source that follows.
    invariant every end in copied..=source.size {
      edited(source, edits[..index], end) == output.bytes + source.bytes[copied..end]
    }

    output.add(source[copied..change.start])
    output.add(change.replacement)
    copied = change.end
  }

  output.add(source[copied..])
  output
}

// Returns where the edited text's byte at `at` was before the edits. A byte of a replacement comes
// from the start of what it replaced.
pub fn origin(edits: [Edit], at: Size) -> Int {
  proved require every i in 1..edits.size { edits[i - 1].end <= edits[i].start }

  var copied: Size = 0, remaining: Size = at
  for change in edits {
    kept = change.start - copied
    if remaining < kept { break }
    if remaining - kept < change.replacement.size { return change.start }

    remaining -= kept + change.replacement.size
    copied = change.end
  }

  copied + remaining
}

test "edits may grow or shrink the text, and may touch its ends" {
  changes = [
    Edit { start: 0, end: 1, replacement: "100" },
    Edit { start: 4, end: 6, replacement: "2" },
  ]
  expect apply("8 a 12", changes) == "100 a 2"
  expect List.filled_by(7, at => origin(changes, at)) == [0, 0, 0, 1, 2, 3, 4]
}
