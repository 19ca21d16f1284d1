// Reads the marked name that follows an entry's number. A closed name has nothing more before the
// entry's end, and only that can make an entry certain. A leading name may have anything after it.
part of entries

const separators = word_set(": - -- – — … . | ) =")

const entry_ends = word_set("; , . |")

// Skips the signs that part a number from its name, as in "12: lens".
fn after_separators(tokens: Tokens, from: Size) -> Size {
  proved require from < tokens.size
  claim from <= result < tokens.size

  var at = from
  while tokens[at].is_one_of(separators) and tokens[at].gap != :new_line { at += 1 }
  at
}

fn is_and_before_number(tokens: Tokens, at: Size) -> Bool {
  proved require at < tokens.size
  claim if result { at + 1 < tokens.size }

  tokens[at].text == "and" and tokens[at + 1].kind == :number
}

// Returns the position of a number that comes next after the name that ends at `end`, as one does
// in a list.
fn next_number(tokens: Tokens, end: Size) -> Size? {
  proved require end < tokens.size
  claim if result is some(at) { at < tokens.size and tokens[at].kind == :number }

  at = end + try tokens[end..].find_where(token => token.kind is not :symbol | :boundary)
  if tokens[at].kind == :number { at } else { none }
}

// Returns true for "12 elements", unless that's just what part 12 is called. `plural` follows the
// run.
fn counts_parts(run: Run, plural: Name, catalog: Catalog) -> Bool {
  [only] = run.numerals else return false
  label = only.label else return true
  part = catalog.parts.get(label) else return true
  spelling_of(part.name) != spelling_of(plural.text)
}

// Returns the name that follows a run at the start of a line, whatever comes after that name, as in
// "12  front element  35.2".
fn leading_name(tokens: Tokens, run: Run, catalog: Catalog) -> Phrase? {
  proved require run.is_in(tokens)

  first = if tokens[run.first - 1].kind == :symbol { run.first - 1 } else { run.first }
  if tokens[first].gap != :new_line and tokens[run.first].gap != :new_line { return none }

  has_sign = tokens[run.after].text == "]" or tokens[run.after].is_one_of(quantities.signs_after)
  after = if has_sign { run.after + 1 } else { run.after }
  phrase = try phrases.phrase_starting_at(tokens, after_separators(tokens, after), catalog)
  if phrase.is_plural and counts_parts(run, phrase.name, catalog) { none } else { phrase }
}

// Returns the marked name that follows a run and ends as an entry's does, and the position after
// it.
fn closed_name(tokens: Tokens, run: Run, catalog: Catalog) -> (Name, Size)? {
  proved require run.is_in(tokens)
  claim if result is some((_, end)) { end < tokens.size }

  start = after_separators(tokens, run.after)
  var end = start
  while tokens[end].kind == :word and tokens[end].gap != :new_line { end += 1 }

  if tokens[run.after].text == "=" and end > start and is_and_before_number(tokens, end - 1) {
    end -= 1
  } else if tokens[end].gap != :new_line and not tokens[end].is_one_of(entry_ends) {
    return none
  }

  words = tokens[start..end]
  name = Name { text: text_of(words), key: key_of(words) }
  if not catalog.knows_ending(name.key) { return none }

  if english.looks_plural(tokens[end - 1]) and counts_parts(run, name, catalog) { return none }
  (name, end)
}
