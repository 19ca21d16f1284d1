// Recognizes lines that aren't sentences: rows of data, headings, formulas, numbered items, and
// entries in a list of parts.
import ./catalog { Catalog, Name }
import ./citations
import ./english { word_set }
import ./entries/bullets
import ./marks { key_of, text_of }
import ./measurements
import ./phrases { Phrase }
import ./runs { Run }
import ./surfaces
import ./tokens { Place, Token, Tokens, spelling_of }

// The Ints are line numbers. The headings are those of the rows that may be a section's.
pub data Layout {
  data_rows: Set<Int> = Set(),
  headings: Set<Int> = Set(),
  formulas: Set<Int> = Set(),
  items: Set<Int> = Set(),
  surface_numbers: Set<Place>,
}

pub fn survey(tokens: Tokens) -> Layout {
  var layout = Layout { surface_numbers: surfaces.find(tokens) }
  var last_item: (Int, Int)? = none  // Its number and its line.
  for line in tokens.chunks_by(token => token.place.line) {
    if measurements.is_data_row(line) {
      layout.data_rows.add(line[0].place.line)
      if is_heading(line) { layout.headings.add(line[0].place.line) }
    }

    if citations.has_formula(line) { layout.formulas.add(line[0].place.line) }

    // One such line may just end a wrapped sentence, so it takes two that count up to make a list.
    number = item_number(line) else continue
    if last_item is some((last, last_line)) and last < number and number - 1 == last {
      layout.items.extend([last_line, line[0].place.line])
    }

    last_item = (number, line[0].place.line)
  }

  layout
}

const heading_markup = word_set("# * § ( )")
const signs_after_section = word_set(": - – —")

// Returns true if a line is just a section number, words and a number, as "3.2 Mirror 12" is. A row
// that starts with a whole number, such as "14 Infinity 2.0", is a surface's.
fn is_heading(line: [Token]) -> Bool {
  kept = line.filter(token => token.kind != :boundary and not token.is_one_of(heading_markup))
  [section, second, .., last] = kept else return false

  words = kept[(if second.is_one_of(signs_after_section) { 2 } else { 1 })..kept.size - 1]
  section.text.has('.')
    and section.text.bytes.all(byte => byte.is_digit() or byte == '.')
    and words.all(word => word.kind == :word)
    and last.kind == :number
}

// Returns the 12 of a line that starts with "12.", "12)" or "(12)".
fn item_number(line: [Token]) -> Int? {
  at = try line.find_where(token => token.kind != :boundary and token.text != "(")
  if line.get(at + 1)?.text is "." | ")" { line[at].text.to_int() } else { none }
}

// Returns true if the run is the number of an item in a list.
pub fn Layout.is_item_number(self, tokens: Tokens, run: Run) -> Bool {
  proved require run.is_in(tokens)

  first = tokens[if tokens[run.first - 1].text == "(" { run.first - 1 } else { run.first }]
  first.gap == :new_line and @items.has(first.place.line)
}

// Returns true if a number that starts a row of data may carry on a sentence instead, as it does in
// a line "18 measures 3.5" after "the stop". `next` is what follows the number.
pub fn may_carry_on_sentence(name: Phrase, next: Token) -> Bool {
  name.is_determined or (next.kind == :word and not next.is_capitalized())
}

// "12. Front element" may be an entry, but may as well be the heading of section 12. And "12 lens"
// may be the end of "an f/12 lens" or "Table 12 lens". Such an entry is unclear.
pub data Entry { name: Name, is_unclear: Bool }

const separators = word_set(": - -- – — … . | ) =")
const entry_ends = word_set("; , . |")

const words_before_key = word_set("where wherein which with here and")

// Returns true for the 12 of "where 12 = lens".
fn is_key(tokens: Tokens, run: Run) -> Bool {
  proved require run.is_in(tokens)

  tokens[run.after].text == "=" and tokens[run.first - 1].is_one_of(words_before_key)
}

pub fn is_and_before_number(tokens: Tokens, at: Size) -> Bool {
  proved require at < tokens.size
  claim if result { at + 1 < tokens.size }

  tokens[at].text == "and" and tokens[at + 1].kind == :number
}

// The entry before may end with a name, but any other word leads into the number, and so does the
// sign in "an f/12 lens".
fn may_start_entry(tokens: Tokens, run: Run, catalog: Catalog) -> Bool {
  proved require run.is_in(tokens)

  at = citations.lead_of(tokens, run)
  (lead, first) = (tokens[at], tokens[at + 1])
  if is_key(tokens, run) or bullets.is_bullet(tokens, at) { return true }

  if first.gap == :new_line {
    return lead.kind != :word
      or lead.is_capitalized()
      or citations.may_follow_heading(tokens, run)
      or catalog.knows_ending(key_of([lead]))
  }

  lead.text == "|" or (first.gap != :joined and lead.text is ";" | "," | ":" | ".")
}

// Returns true if the line that ends at `last` ends with a number and a name, as an entry does.
fn ends_entry(tokens: Tokens, last: Size, catalog: Catalog) -> Bool {
  proved require last < tokens.size

  var start = last
  while tokens[start].gap != :new_line and tokens[start - 1].kind == :word { start -= 1 }

  tokens[start].gap != :new_line
    and (tokens[start - 1].kind == :number or tokens[start - 1].is_one_of(separators))
    and catalog.knows_ending(key_of(tokens[start..=last]))
}

// Returns true if the sign at `at` calls for a number, as those of "FIG." and "f/" do.
fn leaves_sentence_open(tokens: Tokens, at: Size) -> Bool {
  proved require at < tokens.size

  tokens[at].text == ","
    or (tokens[at].text == "." and tokens[at - 1].is_one_of(citations.abbreviations))
    or measurements.awaits_quantity(tokens, at)
}

// Returns the position of a number that comes next after the name that ends at `end`, as one does
// in a list.
pub fn next_number(tokens: Tokens, end: Size) -> Size? {
  proved require end < tokens.size
  claim if result is some(at) { at < tokens.size and tokens[at].kind == :number }

  at = end + try tokens[end..].find_where(token => token.kind is not :symbol | :boundary)
  if tokens[at].kind == :number { at } else { none }
}

// Skips the signs that part a number from its name, as in "12: lens".
pub fn after_separators(tokens: Tokens, from: Size) -> Size {
  proved require from < tokens.size
  claim from <= result < tokens.size

  var at = from
  while tokens[at].is_one_of(separators) and tokens[at].gap != :new_line { at += 1 }
  at
}

// Returns true if the run is one number with a word after it, so isn't what "figures" cites.
pub fn is_lone_number_with_word(tokens: Tokens, run: Run) -> Bool {
  proved require run.is_in(tokens)

  word = tokens[after_separators(tokens, run.after)]
  run.numerals.size == 1 and word.gap != :new_line and english.is_content_word(word)
}

// Returns true for "12 elements", unless that's just what part 12 is called. `plural` follows the
// run.
fn is_count(run: Run, plural: Name, catalog: Catalog) -> Bool {
  [only] = run.numerals else return false
  label = only.label else return true
  part = catalog.parts.get(label) else return true
  spelling_of(part.name) != spelling_of(plural.text)
}

// Returns the name that follows a run at the start of a line, whatever comes after that name, as in
// "12  front element  35.2".
pub fn name_of_line(tokens: Tokens, run: Run, catalog: Catalog) -> Phrase? {
  proved require run.is_in(tokens)

  first = if tokens[run.first - 1].kind == :symbol { run.first - 1 } else { run.first }
  if tokens[first].gap != :new_line and tokens[run.first].gap != :new_line { return none }

  has_sign = tokens[run.after].text == "]" or tokens[run.after].is_one_of(measurements.signs_after)
  after = if has_sign { run.after + 1 } else { run.after }
  phrase = try phrases.phrase_starting_at(tokens, after_separators(tokens, after), catalog)
  if phrase.is_plural and is_count(run, phrase.name, catalog) { none } else { phrase }
}

// Returns the marked name that follows a run and ends as an entry's does, and the position after
// it.
fn name_of_entry(tokens: Tokens, run: Run, catalog: Catalog) -> (Name, Size)? {
  proved require run.is_in(tokens)
  claim if result is some((_, end)) { end < tokens.size }

  start = after_separators(tokens, run.after)
  var end = start
  while tokens[end].kind == :word and tokens[end].gap != :new_line { end += 1 }

  if tokens[run.after].text == "=" and end > start and is_and_before_number(tokens, end - 1) {
    end -= 1
  } else if tokens[end].gap != :new_line and not tokens[end].is_one_of(entry_ends) {
    return none
  }

  words = tokens[start..end]
  name = Name { text: text_of(words), key: key_of(words) }
  if not catalog.knows_ending(name.key) { return none }

  if english.looks_plural(tokens[end - 1]) and is_count(run, name, catalog) { return none }
  (name, end)
}

// Returns true if a number and a marked name come next after the name that ends at `end`.
fn has_next_named_entry(tokens: Tokens, end: Size, catalog: Catalog) -> Bool {
  proved require end < tokens.size

  next_number(tokens, end) is some(at)
    and name_of_entry(tokens, runs.read_run(tokens, at), catalog) is not none
}

// Returns the name that the run has if it's an entry, although something else may claim its number.
// That's so at the start of a line, unless the name has a number after it too, and before another
// entry.
pub fn name_of_possible_entry(tokens: Tokens, run: Run, catalog: Catalog) -> Name? {
  proved require run.is_in(tokens)

  if name_of_line(tokens, run, catalog) is some(phrase) {
    next = tokens.get(phrase.last + 1)
    if next?.kind != :number or next?.gap == :new_line { return phrase.name }
  }

  (name, end) = try name_of_entry(tokens, run, catalog)
  is_set_off = citations.citation_of(tokens, run) is none and may_start_entry(tokens, run, catalog)
  if is_set_off or has_next_named_entry(tokens, end, catalog) { name } else { none }
}

// Returns the entry that the run starts in a list of parts, such as "12: front element".
pub fn entry_of(tokens: Tokens, run: Run, catalog: Catalog) -> Entry? {
  proved require run.is_in(tokens)

  if not may_start_entry(tokens, run, catalog) { return none }

  (name, end) = try name_of_entry(tokens, run, catalog)
  lead = citations.lead_of(tokens, run)

  // A period that isn't a heading's ends a sentence, and the name belongs to the next one.
  may_be_heading =
    tokens[run.after].text is "." | ")" and after_separators(tokens, run.after) == run.after + 1
  if may_be_heading and not citations.starts_item(tokens, lead + 1) { return none }

  // What's before may end a heading, or may be part of a sentence, as "It has a Type" is. In a
  // double-spaced draft, that may be beyond a blank line.
  is_signed = bullets.may_be_signed(tokens, lead)
  var before = if is_signed { lead - 1 } else { lead }
  if before > 0 and tokens[before].kind == :boundary { before -= 1 }

  is_open = (tokens[before].kind == :word and not is_key(tokens, run))
    or (is_signed and tokens[before].kind == :number)  // "FIGS. 10-12" may wrap at its dash.
    or (before < lead and leaves_sentence_open(tokens, before))
  is_cited =
    citations.citation_of(tokens, run) is not none and not citations.may_follow_heading(tokens, run)

  // A sentence may wrap as "In figures", "12 and 14 lenses" and "12 and 14 are thin".
  has_next = if run.numerals.size > 1 or is_signed {
    has_next_named_entry(tokens, end, catalog)
  } else {
    next_number(tokens, end) is not none
  }

  leads_in = is_cited or (is_open and not has_next)
  may_be_cited = leads_in and not ends_entry(tokens, before, catalog)
  may_be_value =
    measurements.awaits_quantity(tokens, lead) and not bullets.is_sign_as_bullet(tokens, lead)
  Entry { name, is_unclear: may_be_heading or may_be_cited or may_be_value }
}
