// Decides whether a run of numbers starts an entry in a list of parts, such as "12: front element".
// `Entries.entry_at` weighs every shape that an entry may have, and the reader takes its word.
part entries/names, entries/chains

import ./catalog { Catalog, Name }
import ./citations { Citation }
import ./english { is_content_word, word_set }
import ./entries/bullets
import ./marks { key_of, text_of }
import ./passages { Passage }
import ./phrases { Phrase }
import ./quantities
import ./runs { Run }
import ./tokens { Token, Tokens, spelling_of }
import ./units

// A doubtful entry may as well be cited or be a quantity, and is reported. A possible one only
// starts as an entry does, and is reported unless a citation, a unit or a name explains it.
pub type Entry =
  | certain(Name)  // "12: front element"
  | doubtful       // "12 C mount", or "12 lens" after a line that ends with "claim"
  | possible       // "12 lens  35.2", or the first of "12-mirror; 14-stop" if no mark has "mirror"

// `chained` has the position of each run that has a hyphen or "=" before its name in a list. That
// takes the runs around it to tell, so it's worked out for the whole draft first.
pub type Entries { chained: Set<Size> }

pub fn Entries.new(passages: [Passage], tokens: Tokens, catalog: Catalog) -> Entries {
  proved require every passage in passages { passage.is_in(tokens) }

  Entries { chained: chained_entries(passages, tokens, catalog) }
}

// Returns none if the run is no kind of entry. `measured` is the index of its first number that may
// be a measurement, and `follows_name` is true if a marked name comes just before it.
pub fn Entries.entry_at(
  self,
  tokens: Tokens,
  run: Run,
  catalog: Catalog,
  measured: Size?,
  follows_name: Bool,
) -> Entry? {
  proved require run.is_in(tokens) and (measured else 0) < run.numerals.size
  claim if result is some(:certain(_)) {
    measured is none
      and opening_of(tokens, run) != :citation(:certain)
      and plain_entry(tokens, run, opening_of(tokens, run), catalog) is not none
  }

  // In a list of parts, the word before a number is the last entry's name, even if that's "table".
  opening = opening_of(tokens, run)
  if measured is none and opening != :citation(:certain) {
    if plain_entry(tokens, run, opening, catalog) is some(entry) { return entry }
    if opening == :heading and is_lone_number_with_word(tokens, run) { return :doubtful }
  }

  leading = leading_name(tokens, run, catalog)
  if disputed_name(tokens, run, opening, leading, catalog) is some(name)
      and run.numerals.all(numeral => catalog.agrees(name, numeral)) {
    // A name before the number settles it, unless the one after it starts like a unit.
    is_doubtful = if measured is some(index) {
      run.numerals[index].label is some(label)
        and catalog.parts.has(label)
        and tokens[run.after].kind == :word
    } else {
      not follows_name
    }

    if is_doubtful { return :doubtful }
  }

  if is_own_name(leading, run, catalog) or @chained.has(run.first) { :possible } else { none }
}

// Returns true if the run has a hyphen before its name, as in "12-lens; 14-stop". Anywhere else,
// that hyphen would make a count of it, as in "a 12-lens array".
pub fn Entries.has_hyphen_before_name(self, tokens: Tokens, run: Run) -> Bool {
  proved require run.is_in(tokens)

  units.is_hyphen_before_word(tokens, run.after) and @chained.has(run.first)
}

// Returns true if a row of a table starts with a part's number and its own name. No other shape of
// entry counts in a table.
pub fn starts_row(tokens: Tokens, run: Run, catalog: Catalog) -> Bool {
  proved require run.is_in(tokens)

  is_own_name(leading_name(tokens, run, catalog), run, catalog)
}

fn is_own_name(leading: Phrase?, run: Run, catalog: Catalog) -> Bool {
  proved require run.numerals.size > 0

  leading is some(phrase) and catalog.agrees(phrase.name, run.numerals[0])
}

// What the word before a run makes of it. "Drawings" and "figures" cite, except at the end of the
// line above, where they may end a heading such as "Reference signs in the drawings".
pub type Opening = heading | citation(Citation) | other

const heading_ends = word_set("drawings figures")

pub fn opening_of(tokens: Tokens, run: Run) -> Opening {
  proved require run.is_in(tokens)

  lead = citations.lead_of(tokens, run)
  if tokens[lead].is_one_of(heading_ends) and tokens[lead + 1].gap == :new_line { return :heading }

  (citation, _) = citations.citation_of(tokens, run) else return :other
  :citation(citation)
}

// Returns the entry that the run starts, if it's set off from what's before it, and has just a
// marked name after it. "12. Front element" may as well be the heading of section 12, and "12 lens"
// may be the end of "an f/12 lens" or "Table 12 lens", so these are doubtful.
pub fn plain_entry(tokens: Tokens, run: Run, opening: Opening, catalog: Catalog) -> Entry? {
  proved require run.is_in(tokens)

  if not may_start_entry(tokens, run, opening, catalog) { return none }

  (name, end) = try closed_name(tokens, run, catalog)
  lead = citations.lead_of(tokens, run)

  // A period that isn't a heading's ends a sentence, and the name belongs to the next one.
  may_be_heading =
    tokens[run.after].text is "." | ")" and after_separators(tokens, run.after) == run.after + 1
  if may_be_heading and not citations.starts_item(tokens, lead + 1) { return none }

  // What's before may end a heading, or may be part of a sentence, as "It has a Type" is. In a
  // double-spaced draft, that may be beyond a blank line.
  is_signed = bullets.may_be_signed(tokens, lead)
  var before = if is_signed { lead - 1 } else { lead }
  if before > 0 and tokens[before].kind == :boundary { before -= 1 }

  is_open = (tokens[before].kind == :word and not is_key(tokens, run))
    or (is_signed and tokens[before].kind == :number)  // "FIGS. 10-12" may wrap at its dash.
    or (before < lead and leaves_sentence_open(tokens, before))

  // A sentence may wrap as "In figures", "12 and 14 lenses" and "12 and 14 are thin".
  has_next = if run.numerals.size > 1 or is_signed {
    has_next_named_entry(tokens, end, catalog)
  } else {
    next_number(tokens, end) is not none
  }

  leads_in = opening is :citation(_) or (is_open and not has_next)
  may_be_cited = leads_in and not ends_entry(tokens, before, catalog)
  may_be_value =
    quantities.awaits_quantity(tokens, lead) and not bullets.is_sign_as_bullet(tokens, lead)
  if may_be_heading or may_be_cited or may_be_value { :doubtful } else { :certain(name) }
}

// Returns the name that the run has if it's an entry, although something else may claim its number.
// That's so at the start of a line, unless the name has a number after it too, and before another
// entry.
fn disputed_name(
  tokens: Tokens,
  run: Run,
  opening: Opening,
  leading: Phrase?,
  catalog: Catalog,
) -> Name? {
  proved require run.is_in(tokens)

  if leading is some(phrase) {
    next = tokens.get(phrase.last + 1)
    if next?.kind != :number or next?.gap == :new_line { return phrase.name }
  }

  (name, end) = try closed_name(tokens, run, catalog)
  is_set_off = opening == :other and may_start_entry(tokens, run, opening, catalog)
  if is_set_off or has_next_named_entry(tokens, end, catalog) { name } else { none }
}

// The entry before may end with a name, but any other word leads into the number, and so does the
// sign in "an f/12 lens".
fn may_start_entry(tokens: Tokens, run: Run, opening: Opening, catalog: Catalog) -> Bool {
  proved require run.is_in(tokens)

  at = citations.lead_of(tokens, run)
  (lead, first) = (tokens[at], tokens[at + 1])
  if is_key(tokens, run) or bullets.is_bullet(tokens, at) { return true }

  if first.gap == :new_line {
    return lead.kind != :word
      or lead.is_capitalized()
      or opening == :heading
      or catalog.knows_ending(key_of([lead]))
  }

  lead.text == "|" or (first.gap != :joined and lead.text is ";" | "," | ":" | ".")
}

const words_before_key = word_set("where wherein which with here and")

// Returns true for the 12 of "where 12 = lens".
fn is_key(tokens: Tokens, run: Run) -> Bool {
  proved require run.is_in(tokens)

  tokens[run.after].text == "=" and tokens[run.first - 1].is_one_of(words_before_key)
}

// Returns true if the line that ends at `last` ends with a number and a name, as an entry does.
fn ends_entry(tokens: Tokens, last: Size, catalog: Catalog) -> Bool {
  proved require last < tokens.size

  var start = last
  while tokens[start].gap != :new_line and tokens[start - 1].kind == :word { start -= 1 }

  tokens[start].gap != :new_line
    and (tokens[start - 1].kind == :number or tokens[start - 1].is_one_of(separators))
    and catalog.knows_ending(key_of(tokens[start..=last]))
}

// Returns true if the sign at `at` calls for a number, as those of "FIG." and "f/" do.
fn leaves_sentence_open(tokens: Tokens, at: Size) -> Bool {
  proved require at < tokens.size

  tokens[at].text == ","
    or (tokens[at].text == "." and tokens[at - 1].is_one_of(citations.abbreviations))
    or quantities.awaits_quantity(tokens, at)
}

// Returns true if the run is one number with a word after it, so isn't what "figures" cites.
fn is_lone_number_with_word(tokens: Tokens, run: Run) -> Bool {
  proved require run.is_in(tokens)

  word = tokens[after_separators(tokens, run.after)]
  run.numerals.size == 1 and word.gap != :new_line and english.is_content_word(word)
}

// Returns true if a number and a marked name come next after the name that ends at `end`.
fn has_next_named_entry(tokens: Tokens, end: Size, catalog: Catalog) -> Bool {
  proved require end < tokens.size

  next_number(tokens, end) is some(at)
    and closed_name(tokens, runs.read_run(tokens, at), catalog) is not none
}
