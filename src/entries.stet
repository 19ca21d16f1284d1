// Recognizes the entries in a list of parts, such as "12: front element".
part entries/names, entries/chains

import ./catalog { Catalog, Name }
import ./citations
import ./english { is_content_word, word_set }
import ./entries/bullets
import ./marks { key_of, text_of }
import ./measurements
import ./passages { Passage }
import ./phrases { Phrase }
import ./runs { Run }
import ./tokens { Token, Tokens, spelling_of }

// "12. Front element" may be an entry, but may as well be the heading of section 12. And "12 lens"
// may be the end of "an f/12 lens" or "Table 12 lens". Such an entry is unclear.
pub data Entry { name: Name, is_unclear: Bool }

const words_before_key = word_set("where wherein which with here and")

// Returns true for the 12 of "where 12 = lens".
fn is_key(tokens: Tokens, run: Run) -> Bool {
  proved require run.is_in(tokens)

  tokens[run.after].text == "=" and tokens[run.first - 1].is_one_of(words_before_key)
}

// The entry before may end with a name, but any other word leads into the number, and so does the
// sign in "an f/12 lens".
fn may_start_entry(tokens: Tokens, run: Run, catalog: Catalog) -> Bool {
  proved require run.is_in(tokens)

  at = citations.lead_of(tokens, run)
  (lead, first) = (tokens[at], tokens[at + 1])
  if is_key(tokens, run) or bullets.is_bullet(tokens, at) { return true }

  if first.gap == :new_line {
    return lead.kind != :word
      or lead.is_capitalized()
      or citations.may_follow_heading(tokens, run)
      or catalog.knows_ending(key_of([lead]))
  }

  lead.text == "|" or (first.gap != :joined and lead.text is ";" | "," | ":" | ".")
}

// Returns true if the line that ends at `last` ends with a number and a name, as an entry does.
fn ends_entry(tokens: Tokens, last: Size, catalog: Catalog) -> Bool {
  proved require last < tokens.size

  var start = last
  while tokens[start].gap != :new_line and tokens[start - 1].kind == :word { start -= 1 }

  tokens[start].gap != :new_line
    and (tokens[start - 1].kind == :number or tokens[start - 1].is_one_of(separators))
    and catalog.knows_ending(key_of(tokens[start..=last]))
}

// Returns true if the sign at `at` calls for a number, as those of "FIG." and "f/" do.
fn leaves_sentence_open(tokens: Tokens, at: Size) -> Bool {
  proved require at < tokens.size

  tokens[at].text == ","
    or (tokens[at].text == "." and tokens[at - 1].is_one_of(citations.abbreviations))
    or measurements.awaits_quantity(tokens, at)
}

// Returns true if the run is one number with a word after it, so isn't what "figures" cites.
pub fn is_lone_number_with_word(tokens: Tokens, run: Run) -> Bool {
  proved require run.is_in(tokens)

  word = tokens[after_separators(tokens, run.after)]
  run.numerals.size == 1 and word.gap != :new_line and english.is_content_word(word)
}

// Returns true if a number and a marked name come next after the name that ends at `end`.
fn has_next_named_entry(tokens: Tokens, end: Size, catalog: Catalog) -> Bool {
  proved require end < tokens.size

  next_number(tokens, end) is some(at)
    and name_of_entry(tokens, runs.read_run(tokens, at), catalog) is not none
}

// Returns the name that the run has if it's an entry, although something else may claim its number.
// That's so at the start of a line, unless the name has a number after it too, and before another
// entry.
pub fn name_of_possible_entry(tokens: Tokens, run: Run, catalog: Catalog) -> Name? {
  proved require run.is_in(tokens)

  if name_of_line(tokens, run, catalog) is some(phrase) {
    next = tokens.get(phrase.last + 1)
    if next?.kind != :number or next?.gap == :new_line { return phrase.name }
  }

  (name, end) = try name_of_entry(tokens, run, catalog)
  is_set_off = citations.citation_of(tokens, run) is none and may_start_entry(tokens, run, catalog)
  if is_set_off or has_next_named_entry(tokens, end, catalog) { name } else { none }
}

// Returns the entry that the run starts in a list of parts, such as "12: front element".
pub fn entry_of(tokens: Tokens, run: Run, catalog: Catalog) -> Entry? {
  proved require run.is_in(tokens)

  if not may_start_entry(tokens, run, catalog) { return none }

  (name, end) = try name_of_entry(tokens, run, catalog)
  lead = citations.lead_of(tokens, run)

  // A period that isn't a heading's ends a sentence, and the name belongs to the next one.
  may_be_heading =
    tokens[run.after].text is "." | ")" and after_separators(tokens, run.after) == run.after + 1
  if may_be_heading and not citations.starts_item(tokens, lead + 1) { return none }

  // What's before may end a heading, or may be part of a sentence, as "It has a Type" is. In a
  // double-spaced draft, that may be beyond a blank line.
  is_signed = bullets.may_be_signed(tokens, lead)
  var before = if is_signed { lead - 1 } else { lead }
  if before > 0 and tokens[before].kind == :boundary { before -= 1 }

  is_open = (tokens[before].kind == :word and not is_key(tokens, run))
    or (is_signed and tokens[before].kind == :number)  // "FIGS. 10-12" may wrap at its dash.
    or (before < lead and leaves_sentence_open(tokens, before))
  is_cited =
    citations.citation_of(tokens, run) is not none and not citations.may_follow_heading(tokens, run)

  // A sentence may wrap as "In figures", "12 and 14 lenses" and "12 and 14 are thin".
  has_next = if run.numerals.size > 1 or is_signed {
    has_next_named_entry(tokens, end, catalog)
  } else {
    next_number(tokens, end) is not none
  }

  leads_in = is_cited or (is_open and not has_next)
  may_be_cited = leads_in and not ends_entry(tokens, before, catalog)
  may_be_value =
    measurements.awaits_quantity(tokens, lead) and not bullets.is_sign_as_bullet(tokens, lead)
  Entry { name, is_unclear: may_be_heading or may_be_cited or may_be_value }
}
