// Finds the name that stands before a number.
import ./catalog { Catalog, Name }
import ./citations
import ./english { determiners, distinguishing_words, is_content_word, looks_plural, word_set }
import ./marks { key_of, noun_of, text_of }
import ./runs
import ./tokens { Token, Tokens, spelling_of }

// From `start` to `last` are the words of the name's key, and any qualifier just before them. A
// phrase is familiar if its noun is one that a mark uses, or one that suits any part.
pub data Phrase {
  name: Name,
  start: Size,
  last: Size,
  is_familiar: Bool,
  is_plural: Bool,
  is_determined: Bool,  // It starts with a word such as "the".
  is_indefinite: Bool,  // That word is "a" or "an".
}

pub spec fn Phrase.is_in(self, tokens: [Token]) -> Bool { 0 < @start <= @last < tokens.size }

// These only count in lower case, since "Part 12" may cite a regulation.
const words_for_part = word_set("part parts component components")

const words_for_numeral = word_set("numeral numerals")
const generic_modifiers = word_set("reference part")
const words_for_label = word_set("number numbers sign signs character characters")

fn is_generic(tokens: Tokens, last: Size) -> Bool {
  proved require last < tokens.size

  words_for_part.has(tokens[last].text)
    or tokens[last].is_one_of(words_for_numeral)
    or (tokens[last].is_one_of(words_for_label) and tokens[last - 1].is_one_of(generic_modifiers))
}

// Returns the marked noun that says what kind of part ends at `last`, and its position, as in "the
// mirror part" or "mirror part number". The "faces" of "it faces part 12" is a verb, but a plural
// that's marked as one, such as "optics", isn't.
fn kind_of_part(tokens: Tokens, last: Size, catalog: Catalog) -> (Text, Size)? {
  proved require 0 < last < tokens.size
  claim if result is some((_, at)) { 0 < at < last }

  part_at = if tokens[last].is_one_of(words_for_label) { last - 1 } else { last }
  if not words_for_part.has(tokens[part_at].text) { return none }

  at = part_at - 1
  if tokens[at].kind != :word { return none }

  noun = noun_of(tokens[at])
  if not catalog.knows_ending(noun) { return none }

  is_verb = looks_plural(tokens[at])
    and not tokens[at - 1].is_one_of(determiners)
    and not catalog.parts.any((_, part) => spelling_of(part.name).ends_with(tokens[at].spelling()))
  if is_verb { none } else { (noun, at) }
}

// Returns where the longest marked name, or ending of one, that ends at `last` starts.
fn familiar_start(tokens: Tokens, last: Size, catalog: Catalog) -> Size? {
  proved require last < tokens.size
  claim if tokens[last].kind == :word and catalog.knows_ending(key_of(tokens[last..=last])) {
    result is not none
  }

  claim if result is some(start) { 0 < start <= last and tokens[start].kind == :word }

  var start = last + 1
  while tokens[start - 1].kind == :word and catalog.knows_ending(key_of(tokens[start - 1..=last])) {
    start -= 1
  }

  if start <= last { start } else { none }
}

// Returns true if the word at `at` is part of the name after it, as in "the movable element 12",
// and not a verb, as in "rays strike element 12". Several parts may be described in any way, as in
// "the cemented elements 12 and 16".
fn is_qualifier(tokens: Tokens, at: Size, is_plural: Bool) -> Bool {
  proved require at < tokens.size
  claim if result { at > 0 }

  tokens[at].is_one_of(distinguishing_words)
    or (not is_plural
      and is_content_word(tokens[at])
      and not looks_plural(tokens[at])
      and tokens[at - 1].is_one_of(determiners))
}

// Returns where a link such as "and", "," or "or the" starts, if one ends just before `at`.
// Otherwise returns `at`.
pub fn series_link_start(tokens: Tokens, at: Size) -> Size {
  proved require 0 < at < tokens.size
  claim 0 < result <= at

  var start = at
  while tokens[start - 1].text is "the" | "," or is_series_link(tokens[start - 1]) { start -= 1 }

  start
}

// Returns true if the word at `at` is the last of several that each go with one part, as in "the
// first and second lenses".
fn ends_series(tokens: Tokens, at: Size) -> Bool {
  proved require 0 < at < tokens.size

  before = series_link_start(tokens, at)
  before < at and tokens[before - 1].is_one_of(distinguishing_words)
}

fn is_series_link(token: Token) -> Bool { runs.is_conjunction(token) or runs.is_range_word(token) }

// Returns true if the word may describe a noun after it. In "the first embodiment lens", "first"
// isn't said of the lens.
pub fn may_describe(word: Token) -> Bool {
  is_content_word(word)
    and not looks_plural(word)
    and citations.started_by(word.spelling()) != :certain
}

// Returns true if the word tells one part from another, when it comes before the name `key`. That's
// empty for "part", before which any marked noun does.
fn tells_apart(word: Token, key: Str, catalog: Catalog) -> Bool {
  if word.kind != :word { return false }

  word.is_one_of(distinguishing_words)
    or catalog.knows_ending(if key.is_empty() { noun_of(word) } else { "{word.spelling()} {key}" })
}

const max_describing_words = 4  // A longer stretch is more likely to be a clause than a name.

// Returns the positions of the words before `start` that tell parts apart, although other words
// stand between them and the key, as "second" does in "the second cemented lens".
fn distant_qualifiers(tokens: Tokens, start: Size, key: Str, catalog: Catalog) -> List<Size> {
  proved require start < tokens.size
  claim every at in result { at < start }

  var found = List<Size>()
  for at in reverse max(start - max_describing_words, 0)..start {
    if not may_describe(tokens[at]) or ends_series(tokens, at) { break }
    if tells_apart(tokens[at], key, catalog) { found.push(at) }
  }

  found
}

// In a double-spaced draft, the "a" or "an" may be beyond a blank line.
fn follows_a(tokens: Tokens, start: Size) -> Bool {
  proved require 0 < start < tokens.size

  at = if start > 1 and tokens[start - 1].kind == :boundary { start - 2 } else { start - 1 }
  tokens[at].spelling() is "a" | "an"
}

// Returns the name that ends with the token at `last`, if that can be a noun.
pub fn phrase_ending_at(tokens: Tokens, last: Size, catalog: Catalog) -> Phrase? {
  proved require last < tokens.size
  claim if tokens[last].kind == :word and catalog.knows_ending(key_of(tokens[last..=last])) {
    result?.is_familiar == true
  }

  claim if result is some(phrase) { phrase.is_in(tokens) and phrase.last == last }

  if tokens[last].kind != :word { return none }

  is_plural = looks_plural(tokens[last])
  familiar = familiar_start(tokens, last, catalog)
  var start = familiar else last
  var key = key_of(tokens[start..=last]), qualifiers = List<Size>()
  if familiar is not none {
    if is_qualifier(tokens, start - 1, is_plural) {
      start -= 1
      qualifiers.push(start)
    }

    qualifiers.append(distant_qualifiers(tokens, start, key, catalog))
  } else if is_generic(tokens, last) {
    key = ""
  } else if not is_content_word(tokens[last]) or tokens[last].is_one_of(distinguishing_words) {
    return none
  }

  kind = kind_of_part(tokens, last, catalog)
  first_named = qualifiers.last() else min(start, kind?.1 else start)
  determined_start = english.determined_phrase_start(tokens, start)
  Phrase {
    name: Name {
      text: text_of(tokens[(determined_start else first_named)..=last]),
      key,
      qualifiers: qualifiers.map(at => tokens[at].spelling()),
      kind: kind?.0,
    },
    start,
    last,
    is_familiar: familiar is not none or key.is_empty(),
    is_plural,
    is_determined: determined_start is not none,
    is_indefinite: follows_a(tokens, determined_start else start),
  }
}

const label_abbreviations = word_set("no nos ref")

// Returns the position of the last token before `first` that isn't a sign, markup, "is" or "No.".
// That's the name in "stop [18]", "stop <b>18</b>" and "the stop is 18".
pub fn before_padding(tokens: Tokens, first: Size) -> Size {
  proved require 0 < first < tokens.size
  claim result < first

  var at = first - 1
  while at > 0 {
    token = tokens[at]
    is_tag = token.kind == :word and tokens[at - 1].text is "<" | "/" and tokens[at + 1].text == ">"
    ends_passage = token.text == "."
      and tokens[at + 1].gap == :new_line
      and not tokens[at - 1].is_one_of(label_abbreviations)
    is_padding = (token.kind is :symbol | :boundary and token.text != "}" and not ends_passage)
      or is_tag
      or token.is_one_of(english.copulas)
      or token.spelling() is "no" | "nos"
    if not is_padding { break }

    at -= 1
  }

  at
}

const words_before_label = word_set("reference ref part parts item items")

// Returns true if the words before `first` say that it's a label without saying whose, as in
// "Reference No. 18" and "the number 18", but not "Abbe number 18" or "Patent No. 18".
pub fn announces_label(tokens: Tokens, first: Size) -> Bool {
  proved require 0 < first < tokens.size

  if tokens[first - 1].kind == :word and tokens[first - 1].spelling() is "number" | "numbers" {
    return not is_content_word(tokens[first - 2])
  }

  tokens[first - 1].text == "."
    and tokens[first - 2].is_one_of(label_abbreviations)
    and tokens[before_padding(tokens, first)].is_one_of(words_before_label)
}

// Returns the shortest marked name, or ending of one, that starts at `start` and is on one line.
pub fn phrase_starting_at(tokens: Tokens, start: Size, catalog: Catalog) -> Phrase? {
  proved require start < tokens.size

  var last = start
  while tokens[last].kind == :word and tokens[last].gap != :new_line {
    if familiar_start(tokens, last, catalog) is some(from) and from <= start {
      return phrase_ending_at(tokens, last, catalog)
    }

    last += 1
  }

  none
}

// Returns true if the word at `at` is in a marked name, and the rest of that name follows it.
pub fn is_in_name(tokens: Tokens, at: Size, catalog: Catalog) -> Bool {
  proved require at < tokens.size

  words = tokens[at..].first_items(catalog.most_words)
  count = words.find_where(token => token.kind != :word) else words.size
  for last in 1..count {
    if catalog.knows_ending(key_of(words[..=last])) { return true }
  }

  false
}

// Names that share their last words, as in "the first, second and third lenses". In a range, such
// as "the first to third lenses", the names are just those that are spelled out.
pub data JointName { shared: Name, names: List<Name>, is_range: Bool }

// Returns the position of the "and" or "to" before the word at `at`, if there is one.
fn joiner_before(tokens: Tokens, at: Size) -> Size? {
  proved require 0 < at < tokens.size
  claim if result is some(joiner) { 0 < joiner < at }

  joiner = at - (if tokens[at - 1].text == "the" { 2 } else { 1 })
  if is_series_link(tokens[joiner]) { joiner } else { none }
}

// Returns the position of the word that may end a series before the phrase's noun, as "second" does
// in "the first and second cemented lenses".
fn last_modifier(tokens: Tokens, phrase: Phrase, catalog: Catalog) -> Size? {
  proved require phrase.is_in(tokens)
  claim if result is some(at) { 0 < at < phrase.last }

  if phrase.name.key.is_empty() and phrase.name.kind is none { return none }

  var at = phrase.start
  while may_describe(tokens[at - 1]) { at -= 1 }

  if at == phrase.last { return none }
  if at == phrase.start or tells_apart(tokens[at], phrase.name.key, catalog) { at } else { none }
}

// Returns none unless the phrase is the end of a joint name.
pub fn joint_name(tokens: Tokens, phrase: Phrase, catalog: Catalog) -> JointName? {
  proved require phrase.is_in(tokens)

  last = try last_modifier(tokens, phrase, catalog)
  joiner = try joiner_before(tokens, last)
  words = tokens[last + 1..=phrase.last]
  shared = Name {
    text: text_of(words),
    key: if last == phrase.start { key_of(words) } else { phrase.name.key },
    qualifiers: phrase.name.qualifiers.filter(word => word != tokens[last].spelling()),
    kind: if words.size > 1 { phrase.name.kind } else { none },
  }

  var modifiers: List<Token> = [tokens[last]]
  var at = joiner - (if tokens[joiner - 1].text == "," { 2 } else { 1 })
  while tells_apart(tokens[at], shared.key, catalog) {
    modifiers.push(tokens[at])
    if tokens[at - 1].text != "," { break }
    at -= 2
  }

  if modifiers.size == 1 { return none }

  are_kinds = shared.key.is_empty() and words.size == 1  // "The lens and mirror parts"
  names = modifiers.reversed().map(modifier => Name {
    text: "{modifier.spelling()} {key_of(words)}",
    key: shared.key,
    qualifiers: shared.qualifiers + [modifier.spelling()],
    kind: if are_kinds { noun_of(modifier) } else { shared.kind },
  })

  JointName { shared, names, is_range: runs.is_range_word(tokens[joiner]) }
}
