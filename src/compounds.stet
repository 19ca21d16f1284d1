// Finds the words of parts' names that hold digits or signs, such as "λ/4" and "3D". Anywhere else
// these would be several tokens or a number, so it takes the marks to tell which they are.
import unicode
import ./catalog
import ./citations
import ./english { word_set }
import ./marks
import ./phrases
import ./runs
import ./suffixes
import ./tokens { Token, Tokens, spelling_of, tokenize }
import ./units

// Returns a draft's tokens, in which each such word is one.
pub fn tokens_of(text: Str) -> Tokens {
  claim every token in result { tokens.lies_in(token, text) }
  claim tokens.are_in_order(result)
  claim tokens.keeps_exempt_apart(result, text)

  plain = tokenize(text)
  found = find(plain)
  if found.is_empty() { plain } else { tokenize(text, found) }
}

// Returns the byte at which each such word starts, and the one after its last.
fn find(tokens: Tokens) -> Map<Size, Size> {
  var names = Names {}, found = List<Span>()
  for open in 0..tokens.size {
    words = marked_words(tokens, open) else continue
    names.learn(tokens, words)
    found.extend(words.filter(word => not word.is_plain(tokens)))
  }

  if found.is_empty() { return Map() }

  for at, token in tokens {
    invariant every word in found { word.is_in(tokens) }

    if names.has_noun(token) { found.append(names.words_before(tokens, at)) }
  }

  Map.of(found, word => (tokens[word.first].start, tokens[word.last].end()))
}

// The positions of a word's first and last tokens.
data Span { first: Size, last: Size }

spec fn Span.is_in(self, tokens: [Token]) -> Bool { 0 < @first <= @last < tokens.size - 1 }

fn Span.is_plain(self, tokens: Tokens) -> Bool {
  proved require @is_in(tokens)

  @first == @last and tokens[@first].kind == :word
}

fn Span.spelling(self, tokens: Tokens) -> Text {
  proved require @is_in(tokens)

  spelling_of(tokens[@first..=@last].map(token => token.text).join(""))
}

const breaks = word_set(`( ) [ ] { } < > （ ） | \ $ , ; ! ? — -- “ ‘`)
const signs_after_word = word_set(". : * _")
const signs_before_word = word_set(`. : * _ / " ' ” ’`)

fn may_be_in_word(tokens: Tokens, at: Size) -> Bool {
  proved require at < tokens.size
  claim if result { 0 < at < tokens.size - 1 }

  match tokens[at].kind {
    :word => true
    :number => not tokens[at].is_quoted()
    :symbol => not tokens[at].is_one_of(breaks)
      or (tokens[at].text == ","  // "1,064-nm"
        and tokens[at - 1].kind == :number
        and tokens[at + 1].kind == :number
        and tokens[at + 1].gap == :joined
        and tokens[at + 1].text.size >= 3)
    else => false
  }
}

fn is_bare_number(word: [Token]) -> Bool {
  word.all(token => token.text.char_list().all(c => unicode.is_digit(c) or c is '.' | ',' | '．'))
}

// Returns the word that ends with the token at `last`. A bare number or a sign alone isn't one.
fn word_ending_at(tokens: Tokens, last: Size) -> Span? {
  proved require last < tokens.size
  claim if result is some(word) { word.is_in(tokens) and word.last == last }

  if not may_be_in_word(tokens, last) { return none }

  var first = last
  while tokens[first].gap == :joined and may_be_in_word(tokens, first - 1) { first -= 1 }
  while first < last and tokens[first].is_one_of(signs_before_word) { first += 1 }

  word = tokens[first..=last]
  is_abbreviation = tokens[last].text == "."
    and word.size > 2
    and word.all(token => token.text == "." or (token.kind == :word and token.text.size == 1))
  if tokens[last].is_one_of(signs_after_word) and not is_abbreviation { return none }
  if (first == last and tokens[last].kind == :symbol) or is_bare_number(word) { return none }

  Span { first, last }
}

// Returns true if `token` is the break that "Nd:YAG" gets at the start of a line, where it looks
// like a symbol's definition.
fn is_definition_break(before: Token, token: Token) -> Bool {
  token.kind == :boundary
    and token.place.line > before.place.line
    and token.place.line - 1 == before.place.line
}

// Returns the word before the one that starts at `next`, if there's just space between them.
fn word_before(tokens: Tokens, next: Size) -> Span? {
  proved require 0 < next < tokens.size
  claim if result is some(word) { word.is_in(tokens) and word.last < next }

  if tokens[next].gap == :joined { return none }

  has_break = next > 1 and is_definition_break(tokens[next - 2], tokens[next - 1])
  word_ending_at(tokens, if has_break { next - 2 } else { next - 1 })
}

const operations = word_set("times plus minus mod modulo choose max min")

// Returns the words of the name in a mark that opens at `open`, from the last to the first, if one
// of them has digits or signs.
fn marked_words(tokens: Tokens, open: Size) -> List<Span>? {
  proved require open < tokens.size
  claim if result is some(words) {
    every word in words { word.is_in(tokens) }
  }

  if not marks.is_free_brace(tokens, open) { return none }

  run = try marks.closing_numbers(tokens, open, (before, token) => {
    token.kind == :boundary and not is_definition_break(before, token)
  })

  noun_at = citations.lead_of(tokens, run)
  var word = try word_ending_at(tokens, noun_at)
  if not word.is_plain(tokens) { return none }

  var words: List<Span> = [word]
  while word.first > open + 1 {
    word = try word_before(tokens, word.first)
    words.push(word)
  }

  if words.all(each => each.is_plain(tokens)) { return none }

  noun = tokens[noun_at]
  has_operator =
    tokens[open..].first_items(noun_at - open).any(token => token.is_one_of(marks.operators))
  is_formula = noun.is_one_of(operations) or (has_operator and noun.text.char_count() < 3)
  if marks.is_noun(noun) and not is_formula { words } else { none }
}

// What the marks that have such words say, all in lower case.
type Names {
  endings: Set<Text> = Set(),  // Each name, with any number of its first words left out.
  words: Set<Text> = Set(),    // The words that have digits or signs.
}

fn Names.learn(edit self, tokens: Tokens, words: [Span]) {
  proved require every word in words { word.is_in(tokens) }

  key = english.singular_phrase(words.reversed().map(word => word.spelling(tokens)).join(" "))
  @endings.extend(catalog.endings_of(key))
  for word in words {
    if not word.is_plain(tokens) { @words.add(word.spelling(tokens)) }
  }
}

fn Names.has_noun(self, token: Token) -> Bool {
  token.kind == :word and @endings.has(marks.noun_of(token))
}

// Returns the "λ/4" of "12-λ/4", with which an entry in a list of parts may start.
fn Names.without_entry_number(self, tokens: Tokens, word: Span) -> Span {
  proved require word.is_in(tokens)
  claim result.is_in(tokens) and result.last == word.last

  if word.last - word.first < 2 { return word }

  rest = Span { first: word.first + 2, last: word.last }
  is_entry = tokens[word.first].kind == :number
    and tokens[word.first + 1].text is "-" | "–" | "="
    and not tokens[word.first - 1].is_one_of(english.determiners)
    and @words.has(rest.spelling(tokens))
    and not @words.has(word.spelling(tokens))
  if is_entry { rest } else { word }
}

// Returns the words with digits or signs that may be in the name that ends with the noun at
// `noun_at`.
fn Names.words_before(self, tokens: Tokens, noun_at: Size) -> List<Span> {
  proved require noun_at < tokens.size
  claim every word in result { word.is_in(tokens) }

  var found = List<Span>()
  var word = word_ending_at(tokens, noun_at) else return found
  var key = english.singular_phrase(word.spelling(tokens))
  if not word.is_plain(tokens) {
    // A hyphen may join the noun to the word before it, as in "the λ/8-plate 12".
    is_mention = key.has(' ') and tokens[noun_at + 1].kind == :number
    if not (@endings.has(key) or (is_mention and describes_noun(tokens, word))) { return found }
    found.push(word)
  }

  var is_marked = @endings.has(key)
  loop {
    decreases word.first

    // Each word of "the λ/4, λ/2 and λ/8 plates" goes with the noun.
    may_end_series =
      not word.is_plain(tokens) or (word.last < noun_at and english.looks_plural(tokens[noun_at]))
    link = phrases.series_link_start(tokens, word.first)
    has_link = link < word.first and tokens[link].text != "the"
    is_in_series = may_end_series and has_link
    before = if is_in_series {
      word_ending_at(tokens, link - 1)
    } else {
      word_before(tokens, word.first)
    }

    word = @without_entry_number(tokens, before else return found)

    spelled = word.spelling(tokens)
    if is_marked {
      key = "{spelled} {key}"
      is_marked = not is_in_series and @endings.has(key)
    }

    if word.is_plain(tokens) {
      token = tokens[word.last]
      if not is_marked and (@has_noun(token) or not phrases.may_describe(token)) { return found }
    } else if is_marked
        or @words.has(spelled)
        or (not is_in_series and describes_noun(tokens, word)) {
      found.push(word)
    } else {
      return found
    }
  }
}

// Returns true if a word that no mark has starts or carries on a phrase such as "the thin λ/8
// plate". It mustn't take in a part's number, as it would in "the rim 14a facing plate 12" or "the
// stop/18 facing plate 12".
fn describes_noun(tokens: Tokens, word: Span) -> Bool {
  proved require word.is_in(tokens)

  pieces = tokens[word.first..=word.last]
  before = tokens[word.first - 1]
  tells_apart = before.is_one_of(english.distinguishing_words)
  is_in_phrase = tells_apart or english.determined_phrase_start(tokens, word.first) is not none
  number_at = pieces.find_where(token => token.kind == :number)
    else return is_in_phrase and tokens[word.last].kind == :word  // Not "the lenses' plate"
  if number_at > 0 {
    return is_in_phrase and pieces[..number_at].all(token => token.text.char_count() == 1)
  }

  if units.unit_at(tokens, word.first + 1) == :certain { return is_in_phrase }

  is_like_label =
    runs.read_label(tokens[word.first].text) is some(label) and suffixes.has_plain_suffix(label)
  before.is_one_of(english.determiners) or (tells_apart and not is_like_label)
}
