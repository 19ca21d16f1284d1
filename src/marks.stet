// Reads the marks with which an author introduces parts, such as `{front element 12}`.
import ./citations
import ./english
import ./runs { Label, Numeral, Run }
import ./suffixes
import ./tokens { Place, Token, Tokens }

pub table Flaw | advice: Str {
  malformed    | `a mark holds a name and then a number, as in {front element 12}`
  not_words    | `a mark holds just words and then a number, as in 45° {mirror 12}`
  not_a_label  | "a part's number is a whole number with no unit or leading zero, such as 12 or 12a"
  citation     | "figures, claims and the like can't be marked as parts"
  range        | `a mark lists each of its numbers, as in {spacers 20, 22 and 24}`
  unclosed     | `this {= has no closing }`
  two_after_of | `a mark gives just one number after "of", as in {front surface 111 of 110}`
  suffixed     | `a member and its owner have no suffix, as in {front surface 111 of 110}`
  no_owner     | `the number after "of" is never marked; give that part a mark, as in {lens 110}`
  below_owner  | `a member's number is greater than its owner's, as in {front surface 111 of 110}`
}

// `key` is the name's spelling, with its last word made singular.
pub data Part { label: Label, name: Text, key: Text, place: Place }

// There's one part for each of the run's numbers, except that the last is the owner's if there is
// one. `open` and `place` are the opening brace's, and `after` is the position after the closing
// one.
pub data Mark { parts: List<Part>, owner: Label?, run: Run, open: Size, place: Place, after: Size }

// Each of the mark's numbers is among `tokens`, and is the label of one of its parts or their
// owner.
pub spec fn Mark.is_in(self, tokens: [Token]) -> Bool {
  @run.is_in(tokens)
    and @run.after <= @after < tokens.size
    and @run.numerals.size == @parts.size + (if @owner is none { 0 } else { 1 })
    and (every i in 0..@parts.size { @run.numerals[i].label == @parts[i].label })
    and (@owner is none or @run.numerals[@parts.size].label == @owner)
}

pub data BadMark { flaw: Flaw, after: Size }

// Returns true for an opening brace that isn't joined to a formula, as that of `r^{12}` is.
pub fn is_free_brace(tokens: Tokens, at: Size) -> Bool {
  proved require at < tokens.size
  claim if result { at + 1 < tokens.size }

  if tokens[at].text != "\{" { return false }

  before = tokens[at - 1]
  is_attached = before.kind is :word | :number or before.text is "^" | "_" | "}" | "\\"
  not is_attached or tokens[at].gap != :joined
}

// Returns true if the brace at `at` opens a mark, or an attempt at one. Other braces belong to
// formulas, as in `r^{12}`, `\frac{cr}{2}` or `{1 + k}`.
pub fn opens_mark(tokens: Tokens, at: Size) -> Bool {
  proved require at < tokens.size
  claim if result { at + 1 < tokens.size }

  if not is_free_brace(tokens, at) { return false }

  name = tokens[at + 1..after_words(tokens, at + 1)]
  next = tokens[at + 1 + name.size]
  has_number = next.kind == :number or (next.text == "(" and next.gap != :joined)
  longest = name.map(word => word.text.char_count()).max() else 0
  (has_number and longest >= 2) or (next.text == "}" and longest >= 4) or ends_as_mark(tokens, at)
}

pub const operators = english.word_set("+ = ^")
const functions = english.word_set("sqrt sin cos tan log ln exp math")
const signs_before_label = english.word_set("( # , : .")

// Returns true if the word can end a mark's name, and isn't a formula's variable or function.
pub fn is_noun(word: Token) -> Bool {
  english.is_content_word(word) and not word.is_one_of(functions) and word.text.char_count() >= 2
}

// Returns the position of an "of" that's at `at`, or just past a parenthesis there.
pub fn of_at(tokens: Tokens, at: Size) -> Size? {
  proved require at < tokens.size
  claim if result is some(word_at) { at <= word_at < tokens.size - 1 }

  word_at = if tokens[at].text == ")" { at + 1 } else { at }
  if tokens[word_at].text is "of" | "Of" | "OF" { word_at } else { none }
}

// Returns the numbers of an "of 110" or "of (110)" that starts at `at`.
fn owners_at(tokens: Tokens, at: Size) -> Run? {
  proved require at < tokens.size
  claim if result is some(run) { run.is_in(tokens) and at < run.first }

  next = try of_at(tokens, at) + 1
  first = if tokens[next].text == "(" { next + 1 } else { next }
  if tokens[first].kind == :number { runs.read_run(tokens, first) } else { none }
}

// Returns true if a closing brace is at `at`, or just past an owner or a parenthesis there.
pub fn closes_at(tokens: Tokens, at: Size) -> Bool {
  proved require at < tokens.size

  end = owners_at(tokens, at)?.after else at
  tokens[if tokens[end].text == ")" { end + 1 } else { end }].text == "}"
}

// Returns the numbers with which the braces that open at `open` end. The search stops at another
// brace, and at any token of which `stops` is true, given the one before it and that token.
pub fn closing_numbers(tokens: Tokens, open: Size, stops: fn(Token, Token) -> Bool) -> Run? {
  proved require open + 1 < tokens.size
  claim if result is some(run) { run.is_in(tokens) and open < run.first }

  var at = open + 1
  while at + 1 < tokens.size
      and tokens[at].text is not "\{" | "}"
      and not stops(tokens[at - 1], tokens[at]) {
    if tokens[at].kind != :number {
      at += 1
      continue
    }

    run = runs.read_run(tokens, at)
    at = run.after
    if closes_at(tokens, at) { return run }
  }

  none
}

// Returns true if the braces that open at `open` end with a noun and its numbers, whatever comes
// before, as in `{50 mm lens 12}` and `{mirror #12}`.
fn ends_as_mark(tokens: Tokens, open: Size) -> Bool {
  proved require open + 1 < tokens.size

  run = closing_numbers(
    tokens,
    open,
    (_, token) => token.kind == :boundary or token.is_one_of(operators),
  ) else return false
  has_sign = tokens[run.first - 1].is_one_of(signs_before_label)
  lead = tokens[if has_sign { run.first - 2 } else { run.first - 1 }]
  is_noun(lead) or lead.spelling() == "no"
}

fn after_words(tokens: Tokens, from: Size) -> Size {
  proved require from < tokens.size
  claim from <= result < tokens.size

  var at = from
  while tokens[at].kind == :word { at += 1 }
  at
}

pub fn key_of(words: [Token]) -> Text {
  english.singular_phrase(words.map(word => word.spelling()).join(" "))
}

// Returns "splitter" for "Splitters" and for "beam-splitter".
pub fn noun_of(word: Token) -> Text {
  spelled = word.spelling()
  english.singular(spelled.cut_last(' ').1 else spelled)
}

pub fn text_of(words: [Token]) -> Text { words.map(word => word.text).join(" ") }

// Returns the key of one of a mark's `count` parts. They all have the same one, except in a pair
// like `{front and rear elements 12 and 16}`.
fn key_at(words: [Token], index: Size, count: Size) -> Text {
  proved require index < count

  if count == 2 and words.size > 3 and words[1].text == "and" {
    "{words[2 * index].spelling()} {key_of(words[3..])}"
  } else {
    key_of(words)
  }
}

fn flaw_of_shape(tokens: Tokens, open: Size) -> Flaw {
  proved require open + 1 < tokens.size

  if ends_as_mark(tokens, open) { :not_words } else { :malformed }
}

fn label_of(numeral: Numeral) -> Label? {
  label = try numeral.label
  if suffixes.has_unit_as_suffix(label) { none } else { label }
}

// Reads the mark that opens at `open`.
pub fn read_mark(tokens: Tokens, open: Size) -> Mark {
  proved require open + 1 < tokens.size
  claim if succeeds {
    result.is_in(tokens) and result.open == open and open < result.run.first
  }

  claim if fails BadMark(bad) { open < bad.after }

  name_start = if tokens[open + 1].is_one_of(english.determiners) { open + 2 } else { open + 1 }
  name_end = after_words(tokens, name_start)
  is_enclosed = tokens[name_end].text == "(" and tokens[name_end].gap != :joined
  first = if is_enclosed { name_end + 1 } else { name_end }
  if name_start == name_end or tokens[first].kind != :number {
    fail BadMark { flaw: flaw_of_shape(tokens, open), after: first }
  }

  run = runs.read_run(tokens, first)
  owners = if closes_at(tokens, run.after) { owners_at(tokens, run.after) } else { none }
  end = owners?.after else run.after
  may_enclose = is_enclosed or owners is not none
  close = if may_enclose and tokens[end].text == ")" { end + 1 } else { end }
  if tokens[close].text != "}" {
    fail BadMark { flaw: flaw_of_shape(tokens, open), after: close }
  }

  after = close + 1
  words = tokens[name_start..name_end]
  if citations.started_by(key_of(words[words.size - 1..])) == :certain {
    fail BadMark { flaw: :citation, after }
  }

  var parts = List<Part>()
  for index, numeral in run.numerals {
    invariant parts.size == index

    if index > 0 and not numeral.link.is_list { fail BadMark { flaw: :range, after } }

    label = label_of(numeral) else fail BadMark { flaw: :not_a_label, after }
    key = key_at(words, index, run.numerals.size)
    name = if run.numerals.size > 1 { key } else { text_of(words) }
    parts.push(Part { label, name, key, place: tokens[numeral.at].unquoted_place() })
  }

  place = tokens[open].place
  owner_run = owners else return Mark { parts, owner: none, run, open, place, after }
  [numeral] = owner_run.numerals else fail BadMark { flaw: :two_after_of, after }
  owner = label_of(numeral) else fail BadMark { flaw: :not_a_label, after }
  numerals = run.numerals + [Numeral { ..numeral, link: :of }]
  Mark { parts, owner, run: Run { numerals, first, after: end }, open, place, after }
}

// Returns true if one of the mark's numbers has a suffix, even one that's written as in "12(a)".
pub fn Mark.has_suffix(self) -> Bool {
  @parts.any(part => part.label.suffix != "")
    or (@owner is some(owner) and owner.suffix != "")
    or @run.numerals.any(numeral => numeral.after != numeral.at + 1)
}
