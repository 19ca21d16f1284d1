// Finds what starts with a part's whole number after that part's name, but isn't read as a label,
// as in "lens 12.1", "lenses 12:14" and "lens １２". Renumbering would leave it as it is, so it's
// reported unless it has a unit.
import unicode
import ./catalog { Catalog }
import ./english
import ./layout { Layout, may_carry_on_sentence }
import ./passages { Passage }
import ./phrases
import ./problems { Problem }
import ./references { Site }
import ./runs { Label, Run }
import ./tokens { Token, Tokens }
import ./units

// The strays are reported already.
pub fn find(
  passages: [Passage],
  tokens: Tokens,
  catalog: Catalog,
  layout: Layout,
  strays: [Site],
) -> List<Problem> {
  proved require every passage in passages { passage.is_in(tokens) }

  reported = Set.of(strays.map(stray => stray.at))
  var found = List<Problem>()
  for passage in passages {
    if passage is :run(run)
        and is_more_than_label(tokens, run)
        and not reported.has(run.first)
        and problem_at(tokens, run.first, catalog, layout) is some(problem) {
      found.push(problem)
    }
  }

  // An ordinal or a compound is a word, and a digit that isn't ASCII is a symbol.
  for at, token in tokens {
    if token.kind is :word | :symbol
        and token.starts_with_digit()
        and problem_at(tokens, at, catalog, layout) is some(problem)
        and not phrases.is_in_name(tokens, at, catalog) {
      found.push(problem)
    }
  }

  found
}

// Returns true if the run starts with a decimal, a ratio or the like.
fn is_more_than_label(tokens: Tokens, run: Run) -> Bool {
  proved require run.is_in(tokens)

  for numeral in run.numerals {
    if numeral.link != :start and not numeral.link.is_tight { return false }
    if numeral.label is none or numeral.link == :arithmetic { return true }
  }

  units.continues_quantity_at(tokens, run.after)
}

fn problem_at(tokens: Tokens, first: Size, catalog: Catalog, layout: Layout) -> Problem? {
  proved require 0 < first and first + 1 < tokens.size

  lead = naming_word_at(tokens, first)
  if tokens[lead].kind != :word { return none }

  (number, after) = try whole_number(tokens, first)
  label = Label { number }
  part = try catalog.nearest(label)

  // The unit of "lens １２ ±2°" may be just the tolerance's.
  has_tolerance = tokens[first].kind == :symbol and units.starts_tolerance(tokens, after)
  if units.has_unit_on_line(tokens, after - 1) and not has_tolerance { return none }

  phrase = try phrases.phrase_ending_at(tokens, lead, catalog)
  name = phrases.joint_name(tokens, phrase, catalog)?.names.first() else phrase.name
  if not catalog.has_part_called(name, number) { return none }

  // A row of data has nothing to do with the name that ends the line above.
  starts_row = tokens[first].gap == :new_line and layout.data_rows.has(tokens[first].place.line)
  if starts_row and not may_carry_on_sentence(phrase, tokens[after]) { return none }

  Problem { place: tokens[first].unquoted_place(), trouble: :unclear(label, part) }
}

const openers = english.word_set(`( （ " “ ' ‘`)

fn is_link(token: Token) -> Bool {
  token.text == ","
    or token.is_one_of(runs.dashes)
    or runs.is_conjunction(token)
    or runs.is_range_word(token)
}

// Returns the position of the word that may name the number at `first`.
fn naming_word_at(tokens: Tokens, first: Size) -> Size {
  proved require 0 < first < tokens.size
  claim result < first

  var at = first - 1

  // The reader's lists stop short of these, as in "lenses 12 and １４" and "faces 3C and 3D facing
  // sensor 16".
  if (tokens[first].kind == :symbol or tokens[first].is_compound) and is_link(tokens[at]) {
    while tokens[at].kind == :number or is_link(tokens[at]) { at -= 1 }
  }

  if tokens[at].is_one_of(openers) { at - 1 } else { at }
}

// Returns the number that the digits from `first` spell, in any script, and the position after the
// last token that has one of them.
fn whole_number(tokens: Tokens, first: Size) -> (Size, Size)? {
  proved require first + 1 < tokens.size
  claim if result is some((_, after)) { first < after < tokens.size }

  var digits = "", at = first
  loop {
    text = tokens[at].unquoted()
    values = text.char_list().map(unicode.digit_value)
    for value in values { digits.add_int(value else break) }

    at += 1
    if values.has(none) or tokens[at].gap != :joined or not tokens[at].starts_with_digit() {
      return (try runs.read_label(digits)?.number, at)
    }
  }
}
