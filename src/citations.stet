// Recognizes the numbers of figures, claims, tables and the like, and dates.
import ./english { word_set }
import ./runs { Run }
import ./tokens { Token, Tokens }

// A possible citation starts with a word that can name a part too, as in "Table 2" and "the rotary
// table 30".
pub type Citation = certain | possible

const certain_words = word_set("""
  figure fig drawing claim example embodiment aspect clause paragraph equation eq expression
  formula inequality condition chapter appendix literature patent ptl npl iso
  """)

const possible_words =
  word_set("table step section line column row sheet chart graph document page")

// These may have a period after them.
pub const abbreviations = word_set("""
  fig figs eq eqs eqn eqns no nos fno pat para paras col cols p pp sec ex vol math jan feb mar apr
  jun jul aug sep sept oct nov dec
  """)

const months = word_set("""
  January February March April May June July August September October November December
  """)

// Returns the kind of citation that `noun` starts. It's singular and in lower case.
pub fn started_by(noun: Str) -> Citation? {
  if certain_words.has(noun) {
    :certain
  } else if possible_words.has(noun) {
    :possible
  } else {
    none
  }
}

// Returns the position of the token that introduces a run, which may be outside a parenthesis.
pub fn lead_of(tokens: Tokens, run: Run) -> Size {
  proved require run.is_in(tokens)
  claim result < run.first

  if tokens[run.first - 1].text == "(" { run.first - 2 } else { run.first - 1 }
}

// The run comes after a word such as "Figure" or "claims", or an abbreviation such as "FIG.".
pub spec fn follows_citing_word(tokens: [Token], run: Run) -> Bool {
  before = tokens.get(run.first - 1) else return false
  if before.text == "." {
    return tokens.get(run.first - 2) is some(word) and word.is_one_of(abbreviations)
  }

  before.kind == :word
    and before.text != "("
    and certain_words.has(english.singular(before.spelling()))
}

// Returns the kind of citation that the run is, and the position of the word that says so.
pub fn citation_of(tokens: Tokens, run: Run) -> (Citation, Size)? {
  proved require run.is_in(tokens)
  claim if follows_citing_word(tokens, run) { result is some((:certain, _)) }
  claim if result is some((_, word)) { 0 < word < run.first }

  lead = lead_of(tokens, run)
  if tokens[lead].text == "." {
    return if tokens[lead - 1].is_one_of(abbreviations) { (:certain, lead - 1) } else { none }
  }

  if tokens[lead].text is "§" | "¶" or months.has(tokens[lead].text) { return (:certain, lead) }
  if tokens[lead].kind != :word { return none }

  (try started_by(english.singular(tokens[lead].spelling())), lead)
}

const naming_verbs = word_set("denote denotes designate designates")

// Returns true if the run ends with the subject of the verb after it, so can't be all figures.
fn ends_with_subject(tokens: Tokens, run: Run, word_at: Size) -> Bool {
  proved require run.is_in(tokens) and 0 < word_at < run.first

  next = tokens[run.after]
  may_be_verb = english.is_content_word(next) or next.is_one_of(english.copulas)
  next.is_one_of(naming_verbs) or (may_be_verb and tokens[word_at - 1].text == "In")
}

// Returns how many of the run's numbers the word at `word_at` surely covers. The 12 is left out of
// "In FIG. 3, 12 denotes", "In FIGS. 3 and 4, 12 denotes" and "In FIGS. 3-5, 12 denotes".
pub fn cited_count(tokens: Tokens, run: Run, word_at: Size) -> Size {
  proved require run.is_in(tokens) and 0 < word_at < run.first

  var is_complete = not tokens[word_at].spelling().ends_with("s")
  for index, numeral in run.numerals {
    if is_complete and numeral.link == :comma { return index }
    if numeral.link == :conjunction { is_complete = true }
  }

  if not ends_with_subject(tokens, run, word_at) { return run.numerals.size }

  run.numerals.find_where(numeral => numeral.link == :comma)
    else run.numerals.find_where(numeral => numeral.link == :conjunction)
    else run.numerals.size
}

// Returns true if the token at `at` starts a line that doesn't just carry on a wrapped sentence.
pub fn starts_item(tokens: Tokens, at: Size) -> Bool {
  proved require 0 < at < tokens.size

  before = tokens[at - 1]
  tokens[at].gap == :new_line and (before.kind != :word or before.is_capitalized())
}

// Returns true for the number of a claim or a list's item ("12. A lens"), a note ("[12]") or a day
// ("12 March").
pub fn is_ordinal(tokens: Tokens, run: Run) -> Bool {
  proved require run.is_in(tokens)

  before = tokens[run.first - 1]
  after = tokens[run.after]
  if (before.text == "[" and after.text == "]") or months.has(after.text) { return true }
  if run.numerals.size > 1 or after.text is not "." | ")" { return false }

  starts_item(tokens, if before.text == "(" { run.first - 1 } else { run.first })
}

const relations = word_set("= < > ≤ ≥ ≦ ≧ ≈")

pub fn has_formula(line: [Token]) -> Bool { line.any(token => token.is_one_of(relations)) }

// Returns true if the run is in parentheses at the end of its line, as a formula's number is.
pub fn closes_line(tokens: Tokens, run: Run) -> Bool {
  proved require run.is_in(tokens)

  tokens[run.first - 1].text == "("
    and tokens[run.after].text == ")"
    and tokens[run.after + 1].gap == :new_line
}
