// Recognizes the quantities that have no unit: values, ratios and counts.
import ./english { copulas, word_set }
import ./entries/bullets
import ./marks
import ./runs { Run }
import ./tokens { Tokens }

const signs_before = word_set(`= < > ≤ ≥ ≦ ≧ ≈ ≠ ± × + − ^ / · √ ~ $ € £ ¥`)

pub const signs_after = word_set("= < > ≤ ≥ ≦ ≧ ≈ ≠ × + − ^ ·")

// Words that only a quantity follows.
const quantity_words = word_set("""
  approximately roughly nearly almost exactly substantially least most equal equals exceed exceeds
  exceeding preferably typically f
  """)

// Quantities that have no unit.
const pure_numbers = word_set("""
  number ratio index magnification factor value power order total range coefficient constant
  contrast count fno na
  """)

// Words that can stand between such a quantity and its value, as in "a ratio of about 12".
const linking_words = word_set("of about around from between above below over under than up to")

const comparatives = word_set("more less fewer greater")

const counting_words = word_set("""
  has have having had comprise comprises comprising include includes including contain contains
  containing use uses using all the these those
  """)

// These can't be taken for verbs, so they make a count after other words too, as in "of 12 lenses".
const counted_nouns =
  word_set("elements lenses groups blades components pieces zones segments steps")

fn follows_pure_number(tokens: Tokens, first: Size) -> Bool {
  proved require 0 < first < tokens.size

  var at = first - 1
  while tokens[at].is_one_of(linking_words) { at -= 1 }

  spelled = tokens[at].spelling()
  noun = spelled.cut_last(' ').1 else spelled  // The end of "f-number"
  pure_numbers.has(english.singular(noun))
    or tokens[at].is_one_of(comparatives)
    or (tokens[at].is_one_of(copulas) and (at == first - 1 or tokens[first - 1].text == "about"))
}

fn follows_sign(tokens: Tokens, first: Size) -> Bool {
  proved require 0 < first < tokens.size

  before = tokens[first - 1]
  if before.kind != :symbol or bullets.is_sign_as_bullet(tokens, first - 1) { return false }

  // A dot may part the entries on one line, as in "12 lens · 14 stop".
  if before.text == "·" and before.gap != :joined and marks.is_noun(tokens[first - 2]) {
    return false
  }

  if before.is_one_of(signs_before) { return true }
  if tokens[first].gap != :joined { return false }

  is_minus =
    before.is_one_of(runs.dashes) and (before.gap != :joined or tokens[first - 2].text == "(")
  is_attached = before.gap == :joined and before.text is "_" | ":"  // "A_12" or "f:12"
  is_minus or is_attached or (before.text == "\{" and tokens[first - 2].text is "^" | "_")
}

// Returns true if the token at `at` calls for a quantity, as the last one of "at F" or "n =" does.
pub fn awaits_quantity(tokens: Tokens, at: Size) -> Bool {
  proved require at < tokens.size

  tokens[at].is_one_of(quantity_words)
    or (tokens[at].is_one_of(signs_before) and tokens[at - 1].kind == :word)
}

fn is_count(tokens: Tokens, run: Run) -> Bool {
  proved require run.is_in(tokens)

  before = tokens[run.first - 1]
  if before.is_one_of(counting_words) { return english.reads_as_counted(tokens, run.after) }
  if english.is_content_word(before) and not english.looks_plural(before) { return false }

  next = tokens[run.after]
  next.is_one_of(counted_nouns)
    or (english.is_content_word(next)
      and tokens[run.after + 1].is_one_of(counted_nouns)
      and not english.looks_plural(next))
}

// Returns true for "12,500", but not for "112,114", which may be a list.
fn has_thousands(tokens: Tokens, run: Run) -> Bool {
  proved require run.is_in(tokens)

  run.numerals is [first, second, ..]
    and second.link == :bare_comma
    and tokens[first.at].text.size < 3
    and tokens[second.at].text.size == 3
}

// Returns true if a run that has no unit and no part's name is a quantity all the same, as in
// "n = 12", "an Abbe number of 20 to 40", "16:9" or "has 12 blades".
pub fn is_quantity(tokens: Tokens, run: Run) -> Bool {
  proved require run.is_in(tokens)

  before = tokens[run.first - 1]
  follows_sign(tokens, run.first)
    or (tokens[run.after].is_one_of(signs_after)
      and not bullets.is_sign_as_bullet(tokens, run.after))
    or before.is_one_of(quantity_words)
    or follows_pure_number(tokens, run.first)
    or is_count(tokens, run)
    or has_thousands(tokens, run)
    or run.numerals.any(numeral => numeral.link is :plus | :slash | :arithmetic)
}
