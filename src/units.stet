// Recognizes the unit after a number, and says how sure it is.
import ./english { word_set }
import ./joiners
import ./tokens { Token, Tokens, last_char, spelling_of }

// A possible unit has another reading too: "12D" may be 12 diopters or a suffix, and "pixels" may
// belong to the sensor 12. A wrapped unit would be certain, but the number's own line doesn't show
// it, and a line that starts with "D" may be about something else.
pub type Unit = certain | wrapped | possible

const certain_units = word_set("""
  % ‰ ° º ℃ ℉ å λ π ω mm cm nm pm km um μm micron micrometer micrometre millimeter millimetre
  centimeter centimetre nanometer nanometre meter metre kilometer kilometre angstrom inch foot ft
  mil deg degree rad radian mrad milliradian μrad arcmin arcminute arcsec arcsecond sr percent wt
  mol vol ppm ppb diopter dioptre dpt lp cy dpi ppi px mp megapixel fps hz khz mhz ghz thz rpm ms μs
  ns ps fs sec min minute hr hour mw kw μw mj μj mv kv ev ma μa db dbm lux lx lm lumen cd nit kelvin
  kg mg gram kilogram oz ounce lb pound pa kpa mpa gpa psi atm torr newton mn ml watt volt joule
  hertz millisecond microsecond nanosecond day week month year
  lbs hrs ˚ celsius fahrenheit steradian candela pascal ampere ohm liter litre decibel yard mile
  nw pw nj pj mpx mpixel ％ ｍｍ ｃｍ ｎｍ μｍ
  """)

const possible_units = word_set("""
  times pixels seconds cycles waves wavelengths fringes lines pairs bits frames stops layers fold
  units points per amps bars thou cc revolutions tenths hundredths thousandths millionths billion
  million
  """)

const metric_prefixes = word_set("femto pico nano micro milli centi deci kilo mega giga tera arc")

// These are only sure to be units after a prefix.
const prefixed_units = word_set("second pixel bar amp bit byte")

// These are units after a space, but may be a suffix when they're joined to the number.
pub const letter_units = word_set("m s g x X D K V W")
const other_letter_units = word_set("h C F N J")

const dimensions = word_set("thick long wide deep high tall away apart")

pub fn is_certain_unit(spelled: Str) -> Bool {
  // Only the start of "lp/mm", "mm-thick" or "mm2" matters.
  unit = spelled.cut_in(ascii_set(" /23")).0
  if certain_units.has(unit) { return true }

  // Unicode has a block of units that are each one character, such as "㎜".
  if unit.size <= 3 { return last_char(unit) is some('\u{3380}'..='\u{33df}') }

  singular = english.singular(unit)
  certain_units.has(singular) or metric_prefixes.any(prefix => {
    singular.strip_prefix(prefix) is some(base)
      and base.size >= 3  // A prefix goes with a unit's name, and not with its symbol.
      and (certain_units.has(base) or prefixed_units.has(base))
  })
}

// The "λ/4" of a part's name isn't a unit, although "λ/mm" is.
pub fn spells_unit(token: Token) -> Bool {
  not token.is_compound and is_certain_unit(token.spelling())
}

// The token is one of the units that have no other reading.
pub spec fn is_unit(token: Token) -> Bool {
  token.kind is :word | :symbol and token.text is not "(" | "[" and spells_unit(token)
}

const fractions = word_set("½ ⅓ ⅔ ¼ ¾ ⅛ ⅜ ⅝ ⅞")
const unit_prefixes = word_set("square sq cubic arc")

// Returns true if the number at `at` may be the rest of one before it, as in "12 1/2" or "12 500".
pub fn may_continue_number(tokens: Tokens, at: Size) -> Bool {
  proved require at < tokens.size and tokens[at].kind == :number

  token = tokens[at]
  is_thousands = token.text.size == 3 and not token.text.has('.')
  not token.is_quoted() and (is_thousands or tokens[at + 1].text == "/")
}

// Returns true if "+/-" or "+-" starts at `at`, whichever dash ends the first.
fn spells_plus_minus(tokens: Tokens, at: Size) -> Bool {
  proved require at < tokens.size

  tokens[at].text == "+" and tokens[at + 1].text is "/" | "-"
}

// Returns true if "±" or "+/-" starts at `at`, however that's typed.
pub fn starts_tolerance(tokens: Tokens, at: Size) -> Bool {
  proved require at < tokens.size

  tokens[at].text == "±" or spells_plus_minus(tokens, at)
}

// Returns true if the token at `at` carries on the number before it, as in "12½", "12·5", "12 +/-
// 1" or "1２".
pub fn continues_quantity_at(tokens: Tokens, at: Size) -> Bool {
  proved require at < tokens.size

  token = tokens[at]
  if token.kind != :symbol { return false }

  next = tokens[at + 1]
  is_point = token.text is "·" | "．" and (next.kind == :number or next.starts_with_digit())
  token.is_one_of(fractions)
    or (token.gap == :joined and (is_point or token.starts_with_digit()))
    or spells_plus_minus(tokens, at)
}

// Returns the kind of a unit that has no other reading within a line, and is written as `unit`.
fn certain_unless_wrapped(unit: [Token]) -> Unit {
  if unit.any(token => token.gap == :new_line) { :wrapped } else { :certain }
}

// Returns true for the hyphen of "12-mm" or "12-lens".
pub fn is_hyphen_before_word(tokens: Tokens, at: Size) -> Bool {
  proved require at < tokens.size
  claim if result { not is_unit(tokens[at]) }

  // No hyphen spells a unit, but the prover can't look in the list of units to see that. The last
  // test tells it that passing over an entry's hyphen never passes over a measurement's unit.
  token = tokens[at]
  token.kind == :symbol
    and token.text == "-"
    and token.gap == :joined
    and tokens[at + 1].gap is :joined | :new_line
    and tokens[at + 1].kind == :word
    and not spells_unit(token)
}

// Returns the kind of unit that starts at `at`, just after a number.
pub fn unit_at(tokens: Tokens, at: Size) -> Unit? {
  proved require at < tokens.size
  decreases if tokens.get(at)?.kind == :symbol { 1 } else { 0 }
  claim if result == :certain { tokens[at].gap != :new_line }
  claim if is_unit(tokens[at]) { result is not none }

  token = tokens[at]
  if token.kind == :number {
    if token.gap == :joined { return :possible }  // The inches of 12'6"
    return if token.gap == :space and may_continue_number(tokens, at) { :possible } else { none }
  }

  if token.kind is not :word | :symbol or token.is_compound { return none }

  next = tokens[at + 1]
  if continues_quantity_at(tokens, at) { return certain_unless_wrapped([token]) }
  if token.is_one_of(unit_prefixes) and spells_unit(next) {
    return certain_unless_wrapped([token, next])
  }

  if token.text == "or" and next.text is "more" | "less" | "so" { return :possible }
  if is_hyphen_before_word(tokens, at) {
    return unit_at(tokens, at + 1) else :possible  // "12-mm" or "12-element"
  }

  if token.text is "(" | "[" and next.kind != :boundary and tokens[at + 2].text is ")" | "]" {
    if not spells_unit(next) { return none }
    return certain_unless_wrapped([token, next])  // "12 [mm]"
  }

  letter = token.text.cut('/').0
  is_letter_unit = letter_units.has(letter) or other_letter_units.has(letter)
  is_inches = token.text == "in"
    and (next.is_one_of(dimensions)
      or (next.text == "."
        and tokens[at + 2].kind == :word
        and not tokens[at + 2].is_capitalized()))
  if is_letter_unit or spells_unit(token) {
    certain_unless_wrapped([token])
  } else if is_inches {
    certain_unless_wrapped([token, next])
  } else if token.is_one_of(possible_units)
      or (token.text is "\"" | "”" | "×" and token.gap == :joined) {
    :possible
  } else {
    none
  }
}

const everyday_nouns = word_set("foot meter metre minute day newton")

// Returns true if the unit at `at` may be something else after a part's number: the start of "F
// number" or "in wide angle", a verb, a heading's "(mm)", or the next cell of a table. What follows
// settles it in "12 m away".
pub fn has_other_reading(tokens: Tokens, at: Size) -> Bool {
  proved require at < tokens.size

  token = tokens[at]
  if token.kind is not :word | :symbol { return false }

  is_enclosed = token.text is "(" | "["
  length = if is_enclosed { 3 } else if token.text == "in" { 2 } else { 1 }
  next = tokens.get(at + length) else return false
  if next.gap != :new_line and (next.is_one_of(dimensions) or next.text == "from") { return false }

  start = spelling_of(token.text.cut('/').0)
  length > 1
    or token.gap == :wide
    or (token.kind == :word and start.char_count() == 1)
    or everyday_nouns.has(start)
    or (english.looks_plural(token) and next.is_one_of(english.determiners))
}

// Returns true for "14mm" and "3.5mm".
pub fn ends_with_unit(token: Token) -> Bool {
  is_certain_unit(spelling_of(token.unquoted().trim_chars(ascii_set("0123456789.-"))))
}

// Returns true if the number at `number_at` has a unit or shares one, and its own line leaves no
// doubt of that. Any unit will do after "12 ± 1" or "12 × 14", which can't be a part's number.
pub fn has_unit_on_line(tokens: Tokens, number_at: Size) -> Bool {
  proved require number_at + 1 < tokens.size

  var at = number_at + 1, has_sign = false
  loop {
    if ends_with_unit(tokens[at - 1]) { return true }
    if tokens[number_at + 1].gap == :new_line { return false }

    var next = at
    while joiners.surely_joins(tokens, next) { next += 1 }

    token = tokens[next]
    is_linked = next > at or token.gap == :joined
    is_number = token.kind == :number or token.starts_with_digit()
    if not (token.is_one_of(fractions) or (is_number and is_linked)) { break }

    if tokens[at..next].any(joiners.is_measuring_sign) { has_sign = true }
    at = next + 1
  }

  unit = unit_at(tokens, at) else return false
  has_sign or (unit == :certain and not has_other_reading(tokens, at))
}
