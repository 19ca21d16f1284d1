// Tells a label's suffix, such as that of "12a" or "12'", from a unit that's joined to a number.
import ./runs { Label }
import ./tokens { Token, Tokens, is_prime, last_char, spelling_of }
import ./units

pub fn has_unit_as_suffix(label: Label) -> Bool {
  label.suffix.size > 0 and units.is_certain_unit(spelling_of(label.suffix))
}

// Returns true for a suffix that has no other reading, as in "12a".
pub fn has_plain_suffix(label: Label) -> Bool {
  label.suffix.size == 0
    or (label.suffix.size == 1
      and label.suffix[0].is_letter()
      and not units.letter_units.has(label.suffix))
}

const digits = ascii_set("0123456789")

// Returns true for "12x12" and "12e3".
pub fn is_product_or_power(label: Label) -> Bool {
  label.suffix.size > 1 and label.suffix[0] is 'x' | 'X' | 'e' | 'E' and label.suffix[1].is_digit()
}

// Returns true for primes, and for a letter and then digits or primes, as in "12'", "12a1" and
// "12a'". These are more often a part's than a unit.
pub fn has_long_suffix(label: Label) -> Bool {
  suffix = label.suffix
  has_letter = suffix.bytes.first() is some(first) and first.is_letter()
  rest = if has_letter { suffix[suffix.skip(1, digits)..] } else { suffix[..] }
  suffix.size > (if has_letter { 1 } else { 0 })
    and rest.char_list().all(is_prime)
    and not is_product_or_power(label)
}

// Returns true if the number at `at` is an angle's minutes or seconds, as in "1°12'" and
// "1°30'12''".
pub fn is_in_angle(tokens: Tokens, at: Size) -> Bool {
  proved require 0 < at < tokens.size

  (before, token) = (tokens[at - 1], tokens[at])
  if token.gap is not :joined | :space or not ends_with_prime(token) { return false }
  if before.kind == :number { return token.gap == :joined and ends_with_prime(before) }

  before.text == "°" and tokens[at - 2].kind == :number
}

fn ends_with_prime(token: Token) -> Bool { last_char(token.text) is some(last) and is_prime(last) }

// Returns true if what starts at `at` gives the label before it a further number, as in "12_1" and
// "12a.1".
pub fn starts_subscript(tokens: Tokens, at: Size) -> Bool {
  proved require at < tokens.size

  tokens[at].text is "_" | "."
    and tokens[at].gap == :joined
    and tokens[at + 1].gap == :joined
    and tokens[at + 1].starts_with_digit()
}
