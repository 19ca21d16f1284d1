// Guesses whether a number is a measurement, although no unit comes straight after it. A yes only
// gets a part's number reported instead of renumbered, so the guesses lean toward one.
import ./english { copulas, word_set }
import ./joiners
import ./runs
import ./tokens { Token, Tokens }
import ./units { spells_unit, unit_at }

// Returns true if a number before `at` may be a measurement, although no unit starts there.
pub fn may_go_on_at(tokens: Tokens, at: Size) -> Bool {
  proved require 0 < at < tokens.size

  may_resume_at(tokens, at)
    or may_share_unit(tokens, at)
    or may_be_inches(tokens, at)
    or may_be_bracketed_tolerance(tokens, at)
    or may_be_odd_unit(tokens, at)
    or may_be_split_unit(tokens, at)
    or may_be_distant_unit(tokens, at)
    or may_cross_blank_line(tokens, at)
}

// Returns true if a line starts at `at` with what may be the rest of a measurement, as "1/2
// inches", "500 mm" and "- 14 mm" may be after 12.
fn may_resume_at(tokens: Tokens, at: Size) -> Bool {
  proved require at < tokens.size

  has_dash = tokens[at].is_one_of(runs.dashes)
  number_at = if has_dash { at + 1 } else { at }
  tokens[at].gap == :new_line
    and tokens[number_at].kind == :number
    and (has_dash or units.may_continue_number(tokens, at))
    and unit_at(tokens, runs.read_run(tokens, number_at).after) is not none
}

// Returns true if a number before `from` may share a later number's unit, as 12 may in "12 to about
// 14 mm", "12 (±1) mm" and "12 and a half inches".
fn may_share_unit(tokens: Tokens, from: Size) -> Bool {
  proved require from < tokens.size

  at = if tokens[from].text is "(" | "[" { from + 1 } else { from }
  (joiners.may_join(tokens, at) or tokens[at].is_one_of(number_words)) and leads_to_unit(tokens, at)
}

const number_words = word_set("half fewer thousand million nominal")

// Returns true if a number with a unit comes next from `from`, past words such as "to about".
fn leads_to_unit(tokens: Tokens, from: Size) -> Bool {
  proved require from < tokens.size

  var at = from, follows_number = false
  loop {
    token = tokens[at]
    if follows_number and unit_at(tokens, at) is :certain | :wrapped { return true }
    if token.kind == :number and units.ends_with_unit(token) { return true }

    is_number = token.kind == :number or token.is_one_of(number_words)
    if not is_number and not joiners.may_join(tokens, at) and not joiners.is_hedge(token) {
      return false
    }

    // "The stop 12 and a 14 mm lens" are two things.
    if token.text == "a" and tokens[at + 1].text != "half" { return false }

    follows_number = is_number or (follows_number and token.text == ")")
    at += 1
  }
}

// Returns true if the "in" at `at` has another length after it, as in "12 in (305 mm)" and "12 in
// by 14 in wide".
fn may_be_inches(tokens: Tokens, at: Size) -> Bool {
  proved require at < tokens.size

  if tokens[at].text != "in" { return false }
  if tokens[at + 1].text is not "(" | "[" | "/" | "by" and not joiners.may_join(tokens, at + 1) {
    return false
  }

  leads_to_unit(tokens, at + 2) or (tokens[at + 2].kind == :number and tokens[at + 3].text == "in")
}

// Returns true if just numbers and signs in brackets come between `from` and a unit, as in "12
// (+0.1, -0.2) mm".
fn may_be_bracketed_tolerance(tokens: Tokens, from: Size) -> Bool {
  proved require from < tokens.size

  open = past_blank_line(tokens, from)
  if tokens[open].text is not "(" | "[" { return false }

  for at in open + 1..tokens.size - 1 {
    token = tokens[at]
    if token.text is ")" | "]" { return spells_unit(tokens[past_blank_line(tokens, at + 1)]) }
    if not may_be_in_quantity(token) and token.text != ";" { return false }
  }

  false
}

// Returns true if what starts at `at` may be a unit that's written in an unusual way, as in
// "(12) mm", "12–mm", "12 sq. mm", "12 (in mm)" or "12 in in length".
fn may_be_odd_unit(tokens: Tokens, at: Size) -> Bool {
  proved require at < tokens.size

  token = tokens[at]
  if token.kind == :boundary { return false }

  next = tokens[at + 1]
  if token.text == ")" or (token.is_one_of(runs.dashes) and token.gap == :joined) {
    spells_unit(next)
  } else if (token.text == "sq" and next.text == ".") or (token.text == "(" and next.text == "in") {
    spells_unit(tokens[at + 2])
  } else {
    token.text == "in" and next.text is "." | "in"
  }
}

// Returns true if a unit's name starts at `at` and is in two pieces, as in "arc seconds",
// "milli-watts", or "mi-" before a line "crons".
fn may_be_split_unit(tokens: Tokens, at: Size) -> Bool {
  proved require at < tokens.size

  if tokens[at].kind != :word or tokens[at].is_compound { return false }

  start = tokens[at].spelling()
  rest = tokens[if tokens[at + 1].text == "-" { at + 2 } else { at + 1 }]
  units.is_certain_unit(start.replace(" ", ""))
    or (rest.kind == :word and units.is_certain_unit(start + rest.spelling()))
}

const fillers = word_set(`\ * _ $ more additional extra further`)

// Returns true if a unit comes after markup or a word such as "more" at `from`.
fn may_be_distant_unit(tokens: Tokens, from: Size) -> Bool {
  proved require 0 < from < tokens.size

  var at = from
  while tokens[at].is_one_of(fillers) or (tokens[at].text == "," and tokens[at - 1].text == "\\") {
    at += 1
  }

  tokens[at].kind is :word | :symbol and spells_unit(tokens[at])
}

// Returns true if a measurement may go on from `from` to a unit that's past a blank line, as it can
// in a double-spaced draft. A capital starts a new paragraph, and so does a symbol's definition.
fn may_cross_blank_line(tokens: Tokens, from: Size) -> Bool {
  proved require 0 < from < tokens.size

  var has_crossed = false
  for at in from..tokens.size - 1 {
    (token, next) = (tokens[at], tokens[at + 1])
    if has_crossed and token.kind == :number and units.ends_with_unit(token) { return true }
    if has_crossed
        and token.kind != :number
        and (token.text == "in" or unit_at(tokens, at) is not none) {
      is_defined = next.text is ":" | "=" or next.is_one_of(copulas)
      return not is_defined and (token.text.size > 1 or not token.is_capitalized())
    }

    ends_sentence = token.text == "." and not joiners.is_inner_period(tokens, at)
    if ends_sentence or not may_be_in_quantity(token) { return false }
    if token.kind == :boundary { has_crossed = true }
  }

  false
}

// In a double-spaced draft, a sentence goes on after a blank line.
fn past_blank_line(tokens: Tokens, at: Size) -> Size {
  proved require at < tokens.size
  claim at <= result < tokens.size

  if tokens[at].kind == :boundary and at + 1 < tokens.size { at + 1 } else { at }
}

const words_in_quantity = word_set("by in sq square cubic arc")

// Returns true for whatever may be anywhere in a measurement. This takes more than `may_join` does,
// since it only says how far to look for a unit, within brackets or across a blank line.
fn may_be_in_quantity(token: Token) -> Bool {
  token.kind is :number | :boundary
    or (token.kind == :symbol and token.text is not ";" | ":")
    or joiners.is_common(token)
    or joiners.is_hedge(token)
    or [words_in_quantity, number_words, fillers].any(words => token.is_one_of(words))
}

// Returns true if "by" or "up to" is at `at`, and leads to a length. That's how far a part moves in
// "moves the lens 12 up to 14 mm", and its size in "a lens 12 up to 14 mm thick".
pub fn may_give_size_at(tokens: Tokens, at: Size) -> Bool {
  proved require at < tokens.size

  tokens[at].text is "by" | "up" and leads_to_unit(tokens, at + 1)
}

const extents = word_set("size area section")

// Returns true if the unit at `at` is followed by words such as "in size".
pub fn is_called_size(tokens: Tokens, at: Size) -> Bool {
  proved require at < tokens.size

  words = tokens[at + 1..].first_items(4).filter(token => token.kind != :boundary)
  words is [first, second, ..] and first.text == "in" and second.is_one_of(extents)
}
