// Splits a draft into words, numbers and symbols, each with its place.
import unicode

pub type Kind =
  | word      // "lens", "object-side", "L12" or "2nd"
  | number    // "12", "12a", "12'", "3.5" or "12mm", with any quotation marks that hold just it
  | symbol    // any other single character
  | exempt    // a whole `{=…}`, by which the author says that it holds no part numbers
  | unclosed  // a `{=` that's never closed, and all that follows it
  | boundary  // a blank line, either end of the draft, or the break between a number and "D: …"

// What separates a token from the one before it. A wide gap has several spaces, a tab, or a word
// processor's own break.
pub type Gap = joined | space | wide | new_line

// Both count from 1, and a column counts characters.
pub data Place { line: Int, column: Int }

pub Place is Ordered

// A compound is a word of a part's name that holds digits or signs, such as "λ/4" or "3D".
pub data Token {
  kind: Kind,
  text: Str,
  start: Size,
  gap: Gap,
  place: Place,
  is_compound: Bool = false,
} where start + text.size <= Size.largest() and place.column <= start + 1

pub fn Token.end(self) -> Size { @start + @text.size }

// A boundary has no text, and starts a line.
pub fn Token.is_edge(self) -> Bool {
  @kind == :boundary and @text.is_empty() and @gap == :new_line
}

// A whole draft's tokens. Since there's a boundary at each end, any token that has some text has a
// neighbor on each side.
pub type Tokens = List<Token> where it.size > 0 and it[0].is_edge() and it[it.size - 1].is_edge()

// The token is the stretch of `text` that it says it is.
pub spec fn lies_in(token: Token, text: [u8]) -> Bool {
  token.end() <= text.size
    and text.is_boundary(token.start)
    and text.is_boundary(token.end())
    and text[token.start..token.end()] == token.text.bytes
}

// How many braces of a `{=…}` are open after the first `count` bytes. This doesn't use the tokens.
pub spec fn exempt_depth(text: [u8], count: Int) -> Int {
  claim result >= 0

  if not (0 < count <= text.size) { return 0 }

  depth = exempt_depth(text, count - 1)
  match text[count - 1] {
    '{' if depth > 0 or text.get(count) == '=' => depth + 1
    '}' if depth > 0 => depth - 1
    else => depth
  }
}

// No byte from `start` up to `end` belongs to a `{=…}`.
pub spec fn is_outside_exempt(text: [u8], start: Int, end: Int) -> Bool {
  every count in start..=end { exempt_depth(text, count) == 0 }
}

spec fn has_no_brace(text: [u8], start: Int, end: Int) -> Bool {
  every at in start..end { text.get(at) != '{' }
}

proof fn stays_outside_exempt(text: [u8], start: Int, end: Int) {
  require 0 <= start <= end <= text.size
  claim if exempt_depth(text, start) == 0 and has_no_brace(text, start, end) {
    is_outside_exempt(text, start, end)
  }

  if start < end { stays_outside_exempt(text, start, end - 1) }
}

// Whatever belongs to a `{=…}` is in a token of its own, and is neither in another one nor between
// two.
pub spec fn keeps_exempt_apart(tokens: [Token], text: [u8]) -> Bool {
  (every token in tokens {
    match token.kind {
      :exempt | :unclosed => token.text.starts_with("\{=")
      :boundary => token.text.is_empty()
      else => is_outside_exempt(text, token.start, token.end())
    }
  })
    and every i in 1..tokens.size {
      tokens[i - 1].kind == :unclosed
        or tokens[i].kind == :boundary
        or is_outside_exempt(text, tokens[i - 1].end(), tokens[i].start)
    }
}

pub spec fn are_in_order(tokens: [Token]) -> Bool {
  every j in 0..tokens.size {
    every i in 0..j { tokens[i].end() <= tokens[j].start }
  }
}

pub data Quotes { open: Char, close: Char }

pub spec fn quoted(text: [u8], quotes: Quotes?) -> [u8] {
  pair = quotes else return text
  utf8_of(Int(pair.open)) + text + utf8_of(Int(pair.close))
}

// Returns the quotation marks of a number that stands alone between a pair.
pub fn Token.quotes(self) -> Quotes? {
  claim if result is some(pair) {
    @text.starts_with("{pair.open}")
      and @text.ends_with("{pair.close}")
      and pair.open.utf8_size() + pair.close.utf8_size() <= @text.size
  }

  if @kind != :number or char_at(@text, 0) is not some(open) or not is_quote(open) { return none }
  Quotes { open, close: try last_char(@text[open.utf8_size()..]) }
}

pub fn Token.is_quoted(self) -> Bool { @quotes() is not none }

// Returns a number's text without its quotation marks.
pub fn Token.unquoted(self) -> Str {
  claim @text.bytes == quoted(result.bytes, @quotes())

  quotes = @quotes() else return @text
  @text[quotes.open.utf8_size()..@text.size - quotes.close.utf8_size()]
}

// Returns the place of a number's first digit.
pub fn Token.unquoted_place(self) -> Place {
  if @is_quoted() { Place { ..@place, column: @place.column + 1 } } else { @place }
}

// Returns the text in lower case, with spaces for hyphens, so that "Beam-splitter" and "beam
// splitter" are spelled alike.
pub fn spelling_of(text: Str) -> Text {
  if text.bytes.is_ascii() {
    return if text.has('-') { text.lower_ascii().replace("-", " ") } else { text.lower_ascii() }
  }

  var spelled = ""
  for c in unicode.name_key(text).chars {
    if is_hyphen(c) {
      spelled.push(' ')
    } else if not unicode.is_default_ignorable(c) {
      spelled.push_char(if c == '’' { '\'' } else { c })
    }
  }

  spelled
}

pub fn Token.spelling(self) -> Text { spelling_of(@text) }

pub fn Token.is_one_of(self, words: Set<Text>) -> Bool {
  if @kind is not :word | :symbol { return false }
  if words.has(@text) { return true }

  // Most words are spelled just as they're written, and needn't be looked up twice.
  may_differ = @text.bytes.any(byte => byte >= 128 or byte is 'A'..='Z' | '-')
  may_differ and words.has(@spelling())
}

pub fn Token.is_capitalized(self) -> Bool {
  var rest = @text
  rest.next_char() is some(first) and unicode.is_upper(first)
}

// The digit may be in any script, as a full-width one is.
pub fn Token.starts_with_digit(self) -> Bool {
  claim if result { not @text.is_empty() }

  char_at(@text, 0) is some(first) and unicode.is_digit(first)
}

pub fn Token.is_decimal(self) -> Bool { @kind == :number and @text.has('.') }

fn is_hyphen(c: Char) -> Bool { c is '-' | '\u{2010}' | '\u{2011}' }

// A word processor may curl a mark the wrong way, so any of these can open a pair.
fn is_single_quote(c: Char) -> Bool { c is '\'' | '‘' | '’' }

fn is_double_quote(c: Char) -> Bool { c is '"' | '“' | '”' }

pub fn is_quote(c: Char) -> Bool { is_single_quote(c) or is_double_quote(c) }

pub fn is_prime(c: Char) -> Bool { c is '\'' | '’' | '′' | '\u{2033}' }

fn is_word_character(c: Char) -> Bool {
  if Int(c) < 128 { return c is 'a'..='z' | 'A'..='Z' | '0'..='9' }
  unicode.is_letter(c) or unicode.category(c) is :nonspacing_mark or c == '\u{ad}'
}

fn char_at(text: Str, at: Size) -> Char? {
  proved require text.is_boundary(at)
  claim (result is none) == (at == text.size)
  claim if result is some(c) { text.is_boundary(at + c.utf8_size()) }
  claim if result is some(c) { text.bytes[at..at + c.utf8_size()] == utf8_of(Int(c)) }

  var rest = text[at..]
  rest.next_char()
}

pub fn last_char(text: Str) -> Char? {
  claim if result is some(c) { text.bytes.ends_with(utf8_of(Int(c))) }

  var last: Char? = none, at: Size = 0
  while char_at(text, at) is some(c) {
    invariant if last is some(before) { text.bytes[..at].ends_with(utf8_of(Int(before))) }

    last = c
    at += c.utf8_size()
  }

  last
}

fn is_letter_at(text: Str, at: Size) -> Bool {
  proved require text.is_boundary(at)

  char_at(text, at) is some(c) and unicode.is_letter(c)
}

fn is_digit_at(text: Str, at: Int) -> Bool { text.get(at) is some(byte) and byte.is_digit() }

// Returns where the run of characters that pass `test` ends.
fn skip(text: Str, from: Size, test: fn(Char) -> Bool) -> Size {
  proved require text.is_boundary(from)
  claim from <= result and text.is_boundary(result)
  claim test('{') or has_no_brace(text, from, result)

  var at = from
  while char_at(text, at) is some(c) and test(c) {
    invariant test('{') or has_no_brace(text, from, at)

    at += c.utf8_size()
  }

  at
}

fn word_end(text: Str, start: Size) -> Size {
  proved require text.is_boundary(start)
  claim start <= result and text.is_boundary(result)
  claim has_no_brace(text, start, result)

  var at = skip(text, start, is_word_character)
  while char_at(text, at) is some(c)
      and (is_hyphen(c) or c is '/' | '\'' | '’')
      and is_letter_at(text, at + c.utf8_size()) {
    at = skip(text, at + c.utf8_size(), is_word_character)
  }

  at
}

// Returns the kind and the end of the token that starts with the digit or decimal point at `start`.
fn read_number(text: Str, start: Size) -> (Kind, Size) {
  proved require text.is_boundary(start)
  claim start <= result.1 and text.is_boundary(result.1)
  claim result.0 is :number | :word and has_no_brace(text, start, result.1)

  var digits_end = skip(text, start, c => c.is_digit())
  while text.get(digits_end) == '.' and is_digit_at(text, digits_end + 1) {
    digits_end = skip(text, digits_end + 1, c => c.is_digit())
  }

  letters_end = skip(text, digits_end, is_word_character)
  if text[digits_end..letters_end] is "st" | "nd" | "rd" | "th" { return (:word, letters_end) }

  // The apostrophe in "lens 12's rim" isn't a prime.
  primes_end = skip(text, letters_end, is_prime)
  (:number, if is_letter_at(text, primes_end) { letters_end } else { primes_end })
}

// Returns the end of a number that stands alone in quotation marks, if `open` at `start` begins
// one. A mark that's joined to the end of a number stands for inches.
fn quoted_number_end(text: Str, start: Size, open: Char) -> Size? {
  proved require text.is_boundary(start) and char_at(text, start) == open
  claim if result is some(end) { start <= end and text.is_boundary(end) }
  claim if result is some(end) { has_no_brace(text, start, end) }

  digits_start = start + open.utf8_size()
  if not is_quote(open) or is_digit_at(text, start - 1) { return none }
  if not is_digit_at(text, digits_start) { return none }

  (:number, end) = read_number(text, digits_start) else return none
  if is_single_quote(open) {
    // The closing mark has been read as a prime.
    return if is_single_quote(try last_char(text[start..end])) { end } else { none }
  }

  close = try char_at(text, end)
  if is_double_quote(close) { end + close.utf8_size() } else { none }
}

fn read_exempt(text: Str, start: Size) -> (Kind, Size) {
  proved require text.get(start) == '{'
    and text.get(start + 1) == '='
    and exempt_depth(text, start) == 0
  claim result.1 >= start + 2
  claim if result.0 == :exempt {
    exempt_depth(text, result.1) == 0
  } else {
    result == (:unclosed, text.size)
  }

  claim start <= result.1 and text.is_boundary(result.1)

  var depth = 0
  for at in start..text.size {
    invariant depth == exempt_depth(text, at) and (at == start or depth > 0)

    if text[at] == '{' { depth += 1 }
    if text[at] == '}' { depth -= 1 }
    if depth == 0 { return (:exempt, at + 1) }
  }

  (:unclosed, text.size)
}

fn read_token(text: Str, start: Size, first: Char, gap: Gap) -> (Kind, Size) {
  proved require text.is_boundary(start) and char_at(text, start) == first
  proved require exempt_depth(text, start) == 0
  claim start <= result.1 and text.is_boundary(result.1)
  claim match result.0 {
    :exempt => text.bytes[start..result.1].starts_with("\{=") and exempt_depth(text, result.1) == 0
    :unclosed => text.bytes[start..result.1].starts_with("\{=") and result.1 == text.size
    :boundary => false
    else =>
      has_no_brace(text, start, result.1) or (result.1 == start + 1 and text.get(result.1) != '=')
  }

  if first.is_digit() or (first == '.' and gap != :joined and is_digit_at(text, start + 1)) {
    read_number(text, start)
  } else if unicode.is_letter(first) {
    (:word, word_end(text, start))
  } else if quoted_number_end(text, start, first) is some(end) {
    (:number, end)
  } else if text[start..].starts_with("\{=") {
    read_exempt(text, start)
  } else if text[start..].starts_with("--") {
    (:symbol, skip(text, start, c => c == '-'))
  } else {
    (:symbol, start + first.utf8_size())
  }
}

// Returns the end of the compound that starts at `start`, if one does. It can't hold a `{=…}`.
fn compound_end(text: Str, start: Size, compounds: Map<Size, Size>) -> Size? {
  claim if result is some(end) { start < end and text.is_boundary(end) }
  claim if result is some(end) { has_no_brace(text, start, end) }

  end = try compounds.get(start)
  word = try text.slice(start, end)
  if word.is_empty() or word.has('{') { none } else { end }
}

// Moves past `text`, in which a line may end with LF, CR LF or CR.
fn Place.advance(edit self, text: Str) {
  proved require max(@line, @column) + text.size <= Size.largest()
  claim @column <= max(old @column, 1) + text.size and @line <= old @line + text.size

  var follows_return = false
  for c in text.chars {
    invariant @column <= max(old @column, 1) + text.size - _rest.size

    if c == '\r' or (c == '\n' and not follows_return) {
      @line += 1
      @column = 1
    } else if c is not '\n' | '\u{feff}' {
      @column += 1
    }

    follows_return = c == '\r'
  }
}

fn is_blank(c: Char) -> Bool {
  c.is_space() or (Int(c) >= 128 and unicode.is_default_ignorable(c))
}

fn gap_within_line(blank: Str) -> Gap {
  var gap = Gap.joined
  for c in blank.chars {
    if c is '\t' | '\u{b}' | '\u{c}' | '\u{85}' | '\u{2028}' | '\u{2029}' { return :wide }
    if c.is_space() {
      gap = if gap == :joined { :space } else { :wide }
    }
  }

  gap
}

// Returns true if a symbol such as "D" or "ft" starts at `start`, and has ":" or "=" after it.
fn starts_definition(text: Str, start: Size) -> Bool {
  proved require text.is_boundary(start)

  if not is_letter_at(text, start) { return false }

  sign_at = skip(text, word_end(text, start), c => is_blank(c) and c is not '\n' | '\r')
  char_at(text, sign_at) is some(':' | '=')
}

// Returns true if the tokens end with a number and whatever is joined to it, as in "12" or "12(a)".
fn ends_with_number(tokens: [Token]) -> Bool {
  tokens.last_where(token => token.kind == :number or token.gap != :joined)?.kind == :number
}

// `compounds` has the byte at which each compound starts, and the one after its last.
pub fn tokenize(text: Str, compounds: Map<Size, Size> = Map()) -> Tokens {
  claim every token in result { lies_in(token, text) }
  claim are_in_order(result)
  claim keeps_exempt_apart(result, text)

  var tokens = List<Token>(), at: Size = 0, place = Place { line: 1, column: 1 }
  loop {
    invariant text.is_boundary(at)
    invariant tokens.is_empty() or tokens[0].is_edge()
    invariant every token in tokens { lies_in(token, text) and token.end() <= at }
    invariant are_in_order(tokens)
    invariant max(place.line, place.column) <= at + 1
    invariant keeps_exempt_apart(tokens, text)
    invariant at == (tokens.last()?.end() else 0)
    invariant at == text.size or exempt_depth(text, at) == 0

    start = skip(text, at, is_blank)
    proof stays_outside_exempt(text, at, start)
    line_before = place.line
    place.advance(text[at..start])
    first = char_at(text, start)
    edge = Token { kind: :boundary, text: "", start, gap: :new_line, place }

    // A line that defines a symbol says nothing of the number before it.
    is_paragraph_start = tokens.is_empty()
      or (place.line > line_before and place.line - 1 > line_before)
      or (place.line > line_before and starts_definition(text, start) and ends_with_number(tokens))
    if is_paragraph_start or first is none { tokens.push(edge) }

    some(c) = first else return tokens
    gap: Gap = if is_paragraph_start or place.line > line_before {
      :new_line
    } else {
      gap_within_line(text[at..start])
    }

    compound = compound_end(text, start, compounds)
    (kind, end) = if compound is some(after) {
      (Kind.word, after)
    } else {
      read_token(text, start, c, gap)
    }

    proof stays_outside_exempt(text, start, end)
    tokens.push(Token {
      kind,
      text: text[start..end],
      start,
      gap,
      place,
      is_compound: compound is not none,
    })

    place.advance(text[start..end])
    at = end
  }
}
