// Reads numbers that are written together, such as "12, 14 and 18-22", without deciding what they
// stand for.
import ./entries/bullets
import ./tokens { Token, Tokens, is_quote, last_char, quoted }

// What a part is called in the drawings. "12a" has the number 12 and the suffix "a".
pub data Label { number: Size, suffix: Text = "" }

pub Label is Ordered

pub Label is Shown {
  fn text(self) -> Text { "{@number}{@suffix}" }
}

// How a label is written.
pub spec fn spelled(number: Int, suffix: [u8]) -> [u8] { signed_decimal(number) + suffix }

// Returns none for a number that can't be a label, such as 3.5 or the paragraph number 0012.
pub fn read_label(text: Str) -> Label? {
  claim if result is some(label) { text.bytes == spelled(label.number, label.suffix.bytes) }

  digits_end = text.skip(0, ascii_set("0123456789."))
  if text.starts_with("0") { return none }

  number = try text[..digits_end].parse_digits(10)
  proof one_decimal(text.bytes[..digits_end])
  Label { number: try Size.of(number), suffix: text[digits_end..] }
}

// What joins a number to the one before it. A tight link makes one quantity of "12-14 mm", where a
// loose one leaves room for "moves the lens 12 to 14 mm".
pub table Link | is_tight: Bool | is_list: Bool {
  start        | false          | false
  comma        | false          | true   // 12, 14
  conjunction  | false          | true   // 12 and 14
  by           | false          | false  // 12 by 14
  plus         | false          | false  // 12 + 14, which may be a sum or a cemented pair
  to           | false          | false  // 12 to 14, or 12 - 14
  dash         | true           | false  // 12-14
  bare_comma   | true           | true   // 12,14
  slash        | true           | true   // 12/14
  arithmetic   | true           | false  // 12 × 14, 12*14, 12 ± 1 or 12:14
  of           | false          | false  // 111 of 110, which is only read in a mark
}

// `at` is the position of the number's token, and `after` is past any letters that go with it.
pub data Numeral { at: Size, after: Size, label: Label?, link: Link }

// `first` is the position of the run's first token, and `after` that of the token that follows it.
pub data Run { numerals: List<Numeral>, first: Size, after: Size }

// The run's numbers are among `tokens`, in order, and some token follows the run.
pub spec fn Run.is_in(self, tokens: [Token]) -> Bool {
  @numerals.size > 0
    and @numerals[0].at == @first
    and @numerals[0].link == :start
    and @numerals[@numerals.size - 1].after == @after
    and 0 < @first < @after < tokens.size
    and are_numbers(@numerals, tokens)
    and every numeral in @numerals { @first <= numeral.at < @after }
}

pub spec fn Numeral.is_in(self, tokens: [Token]) -> Bool {
  0 < @at < @after < tokens.size
    and tokens[@at].kind == :number
    and if @label is some(label) {
      tokens[@at].text.bytes
        == quoted(spelled(label.number, label.suffix.bytes), tokens[@at].quotes())
    }
}

// The tokens from `start` up to `end` are a dash or a word such as "to", either alone or as it is
// in "(12) to (16)".
pub spec fn links_range(tokens: [Token], start: Int, end: Int) -> Bool {
  opaque

  if not (0 <= start < end <= tokens.size) { return false }

  match tokens[start..end] {
    [link] => is_range_link(link)
    [close, link, open] => close.text == ")" and is_range_link(link) and open.text == "("
    else => false
  }
}

spec fn is_range_link(token: Token) -> Bool {
  token.is_one_of(dashes) or token.is_one_of(range_words)
}

// The numerals are among `tokens`, in order, and their ranges' links are too.
pub spec fn are_numbers(numerals: [Numeral], tokens: [Token]) -> Bool {
  (every numeral in numerals { numeral.is_in(tokens) })
    and (every i in 1..numerals.size { numerals[i - 1].after <= numerals[i].at })
    and (every i in 1..numerals.size {
      if numerals[i].link is :dash | :to {
        links_range(tokens, numerals[i - 1].after, numerals[i].at)
      }
    })
    and every j in 0..numerals.size {
      every i in 0..j { numerals[i].at < numerals[j].at }
    }
}

pub spec fn are_labels(numerals: [Numeral]) -> Bool {
  every numeral in numerals { numeral.label is not none }
}

pub const dashes =
  Set.of<Text>(["-", "--", "\u{2010}", "\u{2011}", "\u{2012}", "–", "−", "~", "〜", "～", "∼"])

const conjunctions = Set.of<Text>(["and", "or", "and/or", "nor", "&"])
const range_words = Set.of<Text>(["to", "through", "thru"])
const operators = Set.of<Text>(["x", "×", "±"])

pub fn is_conjunction(token: Token) -> Bool { token.is_one_of(conjunctions) }

pub fn is_range_word(token: Token) -> Bool { token.is_one_of(range_words) }

// Returns the link that starts at `at`, and the position after it. A semicolon is only one in
// parentheses that hold just a list.
fn read_link(tokens: Tokens, at: Size, is_in_list: Bool) -> (Link, Size)? {
  proved require at < tokens.size
  claim if result is some((:dash | :to, after)) { after == at + 1 and is_range_link(tokens[at]) }
  claim if result is some((_, after)) { at < after < tokens.size }

  token = tokens[at]
  if token.kind == :boundary { return none }

  next = tokens[at + 1]
  is_joined = token.gap == :joined and next.gap == :joined
  is_semicolon = is_in_list and token.text == ";"
  if (token.text == "," or is_semicolon) and is_conjunction(next) { return (:conjunction, at + 2) }

  // Any other asterisk is markup, a bullet, or the mark of a note or an aspheric surface.
  is_times = token.text == "*" and token.gap == next.gap and token.gap is :joined | :space

  // The letter ends a table's cell, and isn't a times sign.
  if token.text is "x" | "X" and next.gap == :wide { return none }

  link: Link = if token.text == "," {
    if is_joined { :bare_comma } else { :comma }
  } else if is_semicolon {
    :comma
  } else if token.is_one_of(dashes) and token.gap != :new_line {  // There it would be a bullet.
    if is_joined { :dash } else { :to }
  } else if is_range_word(token) {
    :to
  } else if is_conjunction(token) {
    :conjunction
  } else if token.text == "by" {
    :by
  } else if token.text == "+" and not bullets.is_sign_as_bullet(tokens, at) {
    :plus
  } else if token.text == "/" {
    :slash
  } else if token.is_one_of(operators) or is_times or (token.text == ":" and is_joined) {
    :arithmetic
  } else {
    return none
  }

  (link, at + 1)
}

fn is_joined_letter(token: Token) -> Bool {
  token.kind == :word and token.text.size == 1 and token.gap == :joined
}

// Returns the position after the number at `at`, and after the letters of "12(a)" or "12a-c".
pub fn after_number(tokens: Tokens, at: Size) -> Size {
  proved require at < tokens.size and tokens[at].kind == :number
  claim at < result < tokens.size

  next = tokens[at + 1]
  if next.gap != :joined or not is_joined_letter(tokens[at + 2]) { return at + 1 }
  if next.text == "(" and tokens[at + 3].text == ")" { return at + 4 }

  ends_with_letter = tokens[at].text.bytes.last() is some(last) and last.is_letter()
  if next.is_one_of(dashes) and ends_with_letter { at + 3 } else { at + 1 }
}

// Returns the "c" of "12a-c".
pub fn last_letter(tokens: Tokens, numeral: Numeral) -> Str? {
  proved require numeral.is_in(tokens)

  if numeral.after - numeral.at == 3 { tokens[numeral.after - 1].text } else { none }
}

// Returns the link that starts at `at` and the position of the number that it leads to, if there is
// one. Each number may have its own parentheses, as in "(12) and (14)".
fn read_continuation(tokens: Tokens, at: Size, is_in_list: Bool) -> (Link, Size)? {
  proved require at < tokens.size
  claim if result is some((:dash | :to, next)) { links_range(tokens, at, next) }
  claim if result is some((_, next)) { at < next < tokens.size and tokens[next].kind == :number }

  is_enclosed = tokens[at].text == ")"
  (link, after_link) =
    try read_link(tokens, if is_enclosed { at + 1 } else { at }, is_in_list and not is_enclosed)
  if is_enclosed and tokens[after_link].text != "(" { return none }

  number_at = if is_enclosed { after_link + 1 } else { after_link }
  if tokens[number_at].kind == :number { (link, number_at) } else { none }
}

// Returns true if only numbers and their links come from `first` to a closing parenthesis, as in
// "(12; 14a-c)".
fn fills_parentheses(tokens: Tokens, first: Size) -> Bool {
  proved require first < tokens.size and tokens[first].kind == :number

  var at = first
  while tokens[at].kind == :number {
    after = after_number(tokens, at)
    if tokens[after].text == ")" { return true }

    (_, next) = read_link(tokens, after, is_in_list: true) else return false
    at = next
  }

  false
}

// Either all of a run's numbers have their own quotation marks, or none has.
pub fn read_run(tokens: Tokens, first: Size) -> Run {
  proved require first < tokens.size and tokens[first].kind == :number
  claim result.is_in(tokens) and result.first == first

  var numerals = List<Numeral>(), link = Link.start, at = first, is_in_list = false
  loop {
    invariant if numerals.is_empty() {
      at == first and link == :start
    } else {
      numerals[0].at == first and numerals[0].link == :start
    }

    invariant are_numbers(numerals, tokens)
    invariant if numerals.last() is some(before) { before.after <= at }
    invariant if numerals.last() is some(before) and link is :dash | :to {
      links_range(tokens, before.after, at)
    }

    if tokens[at - 1].text == "(" { is_in_list = fills_parentheses(tokens, at) }

    after = after_number(tokens, at)
    numerals.push(Numeral { at, after, label: read_label(tokens[at].unquoted()), link })
    (next_link, next_at) = read_continuation(tokens, after, is_in_list)
      else return Run { numerals, first, after }
    if tokens[next_at].is_quoted() != tokens[at].is_quoted() {
      return Run { numerals, first, after }
    }

    link = next_link
    at = next_at
  }
}

// Returns true if one pair of quotation marks holds the whole run, as in “12-16” or “12(a)”.
pub fn is_in_quotes(tokens: Tokens, run: Run) -> Bool {
  proved require run.is_in(tokens)

  before = tokens[run.first - 1]
  is_opened =
    before.kind == :symbol and ends_with_quote(before) and tokens[run.first].gap == :joined

  // A single closing mark may have been read as the last number's prime.
  is_opened and tokens[run.after - 1..=run.after].any(ends_with_quote)
}

fn ends_with_quote(token: Token) -> Bool { last_char(token.text) is some(last) and is_quote(last) }
