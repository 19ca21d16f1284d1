// Recognizes the bullet that may start a line in a list of parts.
import ../english { word_set }
import ../tokens { Tokens }

// These are bullets if a space follows.
const spaced_bullets = word_set("- – * •")

// Returns true if a line starts at `at` with a bullet, and goes on after it.
pub fn is_bullet(tokens: Tokens, at: Size) -> Bool {
  proved require at + 1 < tokens.size

  is_sign_as_bullet(tokens, at)
    or (tokens[at].gap == :new_line
      and tokens[at + 1].gap is :space | :wide
      and tokens[at].is_one_of(spaced_bullets))
}

// Returns true if a line starts at `at` with a bullet that would be arithmetic anywhere else. The
// word after the number tells "+ 12 lens" and "-12 lens" from "-12 or less" and "+ 12 x".
pub fn is_sign_as_bullet(tokens: Tokens, at: Size) -> Bool {
  proved require at < tokens.size

  sign = tokens[at]
  if sign.gap != :new_line or sign.text is not "·" | "+" | "-" | "–" { return false }

  word = tokens[at + 1..].first_where(token => token.kind == :word or token.gap == :new_line)
    else return false
  may_be_name = english.is_content_word(word) and word.text.char_count() > 1
  sign.text == "·" or (word.gap != :new_line and may_be_name)
}

// Returns true if the bullet at `at` may be a value's sign, as it is if "a -12 lens" wraps.
pub fn may_be_signed(tokens: Tokens, at: Size) -> Bool {
  proved require at + 1 < tokens.size
  claim if result { at > 0 }

  sign = tokens[at].text
  if not is_sign_as_bullet(tokens, at) or sign == "·" { return false }

  line_above = tokens[..at].last_where(token => token.gap == :new_line and token.kind != :boundary)
  follows_heading = tokens[at - 1].is_capitalized() and english.is_content_word(tokens[at - 1])
  (sign == "+" or tokens[at + 1].gap == :joined)
    and line_above?.text != sign
    and not follows_heading
}
