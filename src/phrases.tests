import ./draft
import ./runs
import ./tokens { tokenize }

const marked =
  `{front element 12} {stop 14} {rear element 16} {first lens group 20} {field stop 22}`

// Returns true if `words` and `number` agree with the marks above.
fn agrees(words: Str, number: Size, suffix: Str = "") -> Bool {
  known = draft.read(marked).catalog
  tokens = tokenize(words)
  phrase = phrase_ending_at(tokens, tokens.size - 2, known) else panic("no phrase")
  known.disagreement(phrase.name, runs.Label { number, suffix }) is none
}

test "a name may be shortened, described, capitalized or plural" {
  words = each(
    "the front element",
    "Front-Element",
    "the element",
    "rays strike element",
    "the same element",
    "the cemented front element",
    "the cemented elements",
    "reference numeral",
    "the front\nelement",
  )
  expect agrees(words, 12)
  expect agrees("the first group", 20) and agrees("the aperture stop", 14)
}

test "a name with another noun or qualifier doesn't agree with a part's mark" {
  words = each("the rear element", "the mirror", "inner element", "the movable element", "stop")
  expect not agrees(words, 12)
  expect not agrees("the field stop", 14) and not agrees("the first lens", 20)
}

test "an unmarked suffix may only have its parent's name" {
  expect agrees("the front element", 12, "a") and not agrees("the rim", 12, "a")
}

test "a word that can't be a noun isn't a name" {
  tokens = tokenize(each("rim of", "the first", "lens,"))
  expect phrase_ending_at(tokens, tokens.size - 2, draft.read(marked).catalog) is none
}
