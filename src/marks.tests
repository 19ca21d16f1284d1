import ./tokens { tokenize }

fn marked(text: Str) -> Text {
  tokens = tokenize(text)
  expect opens_mark(tokens, 1)
  read_mark(tokens, 1).parts.map(part => "{part.label} {part.name} [{part.key}]").join(", ")
}

test "a mark gives a name and one or more labels" {
  expect marked(`{Front element 12}`) == "12 Front element [front element]"
  expect marked(`{an object-side surface (12a)}`) == "12a object-side surface [object side surface]"
  expect marked(`{relay lenses 20 and 22}`)
    == "20 relay lens [relay lens], 22 relay lens [relay lens]"
  expect marked(`{left and right lenses 20, 22}`)
    == "20 left lens [left lens], 22 right lens [right lens]"
}

test "a mark may give its parts an owner" {
  text = each(
    `{front and rear surfaces 111 and 112 of 110}`,
    `{front and rear surfaces (111, 112) of (110)}`,
    `{front and rear surfaces (111 and 112 of 110)}`,
    `{front and rear surfaces “111” and “112” OF “110”}`,
    "\{front and rear surfaces 111 and 112\nof\n110}",
  )
  expect marked(text) == "111 front surface [front surface], 112 rear surface [rear surface]"
  expect read_mark(tokenize(text), 1).owner == Label { number: 110 }
}

test "an \"of\" within a name gives no owner" {
  expect marked(`{field of view 12}`) == "12 field of view [field of view]"
  expect read_mark(tokenize(`{field of view 12}`), 1).owner is none
  expect marked(`{field of view 12 of 10}`) == "12 field of view [field of view]"
}

test "an owner is one part's number" {
  expect marked(each(`{face 111 of 110 and 100}`, `{face 111 of 100-110}`)) fails BadMark {
    flaw: :two_after_of,
    ..,
  }

  expect marked(
    each(`{face 111 of 1.5}`, `{face 111 of 110mm}`, `{face 111 of 0110}`)
  ) fails BadMark { flaw: :not_a_label, .. }
  expect marked(
    each(`{face 111 of}`, `{face 111 of 110 mm}`, `{face 111 of 110 of 100}`)
  ) fails BadMark { .. }
  expect marked(each(`{face 111 of lens 110}`, `{50 mm face 111 of 110}`)) fails BadMark {
    flaw: :not_words,
    ..,
  }
}

test "a mark that's wrong says why" {
  expect marked(
    each(`{front element} 12`, `{lens 12 faces`, `{the 12}`, `{gap 12 mm}`)
  ) fails BadMark { flaw: :malformed, .. }
  expect marked(
    each(`{gap 1.5}`, `{gap 12mm}`, `{lens 012}`, `{lens 99999999999999999999}`)
  ) fails BadMark { flaw: :not_a_label, .. }
  expect marked(`{Figure 3}`) fails BadMark { flaw: :citation, .. }
  expect marked(`{spacers 20-24}`) fails BadMark { flaw: :range, .. }
}

test "the braces of a formula aren't marks" {
  tokens = tokenize(
    each(
      `r^{12}`,
      `\frac{cr 2}{sqrt}`,
      `{1 + k}`,
      `{sqrt(1 - k)}`,
      `{x 2}`,
      `{Math. 1}`,
      `{sqrt(2)}`,
      `{f tan(ω/2)}`,
      `{1 - (1 + k) ch 2}`,
      `{1, 2 and 3}`,
      `{2 of 3}`,
    )
  )
  for at in 0..tokens.size { expect not opens_mark(tokens, at) }
}
