import ./tokens { tokenize }

fn marked(text: Str) -> Text {
  all = tokenize(text)
  expect opens_mark(all, 1)
  read_mark(all, 1).parts.map(part => "{part.label} {part.name} [{part.key}]").join(", ")
}

test "a mark gives a name and one or more labels" {
  expect marked(`{Front element 12}`) == "12 Front element [front element]"
  expect marked(`{an object-side surface (12a)}`) == "12a object-side surface [object side surface]"
  expect marked(`{relay lenses 20 and 22}`)
    == "20 relay lens [relay lens], 22 relay lens [relay lens]"
  expect marked(`{left and right lenses 20, 22}`)
    == "20 left lens [left lens], 22 right lens [right lens]"
}

test "a mark that's wrong says why" {
  expect marked(
    each(`{front element} 12`, `{lens 12 faces`, `{the 12}`, `{gap 12 mm}`)
  ) fails BadMark { flaw: :malformed, .. }
  expect marked(
    each(`{gap 1.5}`, `{gap 12mm}`, `{lens 012}`, `{lens 99999999999999999999}`)
  ) fails BadMark { flaw: :not_a_label, .. }
  expect marked(`{Figure 3}`) fails BadMark { flaw: :citation, .. }
  expect marked(`{spacers 20-24}`) fails BadMark { flaw: :range, .. }
}

test "the braces of a formula aren't marks" {
  all = tokenize(
    each(
      `r^{12}`,
      `\frac{cr 2}{sqrt}`,
      `{1 + k}`,
      `{sqrt(1 - k)}`,
      `{x 2}`,
      `{Math. 1}`,
      `{sqrt(2)}`,
      `{f tan(ω/2)}`,
      `{1 - (1 + k) ch 2}`,
      `{1, 2 and 3}`,
    )
  )
  for at in 0..all.size { expect not opens_mark(all, at) }
}
