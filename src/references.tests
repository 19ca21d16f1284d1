fn between(from: Size, from_suffix: Str, to: Size, to_suffix: Str) -> Text? {
  labels = try members(
    Label { number: from, suffix: from_suffix },
    Label { number: to, suffix: to_suffix },
    [10, 12, 13, 16, 18],
  )
  labels.map(label => label.text()).join(" ")
}

test "a range takes in the parts or the letters between its ends" {
  expect between(12, "", 18, "") == "12 13 16 18"
  expect between(12, "a", 16, "a") == "12a 13a 16a"
  expect between(12, "a", 12, "d") == "12a 12b 12c 12d"
  expect between(12, "", 12, "'") == "12 12'"
}

test "a range has to rise, in its number or its suffix alone" {
  expect between(16, "", 12, "") is none and between(12, "", 12, "") is none
  expect between(12, "a", 16, "b") is none and between(12, "A", 12, "c") is none
}

test "only letters have others between them" {
  expect between(12, "a", 12, "b'") == "12a 12b'" and between(12, "'", 12, "c") == "12' 12c"
}
