fn between(from: Size, from_suffix: Str, to: Size, to_suffix: Str) -> Text? {
  labels = try members(
    Label { number: from, suffix: from_suffix },
    Label { number: to, suffix: to_suffix },
    [10, 12, 13, 16, 18, 100, 110, 111, 112, 113, 120, 121, 130],
    Map.of_pairs([(110, 100), (111, 110), (112, 110), (113, 112), (121, 120)]),
  )
  labels.map(label => label.text()).join(" ")
}

test "a range takes in the parts or the letters between its ends" {
  expect between(12, "", 18, "") == "12 13 16 18"
  expect between(12, "a", 16, "a") == "12a 13a 16a"
  expect between(12, "a", 12, "d") == "12a 12b 12c 12d"
  expect between(12, "", 12, "'") == "12 12'"
}

test "a range has to rise, in its number or its suffix alone" {
  expect between(16, "", 12, "") is none and between(12, "", 12, "") is none
  expect between(12, "a", 16, "b") is none and between(12, "A", 12, "c") is none
}

test "in a range of suffixes, only letters have others between them" {
  expect between(12, "a", 12, "b'") == "12a 12b'" and between(12, "'", 12, "c") == "12' 12c"
}

test "a range leaves out each part whose owner lies within it" {
  expect between(110, "", 130, "") == "110 120 130"
  expect between(100, "", 130, "") == "100 120 130"
  expect between(110, "a", 120, "a") == "110a 120a"
  expect between(111, "", 112, "") == "111 112"
  expect between(111, "", 120, "") == "111 112 120"
  expect between(111, "a", 111, "b") == "111a 111b"
}

test "a range can't leave out its own end" {
  expect between(each(110, 111, 120), "", 121, "") is none and between(111, "", 113, "") is none
}
