import ./tokens { tokenize }

test "a plural and its singular have the same singular" {
  pairs = [
    ("elements", "element"),
    ("lenses", "lens"),
    ("microlenses", "microlens"),
    ("irises", "iris"),
    ("surfaces", "surface"),
    ("glasses", "glass"),
    ("assemblies", "assembly"),
    ("axes", "axis"),
    ("notches", "notch"),
    ("bases", "base"),
    ("menisci", "meniscus"),
    ("dies", "die"),
  ]
  for (many, one) in pairs { expect singular(many) == one and singular(one) == one }
}

test "counted things are told from a verb" {
  expect reads_as_counted(tokenize(each("12 blades.", "12 thin blades in all")), 2)
  expect not reads_as_counted(tokenize(each("12 faces the stop", "12 is thin", "12 lens", "12")), 2)
}

test "a noun phrase goes back to its determiner, but not past a verb" {
  expect determined_phrase_start(tokenize("in the fold mirror"), 4) == 3
  expect determined_phrase_start(tokenize("the barrel holds mirror"), 4) is none
  expect determined_phrase_start(tokenize("mirror"), 1) is none
}
