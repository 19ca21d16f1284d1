import ./testing/annotations { expect_annotated }

test "later mentions are found" {
  expect_annotated("""
    The front element <12 faces the stop <18.
    Element <12's rim <18a is in front of the stop⏎<18. It is round.
    a front element (<12), and the element <12a in the barrel
    Reference numeral <12 denotes it.
    The focal length of the front element <12 = 50 mm.
    """)
}

test "names and numbers that disagree are problems" {
  expect_annotated("""
    the rear element !12, the mirror !12, the front element !20 and the element !20
    Mirror !12 faces the prism !22, which has a face !22a.
    """)
}

test "a word in the middle of a name doesn't hide the one that tells parts apart" {
  expect_annotated(
    "the rear lens element !12, the rear cemented glass element !12, the front element <12"
  )
}

test "a range's ends go with the ends of its name" {
  expect_annotated("the front to middle elements 12-!16, the middle and rear elements !12-16")
}

test "the author's own word settles a number" {
  expect_annotated(
    `between {=12 and 14}, moves the {element <12} to 14 mm, {element <12D} and element <12D`
  )
}

test "a name covers a list or a range" {
  expect_annotated("""
    elements <12, <14 and <16, elements (<12, <16), elements (<12) and (<14), elements <12,<14
    elements <12-16, elements <12 through 14 or <16, each element <12 to 16, parts <12–18
    elements <12a-12d, elements <12A-12D, elements <12a-c, and either element <12 or <14 is thin
    elements <12 and <16, 14 mm apart
    """)
}

test "every part in a list or a range has to agree with its name" {
  expect_annotated("""
    elements <12 and !18, elements <12 and !20, elements 12-!18, elements !12-!24
    elements !16-12, elements !12a-16b, elements !12(a)-16(b)
    """)
}

test "a list ends where the numbers may be something else" {
  expect_annotated("""
    elements <12 and <14, and ?18 blades, elements <12 and <14, and 3 spacers
    the element <12 and ?14 blades, the element <12, ?18
    moves element <12 to ?16, elements <12-14-?16
    elements ?12, ?14 and 16 mm thick
    """)
}

test "names that share a noun go with their numbers in order" {
  expect_annotated("""
    the front and rear elements <12 and <16, the front and the rear element <12, <16
    the front, middle, and rear elements <12, <14, and <16
    the front to rear elements <12-16, the front, middle and rear elements <12 to 16
    the front and rear elements !16 and !12
    the stop and rear elements <16a and <16b
    """)
}

test "the words for a label suit any part in any case, but a capitalized \"Part\" may cite" {
  words = each("numeral", "numerals", "reference numeral", "reference sign", "reference numbers")
  for written in [words, words.upper_ascii(), words[..1].upper_ascii() + words[1..]] {
    expect_annotated("""
      {written} <12 denotes it, and the {written} <18a too.
      {written} <12, <18 and <24 denote them.
      """)
  }

  expect_annotated("Part !12 applies, as does 47 CFR PART !18, to part <12.")
}
