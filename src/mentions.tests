import ./testing/annotations { expect_annotated }

test "later mentions are found" {
  expect_annotated("""
    The front element <12 faces the stop <18.
    Element <12's rim <18a is in front of the stop⏎<18. It is round.
    a front element (<12), and the element <12a in the barrel
    Reference numeral <12 denotes it.
    The focal length of the front element <12 = 50 mm.
    """)
}

test "names and numbers that disagree are problems" {
  expect_annotated("""
    the rear element !12, the mirror !12, the front element !20 and the element !20
    Mirror !12 faces the prism !22, which has a face !22a.
    """)
}

test "a word in the middle of a name doesn't hide the one that tells parts apart" {
  expect_annotated(
    "the rear lens element !12, the rear cemented glass element !12, the front element <12"
  )
}

test "a range's ends go with the ends of its name" {
  expect_annotated("the front to middle elements 12-!16, the middle and rear elements !12-16")
}

test "figures and claims aren't mentions" {
  expect_annotated("""
    FIG. 12, FIGS. 12-16 and 18a, Figure 14 and claim 16 of U.S. Pat. No. 12,014,016
    12. The lens of claim 12, as in Section 12, column 12, lines 14-16, on May 12, 2020
    In FIG. 3, ?12 denotes the front element.
    the rotary table <30, the table <30, Table ?30, table ?12 and the sheet !12
    """)
}

test "a list of figures may run into the part that the sentence is about" {
  expect_annotated("""
    In FIGS. 1 to 3, ?12 denotes the front element. In FIGS. 1A-1C, ?18 is the stop.
    It's shown in FIG. 1 and ?12 denotes the front element.
    In FIGS. 12, 14 and 16, it's thin. FIGS. 1-3, 12 and 14 represent it, as in FIGS. 1, 12 and 14.
    The lens in FIGS. 12, 14 and 16 is thin. In FIGS. 12-16 light enters.
    """)
}

test "the author's own word settles a number" {
  expect_annotated(
    `between {=12 and 14}, moves the {element <12} to 14 mm, {element <12D} and element <12D`
  )
}

test "a name covers a list or a range" {
  expect_annotated("""
    elements <12, <14 and <16, elements (<12, <16), elements (<12) and (<14), elements <12,<14
    elements <12-16, elements <12 through 14 or <16, each element <12 to 16, parts <12–18
    elements <12a-12d, elements <12A-12D, elements <12a-c, and either element <12 or <14 is thin
    elements <12 and <16, 14 mm apart
    """)
}

test "every part in a list or a range has to agree with its name" {
  expect_annotated("""
    elements <12 and !18, elements <12 and !20, elements 12-!18, elements !12-!24
    elements !16-12, elements !12a-16b, elements !12(a)-16(b)
    """)
}

test "a list ends where the numbers may be something else" {
  expect_annotated("""
    elements <12 and <14, and ?18 blades, elements <12 and <14, and 3 spacers
    the element <12 and ?14 blades, the element <12, ?18
    moves element <12 to ?16, elements <12-14-?16
    elements ?12, ?14 and 16 mm thick
    """)
}

test "names that share a noun go with their numbers in order" {
  expect_annotated("""
    the front and rear elements <12 and <16, the front and the rear element <12, <16
    the front, middle, and rear elements <12, <14, and <16
    the front to rear elements <12-16, the front, middle and rear elements <12 to 16
    the front and rear elements !16 and !12
    the stop and rear elements <16a and <16b
    """)
}

test "the next item's number doesn't belong to the name that ends the line above" {
  expect_annotated("""
    11. Polish the front element⏎?12. Clean it
    (17) Fit the stop⏎(?18) Close it
    """)
}

test "tables of data and the numbers of formulas aren't mentions" {
  expect_annotated("""
    12  35.2  4.1  N-BK7  front element <12⏎14*  -80.5  12⏎| 18 (stop) | Infinity | 2.0 |
    Stop    ?18    2.5
    f1/f = 0.5   (12)⏎where f1 is the focal length of the element (<12)⏎and of (?14)
    """)
}

test "a sentence that wraps doesn't hide a mention in what looks like a row of data" {
  expect_annotated("""
    The stop⏎?18 measures 3.5⏎mm.
    17  35.2  4.1  stop⏎18  Infinity  2.0
    The stop⏎?18.1 faces sensor <24
    17  35.2  4.1  stop⏎18.5  Infinity  2.0
    """)
}

test "the words for a label suit any part in any case, but a capitalized \"Part\" may cite" {
  words = each("numeral", "numerals", "reference numeral", "reference sign", "reference numbers")
  for written in [words, words.upper_ascii(), words[..1].upper_ascii() + words[1..]] {
    expect_annotated("""
      {written} <12 denotes it, and the {written} <18a too.
      {written} <12, <18 and <24 denote them.
      """)
  }

  expect_annotated("Part !12 applies, as does 47 CFR PART !18, to part <12.")
}
