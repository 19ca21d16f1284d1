// Comparing a mention's name with its part's mark.
import server/scenarios { CommandResult }
import ./main { run_on }
import ./testing/annotations { expect_annotated }
import ./testing/drafts { misnamed, problems_in }

test "names and numbers that disagree are problems" {
  expect_annotated("""
    the rear element !12, the mirror !12, the front element !20 and the element !20
    Mirror !12 faces the prism !22, which has a face !22a.
    """)
}

test "a word in the middle of a name doesn't hide the one that tells parts apart" {
  expect_annotated(
    "the rear lens element !12, the rear cemented glass element !12, the front element <12"
  )
}

const lenses = `{first positive meniscus lens 12} {second positive meniscus lens 14} `
  + `{third negative meniscus lens 16} `

const ordinals: List<Text> = ["first", "second", "third"]

test "a lens's number is accepted with its own ordinal and no other, however it's described" {
  (called, meant) = (each(0..3), each(0..3))
  for article in ["The ", "Of ", "A thin "] {
    for words in ["", "meniscus ", "cemented ", "thin glass ", "focusing ", "cemented meniscus "] {
      text = "{article}{ordinals[called]} {words}lens {12 + 2 * meant} tilts."
      if called != meant {
        expect (text, problems_in(lenses + text).size) == (text, 1)
      } else if words is "" | "meniscus " {
        expect problems_in(lenses + text) == []
      }
    }
  }
}

test "a range's ends go with the ends of its name" {
  expect_annotated("the front to middle elements 12-!16, the middle and rear elements !12-16")
}

test "names that share a noun go with their numbers in order" {
  expect_annotated("""
    the front and rear elements <12 and <16, the front and the rear element <12, <16
    the front, middle, and rear elements <12, <14, and <16
    the front to rear elements <12-16, the front, middle and rear elements <12 to 16
    the front and rear elements !16 and !12
    the stop and rear elements <16a and <16b
    """)
}

test "two lenses' numbers are accepted with their own ordinals and no others" {
  (first, last) = (each(0..3), each(0..3))
  for (low, high) in [(0, 1), (1, 2), (0, 2)] {
    for (joiner, link) in [("and", " and "), ("and", "-"), ("to", "-"), ("through", " to ")] {
      text = "The {ordinals[first]} {joiner} {ordinals[last]} lenses {12 + 2 * low}{link}{12 + 2 * high}."
      expect (text, problems_in(lenses + text).is_empty()) == (text, (first, last) == (low, high))
    }
  }
}

test "each of the joined names keeps its own number, whatever describes them all" {
  (a, b, c) = each(("first", "second", "third"), ("relay", "field", "zoom"))
  marked = "\{{a} lens 12} \{{b} lens 14} \{{c} lens 16} "
  for words in ["", "cemented ", "thin glass ", "plano-convex\n", "thin low cost coated glass "] {
    for (names, link, meant) in [
      ("{a} and {b}", " and ", [12, 14]),
      ("{c} or the {a}", ", ", [16, 12]),
      ("{a} to {c}", "-", [12, 16]),
    ] {
      for (first, last) in [(12, 14), (14, 12), (12, 16), (16, 12), (14, 16)] {
        text = "The {names} {words}lenses {first}{link}{last}."
        wrong = [0, 1].filter(at => [first, last][at] != meant[at])
        expect (text, misnamed(marked + text)) == (text, wrong.map(at => "{[first, last][at]}"))
      }
    }

    expect misnamed("{marked}The {a}, {b} and {c} {words}lenses 12, 16 and 14.") == ["16", "14"]
  }
}

test "a word that joined names share counts for each of them" {
  expect misnamed("{lenses}The first and second positive lenses 14 and 12.") == ["14", "12"]
  expect misnamed("{lenses}The first and third positive glass lenses 12 and 16.") == ["16"]
  expect misnamed("{lenses}The first to third positive lenses 12, 14 and 16.") == ["16"]
}

test "a joined name covers each letter of its short range" {
  faces = `{front face 12a} {rim 12b} {rear face 14a} `
  expect misnamed("{faces}The front and rear polished faces 12a-b and 14a.") == ["12b"]
}

test "joined names are compared one by one past a describing word" with scenarios {
  text = """
    A \{first lens 12} and a \{second lens 14} are glass.
    The first and second cemented lenses 14 and 12 form a doublet.
    The first and second cemented lenses 12 and 14 move together.

    """
  expect run_on("check", text) == CommandResult {
    exit_code: 1,
    stdout: """
      d.txt:2:38: 14 is "first cemented lens" here, but "second lens" at d.txt:1:38
      d.txt:2:45: 12 is "second cemented lens" here, but "first lens" at d.txt:1:15
      2 parts, 2 problems

      """,
  }
}

test "the words for a label suit any part in any case, but a capitalized \"Part\" may cite" {
  words = each("numeral", "numerals", "reference numeral", "reference sign", "reference numbers")
  for written in [words, words.upper_ascii(), words[..1].upper_ascii() + words[1..]] {
    expect_annotated("""
      {written} <12 denotes it, and the {written} <18a too.
      {written} <12, <18 and <24 denote them.
      """)
  }

  expect_annotated("Part !12 applies, as does 47 CFR PART !18, to part <12.")
}

test "the word before \"part\" can't be another part's noun" {
  marked = `{lens 12} {mirror 14} `
  expect problems_in("{marked}the mirror part 12")
    == [`d:1:39: 12 is "mirror part" here, but "lens" at d:1:7`]
  expect problems_in("{marked}The optical component 12") == []
}

// Each has a part's name, the word to call it by, and the numbers of the parts with that word.
const called_parts: List<(Text, Text, List<Int>)> = [
  ("front lens 12", "lens", [12]),
  ("fold mirror 14", "Mirror", [14, 16]),
  ("mirror holder 16", "holder", [16, 22]),
  ("beam splitter 18", "beam-splitter", [18]),
  ("relay optics 20", "optics", [20, 22]),
  ("optics holder 22", "optical", [12, 14, 16, 18, 20, 22]),
]

test "a noun before \"part\" or \"component\" suits just the parts that have it in their names" {
  marked = called_parts.map(part => "\{{part.0}} ").join("")
  generic = each("part", "component", "parts", "components", "part number")
  for (_, word, suited) in called_parts {
    for start in ["The #", "the thin #", "It holds a #\n"] {
      for number in 12..=22 by 2 {
        text = "{start.replace("#", word)} {generic} {number}."
        expected: List<Text> = if suited.has(number) { [] } else { ["{number}"] }
        expect (text, misnamed(marked + text)) == (text, expected)
      }
    }
  }
}

test "a noun before \"part\" needs no article to count, but a verb there doesn't count" {
  expect problems_in(`{lens 12} {mirror 14} Mirror part 12`)
    == [`d:1:35: 12 is "Mirror part" here, but "lens" at d:1:7`]
  expect misnamed(`{optical component 12} {mirror 14} Mirror component 12`) == ["12"]
  expect misnamed(`{lens 12} {stop 14} {face 14a} The stop 14 faces part 12.`) == []
  expect misnamed(`{lens part 12} {stop part 14} {stop 16} Lens and stop parts 12 and 14`) == []
}

test "joined kinds of part go with their numbers in order" {
  marked = `{front lens 12} {fold mirror 14} {rear lens 16} `
  expect misnamed("{marked}The lens and mirror parts 12 and 14.") == []
  expect misnamed("{marked}The lens and mirror parts 14 and 12.") == ["14", "12"]
  expect misnamed("{marked}The front and rear lens components 12 and 14.") == ["14"]
}
