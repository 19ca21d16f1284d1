import ./testing/drafts { problems_in }

test "a number that's marked with two names is reported with both places" {
  expect problems_in("A \{lens 12}.\nA \{mirror 12}.")
    == [`d:2:11: 12 is "mirror" here, but "lens" at d:1:9`]
}

test "a name that's marked with two numbers is reported with both places" {
  expect problems_in(`{stop 14} {Stop 16}`) == [`d:1:17: "stop" is 16 here, but 14 at d:1:7`]
}

test "marks that agree with each other are accepted" {
  text = each(
    `{front element 12} {front element 12} {element 12}`,
    `{spacers 20 and 22} {spacer 22}`,
    `{front surface 12a} {front surface 14a}`,
  )
  expect problems_in(text) == []
}

test "a mark that's wrong is reported" {
  expect problems_in(`A {lens} 12 {=3`) == [
    `d:1:3: a mark holds a name and then a number, as in {front element 12}`,
    `d:1:13: this {= has no closing }`,
  ]
}

test "a mark whose name isn't all words is reported" {
  expect problems_in(`A {lens 20} and a {50 mm plate 12}.`)
    == [`d:1:19: a mark holds just words and then a number, as in 45° {mirror 12}`]
}

test "braces around a name and its number are never passed over, however those are written" {
  starts = [
    "", "thin ", "45° ", "λ/4 ", "1/2 wave ", "3D ", "2-element ", "f/1.4 ", "50 mm ", "R&D ",
    "thin, flat ", "half-wave (λ/2) ", "“flat” ", "users' ", "I.R. ", "No. 2 ", "ø5\n",
  ]
  numbers = ["12", "12a", "“12”", "12(a)", "12, 14 and 16", "12-16", "12 of 10"]
  for start in starts {
    for number in numbers {
      for end in [" #", " (#)", "(#)", ", #", ": #", " No. #", "\n#", " # "] {
        text = "A \{{start}rim{end.replace("#", number)}} tilts."
        found = read(text)
        expect (text, found.catalog.numbers().has(12) or found.problems.size > 0) == (text, true)
      }
    }
  }
}

test "a later mention with another name is reported with both places" {
  name = each("rear element", "fold mirror")
  expect problems_in("\{front element 12} \{rear element 16}\nThe {name}\n12 tilts.")
    == ["d:3:1: 12 is \"{name}\" here, but \"front element\" at d:1:16"]
}

test "a later mention with another number is reported with both places" {
  expect problems_in(`{stop 14} The stop 18.`) == [`d:1:20: "stop" is 18 here, but 14 at d:1:7`]
}

test "an unmarked or unclear number is reported with the ways to settle it" {
  expect problems_in(`{stop 14} The fold mirror 22 is behind 14.`) == [
    `d:1:27: 22 is never marked; write {fold mirror 22} if it's a part, or {=22} if it isn't`,
    `d:1:40: 14 may be "stop" at d:1:7; write {stop 14} if it is, or {=14} if it isn't`,
  ]
}

test "a range that makes no sense is reported" {
  expect problems_in(`{spacers 12 and 14} The spacers 14-12.`)
    == ["d:1:33: can't tell which parts 14 to 12 are; list each of them"]
}

test "an owner may be marked anywhere, and a member again with or without it" {
  text = each(
    `{lens 110} {face 111 of 110} {face 111} {face 111 of 110}`,
    `{face 111} {face 111 of 110} {lens 110}`,
    `{λ/4 face 111 of 110} {45° lens 110} The λ/4 face 111.`,
  )
  expect problems_in(text) == [] and read(text).catalog.owners == Map.of_pairs([(111, 110)])
}

test "a mark is reported if its parts can't be members of that owner" {
  (mark, flaw) = each(
    (`{face 111a of 110}`, marks.Flaw.suffixed),
    (`{face 111(a) of 110}`, marks.Flaw.suffixed),
    (`{face 111 of 110a}`, marks.Flaw.suffixed),
    (`{face 111 of 100}`, marks.Flaw.no_owner),
    (`{face 121 of 120}`, marks.Flaw.no_owner),
    (`{faces 111 and 105 of 110}`, marks.Flaw.below_owner),
    (`{lens 110 of 110}`, marks.Flaw.below_owner),
  )
  text = "\{lens 110} \{rim 110a} \{edge 120a}\nA {mark}."
  expect problems_in(text) == ["d:2:3: {flaw.advice}"] and read(text).catalog.owners.is_empty()
}

test "two owners are shown with both places, whatever else is wrong with the marks" {
  owners = ["100", "110", "120", "105", "110a", "111"]
  (first, second) = (each(owners), each(owners))
  name = each("face", "edge")
  text = "\{camera 100} \{lens 110 of 100} \{stop 120} \{face 111}\n"
    + "\{face 111 of {first}}\n\{{name} 111 of {second}}"
  expect problems_in(text).has("d:3:7: 111 belongs to {second} here, but to {first} at d:2:7")
    == (first != second)
}

test "parts may have one name just if they're members of different owners" {
  owners = ["", " of 10", " of 20"]
  chosen = [each(owners), each(owners), each(owners)]

  // An owner counts even if it's only given by a later mark.
  is_late = each(false, true)
  var text = "", late = "\{lens 10} \{stop 20}", expected = List<Text>()
  for at, owner in chosen {
    text += "\{face {31 + at}{if is_late { "" } else { owner }}}\n"
    late += " \{face {31 + at}{owner}}"
    if chosen[..at].find_where(other => owner == "" or other == "" or other == owner)
        is some(first) {
      expected.push("d:{at + 1}:7: \"face\" is {31 + at} here, but {31 + first} at d:{first + 1}:7")
    }
  }

  expect problems_in(text + late) == expected
}

test "members that share a mark may share its name, and no later one of that owner may" {
  text = `{lens 10} {stop 20} {faces 11 and 12 of 10} {faces 21 and 22 of 20}`
  expect problems_in(text) == []
  expect problems_in("{text}\n\{face 23 of 20}") == [`d:2:7: "face" is 23 here, but 21 at d:1:52`]
}
