import ./testing/drafts { problems_in }

test "a number that's marked with two names is reported with both places" {
  expect problems_in("A \{lens 12}.\nA \{mirror 12}.")
    == [`d:2:11: 12 is "mirror" here, but "lens" at d:1:9`]
}

test "a name that's marked with two numbers is reported with both places" {
  expect problems_in(`{stop 14} {Stop 16}`) == [`d:1:17: "stop" is 16 here, but 14 at d:1:7`]
}

test "marks that agree with each other are accepted" {
  text = each(
    `{front element 12} {front element 12} {element 12}`,
    `{spacers 20 and 22} {spacer 22}`,
    `{front surface 12a} {front surface 14a}`,
  )
  expect problems_in(text) == []
}

test "a mark that's wrong is reported" {
  expect problems_in(`A {lens} 12 {=3`) == [
    `d:1:3: a mark holds a name and then a number, as in {front element 12}`,
    `d:1:13: this {= has no closing }`,
  ]
}

test "a mark whose name isn't all words is reported" {
  expect problems_in(`A {lens 20} and a {50 mm plate 12}.`)
    == [`d:1:19: a mark holds just words and then a number, as in 45° {mirror 12}`]
}

test "braces around a name and its number are never passed over, however those are written" {
  starts = [
    "", "thin ", "45° ", "λ/4 ", "1/2 wave ", "3D ", "2-element ", "f/1.4 ", "50 mm ", "R&D ",
    "thin, flat ", "half-wave (λ/2) ", "“flat” ", "users' ", "I.R. ", "No. 2 ", "ø5\n",
  ]
  numbers = ["12", "12a", "“12”", "12(a)", "12, 14 and 16", "12-16", "12 of 10"]
  for start in starts {
    for number in numbers {
      for end in [" #", " (#)", "(#)", ", #", ": #", " No. #", "\n#", " # "] {
        text = "A \{{start}rim{end.replace("#", number)}} tilts."
        found = read(text)
        expect (text, found.catalog.numbers().has(12) or found.problems.size > 0) == (text, true)
      }
    }
  }
}

test "a later mention with another name is reported with both places" {
  name = each("rear element", "fold mirror")
  expect problems_in("\{front element 12} \{rear element 16}\nThe {name}\n12 tilts.")
    == ["d:3:1: 12 is \"{name}\" here, but \"front element\" at d:1:16"]
}

test "a later mention with another number is reported with both places" {
  expect problems_in(`{stop 14} The stop 18.`) == [`d:1:20: "stop" is 18 here, but 14 at d:1:7`]
}

test "an unmarked or unclear number is reported with the ways to settle it" {
  expect problems_in(`{stop 14} The fold mirror 22 is behind 14.`) == [
    `d:1:27: 22 is never marked; write {fold mirror 22} if it's a part, or {=22} if it isn't`,
    `d:1:40: 14 may be "stop" at d:1:7; write {stop 14} if it is, or {=14} if it isn't`,
  ]
}

test "a range that makes no sense is reported" {
  expect problems_in(`{spacers 12 and 14} The spacers 14-12.`)
    == ["d:1:33: can't tell which parts 14 to 12 are; list each of them"]
}
