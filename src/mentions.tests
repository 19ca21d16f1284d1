import ./testing/annotations { expect_annotated }
import ./testing/meant { outcome_of }

test "later mentions are found" {
  expect_annotated("""
    The front element <12 faces the stop <18.
    Element <12's rim <18a is in front of the stop⏎<18. It is round.
    a front element (<12), and the element <12a in the barrel
    Reference numeral <12 denotes it.
    The focal length of the front element <12 = 50 mm.
    """)
}

test "the author's own word settles a number" {
  expect_annotated(
    `between {=12 and 14}, moves the {element <12} to 14 mm, {element <12D} and element <12D`
  )
}

test "a name covers a list or a range" {
  expect_annotated("""
    elements <12, <14 and <16, elements (<12, <16), elements (<12) and (<14), elements <12,<14
    elements <12-16, elements <12 through 14 or <16, each element <12 to 16, parts <12–18
    elements <12a-12d, elements <12A-12D, elements <12a-c, and either element <12 or <14 is thin
    elements <12 and <16, 14 mm apart
    """)
}

test "every part in a list or a range has to agree with its name" {
  expect_annotated("""
    elements <12 and !18, elements <12 and !20, elements 12-!18, elements !12-!24
    elements !16-12, elements !12a-16b, elements !12(a)-16(b)
    """)
}

test "a list ends where the numbers may be something else" {
  expect_annotated("""
    elements <12 and <14, and ?18 blades, elements <12 and <14, and 3 spacers
    the element <12 and ?14 blades, the element <12, ?18
    moves element <12 to ?16, elements <12-14-?16
    elements ?12, ?14 and 16 mm thick
    """)
}

test "in parentheses that hold only numbers, a semicolon is read as a comma is" {
  numbers = ["12", "12a", "12'", "14", "18", "20", "12-16", "12a-c", "12(a)", "14 and 16", "3.5"]
  first = each(numbers)
  for lead in ["An element", "The elements", "It tilts", "The mirror", "FIGS."] {
    for second in numbers {
      for list in ["({first}; {second})", "(12; {first}; {second}) and (14; 16)"] {
        text = "{lead} {list}."
        expect (text, outcome_of(text)) == (text, outcome_of(text.replace(";", ",")))
      }
    }
  }
}

test "a semicolon ends a list, outside parentheses that hold only numbers" {
  text = each("elements 12; 14.", "elements (12; 14 is thin)", "elements (12); (14)")
  expect outcome_of(text).troubles.size == 1
}
