// These marks turn 12, 16, 14, 18 and 7 into 10, 12, 14, 16 and 18.
const marked = `{front lens 12} {rear lens 16} {middle lens 14} {field lens 18} {stop 7} {rim 7a}.`

// Returns what `text` becomes when it follows the marks above.
fn renumbered(text: Str) -> Text {
  renumber("{marked}\n{text}", 10, 2).text.cut('\n').1 else panic("the line break is kept")
}

fn refusal(text: Str) -> Text {
  _ = renumber("{marked}\n{text}", 10, 2) catch :unsettled(found) { return found[0].message("d") }
  "not refused"
}

test "marks are renumbered in their order" {
  expect renumber(marked, 100, 5).text
    == `{front lens 100} {rear lens 105} {middle lens 110} {field lens 115} {stop 120} {rim 120a}.`
}

test "numbers can trade places, and suffixes follow" {
  expect renumbered("lens 12, lens 16 and lens 18; rim 7a, lenses 16a-16c and 12B")
    == "lens 10, lens 12 and lens 16; rim 18a, lenses 12a-12c and 10B"
}

test "measurements, figure numbers and spacing are kept" {
  expect renumbered(
    "FIG. 12:\u{a0}the lens\r\n12  is 12 µm or 12-16 mm from the lens 16, 16° off\n"
  ) == "FIG. 12:\u{a0}the lens\r\n10  is 12 µm or 12-16 mm from the lens 12, 16° off\n"
}

test "a range that's still consecutive is kept as it was written" {
  text = `{lens 3} {rear lens 5} {field lens 6}: lenses 3–6, lenses 3 through 5`
  expect renumber(text, 10, 2).text
    == `{lens 10} {rear lens 12} {field lens 14}: lenses 10–14, lenses 10 through 12`
}

test "a range that's no longer consecutive is written out, in its own order" {
  expect renumbered("lenses 12-14") == "lenses 10 and 14"
  expect renumbered("lenses 14 to 16") == "lenses 14 and 12"
  expect renumbered("lenses 12-18 are") == "lenses 10, 14, 12 and 16 are"
  expect renumbered("lenses 12-16 or 18") == "lenses 10, 14, 12 or 16"
  expect renumbered("lenses (12-16)") == "lenses (10, 14, 12)"
  expect renumbered("lenses 12a-14a") == "lenses 10a and 14a"
}

test "a draft with a conflict is refused" {
  expect refusal("the mirror 12") == `d:2:12: 12 is "mirror" here, but "front lens" at d:1:13`
}

test "a number that nothing explains is never given to a part" {
  expect refusal("light strikes mirror 10")
    == `d:2:22: a part would be given this number; mark 10 if it's a part too, or write {=10}`
  expect renumbered("light strikes mirror 11") == "light strikes mirror 11"
}

test "a draft that would read differently is refused" {
  // As "lens 10 and 14 surfaces", the 14 could be a count.
  expect refusal("the lens 12-14 surfaces")
    == "d:2:17: this would read differently once it's renumbered; mark its parts, or reword it"
}

test "the check on the new draft notices a mention that's changed, lost or gained" {
  before = draft.read(`{lens 3} {stop 5} lens 3`)
  plan = Numbering.new([3, 5], 10, 2) else panic("the numbers are small")
  expect first_misread(before, draft.read(`{lens 10} {stop 12} lens 10`), plan) is none

  ending = each("stop 12", "", "lens 10a", "lens 10 stop 12")
  expect first_misread(before, draft.read("\{lens 10} \{stop 12} {ending}"), plan) is not none
}

test "a draft without parts is unchanged" { expect renumber("", 10, 2).text == "" }
