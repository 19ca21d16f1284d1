// These marks turn 12, 16, 14, 18 and 7 into 10, 12, 14, 16 and 18.
const marked = `{front lens 12} {rear lens 16} {middle lens 14} {field lens 18} {stop 7} {rim 7a}.`

// Returns what `text` becomes when it follows the marks above.
fn renumbered(text: Str) -> Text {
  renumber("{marked}\n{text}", 10, 2).text.cut('\n').1 else panic("the line break is kept")
}

fn refusal(text: Str) -> Text {
  _ = renumber("{marked}\n{text}", 10, 2) catch :unsettled(found) { return found[0].message("d") }
  "not refused"
}

test "marks are renumbered in their order" {
  expect renumber(marked, 100, 5).text
    == `{front lens 100} {rear lens 105} {middle lens 110} {field lens 115} {stop 120} {rim 120a}.`
}

test "numbers can trade places, and suffixes follow" {
  expect renumbered("lens 12, lens 16 and lens 18; rim 7a, lenses 16a-16c and 12B")
    == "lens 10, lens 12 and lens 16; rim 18a, lenses 12a-12c and 10B"
}

test "measurements, figure numbers and spacing are kept" {
  expect renumbered(
    "FIG. 12:\u{a0}the lens\r\n12  is 12 µm or 12-16 mm from the lens 16, 16° off\n"
  ) == "FIG. 12:\u{a0}the lens\r\n10  is 12 µm or 12-16 mm from the lens 12, 16° off\n"
}

test "a range that's still consecutive is kept as it was written" {
  text = `{lens 3} {rear lens 5} {field lens 6}: lenses 3–6, lenses 3 through 5`
  expect renumber(text, 10, 2).text
    == `{lens 10} {rear lens 12} {field lens 14}: lenses 10–14, lenses 10 through 12`
}

test "a range that's no longer consecutive is written out, in its own order" {
  expect renumbered("lenses 12-14") == "lenses 10 and 14"
  expect renumbered("lenses 14 to 16") == "lenses 14 and 12"
  expect renumbered("lenses 12-18 are") == "lenses 10, 14, 12 and 16 are"
  expect renumbered("lenses 12-16 or 18") == "lenses 10, 14, 12 or 16"
  expect renumbered("lenses (12-16)") == "lenses (10, 14, 12)"
  expect renumbered("lenses 12a-14a") == "lenses 10a and 14a"
}

test "a range's link is kept exactly, or else replaced along with its numbers" {
  expect renumbered("lenses (12a) to\n(12c), lenses 12(a)-12b")
    == "lenses (10a) to\n(10c), lenses 10(a)-10b"
  expect renumbered("lenses (12) to (16) tilt") == "lenses (10, 14, 12) tilt"
  expect renumbered("lenses 12 to\n16 tilt") == "lenses 10, 14 and 12 tilt"
}

test "each number of a range keeps its quotation marks" {
  expect renumbered(`lenses "12"-"16" and lenses ‘16a’ to ‘16c’`)
    == `lenses "10", "14" and "12" and lenses ‘12a’ to ‘12c’`
}

test "a draft with a conflict is refused" {
  expect refusal("the mirror 12") == `d:2:12: 12 is "mirror" here, but "front lens" at d:1:13`
}

test "a number that nothing explains is never given to a part" {
  expect refusal("light strikes mirror 10")
    == `d:2:22: a part would be given this number; mark 10 if it's a part too, or write {=10}`
  expect renumbered("light strikes mirror 11") == "light strikes mirror 11"
}

test "a document that the lens images is a part like any other" {
  expect refusal("It images the document 10.")
    == `d:2:24: 10 is never marked; write {document 10} if it's a part, or {=10} if it isn't`
  expect renumbered(`It images a {document 10}. The document 10 is as in Patent Document 1.`)
    == `It images a {document 20}. The document 20 is as in Patent Document 1.`
}

test "nothing that a lens can image has its number given away, and each can be marked" {
  noun = each("document", "page", "sheet", "chart", "table", "line", "graph")
  expect refusal("It images the {noun} 10.") != "not refused"
  expect renumbered("It images a \{{noun} 10}. The {noun} 10 is flat, as on {noun} 3.")
    == "It images a \{{noun} 20}. The {noun} 20 is flat, as on {noun} 3."
}

test "a draft that would read differently is refused" {
  // As "lens 10 and 14 surfaces", the 14 could be a count.
  expect refusal("the lens 12-14 surfaces")
    == "d:2:10: this would read differently once it's renumbered; "
      + `mark its parts, put other numbers in {=…}, or reword it`
}

test "what would read differently is shown where it is in the old draft" {
  expect refusal("lenses 12 to\n16 tilt\nthe lens 12-14 surfaces").starts_with("d:4:10:")

  // This count would become an entry for the spacers.
  expect refusal("\{spacers 30}, lenses 12 to\n16 and these:\n20 spacers.\nThe stop 7.")
    .starts_with("d:4:1:")
}

test "a refusal points at the number that's at fault, however the text before it would move" {
  before =
    each("", "lenses 12-18 ", "lenses 12 to\n16 ", "the stop 7, the rim 7a\nand ", "µ rim 7a ")
  for (start, rest) in [("the lens ", "12-14 surfaces"), ("the stop is ", "1004")] {
    text = "{marked}\n{before}and {start}"
    lines = text.lines()
    place = Place { line: lines.size, column: lines[lines.size - 1].char_count() + 1 }
    _ = renumber(text + rest, 1000, 1) catch :unsettled(found) {
      expect found.map(problem => problem.place) == [place]
      continue
    }

    panic("it's refused")
  }
}

test "the check on the new draft notices a mention that's changed, lost or gained" {
  before = draft.read(`{lens 3} {stop 5} lens 3`)
  plan = Numbering.new(Roster { order: [3, 5] }, Steps { start: 10, step: 2 })
    else panic("the numbers are small")
  expect first_misread(before, draft.read(`{lens 10} {stop 12} lens 10`), plan) is none

  ending = each("stop 12", "", "lens 10a", "lens 10 stop 12")
  expect first_misread(before, draft.read("\{lens 10} \{stop 12} {ending}"), plan) is not none
}

test "a part that moves passes over the kept numbers" {
  expect renumber(marked, 10, 2, [14, 12]).text
    == `{front lens 12} {rear lens 10} {middle lens 14} {field lens 16} {stop 18} {rim 18a}.`
  expect renumber(marked, 5, 2, [7, 12]).text
    == `{front lens 12} {rear lens 5} {middle lens 9} {field lens 11} {stop 7} {rim 7a}.`
}

test "a step that a family passes over isn't given to a later part" {
  expect renumber(`{lens 30} {face 33 of 30} {stop 12} {sensor 40}`, 10, 2, [12]).text
    == `{lens 14} {face 17 of 14} {stop 12} {sensor 18}`
}

test "a range is written out once a kept part and one that moves come between each other" {
  marks = `{front lens 11} {rear lens 15} {stop 20}`
  expect renumber("{marks} lenses 11-15", 10, 2, [11, 15]).text.ends_with(" lenses 11-15")
  expect renumber("{marks} lenses 11-15", 12, 2, [11, 15]).text.ends_with(" lenses 11 and 15")
  expect renumber("{marks} lenses 11-15", 18, 4, [20]).text.ends_with(" lenses 18 and 22")
}

test "a number that's only marked with a suffix may be kept, and one that's only written may not" {
  text = `{rim 30a} {lens 5} in FIG. 6, at {=7}`
  expect renumber(text, 10, 2, [30]).text == `{rim 30a} {lens 10} in FIG. 6, at {=7}`
  expect renumber(text, 10, 2, [30, 7, 6]) fails :no_such_part(7)
}

test "a number that nothing explains isn't given to a part that passes over a kept one" {
  text = `{lens 10} {stop 5}. The flaw is shown at 12.`
  expect renumber(text, 10, 2, [10]) fails :unsettled([Problem { trouble: :clash(_), .. }])
  expect renumber(text, 10, 2, [10, 12]) fails :no_such_part(12)
}

test "a draft without parts is unchanged" { expect renumber("", 10, 2).text == "" }

// The model below writes one draft twice, with the old numbers and with the new ones. It reads no
// text, and calls none of the program's code. Its numbers are few, so that they often coincide.
type Small = Int where 1 <= it <= 9
type Pick = Int where 0 <= it <= 5

type Sentence =
  | mention(Pick)
  | suffixed(Pick)
  | pair(Pick, Pick)
  | range(Pick, Pick)
  | entry(Pick)
  | quoted(Pick, Pick)
  | symbols(Pick, Pick)
  | measured(Pick, Small)
  | measurements(Small, Small)
  | figures(Small, Small)

const adjectives: List<Text> = ["front", "rear", "field", "relay", "zoom", "macro"]

// `before` and `numbers` have each part's old number, and the number to write for it.
fn written(sentence: Sentence, before: [Int], numbers: [Int]) -> Text {
  count = numbers.size
  match sentence {
    :mention(a) => "The {adjectives[a % count]} lens {numbers[a % count]} tilts."
    :suffixed(a) => "Lenses {numbers[a % count]}a-{numbers[a % count]}c are thin."
    :pair(a, b) => "It has lenses ({numbers[a % count]}, {numbers[b % count]})."
    :range(a, b) => "Lenses {written_range(a % count, b % count, before, numbers)} are cemented."
    :entry(a) => "{numbers[a % count]}: {adjectives[a % count]} lens;"
    :quoted(a, b) => "Lenses “{numbers[a % count]}” and '{numbers[b % count]}' tilt."
    :symbols(a, b) =>
      "Of the lens {numbers[a % count]}\nD: its width, and of lens {numbers[b % count]}\nK = 0.5."
    :measured(a, size) => "Lens {numbers[a % count]}, {size} mm thick, is a lens {size}mm wide."
    :measurements(low, high) =>
      "It tilts {low} to {high}° at f/{low}, with a lens {low}.{high} mm and {high}.{low} away."
    :figures(low, high) => "See FIG. {low}A, FIGS. {low}-{high} and claim {high}."
  }
}

fn written_range(a: Int, b: Int, before: [Int], numbers: [Int]) -> Text {
  if a == b { return "{numbers[a]}" }

  var members = List<Int>()
  for number in min(before[a], before[b])..=max(before[a], before[b]) {
    if before.find(number) is some(part) { members.push(numbers[part]) }
  }

  (first, last) = (members[0], members[members.size - 1])
  if numbers.filter(number => first <= number <= last).sorted() == members {
    return "{first}-{last}"
  }

  members[..members.size - 1].map(number => "{number}").join(", ") + " and {last}"
}

fn written_draft(sentences: [Sentence], before: [Int], numbers: [Int]) -> Text {
  var text = ""
  for part, number in numbers { text += "A \{{adjectives[part]} lens {number}}. " }
  for index, sentence in sentences {
    text += written(sentence, before, numbers) + (if index % 2 == 0 { "\n" } else { " " })
  }

  text
}

test "renumbering matches a model" (
  labels: [Small; 6],
  sentences: List<Sentence>,
  start: Small,
  step: Small,
) {
  var before = List<Int>()
  for label in labels { before.push_unique(label) }

  after = List.filled_by(before.size, rank => start + rank * step)
  expect renumber(written_draft(sentences, before, before), start, step).text
    == written_draft(sentences, before, after)
}

test "keeping some parts matches a model" (
  labels: [Small; 6],
  sentences: List<Sentence>,
  picks: [Pick; 3],
  start: Small,
  step: Small,
) {
  var before = List<Int>()
  for label in labels { before.push_unique(label) }

  keep = picks.map(pick => before[pick % before.size])
  var after = List<Int>(), next: Int = start
  for number in before {
    while keep.has(next) { next += step }
    after.push(if keep.has(number) { number } else { next })
    if not keep.has(number) { next += step }
  }

  expect renumber(written_draft(sentences, before, before), start, step, keep).text
    == written_draft(sentences, before, after)
}

const fragments: List<Text> = [
  " lens",
  " lenses",
  " the",
  " rear",
  " and",
  " to",
  " by",
  " of",
  " is",
  " stop",
  " mirror",
  " a",
  " 12",
  " 14",
  " 16",
  " 7a",
  " 3.5",
  "12",
  "18",
  "a",
  " mm",
  "°",
  " times",
  " FIG.",
  " number",
  "'",
  "\"",
  " \"12\"",
  " ‘14’",
  "\nD:",
  "-",
  ",",
  ".",
  "(",
  ")",
  "\{",
  "}",
  "=",
  "/",
  ":",
  "|",
  "^",
  "\n",
  "\n\n",
  "\t",
  " lenses 12-18",
]

// Whatever is written, the program doesn't crash, and a draft that it renumbers is then settled.
test "any jumble is refused, or renumbered once and for all" (picks: List<u8>, marks_first: Bool) {
  jumble = picks.map(pick => fragments[Int(pick) % fragments.size]).join("")
  text = if marks_first { "{marked} {jumble}" } else { "{jumble} {marked}" }
  once = renumber(text, 10, 2) catch :unsettled(_) { return }
  expect renumber(once.text, 10, 2).text == once.text
  for kept in [" 12 mm", " 14 mm", " 16°", "FIG. 12 ", "FIG. 16 ", "3.5"] {
    expect once.text.count(kept) >= text.count(kept)
  }
}

const member_fragments: List<Text> = [
  " \{face 19 of 18}",
  " \{face 13 of 12}",
  " \{edge 15 of 13}",
  " \{face 19 of",
  " face 19",
  " faces 13-19",
  " of",
  " of the lens 18",
  " of lens 12",
  " lenses 12-18",
  " lenses 14-18",
  " 18",
  "}",
  ")",
  ".",
  "\n",
]

test "any jumble of members is refused, or renumbered once and for all" (picks: List<u8>) {
  jumble = picks.map(pick => member_fragments[Int(pick) % member_fragments.size]).join("")
  once = renumber("{marked} {jumble}", 10, 2) catch :unsettled(_) { return }
  expect renumber(once.text, 10, 2).text == once.text
}

test "no short jumble crashes the reader, even at the very start or end of a draft" {
  for first in fragments {
    for second in fragments {
      for text in ["{first}{second} 12", "12{first}{second}", "{first} 12{second}"] {
        expect draft.read(text).references.is_empty()  // It has no marks.
        _ = draft.read("{text}\n\n{marked}")
      }
    }
  }
}
