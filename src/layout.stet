// Recognizes lines that aren't sentences: rows of data, headings, formulas and numbered items.
import ./citations
import ./english { word_set }
import ./phrases { Phrase }
import ./runs { Run }
import ./surfaces
import ./tokens { Place, Token, Tokens }
import ./units

// The Ints are line numbers. The headings are those of the rows that may be a section's.
pub data Layout {
  data_rows: Set<Int> = Set(),
  headings: Set<Int> = Set(),
  formulas: Set<Int> = Set(),
  items: Set<Int> = Set(),
  surface_numbers: Set<Place>,
}

pub fn survey(tokens: Tokens) -> Layout {
  var layout = Layout { surface_numbers: surfaces.find(tokens) }
  var last_item: (Int, Int)? = none  // Its number and its line.
  for line in tokens.chunks_by(token => token.place.line) {
    if is_data_row(line) {
      layout.data_rows.add(line[0].place.line)
      if is_heading(line) { layout.headings.add(line[0].place.line) }
    }

    if citations.has_formula(line) { layout.formulas.add(line[0].place.line) }

    // One such line may just end a wrapped sentence, so it takes two that count up to make a list.
    number = item_number(line) else continue
    if last_item is some((last, last_line)) and last < number and number - 1 == last {
      layout.items.extend([last_line, line[0].place.line])
    }

    last_item = (number, line[0].place.line)
  }

  layout
}

// Returns true if a line is a row of a table of data, such as "12  35.2  4.1  N-BK7": it has
// several numbers, a decimal among them, and nothing that belongs in a sentence.
fn is_data_row(line: [Token]) -> Bool {
  line.count(token => token.kind == :number) >= 2
    and line.any(token => token.is_decimal())
    and line.all(token => match token.kind {
      :word => english.is_content_word(token) and not units.spells_unit(token)
      :symbol => token.text is not "." | "," | ";" | "="
      else => true
    })
}

const heading_markup = word_set("# * § ( )")
const signs_after_section = word_set(": - – —")

// Returns true if a line is just a section number, words and a number, as "3.2 Mirror 12" is. A row
// that starts with a whole number, such as "14 Infinity 2.0", is a surface's.
fn is_heading(line: [Token]) -> Bool {
  kept = line.filter(token => token.kind != :boundary and not token.is_one_of(heading_markup))
  [section, second, .., last] = kept else return false

  words = kept[(if second.is_one_of(signs_after_section) { 2 } else { 1 })..kept.size - 1]
  section.text.has('.')
    and section.text.bytes.all(byte => byte.is_digit() or byte == '.')
    and words.all(word => word.kind == :word)
    and last.kind == :number
}

// Returns the 12 of a line that starts with "12.", "12)" or "(12)".
fn item_number(line: [Token]) -> Int? {
  at = try line.find_where(token => token.kind != :boundary and token.text != "(")
  if line.get(at + 1)?.text is "." | ")" { line[at].text.to_int() } else { none }
}

// Returns true if the run is the number of an item in a list.
pub fn Layout.is_item_number(self, tokens: Tokens, run: Run) -> Bool {
  proved require run.is_in(tokens)

  first = tokens[if tokens[run.first - 1].text == "(" { run.first - 1 } else { run.first }]
  first.gap == :new_line and @items.has(first.place.line)
}

// Returns true if a number that starts a row of data may carry on a sentence instead, as it does in
// a line "18 measures 3.5" after "the stop". `next` is what follows the number.
pub fn may_carry_on_sentence(name: Phrase, next: Token) -> Bool {
  name.is_determined or (next.kind == :word and not next.is_capitalized())
}
