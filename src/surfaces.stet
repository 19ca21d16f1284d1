// Finds the surfaces in lens tables. A surface's row starts with its number, its radius and its
// thickness, as "14 Infinity D14" does. It needn't have a decimal, and any words may follow.
import ./english { word_set }
import ./tokens { Place, Token, Tokens }
import ./units

// A stretch of rows has no other line among them. A row is sure if no sentence starts as it does.
data Row { numbers: List<Place>, stretch: Int, is_sure: Bool, has_decimal: Bool }

// Returns the places of the numbers in each such row's first three cells.
pub fn find(tokens: Tokens) -> Set<Place> {
  var rows = List<Row>(), stretch = 0
  for index, line in tokens.chunks_by(token => token.place.line) {
    if row_of(line, stretch) is some(row) { rows.push(row) } else { stretch = index + 1 }
  }

  var found = Set<Place>()
  for together in rows.chunks_by(row => row.stretch) {
    // A line "14 2.5 mm 3 times" may carry on a sentence, so it takes two to make a table.
    is_table = together.size > 1 and together.any(row => row.has_decimal)
    for row in together {
      if is_table or row.is_sure { found.extend(row.numbers) }
    }
  }

  found
}

const signs_before_number = word_set("| * (")
const infinities = word_set("infinity inf inf. ∞ plano")
const flat_words = word_set("flat plane")  // These may be in a sentence too.
const unstated_thicknesses = word_set("variable bf - – —")

fn row_of(line: [Token], stretch: Int) -> Row? {
  first =
    line.first_where(token => token.kind != :boundary and not token.is_one_of(signs_before_number))
  if first?.kind != :number { return none }

  cells = cells_of(line)
  [number, radius, ..] = cells else return none
  if number.text.trim_prefix("(").trim_suffix(")").cut('(').0.parse_digits(10) is none {
    return none
  }

  is_sure = infinities.has(radius.text)
  is_radius = is_sure or flat_words.has(radius.text) or radius.is_number()
  if not is_radius or not (cells.get(2)?.is_thickness() else is_sure) { return none }

  Row {
    numbers: cells.first_items(3).filter_map(cell => cell.number_at),
    stretch,
    is_sure,
    has_decimal: line.any(token => token.is_decimal()),
  }
}

// The text is in lower case, and has no asterisks.
data Cell { text: Text = "", number_at: Place? = none }

// Returns a line's cells, leaving out units, and remarks such as "(stop)" after the first.
fn cells_of(line: [Token]) -> List<Cell> {
  var cells = List<Cell>(), cell = Cell {}
  for token in line {
    if token.gap != :joined or token.text == "|" { cells.push(replace(edit cell, Cell {})) }
    if token.text is not "|" | "*" { cell.text.add(token.text.lower_ascii()) }
    if token.kind == :number { cell.number_at = token.place }
  }

  cells.push(cell)
  cells.retain(each => not each.text.is_empty() and not each.is_unit())
  later = cells.split_off(min(cells.size, 1))
  cells + later.filter(each => not each.is_remark())
}

fn Cell.is_unit(self) -> Bool { @number_at is none and units.is_certain_unit(@text) }

// Returns true for "(stop)", and for each half of "(aperture stop)".
fn Cell.is_remark(self) -> Bool {
  @text.starts_with("(") or (@text.ends_with(")") and not @text.has('('))
}

fn Cell.is_number(self) -> Bool { @text.cut('(').0.trim_prefix("−").to_float() is not none }

// A zoom lens's gap has a name, such as "D14" or "d(14)".
fn Cell.is_thickness(self) -> Bool {
  @is_number()
    or infinities.has(@text)
    or unstated_thicknesses.has(@text)
    or (@text.starts_with("d") and @text.bytes.any(byte => byte.is_digit()))
}
