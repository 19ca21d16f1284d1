// Reads a run in a lens table or another table of data. No number there is renumbered, unless it's
// in the same cell as its name.
part of readings

// Returns none unless the run is a surface's number, radius or thickness in a lens table. What ends
// the line above is another cell or a column's title, unless it's a name such as "the stop".
fn Context.as_surface(self) -> Reading? {
  claim if result is some(reading) { @fits(reading) and reading.naming is none }
  claim (result is not none) == @layout.surface_numbers.has(@tokens[@run.first].place)

  first = @tokens[@run.first]
  if not @layout.surface_numbers.has(first.place) { return none }

  // Most of a table's numbers are no part's, and it saves time not to look for their names.
  if @run.numerals[0].label is not some(label) or @catalog.nearest(label) is none {
    return Reading {}
  }

  before = phrases.phrase_ending_at(@tokens, phrases.before_padding(@tokens, @run.first), @catalog)
  may_be_mention = before is some(phrase)
    and phrase.is_familiar
    and (phrase.is_determined or (phrase.last + 1 == @run.first and first.gap != :new_line))
    and @catalog.agrees(phrase.name, @run.numerals[0])
  if may_be_mention or entries.starts_row(@tokens, @run, @catalog) {
    @all_strays()
  } else {
    Reading {}
  }
}

// Returns none unless the run is a cell of its own in a row of data.
fn Context.as_cell(self) -> Reading? {
  claim if result is some(reading) { @fits(reading) and reading.naming is none }
  claim result is none or @layout.data_rows.has(@tokens[@run.first].place.line)
  claim if result is some(reading)
      and @follows_marked_name()
      and @tokens[@run.first].gap != :new_line {
    reading.strays == @run.numerals
  }

  first = @tokens[@run.first]
  if not @layout.data_rows.has(first.place.line) or @is_misnamed_in_heading() { return none }

  if @phrase is some(name) and name.is_familiar {
    if first.gap is :joined | :space { return none }

    may_be_wrapped = may_carry_on_sentence(name, @tokens[@run.after])
      and @catalog.agrees(name.name, @run.numerals[0])
    if first.gap == :wide or first.is_quoted() or may_be_wrapped { return @all_strays() }
  }

  if entries.starts_row(@tokens, @run, @catalog) or @is_set_apart_label() {
    @all_strays()
  } else {
    Reading {}
  }
}

// Returns true for the 12 of "3.2 Mirror 12", if a part that isn't a mirror has it.
fn Context.is_misnamed_in_heading(self) -> Bool {
  @layout.headings.has(@tokens[@run.first].place.line)
    and @run.numerals[0].label is some(label)
    and @catalog.nearest(label) is not none
    and @phrase is some(name)
    and not @catalog.agrees(name.name, @run.numerals[0])
}
