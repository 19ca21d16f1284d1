// Reads a run that has a measurement in it. Its first numbers may still be a part's, as in "the
// lens 12, 3 mm thick", and the measurement itself may be in doubt.
part of readings

// Returns none if none of the run's numbers is a measurement.
fn Context.as_measurement(self) -> Reading? {
  claim (result is none) == (@deciding_clue() is none)
  claim result is none or not evidence.has_just_labels(@run, @tokens, @catalog)
  claim if result is some(reading) { @fits(reading) }
  claim if result is some(reading) {
    every i in 0..reading.named_count(@run) {
      not evidence.is_measured(@run.numerals[i], @run, @tokens)
    }
  }

  claim if result is some(reading)
      and @follows_marked_name()
      and not evidence.line_shows_measurement(@run, @tokens) {
    reading.sees_first(@run)
  }

  claim if result is none { measurements.is_first_clue(none, @run, @tokens, @catalog) }

  clue = try @deciding_clue()
  name = @phrase else {
    // The closing mark of “12-16” needn't stand for inches.
    may_be_quoted = clue.unit == :possible and runs.is_in_quotes(@tokens, @run)
    return if may_be_quoted { @all_strays() } else { Reading {} }
  }

  start = start_of_measurement(@run.numerals, clue.index)
  mentioned = @mentions_before(start, name)
  prove every i in 0..start {
    mentioned == 0 or not evidence.is_measured(@run.numerals[i], @run, @tokens)
  }

  var reading = @read_before(start, mentioned, name)
  reading.strays.append(@strays_from(start, clue, mentioned, name))
  reading
}

// Returns the clue that makes a measurement of the run. With no name before it, a run can't be
// renumbered, so it's safe to take its 12' or 12a1 for a label, which gets it reported. But that
// isn't so of "12 to 30'", unless a part has the 30.
fn Context.deciding_clue(self) -> Clue? {
  first = try @clues.first
  if @phrase is some(name) and (name.is_familiar or name.is_determined) { return first }

  has_suffixed_label = @run.numerals.any(numeral => {
    numeral.label is some(label)
      and suffixes.has_long_suffix(label)
      and (numeral.link == :start or @catalog.nearest(label) is not none)
  })

  if has_suffixed_label and not runs.is_in_quotes(@tokens, @run) {
    @clues.besides_suffixes
  } else {
    first
  }
}

// A measurement takes in the numbers that are tied to the one at `index`, as in "12-14 mm".
fn start_of_measurement(numerals: [Numeral], index: Size) -> Size {
  proved require index < numerals.size and numerals[0].link == :start
  claim result <= index
  claim result > 0 or index == 0 or numerals[1].link.is_tight

  var start = index
  while numerals[start].link.is_tight { start -= 1 }

  start
}

// Returns how many of the run's first numbers can't belong to the measurement that starts at
// `start`, as in "the lens 12, 3 mm thick", "lenses 12 and 14, 3 mm apart" and "moves the lens 12
// by 3 mm". The 24 may belong to it in "the lens 12, 24 by 36 mm".
fn Context.mentions_before(self, start: Size, name: Phrase) -> Size {
  proved require start < @run.numerals.size
  claim result <= start
  claim if result > 0 { @run.numerals[start].link is :comma | :by }

  numerals = @run.numerals
  if ends_mention(numerals, start, name) { return start }
  if numerals[start].link != :by or not name.is_familiar { return 0 }
  if may_take_size(name, numerals[..start]) { return 0 }
  if ends_mention(numerals, start - 1, name) { return start - 1 }

  if guesses.is_called_size(@tokens, @run.after) { 0 } else { start }
}

// Returns true if a comma before the number at `index` ends the list that the name covers.
fn ends_mention(numerals: [Numeral], index: Size, name: Phrase) -> Bool {
  proved require index < numerals.size

  index > 0 and numerals[index].link == :comma and match numerals[index - 1].link {
    :start => not name.is_plural
    :conjunction | :dash | :to => true
    else => false
  }
}

// Returns true if the name may be that of any such things, and the numbers their size, as in "a
// sensor 24 by 36 mm" and "sensors 24 by 36 mm".
fn may_take_size(name: Phrase, numerals: [Numeral]) -> Bool {
  name.is_indefinite or (name.is_plural and not name.is_determined and numerals.size == 1)
}

// Reads the numbers before the measurement at `start`. The first `mentioned` can't belong to it.
fn Context.read_before(self, start: Size, mentioned: Size, name: Phrase) -> Reading {
  proved require mentioned <= start < @run.numerals.size and are_labels(@run.numerals[..start])
  proved require @phrase is not none
  claim @fits(result)
  claim if name.is_familiar and start > 0 { result.sees_first(@run) }
  claim result.named_count(@run) <= (if mentioned > 0 { start } else { 0 })

  if mentioned > 0 and name.is_familiar {
    return Reading { naming: :phrase(mentioned), strays: copy @run.numerals[mentioned..start] }
  }

  if mentioned > 0 {
    is_quantity = quantities.is_quantity(@tokens, @run)
    return if is_quantity { Reading {} } else { Reading { naming: :phrase(start) } }
  }

  // "Moves the lens 12 to 14 mm" can be read either way.
  may_be_parts = @is_named_by(name)
    or (name.is_determined and not name.is_indefinite and not quantities.is_quantity(@tokens, @run))
  if may_be_parts { Reading { strays: copy @run.numerals[..start] } } else { Reading {} }
}

// Returns the strays among the numbers from the measurement at `start` on.
fn Context.strays_from(
  self,
  start: Size,
  clue: Clue,
  mentioned: Size,
  name: Phrase,
) -> List<Numeral> {
  proved require start <= clue.index < @run.numerals.size
  claim every stray in result { stray.is_in(@tokens) }
  claim if name.is_familiar and start == 0 and clue.unit != :certain and mentioned == 0 {
    result.has(@run.numerals[0])
  }

  if @is_unsettled(start, clue, mentioned, name) { return without_operands(@run.numerals[start..]) }
  if @is_named_by(name) { without_operands(@run.numerals[clue.index + 1..]) } else { [] }
}

// Returns true for "lens 12" and "lens number 12".
fn Context.is_named_by(self, name: Phrase) -> Bool { name.is_familiar or @follows_numbered_noun() }

// Returns true if the measurement at `start` may be a part's number after all. A unit on a later
// line doesn't outweigh a part's name, unless the name is only that of the numbers before, as in
// "the front lens 12, 3 mm thick" or "moves the lens 12 by 3 mm". Nor does one that has another
// reading, if the number is that very part's.
fn Context.is_unsettled(self, start: Size, clue: Clue, mentioned: Size, name: Phrase) -> Bool {
  proved require start <= clue.index < @run.numerals.size

  first = @run.numerals[start]
  match clue.unit {
    :certain => name.is_familiar
      and first.link != :by
      and @catalog.agrees(name.name, first)
      and @rests_on_doubtful_unit(clue.index)
    :possible => @is_named_by(name) or name.is_determined
    :wrapped => @is_named_by(name)
      and first.link != :by
      and (mentioned == 0 or @catalog.agrees(name.name, first))
  }
}

// Returns true if all that makes a measurement of the number at `index` is a unit after it that has
// another reading.
fn Context.rests_on_doubtful_unit(self, index: Size) -> Bool {
  proved require index < @run.numerals.size

  numeral = @run.numerals[index]
  numeral.label is some(label)
    and not suffixes.has_unit_as_suffix(label)
    and numeral.link != :arithmetic
    and units.has_other_reading(@tokens, @run.after)
}
