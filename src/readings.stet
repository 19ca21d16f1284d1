// Decides what one run of numbers stands for. A number only counts as a part's if a name says so.
// One that nothing explains is a stray, and is never guessed at.
part readings/measured, readings/tables

import ./catalog { Catalog, Name }
import ./citations
import ./entries { Entries, Entry }
import ./evidence
import ./guesses
import ./layout { Layout, may_carry_on_sentence }
import ./marks
import ./measurements { Clue, Clues }
import ./phrases { Phrase }
import ./quantities
import ./runs { Numeral, Run, are_labels }
import ./suffixes
import ./tokens { Tokens }
import ./units

pub type Naming =
  | phrase(count: Size)  // The words before the run name this many of its first numbers.
  | entry(Name)          // The name after it is that of them all.

// The numbers that are neither named nor strays are left alone.
pub data Reading { naming: Naming? = none, strays: List<Numeral> = [] }

pub spec fn Reading.named_count(self, run: Run) -> Size {
  match @naming {
    some(:phrase(count)) => count
    some(:entry(_)) => run.numerals.size
    none => 0
  }
}

// The reading is of this run's numbers, and those that it names are labels.
pub spec fn Reading.fits(self, run: Run, phrase: Phrase?, tokens: Tokens) -> Bool {
  count = @named_count(run)
  count <= run.numerals.size
    and are_labels(run.numerals[..count])
    and (@naming is not some(:phrase(_)) or (count > 0 and phrase is not none))
    and every stray in @strays { stray.is_in(tokens) }
}

// The run's first number is named or is a stray, so it isn't passed over.
pub spec fn Reading.sees_first(self, run: Run) -> Bool {
  @naming is not none
    or (run.numerals.first() is some(first) and first.label is not none and @strays.has(first))
}

// Each number is a stray, or else each will be compared with the words before the run.
pub spec fn Reading.sees_all(self, run: Run) -> Bool {
  @naming == :phrase(run.numerals.size) or every numeral in run.numerals { @strays.has(numeral) }
}

// A run, and what's known about it before it's read. `phrase` is the name just before it.
pub type Context {
  pub readonly tokens: read Tokens,
  pub readonly catalog: read Catalog,
  pub readonly layout: read Layout,
  pub readonly run: read Run,
  pub readonly phrase: Phrase?,
  clues: Clues,
}
  claim @run.is_in(@tokens)
  claim @phrase == phrases.phrase_ending_at(@tokens, citations.lead_of(@tokens, @run), @catalog)
  claim if evidence.follows_marked_noun(@run, @tokens, @catalog) { @phrase?.is_familiar == true }
  claim if @phrase is some(name) { name.is_in(@tokens) }
  claim @clues.are_of(@run, @tokens, @catalog)

pub fn Context.new(
  run: Run,
  tokens: Tokens,
  catalog: Catalog,
  layout: Layout,
  entries: Entries,
) -> Context {
  proved require run.is_in(tokens)

  Context {
    tokens,
    catalog,
    layout,
    run,
    phrase: phrases.phrase_ending_at(tokens, citations.lead_of(tokens, run), catalog),
    clues: measurements.clues_of(tokens, run, catalog, entries.has_hyphen_before_name(tokens, run)),
  }
}

spec fn Context.fits(self, reading: Reading) -> Bool { reading.fits(@run, @phrase, @tokens) }

// Returns the first reading that suits the run. Each comes before those that would misread it.
pub fn Context.reading(self, entries: Entries) -> Reading {
  claim result.fits(@run, @phrase, @tokens)

  // A plain measurement or a figure's number is never named.
  claim every i in 0..result.named_count(@run) {
    not evidence.is_not_a_part(@run.numerals[i], @run, @tokens, @catalog)
  }

  // A number after a marked name isn't passed over, and nor is any that a sentence gives a name.
  claim if evidence.is_named(@run, @tokens, @catalog, @layout) { result.sees_first(@run) }
  claim if evidence.is_in_prose(@run, @tokens, @catalog, @layout) and @phrase is not none {
    result.sees_all(@run)
  }

  // Quotation marks get a number reported, even where a table or a citation would let it pass. In a
  // table, the word before a number is often another cell's, and a glass may be spelled like a
  // unit.
  if (@as_quoted() else @as_surface() else @as_cell()) is some(reading) { return reading }

  // An entry may follow a word such as "drawings", and its name may start like a unit. The numbers
  // of "stop No. 18" and "the stop is 18" would likewise pass for a citation and a quantity.
  entry = entries.entry_at(@tokens, @run, @catalog, @clues.first?.index, @follows_marked_name())
  if entry is some(:certain(name)) { return Reading { naming: :entry(name) } }
  if entry == :doubtful or @is_set_apart_label() { return @all_strays() }

  // "Table 30 ±2°" would pass as a citation or a measurement. A citation comes before a
  // measurement, which may take the first numbers of "FIGS. 12 and 14, 3 mm apart" for parts'.
  if (@as_toleranced() else @as_citation()) is some(reading) { return reading }
  prove not citations.follows_citing_word(@tokens, @run)

  // A unit outweighs a name, so that "the stop 18 mm away" is never renumbered.
  @as_measurement() else @as_labels(entry)
}

fn Context.follows_marked_name(self) -> Bool { @phrase?.is_familiar == true }

fn Context.all_strays(self) -> Reading { Reading { strays: @run.numerals } }

// Returns none unless the run's numbers are each in quotation marks, and follow no part's name.
fn Context.as_quoted(self) -> Reading? {
  claim if result is some(reading) { @fits(reading) and reading.naming is none }
  claim result is none or not @follows_marked_name()
  claim if result is some(reading) and evidence.is_in_prose(@run, @tokens, @catalog, @layout) {
    reading.sees_all(@run)
  }

  if not @tokens[@run.first].is_quoted() or @follows_marked_name() { return none }

  strays = @run.numerals.filter(numeral => {
    numeral.label is some(label) and not suffixes.has_unit_as_suffix(label)
  })

  Reading { strays }
}

// Returns true for "lens [12]", "lens <b>12</b>" and "the lens is 12", if 12 is a lens, and for
// "Reference No. 12". Anywhere else, such a number is a note's, a document's or a quantity.
fn Context.is_set_apart_label(self) -> Bool {
  if @clues.first?.unit == :certain { return false }
  if phrases.announces_label(@tokens, @run.first) { return true }

  name_at = phrases.before_padding(@tokens, @run.first)
  name_at < citations.lead_of(@tokens, @run)
    and phrases.phrase_ending_at(@tokens, name_at, @catalog) is some(phrase)
    and phrase.is_familiar
    and @catalog.agrees(phrase.name, @run.numerals[0])
}

// Returns none unless the run's numbers come between their own name and a tolerance, as in "tilt
// the lens 12 ±2°". They may as well be a measurement's.
fn Context.as_toleranced(self) -> Reading? {
  claim if result is some(reading) { @fits(reading) and reading.naming is none }
  claim if result is some(reading) { reading.sees_first(@run) }
  claim if result is some(reading) and evidence.is_in_prose(@run, @tokens, @catalog, @layout) {
    reading.sees_all(@run)
  }

  claim if @follows_marked_name() and evidence.has_tolerance(@run, @tokens, @catalog) {
    result is not none
  }

  name = try @phrase
  if not name.is_familiar { return none }

  numerals = @run.numerals
  last = try numerals.find_where(numeral => units.starts_tolerance(@tokens, numeral.after))
  joint = if last > 0 { phrases.joint_name(@tokens, name, @catalog) } else { none }
  for index, numeral in numerals[..=last] {
    label = try numeral.label
    is_apart = numeral.link is :by | :arithmetic or ends_mention(numerals, index, name)
    if is_apart or suffixes.has_unit_as_suffix(label) { return none }
    if not @catalog.agrees(joint?.shared else name.name, numeral) { return none }
  }

  Reading { strays: without_operands(numerals) }
}

// Leaves out the 14 of "12 × 14" and of "12 ± 14".
fn without_operands(numerals: [Numeral]) -> List<Numeral> {
  numerals.filter(numeral => numeral.link != :arithmetic)
}

// Returns none if the run isn't the number of a figure, a claim or the like.
fn Context.as_citation(self) -> Reading? {
  claim if result is some(reading) { @fits(reading) and reading.naming is none }
  claim result is none or citations.citation_of(@tokens, @run) is not none
  claim if result is some(reading)
      and @follows_marked_name()
      and not evidence.line_shows_measurement(@run, @tokens) {
    reading.sees_first(@run) or citations.citation_of(@tokens, @run) is some((:certain, _))
  }

  claim if result is none {
    citations.citation_of(@tokens, @run) is not some((:certain, _))
  }

  (citation, word_at) = try citations.citation_of(@tokens, @run)
  word = @tokens[word_at]
  if citation == :possible and @phrase is some(name) {
    is_longer_name = name.is_familiar and name.name.key.has(' ')
    if is_longer_name or (name.is_determined and not word.is_capitalized()) { return none }
  }

  // "Table 12" may be a marked table, and "lens No. 12" a marked lens.
  may_be_part = (citation == :possible and @follows_marked_name())
    or (word.spelling() is "no" | "nos" and @is_marked_noun(word_at - 1))
  cited = if may_be_part { 0 } else { citations.cited_count(@tokens, @run, word_at) }
  measured = match @clues.first {
    some(Clue { index, unit: :certain }) => index
    some(Clue { index, unit: :wrapped }) if not may_be_part => index
    else => @run.numerals.size
  }

  if cited < measured {
    Reading { strays: copy @run.numerals[cited..measured] }
  } else {
    Reading {}
  }
}

// Reads a run that isn't cited, and has no unit.
fn Context.as_labels(self, entry: Entry?) -> Reading {
  proved require are_labels(@run.numerals)
  claim @fits(result)
  claim if @follows_marked_name() { result.sees_first(@run) }
  claim if evidence.is_in_prose(@run, @tokens, @catalog, @layout) and @phrase is not none {
    result.sees_all(@run)
  }

  all_named = Reading { naming: :phrase(@run.numerals.size) }
  if @phrase is some(name) and name.is_familiar {
    if @may_be_something_else(name) { @all_strays() } else { all_named }
  } else if @follows_numbered_noun() or entry == :possible {
    @all_strays()
  } else if @phrase is none and suffixes.is_in_angle(@tokens, @run.first) {
    Reading { strays: copy @run.numerals[1..] }
  } else if quantities.is_quantity(@tokens, @run) or @is_ordinal() {
    Reading {}
  } else if @phrase is none {
    @all_strays()
  } else {
    all_named
  }
}

// Returns true if a run after a marked name may still be a measurement or an item's number.
fn Context.may_be_something_else(self, name: Phrase) -> Bool {
  guesses.may_go_on_at(@tokens, @run.after)
    or (may_take_size(name, @run.numerals) and guesses.may_give_size_at(@tokens, @run.after))
    or @layout.is_item_number(@tokens, @run)
    or @has_subscript(name)
}

// Returns true for "lens 12_1", if 12 is a lens.
fn Context.has_subscript(self, name: Phrase) -> Bool {
  @run.numerals is [only]
    and suffixes.starts_subscript(@tokens, @run.after)
    and @catalog.agrees(name.name, only)
}

// Returns true for "lens number 12", which isn't like "Abbe number 12".
fn Context.follows_numbered_noun(self) -> Bool {
  @tokens[@run.first - 1].text == "number" and @is_marked_noun(@run.first - 2)
}

fn Context.is_ordinal(self) -> Bool {
  citations.is_ordinal(@tokens, @run)
    or (citations.closes_line(@tokens, @run)
      and @layout.formulas.has(@tokens[@run.first].place.line))
}

fn Context.is_marked_noun(self, at: Size) -> Bool {
  proved require at < @tokens.size

  @tokens[at].kind == :word and @catalog.knows_ending(marks.key_of(@tokens[at..=at]))
}
