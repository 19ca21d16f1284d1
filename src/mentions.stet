// Decides what each number outside a mark stands for. A number only counts as a part's if a name
// that agrees with the marks says so. One that nothing explains is a stray, and is never guessed
// at.
import ./catalog { Borrowing, Catalog, Name, shows_both }
import ./citations
import ./english
import ./entries { Entries }
import ./evidence
import ./findings { Findings, stays_covered }
import ./guesses
import ./layout { Layout }
import ./marks { Mark, Part }
import ./measurements { Sign, Signs }
import ./passages { Passage }
import ./phrases { Phrase }
import ./problems { Problem, Trouble }
import ./quantities
import ./references { Range, Site }
import ./runs { Label, Numeral, Run, are_labels }
import ./suffixes
import ./tokens { Place, Tokens }
import ./units

// Each reference is to marked parts, and each passage has had all that it's owed.
pub spec fn is_reading_of(
  found: Findings,
  all: [Passage],
  tokens: Tokens,
  catalog: Catalog,
  lines: Layout,
) -> Bool {
  require every passage in all { passage.is_in(tokens) }

  (every reference in found.references {
    reference.is_in(tokens) and reference.is_to_parts(catalog.numbers(), catalog.owners)
  })
    and references.are_in_order(found.references)
    and (every passage in all { found.covers(passage, tokens, catalog, lines) })
    and every passage in all {
      every name: Name {
        if passage is :run(run) and evidence.is_called(run, name, tokens, catalog, lines) {
          found.has_compared_all(run.numerals, name, tokens, catalog)
        }
      }
    }
}

// Reads the passages, given the parts that the marks introduce.
pub fn find(all: [Passage], tokens: Tokens, catalog: Catalog, lines: Layout) -> Findings {
  proved require passages.are_in_order(all)
  proved require every passage in all {
    passage.is_in(tokens) and every part in passage.parts() { catalog.parts.has(part.label) }
  }

  claim is_reading_of(result, all, tokens, catalog, lines)

  found = read_in_turn(all, tokens, catalog, lines, Map())

  // A suffix's other names may come before the place where it goes by a relative's.
  borrowed = found.first_borrowings()
  has_more_to_show = found.strays.any(stray => borrowed.has(stray.label))
    or (found.problems.size > 0 and borrowed.size > 0)
  if has_more_to_show { read_in_turn(all, tokens, catalog, lines, borrowed) } else { found }
}

// `borrowed` has the unmarked labels that are known to go by a relative's name.
fn read_in_turn(
  all: [Passage],
  tokens: Tokens,
  catalog: Catalog,
  lines: Layout,
  borrowed: Map<Label, Part>,
) -> Findings {
  proved require passages.are_in_order(all)
  proved require every passage in all {
    passage.is_in(tokens) and every part in passage.parts() { catalog.parts.has(part.label) }
  }

  claim is_reading_of(result, all, tokens, catalog, lines)

  var reader = Reader.new(tokens, catalog, lines, Entries.new(all, tokens, catalog), borrowed)
  for index, passage in all {
    invariant reader.is_before(if index == 0 { 0 } else { all[index - 1].numbers().after })
    invariant every i in 0..index { reader.findings.covers(all[i], tokens, catalog, lines) }
    invariant every passage in all[..index] {
      every name: Name {
        if passage is :run(run) and evidence.is_called(run, name, tokens, catalog, lines) {
          reader.findings.has_compared_all(run.numerals, name, tokens, catalog)
        }
      }
    }

    // Reading a passage only adds to the findings, so the earlier ones keep what they were owed.
    spec before = reader.findings
    reader.add_passage(passage)
    prove every done in all {
      every name: Name {
        if before.has_compared_all(done.numbers().numerals, name, tokens, catalog) {
          reader.findings.has_compared_all(done.numbers().numerals, name, tokens, catalog)
        }
      }
    }

    prove every i in 0..index { reader.findings.covers(all[i], tokens, catalog, lines) } by {
      stays_covered(
        before,
        reader.findings,
        passage.numbers().first,
        all[i],
        tokens,
        catalog,
        lines,
      )
    }
  }

  prove every reference in reader.findings.references {
    reference.is_to_parts(catalog.numbers(), catalog.owners)
  } by {
    references.order_of_numbers_is_ignored(
      reference,
      reader.numbers,
      catalog.numbers(),
      catalog.owners,
    )
  }

  reader.findings
}

type Reader {
  tokens: read Tokens,
  catalog: read Catalog,
  borrowed: read Map<Label, Part>,
  layout: read Layout,
  entries: Entries,
  numbers: List<Size>,  // The parts' numbers, in rising order.
  findings: Findings,
}
  claim every j in 0..@numbers.size {
    every i in 0..j { @numbers[i] < @numbers[j] }
  }
  claim every number: Size { @numbers.has(number) == @catalog.has_number(number) }
  claim every reference in @findings.references {
    reference.is_in(@tokens) and reference.is_to_parts(@numbers, @catalog.owners)
  }
  claim references.are_in_order(@findings.references)

// Every reference so far ends before the token at `at`.
spec fn Reader.is_before(self, at: Int) -> Bool {
  every reference in @findings.references { reference.last().at < at }
}

fn Reader.new(
  tokens: Tokens,
  catalog: Catalog,
  lines: Layout,
  take entries: Entries,
  borrowed: Map<Label, Part>,
) -> Reader {
  Reader {
    tokens,
    catalog,
    borrowed,
    layout: lines,
    entries,
    numbers: catalog.numbers().sorted(),
    findings: Findings {},
  }
}

spec fn Reader.has_as_stray(self, numeral: Numeral) -> Bool {
  label = numeral.label else return true
  @tokens.get(numeral.at) is some(token) and any stray in @findings.strays {
    stray.at == numeral.at and stray.label == label and stray.place == token.unquoted_place()
  }
}

spec fn Reader.has_compared(self, numerals: [Numeral], name: Name) -> Bool {
  @findings.has_compared_all(numerals, name, @tokens, @catalog)
}

// Returns none for a number that can't be a label.
fn Reader.site(self, numeral: Numeral) -> Site? {
  proved require numeral.is_in(@tokens)

  token = @tokens[numeral.at]
  Site {
    label: try numeral.label,
    at: numeral.at,
    start: token.start,
    end: token.end(),
    place: token.unquoted_place(),
    quotes: token.quotes(),
  }
}

fn Reader.label_site(self, numeral: Numeral) -> Site {
  proved require numeral.is_in(@tokens) and numeral.label is not none

  @site(numeral) else panic("only a measurement has a number that isn't a label")
}

fn Reader.add_strays(edit self, numerals: [Numeral]) {
  proved require every numeral in numerals { numeral.is_in(@tokens) }
  claim every numeral in numerals { @has_as_stray(numeral) }
  claim @findings.adds_to(old @findings, 0)
  claim @findings.references == (old self).findings.references

  for index, numeral in numerals {
    invariant @findings.adds_to(old @findings, 0)
      and @findings.references == old @findings.references
    invariant every done in numerals[..index] { @has_as_stray(done) }

    if @site(numeral) is some(site) { @findings.strays.push(site) }
  }
}

fn Reader.report(edit self, place: Place, trouble: Trouble) {
  @findings.problems.push(Problem { place, trouble })
}

fn Reader.add_passage(edit self, passage: Passage) {
  proved require passage.is_in(@tokens) and @is_before(passage.numbers().first)
  proved require every part in passage.parts() { @catalog.parts.has(part.label) }
  claim @findings.covers(passage, @tokens, @catalog, @layout)
  claim every name: Name {
    if passage is :run(run) and evidence.is_called(run, name, @tokens, @catalog, @layout) {
      @has_compared(run.numerals, name)
    }
  }

  claim @findings.adds_to(old @findings, passage.numbers().first)
    and @is_before(passage.numbers().after)

  match passage {
    :mark(mark) => @add_mark(mark)
    :run(run) => @add_run(run)
  }
}

fn Reader.add_mark(edit self, mark: Mark) {
  proved require mark.is_in(@tokens)
  proved require every part in mark.parts { @catalog.parts.has(part.label) }
  proved require @is_before(mark.run.first)
  claim every numeral in mark.run.numerals { @findings.has_seen(numeral) }
  claim @findings.adds_to(old @findings, mark.run.first)
  claim @is_before(mark.run.after)

  for index, numeral in mark.run.numerals {
    invariant @findings.adds_to(old @findings, mark.run.first)
    invariant every done in mark.run.numerals[..index] { @findings.has_seen(done) }
    invariant @is_before(
      if index == 0 { mark.run.first } else { mark.run.numerals[index - 1].at + 1 }
    )

    // An owner that's never marked is reported with the mark.
    site = @label_site(numeral)
    if @catalog.nearest(site.label) is none {
      @findings.strays.push(site)
    } else {
      @findings.references.push(:single(site))
    }
  }
}

fn Reader.add_run(edit self, run: Run) {
  proved require run.is_in(@tokens)
  proved require @is_before(run.first)
  claim every name: Name {
    if evidence.is_called(run, name, @tokens, @catalog, @layout) {
      @has_compared(run.numerals, name)
    }
  }

  claim if evidence.is_named(run, @tokens, @catalog, @layout) {
    @findings.has_seen(run.numerals[0])
  }

  claim @findings.adds_to(old @findings, run.first)
  claim every numeral in run.numerals {
    if evidence.is_not_a_part(numeral, run, @tokens, @catalog) { @is_before(numeral.at) }
  }

  claim @is_before(run.after)

  phrase = phrases.phrase_ending_at(@tokens, citations.lead_of(@tokens, run), @catalog)
  signs = @signs_of(run)
  if @add_quoted(run, phrase) or @add_surface(run) or @add_cell(run, phrase, signs) { return }

  entry = @entries.entry_at(@tokens, run, @catalog, signs.first?.index, phrase?.is_familiar == true)
  if entry is some(:certain(name)) { return @add_list(run.numerals, name, is_several: true) }
  if entry == :doubtful or @is_set_apart_label(run, signs) { return @add_strays(run.numerals) }

  if @add_toleranced(run, phrase)
      or @add_citation(run, phrase, signs)
      or @add_measurement(run, phrase, signs) {
    return
  }

  prove every numeral in run.numerals {
    not evidence.is_not_a_part(numeral, run, @tokens, @catalog)
  }

  @add_labels(run, phrase, may_be_entry: entry == :possible)
}

// Adds a run that isn't cited, and has no unit.
fn Reader.add_labels(edit self, run: Run, phrase: Phrase?, may_be_entry: Bool) {
  proved require run.is_in(@tokens) and are_labels(run.numerals)
  proved require if phrase is some(name) { name.is_in(@tokens) }
  proved require @is_before(run.first)
  claim if phrase is some(name)
      and evidence.is_in_prose(run, @tokens, @catalog, @layout)
      and (run.numerals.size == 1 or phrases.joint_name(@tokens, name, @catalog) is none) {
    @has_compared(run.numerals, name.name)
  }

  claim if phrase?.is_familiar == true { @findings.has_seen(run.numerals[0]) }
  claim @findings.adds_to(old @findings, run.first)
  claim @is_before(run.after)

  if phrase is some(name) and name.is_familiar {
    if guesses.may_go_on_at(@tokens, run.after)
        or (may_take_size(name, run.numerals) and guesses.may_give_size_at(@tokens, run.after))
        or @layout.is_item_number(@tokens, run)
        or @has_subscript(run, name) {
      return @add_strays(run.numerals)
    }

    @add_mentions(run.numerals, name)
  } else if @follows_numbered_noun(run) or may_be_entry {
    @add_strays(run.numerals)
  } else if phrase is none and suffixes.is_in_angle(@tokens, run.first) {
    @add_strays(run.numerals[1..])
  } else if not quantities.is_quantity(@tokens, run) and not @is_ordinal(run) {
    @add_unfamiliar(run.numerals, phrase)
  }
}

// Returns true for "lens 12_1", if 12 is a lens.
fn Reader.has_subscript(self, run: Run, name: Phrase) -> Bool {
  proved require run.is_in(@tokens)

  run.numerals is [only]
    and suffixes.starts_subscript(@tokens, run.after)
    and @catalog.agrees(name.name, only)
}

// Returns true for "lens number 12", which isn't like "Abbe number 12".
fn Reader.follows_numbered_noun(self, run: Run) -> Bool {
  proved require run.is_in(@tokens)

  @tokens[run.first - 1].text == "number" and @is_marked_noun(run.first - 2)
}

// Returns true for "lens [12]", "lens <b>12</b>" and "the lens is 12", if 12 is a lens, and for
// "Reference No. 12". Anywhere else, such a number is a note's, a document's or a quantity.
fn Reader.is_set_apart_label(self, run: Run, signs: Signs) -> Bool {
  proved require run.is_in(@tokens) and signs.are_of(run, @tokens, @catalog)

  if signs.first?.unit == :certain { return false }
  if phrases.announces_label(@tokens, run.first) { return true }

  name_at = phrases.before_padding(@tokens, run.first)
  name_at < citations.lead_of(@tokens, run)
    and phrases.phrase_ending_at(@tokens, name_at, @catalog) is some(phrase)
    and phrase.is_familiar
    and @catalog.agrees(phrase.name, run.numerals[0])
}

fn Reader.is_ordinal(self, run: Run) -> Bool {
  proved require run.is_in(@tokens)

  citations.is_ordinal(@tokens, run)
    or (citations.closes_line(@tokens, run) and @layout.formulas.has(@tokens[run.first].place.line))
}

// Returns false unless the run's numbers are each in quotation marks, and follow no part's name.
fn Reader.add_quoted(edit self, run: Run, phrase: Phrase?) -> Bool {
  proved require run.is_in(@tokens)
  claim @findings.adds_to(old @findings, run.first)
    and @findings.references == old @findings.references
  claim result or identical(self, old self)
  claim if result { phrase?.is_familiar != true }
  claim if result and evidence.is_in_prose(run, @tokens, @catalog, @layout) {
    every numeral in run.numerals { @has_as_stray(numeral) }
  }

  if not @tokens[run.first].is_quoted() or phrase?.is_familiar == true { return false }

  @add_strays(run.numerals.filter(numeral => {
    numeral.label is some(label) and not suffixes.has_unit_as_suffix(label)
  }))

  true
}

// Returns false unless the run is a surface's number, radius or thickness in a lens table. What
// ends the line above is another cell or a column's title, unless it's a name such as "the stop".
fn Reader.add_surface(edit self, run: Run) -> Bool {
  proved require run.is_in(@tokens)
  claim @findings.adds_to(old @findings, run.first)
    and @findings.references == old @findings.references
  claim result or identical(self, old self)
  claim result == @layout.surface_numbers.has(@tokens[run.first].place)

  first = @tokens[run.first]
  if not @layout.surface_numbers.has(first.place) { return false }

  before = phrases.phrase_ending_at(@tokens, phrases.before_padding(@tokens, run.first), @catalog)
  may_be_mention = before is some(phrase)
    and phrase.is_familiar
    and (phrase.is_determined or (phrase.last + 1 == run.first and first.gap != :new_line))
    and @catalog.agrees(phrase.name, run.numerals[0])
  if may_be_mention or entries.starts_row(@tokens, run, @catalog) { @add_strays(run.numerals) }
  true
}

// Returns false unless the run is a cell in a table of data. A part's number there has to be in the
// same cell as its name.
fn Reader.add_cell(edit self, run: Run, phrase: Phrase?, signs: Signs) -> Bool {
  proved require run.is_in(@tokens) and signs.are_of(run, @tokens, @catalog)
  claim @findings.adds_to(old @findings, run.first)
    and @findings.references == old @findings.references
  claim result or identical(self, old self)
  claim if result { @layout.data_rows.has(@tokens[run.first].place.line) }
  claim if result and phrase?.is_familiar == true and @tokens[run.first].gap != :new_line {
    @has_as_stray(run.numerals[0])
  }

  first = @tokens[run.first]
  if not @layout.data_rows.has(first.place.line) or @is_misnamed_in_heading(run, phrase) {
    return false
  }

  var is_unclear = entries.starts_row(@tokens, run, @catalog) or @is_set_apart_label(run, signs)
  if phrase is some(name) and name.is_familiar {
    if first.gap is :joined | :space { return false }
    if first.gap == :wide or first.is_quoted() or @may_be_wrapped_mention(run, name) {
      is_unclear = true
    }
  }

  if is_unclear { @add_strays(run.numerals) }
  true
}

// Returns true for the 12 of "3.2 Mirror 12", if a part that isn't a mirror has it.
fn Reader.is_misnamed_in_heading(self, run: Run, phrase: Phrase?) -> Bool {
  proved require run.is_in(@tokens)

  @layout.headings.has(@tokens[run.first].place.line)
    and run.numerals[0].label is some(label)
    and @catalog.nearest(label) is not none
    and phrase is some(name)
    and not @catalog.agrees(name.name, run.numerals[0])
}

fn Reader.may_be_wrapped_mention(self, run: Run, name: Phrase) -> Bool {
  proved require run.is_in(@tokens)

  layout.may_carry_on_sentence(name, @tokens[run.after])
    and @catalog.agrees(name.name, run.numerals[0])
}

// Returns false unless the run's numbers come between their own name and a tolerance, as in "tilt
// the lens 12 ±2°". They may as well be a measurement's.
fn Reader.add_toleranced(edit self, run: Run, phrase: Phrase?) -> Bool {
  proved require run.is_in(@tokens)
  proved require phrase
    == phrases.phrase_ending_at(@tokens, citations.lead_of(@tokens, run), @catalog)
  claim if phrase?.is_familiar == true and evidence.has_tolerance(run, @tokens, @catalog) { result }
  claim if result {
    @has_as_stray(run.numerals[0]) and run.numerals[0].label is not none
  }

  claim if result and evidence.is_in_prose(run, @tokens, @catalog, @layout) {
    every numeral in run.numerals { @has_as_stray(numeral) }
  }

  claim @findings.adds_to(old @findings, run.first)
    and @findings.references == old @findings.references
  claim result or identical(self, old self)

  name = phrase else return false
  if not name.is_familiar { return false }

  last = run.numerals.find_where(numeral => units.starts_tolerance(@tokens, numeral.after))
    else return false
  joint = if last > 0 { phrases.joint_name(@tokens, name, @catalog) } else { none }
  for index, numeral in run.numerals[..=last] {
    label = numeral.label else return false
    is_apart = numeral.link is :by | :arithmetic or ends_mention(run.numerals, index, name)
    if is_apart or suffixes.has_unit_as_suffix(label) { return false }
    if not @catalog.agrees(joint?.shared else name.name, numeral) { return false }
  }

  @add_strays(run.numerals.filter(numeral => numeral.link != :arithmetic))
  true
}

// Returns false if the run isn't the number of a figure, a claim or the like.
fn Reader.add_citation(edit self, run: Run, phrase: Phrase?, signs: Signs) -> Bool {
  proved require run.is_in(@tokens) and signs.are_of(run, @tokens, @catalog)
  claim if result { citations.citation_of(@tokens, run) is not none }
  claim @findings.adds_to(old @findings, run.first)
    and @findings.references == old @findings.references
  claim result or identical(self, old self)
  claim result or citations.citation_of(@tokens, run) is not some((:certain, _))
  claim if result
      and phrase?.is_familiar == true
      and not evidence.line_shows_measurement(run, @tokens) {
    @findings.has_seen(run.numerals[0])
      or citations.citation_of(@tokens, run) is some((:certain, _))
  }

  (citation, word_at) = citations.citation_of(@tokens, run) else return false
  word = @tokens[word_at]
  if citation == :possible and phrase is some(name) {
    is_longer_name = name.is_familiar and name.name.key.has(' ')
    if is_longer_name or (name.is_determined and not word.is_capitalized()) { return false }
  }

  // "Table 12" may be a marked table, and "lens No. 12" a marked lens.
  may_be_part = (citation == :possible and phrase?.is_familiar == true)
    or (word.spelling() is "no" | "nos" and @is_marked_noun(word_at - 1))
  cited = if may_be_part { 0 } else { citations.cited_count(@tokens, run, word_at) }
  measured = match signs.first {
    some(Sign { index, unit: :certain }) => index
    some(Sign { index, unit: :wrapped }) if not may_be_part => index
    else => run.numerals.size
  }

  if cited < measured { @add_strays(run.numerals[cited..measured]) }
  true
}

fn Reader.is_marked_noun(self, at: Size) -> Bool {
  proved require at < @tokens.size

  @tokens[at].kind == :word and @catalog.knows_ending(marks.key_of(@tokens[at..=at]))
}

fn Reader.signs_of(self, run: Run) -> Signs {
  proved require run.is_in(@tokens)

  measurements.signs_of(@tokens, run, @catalog, @entries.has_hyphen_before_name(@tokens, run))
}

// Returns the sign that makes a measurement of the run. With no name before it, a run can't be
// renumbered, so it's safe to take its 12' or 12a1 for a label, which gets it reported. But that
// isn't so of "12 to 30'", unless a part has the 30.
fn Reader.deciding_sign(self, run: Run, phrase: Phrase?, signs: Signs) -> Sign? {
  proved require run.is_in(@tokens)

  first = try signs.first
  if phrase is some(name) and (name.is_familiar or name.is_determined) { return first }

  has_suffixed_label = run.numerals.any(numeral => {
    numeral.label is some(label)
      and suffixes.has_long_suffix(label)
      and (numeral.link == :start or @catalog.nearest(label) is not none)
  })

  if has_suffixed_label and not runs.is_in_quotes(@tokens, run) {
    signs.besides_suffixes
  } else {
    first
  }
}

// Returns false if none of the run's numbers is a measurement.
fn Reader.add_measurement(edit self, run: Run, phrase: Phrase?, signs: Signs) -> Bool {
  proved require run.is_in(@tokens) and signs.are_of(run, @tokens, @catalog)
  proved require if phrase is some(name) { name.is_in(@tokens) }
  proved require @is_before(run.first)
  claim if evidence.is_in_prose(run, @tokens, @catalog, @layout) { not result }
  claim if result
      and phrase?.is_familiar == true
      and not evidence.line_shows_measurement(run, @tokens) {
    @findings.has_seen(run.numerals[0])
  }

  claim @findings.adds_to(old @findings, run.first)
  claim result == ((old self).deciding_sign(run, phrase, signs) is not none)
  claim every numeral in run.numerals {
    if evidence.is_measured(numeral, run, @tokens) { result and @is_before(numeral.at) }
  }

  claim @is_before(run.after)
  claim result or identical(self, old self)
  claim result or are_labels(run.numerals)

  Sign { index: measured, unit } = @deciding_sign(run, phrase, signs) else return false
  numerals = run.numerals
  name = phrase else {
    // The closing mark of “12-16” needn't stand for inches.
    if unit == :possible and runs.is_in_quotes(@tokens, run) { @add_strays(numerals) }
    return true
  }

  // The measurement takes in the numbers that are tied to it, as in "12-14 mm".
  var start = measured
  while numerals[start].link.is_tight {
    invariant start > 0 or measured == 0 or numerals[1].link.is_tight

    start -= 1
  }

  is_named = name.is_familiar or @follows_numbered_noun(run)
  mentioned = @mentions_before(run, start, name)
  follows_mention = mentioned > 0
  if follows_mention {
    if name.is_familiar {
      @add_mentions(numerals[..mentioned], name)
      @add_strays(numerals[mentioned..start])
    } else if not quantities.is_quantity(@tokens, run) {
      @add_unfamiliar(numerals[..start], name)
    }
  } else if is_named
      or (name.is_determined
        and not name.is_indefinite
        and not quantities.is_quantity(@tokens, run)) {
    @add_strays(numerals[..start])  // "Moves the lens 12 to 14 mm" can be read either way.
  }

  spec cut = if follows_mention { numerals[start].at } else { run.first }
  prove @is_before(cut)

  // A unit on a later line doesn't outweigh a part's name, unless the name is only that of the
  // numbers before, as in "the front lens 12, 3 mm thick" or "moves the lens 12 by 3 mm". Nor does
  // one that has another reading, if the number is that very part's.
  is_unsettled = match unit {
    :certain => name.is_familiar
      and numerals[start].link != :by
      and @catalog.agrees(name.name, numerals[start])
      and @rests_on_doubtful_unit(run, measured)
    :possible => is_named or name.is_determined
    :wrapped => is_named
      and numerals[start].link != :by
      and (not follows_mention or @catalog.agrees(name.name, numerals[start]))
  }

  if is_named or is_unsettled {
    @add_strays(
      numerals[(if is_unsettled { start } else { measured + 1 })..].filter(
        numeral => numeral.link != :arithmetic
      )
    )
  }

  true
}

// Returns true if all that makes a measurement of the number at `index` is a unit after it that has
// another reading.
fn Reader.rests_on_doubtful_unit(self, run: Run, index: Size) -> Bool {
  proved require run.is_in(@tokens) and index < run.numerals.size

  numeral = run.numerals[index]
  numeral.label is some(label)
    and not suffixes.has_unit_as_suffix(label)
    and numeral.link != :arithmetic
    and units.has_other_reading(@tokens, run.after)
}

// Returns how many of the run's first numbers can't belong to the measurement that starts at
// `start`, as in "the lens 12, 3 mm thick", "lenses 12 and 14, 3 mm apart" and "moves the lens 12
// by 3 mm". The 24 may belong to it in "the lens 12, 24 by 36 mm".
fn Reader.mentions_before(self, run: Run, start: Size, name: Phrase) -> Size {
  proved require run.is_in(@tokens) and start < run.numerals.size
  claim result <= start
  claim if result > 0 { run.numerals[start].link is :comma | :by }

  numerals = run.numerals
  if ends_mention(numerals, start, name) { return start }
  if numerals[start].link != :by or not name.is_familiar { return 0 }
  if may_take_size(name, numerals[..start]) { return 0 }
  if ends_mention(numerals, start - 1, name) { return start - 1 }

  if guesses.is_called_size(@tokens, run.after) { 0 } else { start }
}

// Returns true if a comma before the number at `index` ends the list that the name covers.
fn ends_mention(numerals: [Numeral], index: Size, name: Phrase) -> Bool {
  proved require index < numerals.size

  index > 0 and numerals[index].link == :comma and match numerals[index - 1].link {
    :start => not name.is_plural
    :conjunction | :dash | :to => true
    else => false
  }
}

// Returns true if the name may be that of any such things, and the numbers their size, as in "a
// sensor 24 by 36 mm" and "sensors 24 by 36 mm".
fn may_take_size(name: Phrase, numerals: [Numeral]) -> Bool {
  name.is_indefinite or (name.is_plural and not name.is_determined and numerals.size == 1)
}

// Adds numbers that follow a familiar name: one, a range, or a list of either.
fn Reader.add_mentions(edit self, numerals: [Numeral], phrase: Phrase) {
  proved require runs.are_numbers(numerals, @tokens) and are_labels(numerals)
  proved require phrase.is_in(@tokens)
  proved require numerals.size > 0 and @is_before(numerals[0].at)
  claim if numerals.size == 1 or phrases.joint_name(@tokens, phrase, @catalog) is none {
    @has_compared(numerals, phrase.name)
  }

  claim @findings.has_seen(numerals[0])
  claim @findings.adds_to(old @findings, numerals[0].at)
  claim @is_before(numerals[numerals.size - 1].at + 1)

  joint = if numerals.size > 1 { phrases.joint_name(@tokens, phrase, @catalog) } else { none }
  if joint is some(joined)
      and not joined.is_range
      and joined.names.size == numerals.size
      and numerals[1..].all(numeral => numeral.link.is_list) {
    for index, numeral in numerals {
      invariant @findings.adds_to(old @findings, numerals[0].at)
      invariant index == 0 or @findings.has_seen(numerals[0])
      invariant @is_before(if index == 0 { numerals[0].at } else { numerals[index - 1].at + 1 })

      site = @label_site(numeral)
      @add_mention(site, joined.names[index])
      @check_later_letters(site, runs.last_letter(@tokens, numeral), joined.names[index])
    }

    return
  }

  // In "the first to third lenses 12-16", 12 is the first and 16 is the third.
  if joint is some(joined)
      and joined.names is [first_name, .., last_name]
      and numerals is [first, last]
      and last.link is :dash | :to {
    (from, to) = (@label_site(first), @label_site(last))
    starts_well = @check_name(first_name, from.label, from.place)
    ends_well = @check_name(last_name, to.label, to.place)
    if not starts_well or not ends_well { return }
  }

  is_several = phrase.is_plural or @tokens[phrase.start - 1].spelling() is "each" | "every"
  @add_list(numerals, joint?.shared else phrase.name, is_several)
}

fn Reader.add_list(edit self, numerals: [Numeral], name: Name, is_several: Bool) {
  proved require runs.are_numbers(numerals, @tokens) and are_labels(numerals)
  proved require numerals.size > 0 and @is_before(numerals[0].at)
  claim @has_compared(numerals, name)
  claim @findings.has_seen(numerals[0])
  claim @findings.adds_to(old @findings, numerals[0].at)
  claim @is_before(numerals[numerals.size - 1].at + 1)

  var index = 0
  while index < numerals.size {
    invariant 0 <= index <= numerals.size
    invariant @has_compared(numerals[..index], name)
    invariant index == 0 or @findings.has_seen(numerals[0])
    invariant @findings.adds_to(old @findings, numerals[0].at)
    invariant @is_before(if index == 0 { numerals[0].at } else { numerals[index - 1].at + 1 })

    if index > 0 and not @continues_list(numerals[index], name, is_several) {
      return @add_strays(numerals[index..])
    }

    // "Moves lens 12 to 16" isn't a range.
    if numerals.get(index + 1) is some(to)
        and (to.link == :dash or (to.link == :to and is_several)) {
      is_enclosed = @tokens[numerals[0].at - 1].text == "("
      @add_range(
        numerals[index],
        to,
        name,
        takes_and: index + 2 == numerals.size and not is_enclosed,
      )
      index += 2
    } else {
      site = @label_site(numerals[index])
      @add_mention(site, name)
      @check_later_letters(site, runs.last_letter(@tokens, numerals[index]), name)
      index += 1
    }
  }
}

// Checks the name of the 12b and 12c in "12a-c". They follow the 12 when it's renumbered.
fn Reader.check_later_letters(edit self, site: Site, last_letter: Str?, name: Name) {
  claim @findings.adds_to(old @findings, 0) and @findings.references == old @findings.references

  suffix = last_letter else return
  members = references.members(
    site.label,
    Label { ..site.label, suffix },
    @numbers,
    @catalog.owners,
  ) else return
  for member in members[1..] { _ = @check_name(name, member, site.place) }
}

// Returns true if the name covers this later number too. It doesn't cover the 14 in "lenses 10 and
// 12, and 14 spacers", or in "the lens 12 and 14 blades".
fn Reader.continues_list(self, numeral: Numeral, name: Name, is_several: Bool) -> Bool {
  proved require numeral.is_in(@tokens)

  if not numeral.link.is_list { return false }

  agrees = @catalog.agrees(name, numeral)
  is_count = english.reads_as_counted(@tokens, numeral.at + 1)
  if is_several { agrees or not is_count } else { agrees and not is_count }
}

fn Reader.add_range(edit self, first: Numeral, last: Numeral, name: Name, takes_and: Bool) {
  proved require first.is_in(@tokens) and last.is_in(@tokens)
  proved require first.label is not none and last.label is not none
  proved require first.at < last.at and runs.links_range(@tokens, first.after, last.at)
  proved require @is_before(first.at)
  claim @findings.has_compared(first, name, @tokens, @catalog)
  claim @findings.has_compared(last, name, @tokens, @catalog)
  claim @findings.has_seen(first)
  claim @findings.adds_to(old @findings, first.at)
  claim @is_before(last.at + 1)

  from = @label_site(first)
  to = @label_site(last)
  members = references.members(from.label, to.label, @numbers, @catalog.owners)
    else return @report(from.place, :bad_range(from.label, to.label))

  // Writing out "12(a)-16(c)" would lose its letters.
  if [first, last].any(end => end.after != end.at + 1) and from.label.number != to.label.number {
    return @report(from.place, :bad_range(from.label, to.label))
  }

  var is_sound = true
  for index, member in members {
    invariant if is_sound {
      every done in members[..index] { @catalog.has_number(done.number) }
    }

    invariant @findings.references == (old self).findings.references
    invariant @findings.adds_to(old @findings, first.at)
    invariant index == 0 or @findings.has_compared(first, name, @tokens, @catalog)
    invariant index < members.size or @findings.has_compared(last, name, @tokens, @catalog)
    invariant is_sound or @findings.problems.size > 0

    place = if member == to.label { to.place } else { from.place }
    if not @check_name(name, member, place) { is_sound = false }
  }

  if is_sound {
    @findings.references.push(:range(Range { from, to, members, takes_and }))
  }
}

fn Reader.add_mention(edit self, site: Site, name: Name) {
  proved require site.is_in(@tokens) and @is_before(site.at)
  claim if @catalog.parts.get(site.label) is some(marked) and name.differs_from(marked) {
    shows_both(@findings.problems, site.label, site.place, marked)
  }

  claim @findings.problems.size > 0 or @findings.references.last() == :single(site)
  claim @findings.adds_to(old @findings, site.at)
  claim @is_before(site.at + 1)

  if @check_name(name, site.label, site.place) { @findings.references.push(:single(site)) }
}

// Returns true if the name agrees with the label's marks, and reports it if it doesn't.
fn Reader.check_name(edit self, name: Name, label: Label, place: Place) -> Bool {
  claim if @catalog.parts.get(label) is some(marked) and name.differs_from(marked) {
    not result and shows_both(@findings.problems, label, place, marked)
  }

  claim if result { @catalog.has_number(label.number) } else { @findings.problems.size > 0 }
  claim if result and not @catalog.parts.has(label) {
    @findings.borrowings.last() == Borrowing { label, name, place }
  }

  claim @findings.adds_to(old @findings, 0) and @findings.references == old @findings.references

  if @catalog.disagreement(name, label) is some(trouble) {
    first = if @catalog.parts.has(label) { none } else { @borrowed.get(label) }
    @report(place, if first is some(other) { :two_names(label, name.text, other) } else { trouble })
    return false
  }

  if not @catalog.parts.has(label) { @findings.borrowings.push(Borrowing { label, name, place }) }
  true
}

// Adds numbers that follow no marked name. They're reported under the name that they do follow, as
// long as that's likely to be one.
fn Reader.add_unfamiliar(edit self, numerals: [Numeral], phrase: Phrase?) {
  proved require runs.are_numbers(numerals, @tokens) and are_labels(numerals) and numerals.size > 0
  proved require if phrase is some(name) { name.is_in(@tokens) }
  proved require @is_before(numerals[0].at)
  claim if phrase is some(name) { @has_compared(numerals, name.name) }
  claim @findings.adds_to(old @findings, numerals[0].at)
  claim @is_before(numerals[0].at + 1)

  name = phrase else return @add_strays(numerals)
  site = @label_site(numerals[0])
  word = @tokens[name.last].text
  is_verb = (name.is_plural and numerals.size == 1) or word.ends_with("ed") or word.ends_with("ly")
  is_part = @catalog.parts.has(site.label)
    or @borrowed.has(site.label)
    or (name.is_determined and not english.reads_as_counted(@tokens, numerals[0].at + 1))
  if is_verb or not is_part { return @add_strays(numerals) }

  @add_mention(site, name.name)
  @add_strays(numerals[1..])
}
