// What a draft's own words show about a run of numbers. The claims on the reader are stated in
// these terms, and the reader doesn't use them.
import ./catalog { Catalog, Name }
import ./citations
import ./entries
import ./layout { Layout }
import ./marks
import ./phrases
import ./quantities
import ./references { Reference }
import ./runs { Numeral, Run }
import ./suffixes
import ./tokens { Token, Tokens }
import ./units

// The numeral has a unit, or shares the one at the end of its run, as 12 does in "12 to 14 mm". It
// makes no difference where the lines break.
pub spec fn is_measured(numeral: Numeral, run: Run, tokens: [Token]) -> Bool {
  // These may end a mention, as in "the lens 12, 3 mm thick" and "moves the lens 12 by 3 mm".
  is_cut_off = any later in run.numerals { later.at > numeral.at and later.link is :comma | :by }
  (numeral.label is some(label) and suffixes.has_unit_as_suffix(label))
    or (tokens.get(run.after) is some(next) and units.is_unit(next) and not is_cut_off)
}

pub spec fn is_not_a_part(numeral: Numeral, run: Run, tokens: Tokens, catalog: Catalog) -> Bool {
  opaque

  require run.is_in(tokens)

  is_listed = entries.opening_of(tokens, run) == :heading
    and entries.plain_entry(tokens, run, :heading, catalog) is not none
  (citations.follows_citing_word(tokens, run) and not is_listed)
    or is_measured(numeral, run, tokens)
}

// None of the references takes in a number of the run that's plainly not a part's.
pub spec fn spares(references: [Reference], run: Run, tokens: Tokens, catalog: Catalog) -> Bool {
  require run.is_in(tokens)

  every numeral in run.numerals {
    if is_not_a_part(numeral, run, tokens, catalog) {
      every reference in references {
        reference.last().at < numeral.at or numeral.at < reference.first().at
      }
    }
  }
}

// The run comes straight after the last word of a marked name, or in parentheses after it.
pub spec fn follows_marked_noun(run: Run, tokens: Tokens, catalog: Catalog) -> Bool {
  require run.is_in(tokens)

  lead = citations.lead_of(tokens, run)
  tokens[lead].kind == :word and catalog.knows_ending(marks.key_of(tokens[lead..=lead]))
}

// The run has a certain sign of a measurement, which starts on its first number's own line.
pub spec fn line_shows_measurement(run: Run, tokens: Tokens) -> Bool {
  opaque

  require run.is_in(tokens)

  first = run.numerals[0]
  label = first.label else return true
  goes_on = tokens[first.after].gap != :new_line
    and (run.numerals.size == 1 or run.numerals[1].link.is_tight)
  suffixes.has_unit_as_suffix(label) or (goes_on and has_certain_sign(run, tokens))
}

// The run has a unit that leaves no doubt, a decimal, or a sign such as "×" or "±".
pub spec fn has_certain_sign(run: Run, tokens: Tokens) -> Bool {
  require run.is_in(tokens)

  units.unit_at(tokens, run.after) == :certain or any numeral in run.numerals {
    numeral.link == :arithmetic
      or (if numeral.label is some(label) { suffixes.has_unit_as_suffix(label) } else { true })
  }
}

// The run's first number is a marked part's, follows that part's own name, and has "±" or "+/-"
// next. Whatever unit comes then may be just the tolerance's.
pub spec fn has_tolerance(run: Run, tokens: Tokens, catalog: Catalog) -> Bool {
  require run.is_in(tokens)

  first = run.numerals[0]
  label = first.label else return false
  part = catalog.parts.get(label) else return false
  phrase =
    phrases.phrase_ending_at(tokens, citations.lead_of(tokens, run), catalog) else return false
  sign = tokens[first.after].text
  (sign == "±" or (sign == "+" and tokens.get(first.after + 1)?.text == "/"))
    and not suffixes.has_unit_as_suffix(label)
    and not phrase.name.differs_from(part)
}

// The run's first number follows a part's name, and isn't a measurement by its own line, a figure's
// or a surface's number, or the start of a row of data. So it mustn't be passed over.
pub spec fn is_named(run: Run, tokens: Tokens, catalog: Catalog, layout: Layout) -> Bool {
  opaque

  require run.is_in(tokens)

  first = tokens[run.first]
  follows_marked_noun(run, tokens, catalog)
    and (not line_shows_measurement(run, tokens) or has_tolerance(run, tokens, catalog))
    and citations.citation_of(tokens, run) is not some((:certain, _))
    and not (first.gap == :new_line and layout.data_rows.has(first.place.line))
    and not layout.surface_numbers.has(first.place)
}

// The run is a list or a range of marked labels in a sentence, with no sign that it's anything
// else.
pub spec fn is_in_prose(run: Run, tokens: Tokens, catalog: Catalog, layout: Layout) -> Bool {
  opaque

  require run.is_in(tokens)

  line = tokens[run.first].place.line
  has_just_labels(run, tokens, catalog)
    and not quantities.is_quantity(tokens, run)
    and citations.citation_of(tokens, run) is none
    and not citations.is_ordinal(tokens, run)
    and entries.plain_entry(tokens, run, entries.opening_of(tokens, run), catalog) is none
    and not layout.data_rows.has(line)
    and not layout.formulas.has(line)
    and not layout.surface_numbers.has(tokens[run.first].place)
}

// The run's numbers are all marked labels, and no unit follows them.
pub spec fn has_just_labels(run: Run, tokens: Tokens, catalog: Catalog) -> Bool {
  require run.is_in(tokens)

  units.unit_at(tokens, run.after) is none and every numeral in run.numerals {
    numeral.label is some(label)
      and catalog.parts.has(label)
      and not suffixes.has_unit_as_suffix(label)
      and numeral.link != :arithmetic
      and (numeral.after == run.after or tokens[numeral.after].gap != :new_line)
  }
}

// The words before such a run give one name to all of its numbers.
pub spec fn is_called(
  run: Run,
  name: Name,
  tokens: Tokens,
  catalog: Catalog,
  layout: Layout,
) -> Bool {
  opaque

  require run.is_in(tokens)

  is_in_prose(run, tokens, catalog, layout)
    and phrases.phrase_ending_at(tokens, citations.lead_of(tokens, run), catalog) is some(phrase)
    and phrase.name == name
    and (run.numerals.size == 1 or phrases.joint_name(tokens, phrase, catalog) is none)
}
