// Finds the first clue that a run of numbers has a measurement in it.
import ./catalog { Catalog }
import ./evidence
import ./runs { Run }
import ./suffixes
import ./tokens { Tokens }
import ./units { Unit }

// The run's number at `index` is a measurement, as surely as `unit` says.
pub data Clue { index: Size, unit: Unit }

// An unmarked prime or long suffix, as in 12' and 12a1, is a weak clue, since it's more often a
// part's. `besides_suffixes` is the first clue of any other kind.
pub data Clues { first: Clue?, besides_suffixes: Clue? }

// The run's first `count` numbers are labels, and none has a unit joined to it.
spec fn starts_with_labels(run: Run, count: Int) -> Bool {
  count <= run.numerals.size and every i in 0..count {
    run.numerals[i].label is some(label) and not suffixes.has_unit_as_suffix(label)
  }
}

// No plain measurement comes before the clue, and only a plain one is taken for certain.
pub spec fn is_first_clue(found: Clue?, run: Run, tokens: Tokens, catalog: Catalog) -> Bool {
  require run.is_in(tokens)

  clue = found
    else return starts_with_labels(run, run.numerals.size) and not units.is_unit(tokens[run.after])
  clue.index < run.numerals.size
    and starts_with_labels(run, clue.index)
    and not evidence.has_just_labels(run, tokens, catalog)
    and (clue.unit != :certain or evidence.has_certain_sign(run, tokens))
    and if clue.unit == :certain and (clue.index == 0 or run.numerals[1].link.is_tight) {
      evidence.line_shows_measurement(run, tokens)
    }
}

pub spec fn Clues.are_of(self, run: Run, tokens: Tokens, catalog: Catalog) -> Bool {
  require run.is_in(tokens)

  is_first_clue(@first, run, tokens, catalog)
    and is_first_clue(@besides_suffixes, run, tokens, catalog)
}

// With `is_before_name`, what follows the run is known to lead to its name, and so isn't a unit.
pub fn clues_of(tokens: Tokens, run: Run, catalog: Catalog, is_before_name: Bool) -> Clues {
  proved require run.is_in(tokens) and not (is_before_name and units.is_unit(tokens[run.after]))
  claim result.are_of(run, tokens, catalog)

  var suffix: Clue? = none
  for index in 0..run.numerals.size {
    invariant starts_with_labels(run, index)
    invariant suffix is none or is_first_clue(suffix, run, tokens, catalog)
    invariant index < run.numerals.size or not units.is_unit(tokens[run.after])
    invariant if index > 0 and run.numerals.get(1)?.link.is_tight == true {
      tokens[run.numerals[0].after].gap != :new_line
    }

    form = form_of(run, index, catalog)
    if form == :long_suffix and suffix is none { suffix = Clue { index, unit: :possible } }

    unit: Unit = match form {
      :value => :certain
      :odd_suffix => :possible
      :label | :long_suffix => unit_after(tokens, run, index, is_before_name) else continue
    }

    clue = Clue { index, unit }
    return Clues { first: suffix else clue, besides_suffixes: clue }
  }

  Clues { first: suffix, besides_suffixes: none }
}

// What a number is like by itself.
type Form =
  | label        // "12", "12a", a marked "12D", or the second of "12C-12D"
  | long_suffix  // "12'" or "12a1"
  | odd_suffix   // "12D" or "12x12"
  | value        // "3.5", "12mm", or the second of "12 × 14"

fn form_of(run: Run, index: Size, catalog: Catalog) -> Form {
  proved require index < run.numerals.size
  claim if run.numerals[index].label is some(label) and suffixes.has_unit_as_suffix(label) {
    result == :value
  }

  numeral = run.numerals[index]
  label = numeral.label else return :value
  if suffixes.has_unit_as_suffix(label) or numeral.link == :arithmetic { return :value }

  follows_sibling = index > 0 and run.numerals[index - 1].label?.number == label.number
  is_label = suffixes.has_plain_suffix(label)
    or catalog.parts.has(label)
    or (follows_sibling and not suffixes.is_product_or_power(label))
  if is_label {
    :label
  } else if suffixes.has_long_suffix(label) {
    :long_suffix
  } else {
    :odd_suffix
  }
}

// Returns how surely what follows the number at `index` makes a measurement of it.
fn unit_after(tokens: Tokens, run: Run, index: Size, is_before_name: Bool) -> Unit? {
  proved require run.is_in(tokens) and index < run.numerals.size

  next = run.numerals.get(index + 1) else {
    return if is_before_name { none } else { units.unit_at(tokens, run.after) }
  }

  // The next line may start with the sign of "12 ± 1".
  ends_line = tokens[run.numerals[index].after].gap == :new_line
  if ends_line and next.link.is_tight { :wrapped } else { none }
}
