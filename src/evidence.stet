// What a draft's own words show about a run of numbers. The claims on the reader are stated in
// these terms, and the reader doesn't use them.
import ./citations
import ./measurements
import ./runs { Numeral, Run }
import ./tokens { Token }

// The numeral has a unit, or shares the one at the end of its run, as 12 does in "12 to 14 mm". It
// makes no difference where the lines break.
pub spec fn is_measured(numeral: Numeral, run: Run, tokens: [Token]) -> Bool {
  // These may end a mention, as in "the lens 12, 3 mm thick" and "moves the lens 12 by 3 mm".
  is_cut_off = any later in run.numerals { later.at > numeral.at and later.link is :comma | :by }
  (numeral.label is some(label) and measurements.has_unit_as_suffix(label))
    or (tokens.get(run.after) is some(next) and measurements.is_unit(next) and not is_cut_off)
}

pub spec fn is_not_a_part(numeral: Numeral, run: Run, tokens: [Token]) -> Bool {
  citations.follows_citing_word(tokens, run) or is_measured(numeral, run, tokens)
}
