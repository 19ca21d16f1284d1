// What the reader has made of a draft's numbers so far, and what it owes each passage.
import ./catalog { Borrowing, Catalog, Name, shows_both }
import ./evidence
import ./layout { Layout }
import ./marks { Part }
import ./passages { Passage }
import ./problems { Problem }
import ./references { Reference, Site }
import ./runs { Label, Numeral }
import ./tokens { Token, Tokens }

pub data Findings {
  references: List<Reference> = [],
  strays: List<Site> = [],
  problems: List<Problem> = [],
  borrowings: List<Borrowing> = [],
}

// Returns the first place where each unmarked label goes by a relative's name. "Part 12c" names no
// relative.
pub fn Findings.first_borrowings(self) -> Map<Label, Part> {
  var firsts = Map<Label, Part>()
  for borrowing in @borrowings {
    if not borrowing.name.key.is_empty() or borrowing.name.kind is not none {
      _ = firsts.get_or_insert(borrowing.label, borrowing.as_part())
    }
  }

  firsts
}

// Nothing that had been found is lost, and each new reference starts at the token `from` or later.
pub spec fn Findings.adds_to(self, before: Findings, from: Int) -> Bool {
  before.references.is_prefix_of(@references)
    and before.strays.is_prefix_of(@strays)
    and before.problems.is_prefix_of(@problems)
    and every i in before.references.size..@references.size { @references[i].first().at >= from }
}

// The numeral is a reference or a stray, or else the draft has a problem to settle first.
pub spec fn Findings.has_seen(self, numeral: Numeral) -> Bool {
  (any reference in @references { reference.first().at == numeral.at })
    or (any stray in @strays { stray.at == numeral.at and stray.label == numeral.label })
    or @problems.size > 0
}

// If `name` isn't that of the numeral's mark, then the numeral is shown with that mark, or is a
// stray, which comes to the same. But a range that makes no sense is only reported as that.
pub spec fn Findings.has_compared(
  self,
  numeral: Numeral,
  name: Name,
  tokens: [Token],
  catalog: Catalog,
) -> Bool {
  label = numeral.label else return true
  marked = catalog.parts.get(label) else return true
  token = tokens.get(numeral.at) else return true
  not name.differs_from(marked)
    or shows_both(@problems, label, token.unquoted_place(), marked)
    or (any stray in @strays {
      stray.label == label and stray.place == token.unquoted_place()
    })
    or any problem in @problems { problem.is_bad_range_at(label) }
}

pub spec fn Findings.has_compared_all(
  self,
  numerals: [Numeral],
  name: Name,
  tokens: [Token],
  catalog: Catalog,
) -> Bool {
  every numeral in numerals { @has_compared(numeral, name, tokens, catalog) }
}

// The passage's measurements are spared, and its parts' numbers are seen.
pub spec fn Findings.covers(
  self,
  passage: Passage,
  tokens: Tokens,
  catalog: Catalog,
  layout: Layout,
) -> Bool {
  opaque

  require passage.is_in(tokens)

  match passage {
    :mark(mark) => every numeral in mark.run.numerals { @has_seen(numeral) }
    :run(run) => evidence.spares(@references, run, tokens, catalog)
      and (not evidence.is_named(run, tokens, catalog, layout) or @has_seen(run.numerals[0]))
  }
}

// What's found further on can't undo that.
pub proof fn stays_covered(
  before: Findings,
  after: Findings,
  from: Int,
  passage: Passage,
  tokens: Tokens,
  catalog: Catalog,
  layout: Layout,
) {
  require passage.is_in(tokens) and passage.numbers().after <= from
  require before.covers(passage, tokens, catalog, layout) and after.adds_to(before, from)
  claim after.covers(passage, tokens, catalog, layout)
}
