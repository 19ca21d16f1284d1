// Reads a whole draft: first its marks, and then every other number in the light of them.
import ./catalog { Catalog, Name, makes_tie }
import ./compounds
import ./evidence
import ./findings { Findings }
import ./layout { Layout, survey }
import ./leftovers
import ./marks { Part }
import ./mentions
import ./passages { Passage, outline_of }
import ./problems { Problem }
import ./references { Reference, Site }
import ./run_ons
import ./runs { Numeral }
import ./tokens { Place, Tokens }
import ./wrong_owners

// The lists are in the order of the text. The strays are the numbers that nothing explains.
pub data Draft {
  catalog: Catalog,
  references: List<Reference>,
  strays: List<Site>,
  problems: List<Problem>,
}

// Each label that the draft refers to has one of these numbers.
pub spec fn Draft.refers_to(self, numbers: [Size]) -> Bool {
  every reference in @references { reference.is_to_parts(numbers, @catalog.owners) }
}

// Outside a mark, a number that's plainly a measurement or a figure's is never a reference.
spec fn Draft.spares_measurements(self, passage: Passage, tokens: Tokens) -> Bool {
  require passage.is_in(tokens)

  if passage is :run(run) { evidence.spares(@references, run, tokens, @catalog) } else { true }
}

// Unless there's a problem, a part's number in a mark or after a name is always a reference.
spec fn Draft.misses_no_mention(self, passage: Passage, tokens: Tokens, layout: Layout) -> Bool {
  require passage.is_in(tokens)

  @problems.size > 0 or match passage {
    :mark(mark) => every numeral in mark.run.numerals { @refers_if_part(numeral) }
    :run(run) =>
      not evidence.is_named(run, tokens, @catalog, layout) or @refers_if_part(run.numerals[0])
  }
}

spec fn Draft.refers_if_part(self, numeral: Numeral) -> Bool {
  label = numeral.label else return true
  not @catalog.has_number(label.number)
    or any reference in @references { reference.first().at == numeral.at }
}

// If `name` isn't that of the numeral's mark, the numeral is shown together with that mark. But an
// end of a range that makes no sense is only reported as that.
spec fn Draft.shows_conflict(self, numeral: Numeral, name: Name, tokens: Tokens) -> Bool {
  token = tokens.get(numeral.at) else return true
  label = numeral.label else return true
  marked = @catalog.parts.get(label) else return true
  not name.differs_from(marked) or any problem in @problems {
    points_to(problem, token.unquoted_place(), marked) or problem.is_bad_range_at(label)
  }
}

spec fn Draft.shows_conflicts(self, numerals: [Numeral], name: Name, tokens: Tokens) -> Bool {
  opaque

  every numeral in numerals { @shows_conflict(numeral, name, tokens) }
}

spec fn points_to(problem: Problem, place: Place, marked: Part) -> Bool {
  problem.place == place
    and problem.trouble is :two_names(_, _, other) | :unclear(_, other)
    and other == marked
}

// Each of the passage's numbers is dealt with in both of those ways.
spec fn Draft.is_true_to(self, passage: Passage, tokens: Tokens, layout: Layout) -> Bool {
  opaque

  passage.is_in(tokens)
    and @spares_measurements(passage, tokens)
    and @misses_no_mention(passage, tokens, layout)
}

// Each mark's owner is accounted for, and no owner has come from anywhere else.
spec fn has_owners_of(catalog: Catalog, passages: [Passage], problems: [Problem]) -> Bool {
  opaque

  (every passage in passages {
    if passage is :mark(mark) { catalog.accounts_for_owner(mark, problems) }
  })
    and every label, tie in catalog.ties {
      any passage in passages { passage is :mark(mark) and makes_tie(mark, label, tie) }
    }
}

pub fn read(text: Str) -> Draft {
  spec draft_tokens = compounds.tokens_of(text)
  spec whole = outline_of(draft_tokens)

  // Each reference is a marked part's number or a range of them, and none overlaps the next.
  claim every reference in result.references {
    reference.is_in(draft_tokens)
      and reference.is_to_parts(result.catalog.numbers(), result.catalog.owners)
  }

  claim references.are_in_order(result.references)
  claim every reference in result.references { reference.avoids_exempt(text) }

  claim every passage in whole.passages {
    result.is_true_to(passage, draft_tokens, survey(draft_tokens))
  }

  claim every problem in whole.problems { result.problems.has(problem) }

  // A number that's marked with two names is reported, with both places.
  claim every passage in whole.passages {
    every part in passage.parts() { result.catalog.accounts_for(part, result.problems) }
  }

  // So is one that a sentence calls by another name than its mark's.
  claim every passage in whole.passages {
    every name: Name {
      if passage is :run(run)
          and evidence.is_called(run, name, draft_tokens, result.catalog, survey(draft_tokens)) {
        result.shows_conflicts(run.numerals, name, draft_tokens)
      }
    }
  }

  // A member belongs to the owner that it's marked with, and two are reported with both places.
  claim has_owners_of(result.catalog, whole.passages, result.problems)

  // Every part comes from one of the marks.
  claim every _, part in result.catalog.parts {
    any passage in whole.passages { passage.parts().has(part) }
  }

  tokens = compounds.tokens_of(text)
  outline = outline_of(tokens)
  var problems = copy outline.problems
  var catalog = learn_marks(outline.passages, edit problems)
  owner_problems = learn_owners(outline.passages, edit catalog)
  problems.extend(owner_problems)
  problems.append(catalog.namesake_conflicts(outline.passages))
  problems.append(run_ons.find(tokens, catalog))

  layout = survey(tokens)
  found = mentions.find(outline.passages, tokens, catalog, layout)
  problems.append(leftovers.find(outline.passages, tokens, catalog, layout, found.strays))
  problems.append(wrong_owners.find(outline.passages, found.references, tokens, catalog))
  prove every reference in found.references { reference.avoids_exempt(text) } by {
    references.avoids_exempt_text(reference, tokens, text)
  }

  spec findings = found
  spec mark_problems = problems
  draft = assemble(found, catalog, problems)
  prove every passage in outline.passages {
    every part in passage.parts() { draft.catalog.accounts_for(part, draft.problems) }
  } by {
    marks_carry_over(draft, mark_problems, part)
  }

  proof owners_carry_over(draft, outline.passages, owner_problems)
  prove every passage in outline.passages { draft.is_true_to(passage, tokens, layout) } by {
    findings_carry_over(draft, findings, passage, tokens, layout)
  }

  prove every passage in outline.passages {
    every name: Name {
      if passage is :run(run) and evidence.is_called(run, name, tokens, draft.catalog, layout) {
        draft.shows_conflicts(run.numerals, name, tokens)
      }
    }
  } by {
    conflicts_carry_over(draft, findings, passage.numbers().numerals, name, tokens)
  }

  draft
}

fn learn_marks(passages: [Passage], edit problems: List<Problem>) -> Catalog {
  claim every passage in passages {
    every part in passage.parts() { result.accounts_for(part, problems) }
  }

  claim every _, part in result.parts {
    any passage in passages { passage.parts().has(part) }
  }

  claim (old problems).is_prefix_of(problems) and result.ties.is_empty()

  var catalog = Catalog.new()
  for index, passage in passages {
    // Each mark so far is accounted for, and no part has come from anywhere else.
    invariant every done in passages[..index] {
      every part in done.parts() { catalog.accounts_for(part, problems) }
    }

    invariant every _, part in catalog.parts {
      any done in passages { done.parts().has(part) }
    }

    if passage is :mark(mark) { problems.append(catalog.learn(mark)) }
  }

  catalog
}

fn learn_owners(passages: [Passage], edit catalog: Catalog) -> List<Problem> {
  proved require catalog.ties.is_empty()
  proved require every passage in passages {
    every part in passage.parts() { catalog.parts.has(part.label) }
  }

  claim has_owners_of(catalog, passages, result)

  var found = List<Problem>()
  for index, passage in passages {
    invariant every done in passages[..index] {
      if done is :mark(mark) { catalog.accounts_for_owner(mark, found) }
    }

    if passage is :mark(mark) { found.append(catalog.learn_owner(mark)) }
  }

  found
}

// The draft has each problem that was found, and one for each stray that may be a part.
spec fn Draft.reports_all_of(self, found: Findings) -> Bool {
  opaque

  (every problem in found.problems { @problems.has(problem) })
    and every stray in found.strays { reports_stray(@problems, stray, @catalog) }
}

spec fn reports_stray(problems: [Problem], stray: Site, catalog: Catalog) -> Bool {
  if catalog.parts.get(stray.label) is some(marked) {
    any problem in problems { points_to(problem, stray.place, marked) }
  } else {
    problems.size > 0 or not catalog.has_number(stray.label.number)
  }
}

// `problems` are those that were found before the passages were read.
fn assemble(take found: Findings, take catalog: Catalog, take problems: List<Problem>) -> Draft {
  claim result.references == found.references and identical(result.catalog, catalog)
  claim result.reports_all_of(found)
  claim every problem in problems { result.problems.has(problem) }

  var reported = problems
  reported.extend(found.problems)
  reported.append(catalog.borrowing_conflicts(found.borrowings))
  spec before_strays = reported
  for index, stray in found.strays {
    invariant before_strays.is_prefix_of(reported)
    invariant every done in found.strays[..index] { reports_stray(reported, done, catalog) }

    if catalog.nearest(stray.label) is some(part) {
      reported.push(Problem { place: stray.place, trouble: :unclear(stray.label, part) })
    }
  }

  reported.sort_by(problem => problem.place)
  Draft { references: found.references, strays: found.strays, catalog, problems: reported }
}

proof fn findings_carry_over(
  draft: Draft,
  found: Findings,
  passage: Passage,
  tokens: Tokens,
  layout: Layout,
) {
  require passage.is_in(tokens) and found.covers(passage, tokens, draft.catalog, layout)
  require draft.references == found.references and draft.reports_all_of(found)
  claim draft.is_true_to(passage, tokens, layout)
}

proof fn conflicts_carry_over(
  draft: Draft,
  found: Findings,
  numerals: [Numeral],
  name: Name,
  tokens: Tokens,
) {
  require draft.reports_all_of(found)
    and found.has_compared_all(numerals, name, tokens, draft.catalog)
  claim draft.shows_conflicts(numerals, name, tokens)
}

proof fn marks_carry_over(draft: Draft, problems: [Problem], part: Part) {
  require draft.catalog.accounts_for(part, problems)
  require every problem in problems { draft.problems.has(problem) }
  claim draft.catalog.accounts_for(part, draft.problems)
}

proof fn owners_carry_over(draft: Draft, passages: [Passage], problems: [Problem]) {
  require has_owners_of(draft.catalog, passages, problems)
  require every problem in problems { draft.problems.has(problem) }
  claim has_owners_of(draft.catalog, passages, draft.problems)
}
