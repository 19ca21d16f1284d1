// Reads a whole draft: first its marks, and then every other number in the light of them.
must only panic explicitly

import ./catalog { Catalog }
import ./evidence
import ./layout { Layout }
import ./marks { Mark, Part }
import ./mentions { Reader }
import ./problems { Problem }
import ./references { Reference, Site }
import ./runs { Numeral, Run }
import ./tokens { Token, Tokens, tokenize }

// The lists are in the order of the text. The strays are the numbers that nothing explains.
pub data Draft {
  catalog: Catalog,
  references: List<Reference>,
  strays: List<Site>,
  problems: List<Problem>,
}

type Passage = mark(Mark) | run(Run)

spec fn Passage.is_in(self, tokens: [Token]) -> Bool {
  match self {
    :mark(mark) => mark.is_in(tokens)
    :run(run) => run.is_in(tokens)
  }
}

spec fn Passage.numbers(self) -> Run {
  match self {
    :mark(mark) => mark.run
    :run(run) => run
  }
}

spec fn are_in_order(passages: [Passage]) -> Bool {
  every i in 1..passages.size {
    passages[i - 1].numbers().after <= passages[i].numbers().first
  }
}

// No reference takes in a number of the passage that's plainly a measurement or a figure's.
spec fn Passage.is_spared(self, all: [Token], found: [Reference]) -> Bool {
  :run(run) = self else return true
  every numeral in run.numerals {
    if evidence.is_not_a_part(numeral, run, all) {
      every reference in found {
        reference.last().at < numeral.at or numeral.at < reference.first().at
      }
    }
  }
}

spec fn Passage.holds(self, at: Int) -> Bool {
  match self {
    :mark(mark) => mark.open <= at < mark.after
    :run(run) => run.first <= at < run.after
  }
}

// The numbers that have to be renumbered if they're parts': a mark's, or one that follows a name.
spec fn Passage.is_due(
  self,
  numeral: Numeral,
  all: Tokens,
  catalog: Catalog,
  lines: Layout,
) -> Bool {
  match self {
    :mark(_) => true
    :run(run) =>
      run.is_in(all) and numeral == run.numerals[0] and evidence.is_named(run, all, catalog, lines)
  }
}

spec fn Passage.parts(self) -> [Part] {
  if self is :mark(mark) { mark.parts } else { [] }
}

// The marks and the runs of numbers outside them, and the marks that can't be read.
type Outline { passages: List<Passage>, problems: List<Problem> }

fn outline_of(all: Tokens) -> Outline {
  claim every passage in result.passages { passage.is_in(all) }
  claim are_in_order(result.passages)

  // No number is skipped.
  claim every at, token in all {
    if token.kind == :number and result.problems.is_empty() {
      any passage in result.passages { passage.holds(at) }
    }
  }

  var passages = List<Passage>(), problems = List<Problem>(), at: Size = 0
  while at < all.size {
    invariant every passage in passages { passage.is_in(all) and passage.numbers().after <= at }
    invariant are_in_order(passages)
    invariant every i in 0..min(at, all.size) {
      if all[i].kind == :number and problems.is_empty() {
        any passage in passages { passage.holds(i) }
      }
    }

    place = all[at].place
    if all[at].kind == :unclosed {
      problems.push(Problem { place, trouble: :bad_mark(:unclosed) })
    }

    if marks.opens_mark(all, at) {
      mark = marks.read_mark(all, at) catch bad {
        problems.push(Problem { place, trouble: :bad_mark(bad.flaw) })
        at = bad.after
        continue
      }

      at = mark.after
      passages.push(:mark(mark))
    } else if all[at].kind == :number {
      run = runs.read_run(all, at)
      at = run.after
      passages.push(:run(run))
    } else {
      at += 1
    }
  }

  Outline { passages, problems }
}

fn learn_marks(passages: [Passage], edit problems: List<Problem>) -> Catalog {
  claim every passage in passages {
    every part in passage.parts() { result.accounts_for(part, problems) }
  }

  claim every _, part in result.parts {
    any passage in passages { passage.parts().has(part) }
  }

  claim problems.size >= old problems.size

  var catalog = Catalog.new()
  for index, passage in passages {
    invariant every done in passages[..index] {
      every part in done.parts() { catalog.accounts_for(part, problems) }
    }

    invariant every _, part in catalog.parts {
      any done in passages { done.parts().has(part) }
    }

    if passage is :mark(mark) { problems.append(catalog.learn(mark)) }
  }

  catalog
}

pub fn read(text: Str) -> Draft {
  // Each reference is a marked part's number or a range of them, and none overlaps the next.
  claim every reference in result.references {
    reference.is_in(tokenize(text)) and reference.is_to_parts(result.catalog.numbers())
  }

  claim references.are_in_order(result.references)
  claim every reference in result.references { reference.avoids_exempt(text) }

  // Outside the marks, a number that's plainly a measurement or a figure's is never a reference.
  claim every passage in outline_of(tokenize(text)).passages {
    passage.is_spared(tokenize(text), result.references)
  }

  // Unless there's a problem, a part's number in a mark or after a name is always a reference.
  claim if result.problems.is_empty() {
    outline_of(tokenize(text)).problems.is_empty()
      and every passage in outline_of(tokenize(text)).passages {
        every numeral in passage.numbers().numerals {
          if passage.is_due(numeral, tokenize(text), result.catalog, layout.survey(tokenize(text)))
              and numeral.label is some(label)
              and result.catalog.has_number(label.number) {
            any reference in result.references { reference.first().at == numeral.at }
          }
        }
      }
  }

  // A number that's marked with two names is reported, with both places.
  claim every passage in outline_of(tokenize(text)).passages {
    every part in passage.parts() { result.catalog.accounts_for(part, result.problems) }
  }

  // Every part comes from one of the marks.
  claim every _, part in result.catalog.parts {
    any passage in outline_of(tokenize(text)).passages { passage.parts().has(part) }
  }

  all = tokenize(text)
  outline = outline_of(all)
  passages = outline.passages
  var problems = copy outline.problems
  catalog = learn_marks(passages, edit problems)

  var reader = Reader.new(all, catalog)
  for index, passage in passages {
    invariant reader.is_before(if index == 0 { 0 } else { passages[index - 1].numbers().after })
    invariant every done in passages[..index] { done.is_spared(all, reader.findings.references) }
    invariant every done in passages[..index] {
      every numeral in done.numbers().numerals {
        if done.is_due(numeral, all, catalog, reader.layout) { reader.findings.has_seen(numeral) }
      }
    }

    match passage {
      :mark(mark) => reader.add_mark(mark)
      :run(run) => reader.add_run(run)
    }
  }

  found = reader.findings
  prove every reference in found.references { reference.avoids_exempt(text) } by {
    references.avoids_exempt_text(reference, all, text)
  }

  problems.extend(found.problems)
  problems.append(catalog.borrowing_conflicts(found.borrowings))
  spec before_strays = problems
  for index, stray in found.strays {
    invariant before_strays.is_prefix_of(problems)
    invariant every done in found.strays[..index] {
      problems.size > 0 or not catalog.has_number(done.label.number)
    }

    if catalog.nearest(stray.label) is some(part) {
      problems.push(Problem { place: stray.place, trouble: :unclear(stray.label, part) })
    }
  }

  problems.sort_by(problem => problem.place)
  Draft { references: found.references, strays: found.strays, catalog, problems }
}
