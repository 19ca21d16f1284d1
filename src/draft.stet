// Reads a whole draft: first its marks, and then every other number in the light of them.
must only panic explicitly

import ./catalog { Catalog }
import ./marks { Mark }
import ./mentions { Reader }
import ./problems { Problem }
import ./references { Reference, Site }
import ./runs { Run }
import ./tokens { Token, Tokens, tokenize }

// The lists are in the order of the text. The strays are the numbers that nothing explains.
pub data Draft {
  catalog: Catalog,
  references: List<Reference>,
  strays: List<Site>,
  problems: List<Problem>,
}

type Passage = mark(Mark) | run(Run)

spec fn Passage.is_in(self, tokens: [Token]) -> Bool {
  match self {
    :mark(mark) => mark.is_in(tokens)
    :run(run) => run.is_in(tokens)
  }
}

// Returns the marks and the runs of numbers outside them, and adds any bad marks to `problems`.
fn find_passages(all: Tokens, edit problems: List<Problem>) -> List<Passage> {
  claim every passage in result { passage.is_in(all) }

  var passages = List<Passage>(), at: Size = 0
  while at < all.size {
    invariant every passage in passages { passage.is_in(all) }

    place = all[at].place
    if all[at].kind == :unclosed {
      problems.push(Problem { place, trouble: :bad_mark(:unclosed) })
    }

    if marks.opens_mark(all, at) {
      mark = marks.read_mark(all, at) catch bad {
        problems.push(Problem { place, trouble: :bad_mark(bad.flaw) })
        at = bad.after
        continue
      }

      at = mark.after
      passages.push(:mark(mark))
    } else if all[at].kind == :number {
      run = runs.read_run(all, at)
      at = run.after
      passages.push(:run(run))
    } else {
      at += 1
    }
  }

  passages
}

pub fn read(text: Str) -> Draft {
  all = tokenize(text)
  var catalog = Catalog.new(), problems = List<Problem>()
  passages = find_passages(all, edit problems)
  for passage in passages {
    if passage is :mark(mark) { problems.append(catalog.learn(mark)) }
  }

  var reader = Reader.new(all, catalog)
  for passage in passages {
    match passage {
      :mark(mark) => reader.add_mark(mark)
      :run(run) => reader.add_run(run)
    }
  }

  found = reader.findings
  problems.extend(found.problems)
  problems.append(catalog.borrowing_conflicts(found.borrowings))
  for stray in found.strays {
    if catalog.nearest(stray.label) is some(part) {
      problems.push(Problem { place: stray.place, trouble: :unclear(stray.label, part) })
    }
  }

  problems.sort_by(problem => problem.place)
  Draft { references: found.references, strays: found.strays, catalog, problems }
}
