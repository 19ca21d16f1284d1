// Divides a draft's numbers into marks, and runs of numbers outside them.
import ./marks { Mark, Part }
import ./problems { Problem }
import ./runs { Run }
import ./tokens { Token, Tokens }

pub type Passage = mark(Mark) | run(Run)

pub spec fn Passage.is_in(self, tokens: [Token]) -> Bool {
  match self {
    :mark(mark) => mark.is_in(tokens)
    :run(run) => run.is_in(tokens)
  }
}

pub spec fn Passage.numbers(self) -> Run {
  match self {
    :mark(mark) => mark.run
    :run(run) => run
  }
}

// Returns the position of the token that follows the passage.
pub fn Passage.after(self) -> Size {
  match self {
    :mark(mark) => mark.after
    :run(run) => run.after
  }
}

pub spec fn are_in_order(passages: [Passage]) -> Bool {
  every j in 0..passages.size {
    every i in 0..j { passages[i].numbers().after <= passages[j].numbers().first }
  }
}

pub spec fn Passage.holds(self, at: Int) -> Bool {
  match self {
    :mark(mark) => mark.open <= at < mark.after
    :run(run) => run.first <= at < run.after
  }
}

pub spec fn Passage.parts(self) -> [Part] {
  if self is :mark(mark) { mark.parts } else { [] }
}

// The problems are the marks that can't be read.
pub data Outline { passages: List<Passage>, problems: List<Problem> }

pub fn outline_of(tokens: Tokens) -> Outline {
  claim every passage in result.passages { passage.is_in(tokens) }
  claim are_in_order(result.passages)

  // No number is skipped.
  claim every at, token in tokens {
    if token.kind == :number and result.problems.is_empty() {
      any passage in result.passages { passage.holds(at) }
    }
  }

  var passages = List<Passage>(), problems = List<Problem>(), at: Size = 0
  while at < tokens.size {
    invariant every passage in passages { passage.is_in(tokens) and passage.numbers().after <= at }
    invariant are_in_order(passages)
    invariant every i in 0..min(at, tokens.size) {
      if tokens[i].kind == :number and problems.is_empty() {
        any passage in passages { passage.holds(i) }
      }
    }

    place = tokens[at].place
    if tokens[at].kind == :unclosed {
      problems.push(Problem { place, trouble: :bad_mark(:unclosed) })
    }

    if marks.opens_mark(tokens, at) {
      mark = marks.read_mark(tokens, at) catch bad {
        problems.push(Problem { place, trouble: :bad_mark(bad.flaw) })
        at = bad.after
        continue
      }

      at = mark.after
      passages.push(:mark(mark))
    } else if tokens[at].kind == :number {
      run = runs.read_run(tokens, at)
      at = run.after
      passages.push(:run(run))
    } else {
      at += 1
    }
  }

  Outline { passages, problems }
}
