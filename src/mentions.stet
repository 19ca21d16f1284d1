// Finds the mentions of parts in a draft. readings.stet decides what each run of numbers stands
// for, and recorder.stet checks its name and keeps the findings.
import ./catalog { Catalog, Name }
import ./entries { Entries }
import ./evidence
import ./findings { Findings, stays_covered }
import ./layout { Layout }
import ./marks { Part }
import ./passages { Passage, are_in_order }
import ./readings { Context }
import ./recorder { Recorder }
import ./references
import ./runs { Label, Run }
import ./tokens { Tokens }

// Each reference is to marked parts, and each passage has had all that it's owed.
pub spec fn is_reading_of(
  found: Findings,
  passages: [Passage],
  tokens: Tokens,
  catalog: Catalog,
  layout: Layout,
) -> Bool {
  require every passage in passages { passage.is_in(tokens) }

  (every reference in found.references {
    reference.is_in(tokens) and reference.is_to_parts(catalog.numbers(), catalog.owners)
  })
    and references.are_in_order(found.references)
    and (every passage in passages { found.covers(passage, tokens, catalog, layout) })
    and every passage in passages {
      every name: Name {
        if passage is :run(run) and evidence.is_called(run, name, tokens, catalog, layout) {
          found.has_compared_all(run.numerals, name, tokens, catalog)
        }
      }
    }
}

// Reads the passages, given the parts that the marks introduce.
pub fn find(passages: [Passage], tokens: Tokens, catalog: Catalog, layout: Layout) -> Findings {
  proved require are_in_order(passages)
  proved require every passage in passages {
    passage.is_in(tokens) and every part in passage.parts() { catalog.parts.has(part.label) }
  }

  claim is_reading_of(result, passages, tokens, catalog, layout)

  found = read_in_turn(passages, tokens, catalog, layout, Map())

  // A suffix's other names may come before the place where it goes by a relative's.
  borrowed = found.first_borrowings()
  has_more_to_show = found.strays.any(stray => borrowed.has(stray.label))
    or (found.problems.size > 0 and borrowed.size > 0)
  if has_more_to_show { read_in_turn(passages, tokens, catalog, layout, borrowed) } else { found }
}

// `borrowed` has the unmarked labels that are known to go by a relative's name.
fn read_in_turn(
  passages: [Passage],
  tokens: Tokens,
  catalog: Catalog,
  layout: Layout,
  borrowed: Map<Label, Part>,
) -> Findings {
  proved require are_in_order(passages)
  proved require every passage in passages {
    passage.is_in(tokens) and every part in passage.parts() { catalog.parts.has(part.label) }
  }

  claim is_reading_of(result, passages, tokens, catalog, layout)

  entries = Entries(passages, tokens, catalog)
  var recorder = Recorder(tokens, catalog, borrowed)
  for index, passage in passages {
    invariant recorder.is_before(if index == 0 { 0 } else { passages[index - 1].numbers().after })
    invariant every i in 0..index {
      recorder.findings.covers(passages[i], tokens, catalog, layout)
    }

    invariant every passage in passages[..index] {
      every name: Name {
        if passage is :run(run) and evidence.is_called(run, name, tokens, catalog, layout) {
          recorder.findings.has_compared_all(run.numerals, name, tokens, catalog)
        }
      }
    }

    // Reading a passage only adds to the findings, so the earlier ones keep what they were owed.
    spec before = recorder.findings
    add_passage(edit recorder, passage, layout, entries)
    prove every done in passages {
      every name: Name {
        if before.has_compared_all(done.numbers().numerals, name, tokens, catalog) {
          recorder.findings.has_compared_all(done.numbers().numerals, name, tokens, catalog)
        }
      }
    }

    prove every i in 0..index {
      recorder.findings.covers(passages[i], tokens, catalog, layout)
    } by {
      stays_covered(
        before,
        recorder.findings,
        passage.numbers().first,
        passages[i],
        tokens,
        catalog,
        layout,
      )
    }
  }

  prove every reference in recorder.findings.references {
    reference.is_to_parts(catalog.numbers(), catalog.owners)
  } by {
    references.order_of_numbers_is_ignored(
      reference,
      recorder.numbers,
      catalog.numbers(),
      catalog.owners,
    )
  }

  recorder.findings
}

fn add_passage(edit recorder: Recorder, passage: Passage, layout: Layout, entries: Entries) {
  proved require passage.is_in(recorder.tokens) and recorder.is_before(passage.numbers().first)
  proved require every part in passage.parts() { recorder.catalog.parts.has(part.label) }
  claim recorder.findings.covers(passage, recorder.tokens, recorder.catalog, layout)
  claim every name: Name {
    if passage is :run(run)
        and evidence.is_called(run, name, recorder.tokens, recorder.catalog, layout) {
      recorder.has_compared(run.numerals, name)
    }
  }

  claim recorder.findings.adds_to(old recorder.findings, passage.numbers().first)
    and recorder.is_before(passage.numbers().after)

  match passage {
    :mark(mark) => recorder.add_mark(mark)
    :run(run) => add_run(edit recorder, run, layout, entries)
  }
}

fn add_run(edit recorder: Recorder, run: Run, layout: Layout, entries: Entries) {
  proved require run.is_in(recorder.tokens)
  proved require recorder.is_before(run.first)
  claim every name: Name {
    if evidence.is_called(run, name, recorder.tokens, recorder.catalog, layout) {
      recorder.has_compared(run.numerals, name)
    }
  }

  claim if evidence.is_named(run, recorder.tokens, recorder.catalog, layout) {
    recorder.findings.has_seen(run.numerals[0])
  }

  claim recorder.findings.adds_to(old recorder.findings, run.first)
  claim every numeral in run.numerals {
    if evidence.is_not_a_part(numeral, run, recorder.tokens, recorder.catalog) {
      recorder.is_before(numeral.at)
    }
  }

  claim recorder.is_before(run.after)

  context = Context(run, recorder.tokens, recorder.catalog, layout, entries)
  recorder.add_reading(run, context.phrase, context.reading(entries))
}
