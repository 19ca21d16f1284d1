// Rewrites a draft with new numbers, or refuses to.
import ./draft { Draft }
import ./edits { Edit }
import ./numbering { Numbering, Positive }
import ./problems { Problem }
import ./references { Range, Reference, Site }
import ./runs { Label }
import ./tokens { Place }

pub type Refusal = unsettled(List<Problem>) | numbers_too_large

pub data Renumbered { text: Text, before: Draft, numbering: Numbering }

// Numbers the parts in the order of their marks.
pub fn renumber(text: Str, start: Positive, step: Positive) -> Renumbered {
  // A draft with a problem is left for its author, and no draft is given one.
  claim if succeeds { draft.read(text).problems.is_empty() }
  claim if succeeds { draft.read(result.text).problems.is_empty() }

  before = draft.read(text)
  if not before.problems.is_empty() { fail Refusal.unsettled(before.problems) }

  numbering =
    Numbering.new(before.catalog.numbers(), start, step) else fail Refusal.numbers_too_large
  clashes = before.strays
    .filter(stray => numbering.gives_out(stray.label.number))
    .map(stray => Problem { place: stray.place, trouble: :clash(stray.label) })
  if not clashes.is_empty() { fail Refusal.unsettled(clashes) }

  changes = before.references.flat_map(reference => edits_for(reference, numbering))
  rewritten = edits.apply(text.bytes, changes).into_text() else panic("edits replace whole tokens")

  // Reading a draft is a matter of English, so make sure that the new one reads as the old one did.
  after = draft.read(rewritten)
  if after.problems.first() is some(problem) { fail misread_at(problem.place) }
  if first_misread(before, after, numbering) is some(place) { fail misread_at(place) }

  Renumbered { text: rewritten, before, numbering }
}

fn misread_at(place: Place) -> Refusal { :unsettled([Problem { place, trouble: :misread }]) }

pub fn new_label(label: Label, numbering: Numbering) -> Label {
  numbering.renumbered(label) else panic("a reference is to a marked number")
}

fn replace_span(start: Size, end: Size, text: Str) -> Edit {
  Edit { start, end, replacement: copy text.bytes }
}

fn relabel(site: Site, numbering: Numbering) -> Edit {
  replace_span(site.start, site.end, site.written(new_label(site.label, numbering)))
}

fn edits_for(reference: Reference, numbering: Numbering) -> List<Edit> {
  match reference {
    :single(site) => [relabel(site, numbering)]
    :range(range) => edits_for_range(range, numbering)
  }
}

fn edits_for_range(range: Range, numbering: Numbering) -> List<Edit> {
  members = range.members.map(member => new_label(member, numbering))
  is_one_family = range.from.label.number == range.to.label.number
  if is_one_family or numbering.is_consecutive(members.map(member => member.number)) {
    return [relabel(range.from, numbering), relabel(range.to, numbering)]
  }

  // The members keep their order, since a "respectively" may depend on it.
  written = members.map(member => range.from.written(member))
  last = written.size - 1
  leading = written[..last].join(", ")
  joiner = if range.takes_and { " and " } else { ", " }
  [replace_span(range.from.start, range.to.end, "{leading}{joiner}{written[last]}")]
}

fn mentions_in(found: Draft) -> List<(Label, Place)> {
  found.references.flat_map(reference => {
    reference.labels().map(label => (label, reference.first().place))
  })
}

// Returns the first place at which the new draft doesn't refer to the part that the old one did.
fn first_misread(before: Draft, after: Draft, numbering: Numbering) -> Place? {
  expected = mentions_in(before)
  actual = mentions_in(after)
  for index, (label, place) in expected {
    if actual.get(index)?.0 != new_label(label, numbering) { return place }
  }

  actual.get(expected.size)?.1
}
