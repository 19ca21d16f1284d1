// Rewrites a draft with new numbers, or refuses to.
import ./catalog { Catalog }
import ./draft { Draft }
import ./edits { Edit }
import ./families { Positive, Roster, Steps }
import ./numbering { Numbering, kept_parts_stay }
import ./problems { Problem }
import ./references { Range, Reference, Site }
import ./runs { Label, spelled }
import ./tokens { Place, quoted, tokenize }

pub type Refusal =
  | unsettled(List<Problem>)
  | numbers_too_large
  | no_such_part(Int)
  | kept_among(head: Size, other: Size)  // Two kept families overlap.

pub data Renumbered {
  text: Text,
  before: Draft,
  numbering: Numbering,
  changes: ProofOnly<List<Edit>>,
}

// Numbers the families in the order of their heads' marks, but for those with a number to `keep`.
pub fn renumber(text: Str, start: Positive, step: Positive, keep: [Int] = []) -> Renumbered {
  // A draft with a problem is left for its author, and no draft is given one.
  claim if succeeds { draft.read(text).problems.is_empty() }
  claim if succeeds { draft.read(result.text).problems.is_empty() }

  // This one holds only because it's checked on every call.
  claim if succeeds {
    first_misread(draft.read(text), draft.read(result.text), result.numbering) is none
  }

  claim if succeeds { identical(result.before, draft.read(text)) }

  // The marked parts are numbered as asked.
  claim if succeeds {
    result.numbering.roster.order == draft.read(text).catalog.numbers()
      and identical(result.numbering.roster.owners, draft.read(text).catalog.owners)
      and result.numbering.steps == Steps { start, step }
      and every number: Size { result.numbering.roster.kept.has(number) == keep.has(number) }
  }

  // Each number to keep is a part's, and is written as it was wherever that part is referred to.
  claim if succeeds {
    every number in keep {
      Size.of(number) is some(own)
        and draft.read(text).catalog.has_number(own)
        and result.numbering.new_number(own) == number
    }
  }

  // Each reference is renumbered, and no other byte changes.
  claim if succeeds {
    result.text.bytes == edits.edited(text, result.changes, text.size)
  }

  claim if succeeds {
    renumber_all(result.changes, draft.read(text).references, text, result.numbering)
  }

  // No number in a `{=…}` changes, and nor does a range that's written out take one in.
  claim if succeeds {
    every reference in draft.read(text).references { reference.avoids_exempt(text) }
  }

  before = draft.read(text)
  if not before.problems.is_empty() { fail Refusal.unsettled(before.problems) }

  kept =
    keep.map(number => part_number(number, before.catalog) else fail Refusal.no_such_part(number))
  roster = Roster { order: before.catalog.numbers(), owners: before.catalog.owners, kept }
  if families.first_overlap(roster) is some((head, other)) { fail Refusal.kept_among(head, other) }

  numbering = Numbering.new(roster, Steps { start, step }) else fail Refusal.numbers_too_large
  prove every number in numbering.roster.kept { numbering.new_number(number) == number } by {
    kept_parts_stay(numbering, number)
  }

  clashes = before.strays
    .filter(stray => numbering.gives_out(stray.label.number))
    .map(stray => Problem { place: stray.place, trouble: :clash(stray.label) })
  if not clashes.is_empty() { fail Refusal.unsettled(clashes) }

  changes = edits_for(before.references, text, numbering)
  rewritten = edits.apply(text, changes)

  // Reading a draft is a matter of English, so make sure that the new one reads as the old one did.
  after = draft.read(rewritten)
  if after.problems.first() is some(problem) {
    fail misread_at(old_place(problem.place, text, rewritten, changes))
  }

  if first_misread(before, after, numbering) is some(misreading) {
    fail misread_at(match misreading {
      :lost(place) => place
      :gained(place) => old_place(place, text, rewritten, changes)
      :either(lost, gained) => min(lost, old_place(gained, text, rewritten, changes))
    })
  }

  Renumbered { text: rewritten, before, numbering, changes: proof_only(changes) }
}

// Returns none unless a marked part has the number.
fn part_number(number: Int, catalog: Catalog) -> Size? {
  size = try Size.of(number)
  if catalog.nearest(Label { number: size }) is none { none } else { size }
}

fn misread_at(place: Place) -> Refusal { :unsettled([Problem { place, trouble: :misread }]) }

// Returns the place in `text` of the word or number that's at `place` once it's rewritten.
fn old_place(place: Place, text: Str, rewritten: Str, changes: [Edit]) -> Place {
  proved require edits.fit(changes, text)

  var at: Size = 0
  for token in tokenize(rewritten) {
    if token.place <= place { at = token.start }
  }

  old_at = edits.origin(changes, at)
  var found = Place { line: 1, column: 1 }
  for token in tokenize(text) {
    if token.start <= old_at { found = token.place }
  }

  found
}

pub fn new_label(label: Label, numbering: Numbering) -> Label {
  proved require numbering.roster.order.has(label.number)

  numbering.renumbered(label) else panic("a reference is to a marked number")
}

// How `label` is written at `site` once it's renumbered.
spec fn relabeled(site: Site, label: Label, numbering: Numbering) -> [u8] {
  quoted(spelled(numbering.new_number(label.number), label.suffix.bytes), site.quotes)
}

// The range's first `count` members, renumbered and in their old order, as in "10, 14 and 12".
spec fn listed(range: Range, count: Int, numbering: Numbering) -> [u8] {
  if not (0 < count <= range.members.size) { return [] }

  last = relabeled(range.from, range.members[count - 1], numbering)
  if count == 1 { return last }

  joiner = if count == range.members.size and range.takes_and { " and " } else { ", " }
  listed(range, count - 1, numbering) + joiner + last
}

// With its ends' new numbers, it means just its own parts, in their old order.
spec fn can_be_kept(range: Range, numbering: Numbering) -> Bool {
  range.from.label.number == range.to.label.number
    or numbering.is_unbroken(range.members.map(member => member.number))
}

// The edit covers just the reference. It gives each part its new number, and either keeps what's
// between a range's ends or writes the range out.
spec fn renumbers(change: Edit, reference: Reference, text: [u8], numbering: Numbering) -> Bool {
  change.start == reference.first().start
    and change.end == reference.last().end
    and match reference {
      :single(site) => change.replacement.bytes == relabeled(site, site.label, numbering)
      :range(range) => change.replacement.bytes
        == if can_be_kept(range, numbering) {
          relabeled(range.from, range.from.label, numbering)
            + (text.slice(range.from.end, range.to.start) else [])
            + relabeled(range.to, range.to.label, numbering)
        } else {
          listed(range, range.members.size, numbering)
        }
    }
}

spec fn renumber_all(
  changes: [Edit],
  references: [Reference],
  text: [u8],
  numbering: Numbering,
) -> Bool {
  changes.size == references.size
    and every i in 0..references.size { renumbers(changes[i], references[i], text, numbering) }
}

fn edits_for(references: [Reference], text: Str, numbering: Numbering) -> List<Edit> {
  proved require every reference in references {
    reference.spans(text) and reference.is_to_parts(numbering.roster.order, numbering.roster.owners)
  }

  claim renumber_all(result, references, text, numbering)

  references.map(reference => edit_for(reference, text, numbering))
}

fn relabel(site: Site, label: Label, numbering: Numbering) -> Text {
  proved require numbering.roster.order.has(label.number)
  claim result.bytes == relabeled(site, label, numbering)

  site.written(new_label(label, numbering))
}

fn edit_for(reference: Reference, text: Str, numbering: Numbering) -> Edit {
  proved require reference.spans(text)
    and reference.is_to_parts(numbering.roster.order, numbering.roster.owners)
  claim renumbers(result, reference, text, numbering)

  replacement = match reference {
    :single(site) => relabel(site, site.label, numbering)
    :range(range) if not stays_a_range(range, numbering) => written_out(range, numbering)
    :range(Range { from, to, .. }) => relabel(from, from.label, numbering)
      + text[from.end..to.start]
      + relabel(to, to.label, numbering)
  }

  Edit { start: reference.first().start, end: reference.last().end, replacement }
}

fn stays_a_range(range: Range, numbering: Numbering) -> Bool {
  proved require Reference.range(range).is_to_parts(numbering.roster.order, numbering.roster.owners)
  claim result == can_be_kept(range, numbering)

  range.from.label.number == range.to.label.number
    or numbering.keeps_range(range.members.map(member => member.number))
}

// The members keep their order, since a "respectively" may depend on it.
fn written_out(range: Range, numbering: Numbering) -> Text {
  proved require every member in range.members { numbering.roster.order.has(member.number) }
  claim result.bytes == listed(range, range.members.size, numbering)

  var text = ""
  for index, member in range.members {
    // The members so far are written, each after its comma or "and".
    invariant text.bytes == listed(range, index, numbering)

    is_last = index == range.members.size - 1
    if index > 0 {
      text.add(if is_last and range.takes_and { " and " } else { ", " })
    }

    text.add(relabel(range.from, member, numbering))
  }

  text
}

fn mentions_in(found: Draft) -> List<(Label, Place)> {
  claim every (label, _) in result {
    any reference in found.references { reference.labels().has(label) }
  }

  found.references.flat_map(reference => {
    reference.labels().map(label => (label, reference.first().place))
  })
}

// A lost mention's place is in the old draft, and a gained one's is in the new.
type Misreading = lost(Place) | gained(Place) | either(lost: Place, gained: Place)

// Returns where the new draft first doesn't refer to the part that the old one did.
fn first_misread(before: Draft, after: Draft, numbering: Numbering) -> Misreading? {
  proved require before.refers_to(numbering.roster.order)

  expected = mentions_in(before)
  actual = mentions_in(after)
  for index, (label, place) in expected {
    (found, found_place) = actual.get(index) else return :lost(place)
    if found != new_label(label, numbering) { return :either(place, found_place) }
  }

  :gained(try actual.get(expected.size)?.1)
}
