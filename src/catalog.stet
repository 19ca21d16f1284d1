// The parts that a draft's marks introduce.
import ./english
import ./marks { Flaw, Mark, Part }
import ./passages { Passage }
import ./problems { Problem, Tie, Trouble }
import ./references { Owners }
import ./runs { Label, Numeral }
import ./tokens { Place }

pub type Catalog {
  // In the order of their marks. If a label is marked twice, the first mark names it.
  pub readonly parts: Map<Label, Part> = Map(),

  // Each label's first mark with "of", even if something is wrong with it.
  pub readonly ties: Map<Label, Tie> = Map(),

  // Just the ties that nothing is wrong with.
  pub readonly owners: Owners = Map(),

  // The first part that has each name, leaving out parts with suffixes, since many a lens may have
  // a "front surface".
  by_key: Map<Text, Part> = Map(),

  // The parts that have each number, such as 12, 12a and 12b.
  by_number: Map<Size, List<Part>> = Map(),

  // Every name, and every way to shorten one by leaving out its first words.
  endings: Set<Text> = Set(),

  // No name has more words than this.
  pub readonly most_words: Size = 0,
}
  // The relatives are just the marked parts.
  claim every label, part in @parts { part.label == label and @by_number.has(label.number) }
  claim every number, relatives in @by_number {
    relatives.size > 0
      and every part in relatives { part.label.number == number and @parts.has(part.label) }
  }

  claim every member, owner in @owners {
    owner < member
      and @by_number.has(member)
      and @by_number.has(owner)
      and @ties.get(Label { number: member })?.owner == Label { number: owner }
  }

// Some marked part has this number, with or without a suffix.
pub spec fn Catalog.has_number(self, number: Size) -> Bool { @by_number.has(number) }

// `short` is the name `full`, or that name without some of its first words.
pub spec fn is_short_for(short: [u8], full: [u8]) -> Bool {
  short == full or full.ends_with(" " + short)
}

// The name isn't the part's, even allowing for a shortened one.
pub spec fn Name.differs_from(self, part: Part) -> Bool {
  adds_word = any word in @qualifiers {
    not (" " + part.key.bytes + " ").contains(" " + word.bytes + " ")
  }

  @is_other_kind(part)
    or (@key != ""
      and @key != part.key
      and (adds_word or not is_short_for(@key.bytes, part.key.bytes)))
}

// One of the problems shows a label's use at `place`, together with the `other` use.
pub spec fn shows_both(problems: [Problem], label: Label, place: Place, other: Part) -> Bool {
  any problem in problems {
    problem.place == place
      and problem.trouble is :two_names(shown, _, marked)
      and shown == label
      and marked == other
  }
}

// The part's label is known, and if it was first marked with another name, both places are shown.
pub spec fn Catalog.accounts_for(self, part: Part, problems: [Problem]) -> Bool {
  @parts.get(part.label) is some(first)
    and (is_short_for(part.key.bytes, first.key.bytes)
      or shows_both(problems, part.label, part.place, first))
}

// The part is a member of `owner`, unless there's a problem. If it was first given another owner,
// both places are shown.
spec fn Catalog.accounts_for_tie(self, part: Part, owner: Label, problems: [Problem]) -> Bool {
  @ties.get(part.label) is some(first)
    and (problems.size > 0 or @owners.get(part.label.number) == owner.number)
    and (first.owner == owner or any problem in problems {
      problem.place == part.place and problem.trouble == :two_owners(part.label, owner, first)
    })
}

pub spec fn Catalog.accounts_for_owner(self, mark: Mark, problems: [Problem]) -> Bool {
  owner = mark.owner else return true
  every part in mark.parts { @accounts_for_tie(part, owner, problems) }
}

// The mark gives the label that owner, at that place.
pub spec fn makes_tie(mark: Mark, label: Label, tie: Tie) -> Bool {
  mark.owner == tie.owner
    and any part in mark.parts { part.label == label and part.place == tie.place }
}

pub fn Catalog.new() -> Catalog {
  claim result.parts.is_empty() and result.ties.is_empty()

  Catalog {}
}

// Returns true if the words of `ending` are the last ones of `phrase`, or all of them.
fn is_ending(ending: Str, phrase: Str) -> Bool {
  claim result == is_short_for(ending.bytes, phrase.bytes)

  phrase.strip_suffix(ending) is some(start) and (start.is_empty() or start.ends_with(" "))
}

// Adds a mark's parts, and returns a problem for each that an earlier mark gave another name.
pub fn Catalog.learn(edit self, mark: Mark) -> List<Problem> {
  claim every part in mark.parts { @accounts_for(part, result) }

  // A label's first mark names it for good.
  claim every label, first in (old self).parts { @parts.get(label) == first }
  claim every label, first in @parts { (old self).parts.has(label) or mark.parts.has(first) }

  var found = List<Problem>()
  for index, part in mark.parts {
    invariant every label, first in (old self).parts { @parts.get(label) == first }
    invariant every label, first in @parts { (old self).parts.has(label) or mark.parts.has(first) }
    invariant every done in mark.parts[..index] { @accounts_for(done, found) }

    endings = endings_of(part.key)
    @most_words = max(@most_words, endings.size)
    @endings.extend(endings)
    if @parts.get(part.label) is some(marked) {
      if not is_ending(part.key, marked.key) {
        found.push(Problem {
          place: part.place,
          trouble: :two_names(part.label, part.name, marked),
        })
      }

      continue
    }

    @parts[part.label] = part
    @by_number.get_or_insert(part.label.number, []).push(part)
    if part.label.suffix.is_empty() { _ = @by_key.get_or_insert(part.key, part) }
  }

  found
}

// Returns what keeps the mark's parts from being members of `owner`.
fn Catalog.flaw_of_tie(self, mark: Mark, owner: Label) -> Flaw? {
  if mark.has_suffix() { return :suffixed }
  if not @parts.has(owner) { return :no_owner }
  if mark.parts.any(part => part.label.number <= owner.number) { :below_owner } else { none }
}

// Adds the owner that a mark gives its parts, and returns what's wrong with that. The owner may be
// marked later, so every mark has to be learned first.
pub fn Catalog.learn_owner(edit self, mark: Mark) -> List<Problem> {
  proved require every part in mark.parts { @parts.has(part.label) }
  claim @accounts_for_owner(mark, result)

  // A label's first mark with an owner gives it for good.
  claim every label, first in (old self).ties { @ties.get(label) == first }
  claim every label, first in @ties {
    (old self).ties.get(label) == first or makes_tie(mark, label, first)
  }

  claim every member, owner in (old self).owners { @owners.get(member) == owner }

  var found = List<Problem>()
  owner = mark.owner else return found
  flaw = @flaw_of_tie(mark, owner)
  if flaw is some(reason) {
    found.push(Problem { place: mark.place, trouble: :bad_mark(reason) })
  }

  for index, part in mark.parts {
    invariant every label, first in (old self).ties { @ties.get(label) == first }
    invariant every label, first in @ties {
      (old self).ties.get(label) == first or makes_tie(mark, label, first)
    }

    invariant every member, number in (old self).owners { @owners.get(member) == number }
    invariant flaw is none or found.size > 0
    invariant every done in mark.parts[..index] { @accounts_for_tie(done, owner, found) }

    first = copy @ties.get_or_insert(part.label, Tie { owner, place: part.place })
    if first.owner != owner {
      found.push(Problem { place: part.place, trouble: :two_owners(part.label, owner, first) })
    } else if flaw is none {
      @owners[part.label.number] = owner.number
    }
  }

  found
}

// Returns none unless the label is a member's. A suffix such as 111a isn't a member.
pub fn Catalog.owner_of(self, label: Label) -> Size? {
  if label.suffix.is_empty() { @owners.get(label.number) } else { none }
}

// Returns a problem for each part that has the name of one from an earlier mark, unless they're
// members of different owners. Every mark's owner has to be learned first.
pub fn Catalog.namesake_conflicts(self, passages: [Passage]) -> List<Problem> {
  // The first part that has each name, for each owner and for none.
  var found = List<Problem>(), firsts = Map<(Text, Label?), Part>()
  for passage in passages {
    :mark(mark) = passage else continue
    for part in mark.parts {
      if not part.label.suffix.is_empty() or @parts.get(part.label) != part { continue }

      owner = @ties.get(part.label)?.owner
      sibling = copy firsts.get_or_insert((part.key, owner), part)
      first: Part = if owner is none {
        @by_key.get(part.key) else sibling
      } else if firsts.get((part.key, none)) is some(unowned) and unowned.place < sibling.place {
        unowned
      } else {
        sibling
      }

      // Parts that share a mark may share its name.
      if first.place < mark.place {
        found.push(Problem { place: part.place, trouble: :two_numbers(part.label, first) })
      }
    }
  }

  found
}

// Returns a name, and every way to shorten it by leaving out its first words.
pub fn endings_of(key: Str) -> List<Text> {
  var endings: List<Text> = [key]
  for at, byte in key.bytes {
    if byte == ' ' { endings.push(key[at + 1..]) }
  }

  endings
}

// Returns each number once, in the order of the marks.
pub fn Catalog.numbers(self) -> List<Size> {
  claim every number: Size { result.has(number) == @has_number(number) }
  claim every j in 0..result.size {
    every i in 0..j { result[i] != result[j] }
  }

  @by_number.keys()
}

pub fn Catalog.knows_ending(self, key: Str) -> Bool { @endings.has(key) }

// Returns the part with this label, or else the first one that has its number.
pub fn Catalog.nearest(self, label: Label) -> read Part? {
  claim (result is not none) == @has_number(label.number)
  claim if @parts.get(label) is some(marked) { result == marked }

  @parts.get(label) else @by_number.get(label.number)?.first()
}

// What a mention calls a part. In "the rear element", if no mark says "rear element", the key is
// "element" and "rear" is a qualifier. A mention like "reference numeral 12" has an empty key.
// So has "the mirror part", whose `kind` is "mirror" if that's a marked noun.
pub data Name { text: Text, key: Text, qualifiers: List<Text> = [], kind: Text? = none }

fn Name.is_like(self, other: Name) -> Bool {
  @key == other.key and @qualifiers == other.qualifiers and @kind == other.kind
}

// Returns true if the name's kind is a noun that isn't in the part's name.
fn Name.is_other_kind(self, part: Part) -> Bool {
  @kind is some(noun) and not part.key.split(' ').any(word => english.singular(word) == noun)
}

// A name fits a part if it's the part's whole name, whatever comes before it, or is a shortened
// name that adds nothing.
fn Name.fits(self, part: Part) -> Bool {
  claim result == not @differs_from(part)

  if @is_other_kind(part) { return false }
  if @key.is_empty() or @key == part.key { return true }
  if not is_ending(@key, part.key) { return false }

  @qualifiers.all(word => " {part.key} ".contains(" {word} "))
}

// Returns true if the name fits a part that has this number, with or without a suffix.
pub fn Catalog.has_part_called(self, name: Name, number: Size) -> Bool {
  @by_number.get(number) is some(relatives) and relatives.any(part => name.fits(part))
}

// Returns what's wrong with using this name and this label together. A label that isn't marked may
// go by a relative's name, as in "lenses 12a and 12b" after `{lens 12}`.
pub fn Catalog.disagreement(self, name: Name, label: Label) -> Trouble? {
  claim if result is none { @has_number(label.number) }
  claim if @parts.get(label) is some(marked) {
    if name.differs_from(marked) {
      result == :two_names(label, name.text, marked)
    } else {
      result is none
    }
  }

  if @parts.get(label) is some(marked) {
    return if name.fits(marked) { none } else { :two_names(label, name.text, marked) }
  }

  if @has_part_called(name, label.number) { return none }

  if name.qualifiers.is_empty() and @by_key.get(name.key) is some(marked) {
    return :two_numbers(label, marked)
  }

  :unmarked(label, name.text)
}

// Returns true if the numeral is a part's label, and the name is that part's.
pub fn Catalog.agrees(self, name: Name, numeral: Numeral) -> Bool {
  numeral.label is some(label) and @disagreement(name, label) is none
}

// A mention of a label that has no mark of its own, and so goes by a relative's name.
pub data Borrowing { label: Label, name: Name, place: Place }

// Returns the mention as the other half of a conflict.
pub fn Borrowing.as_part(self) -> Part {
  claim result.place == @place

  Part { label: @label, name: @name.text, key: @name.key, place: @place }
}

// Two mentions give one label names that no one part has.
pub spec fn Catalog.at_odds(self, a: Borrowing, b: Borrowing) -> Bool {
  a.label == b.label
    and @by_number.get(a.label.number) is some(relatives)
    and every part in relatives { a.name.differs_from(part) or b.name.differs_from(part) }
}

// One of the problems shows `later`, together with one of the `others` that it's at odds with.
pub spec fn Catalog.shows_odds(
  self,
  problems: [Problem],
  later: Borrowing,
  others: [Borrowing],
) -> Bool {
  any problem in problems {
    problem.place == later.place
      and problem.trouble is :two_names(_, _, shown)
      and any other in others { other.place == shown.place and @at_odds(other, later) }
  }
}

fn Catalog.are_at_odds(self, a: Borrowing, b: Borrowing) -> Bool {
  claim result == @at_odds(a, b)

  a.label == b.label
    and @by_number.get(a.label.number) is some(relatives)
    and not relatives.any(part => a.name.fits(part) and b.name.fits(part))
}

// Returns a problem for each mention that's at odds with an earlier one.
pub fn Catalog.borrowing_conflicts(self, borrowings: [Borrowing]) -> List<Problem> {
  claim every j in 0..borrowings.size {
    every i in 0..j {
      if @at_odds(borrowings[i], borrowings[j]) { @shows_odds(result, borrowings[j], borrowings) }
    }
  }

  var found = List<Problem>(), firsts = Map<Label, List<Borrowing>>()
  for index, later in borrowings {
    invariant every label, kept in firsts {
      every first in kept { first.label == label and borrowings.has(first) }
    }

    invariant every done in borrowings[..index] {
      firsts.get(done.label) is some(kept) and any first in kept { first.name.is_like(done.name) }
    }

    invariant every j in 0..index {
      every i in 0..j {
        if @at_odds(borrowings[i], borrowings[j]) { @shows_odds(found, borrowings[j], borrowings) }
      }
    }

    edit earlier = firsts.get_or_insert(later.label, [])
    if earlier.first_where(first => @are_at_odds(first, later)) is some(first) {
      found.push(Problem {
        place: later.place,
        trouble: :two_names(later.label, later.name.text, first.as_part()),
      })
    }

    if not earlier.any(first => first.name.is_like(later.name)) { earlier.push(later) }
  }

  found
}
