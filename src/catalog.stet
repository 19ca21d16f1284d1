// The parts that a draft's marks introduce.
import ./marks { Mark, Part }
import ./problems { Problem, Trouble }
import ./runs { Label }
import ./tokens { Place }

pub type Catalog {
  // In the order of their marks. If a label is marked twice, the first mark names it.
  pub readonly parts: Map<Label, Part> = Map(),

  // The first part that has each name, leaving out parts with suffixes, since many a lens may have
  // a "front surface".
  by_key: Map<Text, Part> = Map(),

  // The parts that have each number, such as 12, 12a and 12b.
  families: Map<Size, List<Part>> = Map(),

  // Every name, and every way to shorten one by leaving out its first words.
  endings: Set<Text> = Set(),
}

pub fn Catalog.new() -> Catalog { Catalog {} }

// Returns true if the words of `ending` are the last ones of `phrase`, or all of them.
fn is_ending(ending: Str, phrase: Str) -> Bool {
  phrase.strip_suffix(ending) is some(start) and (start.is_empty() or start.ends_with(" "))
}

// Adds a mark's parts, and returns the ways in which it disagrees with earlier marks.
pub fn Catalog.learn(edit self, mark: Mark) -> List<Problem> {
  var found = List<Problem>()

  // These are looked up first, because parts that share a mark may share its name.
  namesakes = mark.parts.map(part => copy @by_key.get(part.key))
  for index, part in mark.parts {
    @add_endings(part.key)
    if @parts.get(part.label) is some(marked) {
      if not is_ending(part.key, marked.key) {
        found.push(Problem {
          place: part.place,
          trouble: :two_names(part.label, part.name, marked),
        })
      }

      continue
    }

    @parts[part.label] = part
    @families.get_or_insert(part.label.number, []).push(part)
    if not part.label.suffix.is_empty() { continue }

    if namesakes[index] is some(marked) {
      found.push(Problem { place: part.place, trouble: :two_numbers(part.label, marked) })
    }

    _ = @by_key.get_or_insert(part.key, part)
  }

  found
}

fn Catalog.add_endings(edit self, key: Str) {
  @endings.add(key)
  for at, byte in key.bytes {
    if byte == ' ' { @endings.add(key[at + 1..]) }
  }
}

// Returns each number once, in the order of the marks.
pub fn Catalog.numbers(self) -> List<Size> { @families.keys() }

pub fn Catalog.knows_ending(self, key: Str) -> Bool { @endings.has(key) }

// Returns the part with this label, or else the first one that has its number.
pub fn Catalog.nearest(self, label: Label) -> read Part? {
  @parts.get(label) else @families.get(label.number)?.first()
}

// What a mention calls a part. In "the rear element", if no mark says "rear element", the key is
// "element" and the qualifier is "rear". A mention like "reference numeral 12" has an empty key.
pub data Name { text: Text, key: Text, qualifier: Text? = none }

fn Name.is_like(self, other: Name) -> Bool { @key == other.key and @qualifier == other.qualifier }

// A name fits a part if it's the part's whole name, whatever comes before it, or is a shortened
// name that adds nothing.
fn Name.fits(self, part: Part) -> Bool {
  if @key.is_empty() or @key == part.key { return true }
  if not is_ending(@key, part.key) { return false }

  some(qualifier) = @qualifier else return true
  " {part.key} ".contains(" {qualifier} ")
}

// Returns what's wrong with using this name and this label together. A label that isn't marked may
// go by a relative's name, as in "lenses 12a and 12b" after `{lens 12}`.
pub fn Catalog.disagreement(self, name: Name, label: Label) -> Trouble? {
  if @parts.get(label) is some(marked) {
    return if name.fits(marked) { none } else { :two_names(label, name.text, marked) }
  }

  if @families.get(label.number) is some(family) and family.any(part => name.fits(part)) {
    return none
  }

  if name.qualifier is none and @by_key.get(name.key) is some(marked) {
    return :two_numbers(label, marked)
  }

  :unmarked(label, name.text)
}

// A mention of a label that has no mark of its own, and so goes by a relative's name.
pub data Borrowing { label: Label, name: Name, place: Place }

// Returns true if two mentions give one label names that no one part has.
fn Catalog.are_at_odds(self, a: Borrowing, b: Borrowing) -> Bool {
  a.label == b.label
    and @families.get(a.label.number) is some(family)
    and not family.any(part => a.name.fits(part) and b.name.fits(part))
}

// Returns a problem for each mention that's at odds with an earlier one.
pub fn Catalog.borrowing_conflicts(self, borrowings: [Borrowing]) -> List<Problem> {
  var found = List<Problem>(), firsts = Map<Label, List<Borrowing>>()
  for later in borrowings {
    edit earlier = firsts.get_or_insert(later.label, [])
    if earlier.first_where(first => @are_at_odds(first, later)) is some(first) {
      other = Part {
        label: first.label,
        name: first.name.text,
        key: first.name.key,
        place: first.place,
      }

      found.push(Problem {
        place: later.place,
        trouble: :two_names(later.label, later.name.text, other),
      })
    }

    if not earlier.any(first => first.name.is_like(later.name)) { earlier.push(later) }
  }

  found
}
