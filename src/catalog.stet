// The parts that a draft's marks introduce.
import ./marks { Mark, Part }
import ./problems { Problem }
import ./runs { Label }

pub type Catalog {
  // In the order of their marks. If a label is marked twice, the first mark names it.
  pub readonly parts: Map<Label, Part> = Map(),

  // The first part that has each name, leaving out parts with suffixes, since many a lens may have
  // a "front surface".
  by_key: Map<Text, Part> = Map(),
}

pub fn Catalog.new() -> Catalog { Catalog {} }

// Returns true if the words of `ending` are the last ones of `phrase`, or all of them.
pub fn is_ending(ending: Str, phrase: Str) -> Bool {
  phrase.strip_suffix(ending) is some(start) and (start.is_empty() or start.ends_with(" "))
}

// Adds a mark's parts, and returns the ways in which it disagrees with earlier marks.
pub fn Catalog.learn(edit self, mark: Mark) -> List<Problem> {
  var found = List<Problem>()
  namesake = copy @by_key.get(mark.parts[0].key)  // Parts that share a mark may share its name.
  for part in mark.parts {
    if @parts.get(part.label) is some(marked) {
      if not is_ending(part.key, marked.key) {
        found.push(Problem {
          place: part.place,
          trouble: :two_names(part.label, part.name, marked),
        })
      }

      continue
    }

    @parts[part.label] = part
    if not part.label.suffix.is_empty() { continue }

    if namesake is some(marked) {
      found.push(Problem { place: part.place, trouble: :two_numbers(part.label, marked) })
    }

    _ = @by_key.get_or_insert(part.key, part)
  }

  found
}
