// The places where a draft refers to parts.
import ./runs { Label, spelled }
import ./tokens { Place, Quotes, Token, is_outside_exempt, keeps_exempt_apart, quoted }

// A label where it's written. `at` is the position of its token. `start` and `end` count bytes, and
// take in any quotation marks.
pub data Site { label: Label, at: Size, start: Size, end: Size, place: Place, quotes: Quotes? }

// The site is one whole number of the draft, which spells its label.
pub spec fn Site.is_in(self, tokens: [Token]) -> Bool {
  tokens.get(@at) is some(token)
    and token.kind == :number
    and token.start == @start
    and token.end() == @end
    and token.text.bytes == quoted(spelled(@label.number, @label.suffix.bytes), @quotes)
}

// Returns `label` as it would be written at this site.
pub fn Site.written(self, label: Label) -> Text {
  claim result.bytes == quoted(spelled(label.number, label.suffix.bytes), @quotes)

  quotes = @quotes else return label.text()
  "{quotes.open}{label}{quotes.close}"
}

// `members` are the labels that the range takes in, ends included. A range that's written out gets
// an "and" before its last member if `takes_and` is set.
pub data Range { from: Site, to: Site, members: List<Label>, takes_and: Bool }

pub type Reference = single(Site) | range(Range)

pub fn Reference.first(self) -> read Site {
  match self {
    :single(site) => site
    :range(range) => range.from
  }
}

pub fn Reference.last(self) -> read Site {
  match self {
    :single(site) => site
    :range(range) => range.to
  }
}

// The reference is one number, or two with a range's link between them. Only a range of suffixes,
// such as "12(a)-12b", may have more there.
pub spec fn Reference.is_in(self, tokens: [Token]) -> Bool {
  match self {
    :single(site) => site.is_in(tokens)
    :range(Range { from, to, .. }) => from.is_in(tokens)
      and to.is_in(tokens)
      and from.at < to.at
      and (from.label.number == to.label.number or runs.links_range(tokens, from.at + 1, to.at))
  }
}

// The reference's numbers start and end between characters of `text`, and are in order.
pub spec fn Reference.spans(self, text: [u8]) -> Bool {
  (every site in [@first(), @last()] {
    site.start <= site.end and text.is_boundary(site.start) and text.is_boundary(site.end)
  }) and if self is :range(range) { range.from.end <= range.to.start }
}

// No byte of a `{=…}` is in the reference's numbers, or in a range that may have to be written out.
pub spec fn Reference.avoids_exempt(self, text: [u8]) -> Bool {
  (first, last) = (@first(), @last())
  is_outside_exempt(text, first.start, first.end)
    and is_outside_exempt(text, last.start, last.end)
    and (first.label.number == last.label.number or is_outside_exempt(text, first.end, last.start))
}

pub proof fn avoids_exempt_text(reference: Reference, tokens: [Token], text: [u8]) {
  require reference.is_in(tokens) and keeps_exempt_apart(tokens, text)
  claim reference.avoids_exempt(text)
}

// The number of each member's owner.
pub type Owners = Map<Size, Size>

// It refers to marked parts only, and a range has just the members that it means.
pub spec fn Reference.is_to_parts(self, numbers: [Size], owners: Owners) -> Bool {
  match self {
    :single(site) => numbers.has(site.label.number)
    :range(Range { from, to, members, .. }) => is_range(
      members, from.label, to.label, numbers, owners,
    ) and every member in members { numbers.has(member.number) }
  }
}

pub proof fn order_of_numbers_is_ignored(
  reference: Reference,
  numbers: [Size],
  others: [Size],
  owners: Owners,
) {
  require reference.is_to_parts(numbers, owners)
  require every number: Size { numbers.has(number) == others.has(number) }
  claim reference.is_to_parts(others, owners)
}

pub proof fn has_no_label_twice(reference: Reference, numbers: [Size], owners: Owners) {
  require reference.is_to_parts(numbers, owners)
  claim if reference is :range(Range { members, .. }) {
    every j in 0..members.size {
      every i in 0..j { members[i] != members[j] }
    }
  }
}

// No two of the references share a token.
pub spec fn are_in_order(references: [Reference]) -> Bool {
  every j in 0..references.size {
    every i in 0..j { references[i].last().at < references[j].first().at }
  }
}

pub fn Reference.labels(self) -> List<Label> {
  match self {
    :single(site) => [site.label]
    :range(range) => range.members
  }
}

// `labels` are just what a range from `from` to `to` means, in order, if the parts have `numbers`.
pub spec fn is_range(
  labels: [Label],
  from: Label,
  to: Label,
  numbers: [Size],
  owners: Owners,
) -> Bool {
  labels.size >= 2
    and labels[0] == from
    and labels[labels.size - 1] == to
    and if from.number == to.number {
      are_siblings(labels)
    } else {
      are_neighbors(labels, numbers, owners)
    }
}

// The labels have one suffix, and their numbers rise, and are all the parts' between the two ends
// but for those whose owner is within the range.
pub spec fn are_neighbors(labels: [Label], numbers: [Size], owners: Owners) -> Bool {
  first = labels.first() else return true
  last = labels[labels.size - 1]
  (every label in labels { label.suffix == first.suffix })
    and (every i in 1..labels.size { labels[i - 1].number < labels[i].number })
    and (every i in 1..labels.size - 1 { numbers.has(labels[i].number) })
    and (every label in labels {
      if owners.get(label.number) is some(owner) { owner < first.number or last.number < owner }
    })
    and every number in numbers {
      if first.number < number < last.number {
        (any label in labels { label.number == number })
          or (owners.get(number) is some(owner) and first.number <= owner <= last.number)
      }
    }
}

// The labels have one number. If both ends have a letter, they go through the alphabet, and
// otherwise there's nothing between the ends.
pub spec fn are_siblings(labels: [Label]) -> Bool {
  first = labels.first() else return true
  (every label in labels { label.number == first.number })
    and if is_lettered(first) and is_lettered(labels[labels.size - 1]) {
      every i, label in labels {
        label.suffix.size == 1 and label.suffix[0] == first.suffix[0] + i
      }
    } else {
      labels.size == 2 and labels[0] != labels[1]
    }
}

pub spec fn is_lettered(label: Label) -> Bool {
  label.suffix.size == 1 and label.suffix[0].is_letter()
}

// Returns true if a range from `from` to `to` leaves the part out, since it has that part's owner.
fn is_left_out(number: Size, from: Label, to: Label, owners: Owners) -> Bool {
  owners.get(number) is some(owner) and from.number <= owner <= to.number
}

// Returns the labels from `from` to `to`, or none if they don't make a range. `numbers` are all the
// parts' numbers, in rising order. "12-16" takes in the parts between its ends, however far apart
// their numbers are, and "12a-12c" the letters between.
pub fn members(from: Label, to: Label, numbers: [Size], owners: Owners) -> List<Label>? {
  proved require every j in 0..numbers.size {
    every i in 0..j { numbers[i] < numbers[j] }
  }

  claim if result is some(labels) { is_range(labels, from, to, numbers, owners) }
  claim if from.number < to.number and from.suffix == to.suffix {
    (result is none) == [from, to].any(end => is_left_out(end.number, from, to, owners))
  }

  if not (from < to) { return none }

  var labels: List<Label> = [from]
  if from.number == to.number {
    [first] = from.suffix.bytes else return [from, to]
    [last] = to.suffix.bytes else return [from, to]
    if not (first.is_letter() and last.is_letter()) { return [from, to] }
    if (first < 'a') != (last < 'a') { return none }

    for letter in first + 1..last {
      invariant every i, label in labels {
        label.number == from.number and label.suffix.size == 1 and label.suffix[0] == first + i
      }

      labels.push(Label { ..from, suffix: "{Char(letter)}" })
    }
  } else if from.suffix == to.suffix {
    if [from, to].any(end => is_left_out(end.number, from, to, owners)) { return none }

    start = numbers.partition_point(number => number <= from.number)
    end = numbers.partition_point(number => number < to.number)
    for at in start..end {
      if is_left_out(numbers[at], from, to, owners) { continue }
      labels.push(Label { ..from, number: numbers[at] })
    }
  } else {
    return none
  }

  labels + [to]
}
