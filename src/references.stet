// The places where a draft refers to parts.
import ./runs { Label }
import ./tokens { Place, Quotes }

// A label where it's written. `start` and `end` count bytes, and take in any quotation marks.
pub data Site { label: Label, start: Size, end: Size, place: Place, quotes: Quotes? }

// Returns `label` as it would be written at this site.
pub fn Site.written(self, label: Label) -> Text {
  quotes = @quotes else return label.text()
  "{quotes.open}{label}{quotes.close}"
}

// `members` are the labels that the range takes in, ends included. A range that's written out gets
// an "and" before its last member if `takes_and` is set.
pub data Range { from: Site, to: Site, members: List<Label>, takes_and: Bool }

pub type Reference = single(Site) | range(Range)

pub fn Reference.first(self) -> read Site {
  match self {
    :single(site) => site
    :range(range) => range.from
  }
}

pub fn Reference.labels(self) -> List<Label> {
  match self {
    :single(site) => [site.label]
    :range(range) => range.members
  }
}

// Returns the labels from `from` to `to`, or none if they don't make a range. `numbers` are all the
// parts' numbers, in rising order. "12-16" takes in the parts between its ends, however far apart
// their numbers are, and "12a-12c" the letters between.
pub fn members(from: Label, to: Label, numbers: [Size]) -> List<Label>? {
  if not (from < to) { return none }

  var labels: List<Label> = [from]
  if from.number == to.number {
    [first] = from.suffix.bytes else return [from, to]
    [last] = to.suffix.bytes else return [from, to]
    if not (first.is_letter() and last.is_letter()) { return [from, to] }
    if (first < 'a') != (last < 'a') { return none }

    for letter in first + 1..last { labels.push(Label { ..from, suffix: "{Char(letter)}" }) }
  } else if from.suffix == to.suffix {
    start = numbers.partition_point(number => number <= from.number)
    end = numbers.partition_point(number => number < to.number)
    for number in numbers[start..end] { labels.push(Label { ..from, number }) }
  } else {
    return none
  }

  labels + [to]
}
