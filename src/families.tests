// The model here follows the rules for members word for word. It writes one draft twice, with the
// old numbers and with the new ones, and calls none of the program's code.
import ./draft
import ./renumbering

type Small = Int where 1 <= it <= 12

// A part is a member if `owner` is a lower part's number. The parts are in the order of their
// marks.
data Drawn { number: Small, owner: Small }

data Model { numbers: List<Int> = [], owners: Map<Int, Int> = Map() }

fn model_of(drawn: [Drawn]) -> Model {
  var model = Model {}
  for part in drawn {
    if model.numbers.has(part.number) { continue }

    model.numbers.push(part.number)
    if part.owner < part.number and drawn.any(other => other.number == part.owner) {
      model.owners[part.number] = part.owner
    }
  }

  model
}

fn Model.number_family(self, number: Int, new: Int, edit news: Map<Int, Int>) {
  news[number] = new
  for member, owner in @owners {
    if owner == number { @number_family(member, new + member - number, edit news) }
  }
}

// Returns the numbers of the head's family, if the head becomes `new`.
fn Model.family(self, head: Int, new: Int) -> Map<Int, Int> {
  var news = Map<Int, Int>()
  @number_family(head, new, edit news)
  news
}

fn Model.heads(self) -> List<Int> { @numbers.filter(number => not @owners.has(number)) }

fn Model.kept_families(self, keep: [Int]) -> List<Map<Int, Int>> {
  @heads().map(head => @family(head, head)).filter(family => keep.any(number => family.has(number)))
}

fn lands_among(family: Map<Int, Int>, other: Map<Int, Int>) -> Bool {
  family.any((_, new) => other.any((_, low) => low <= new) and other.any((_, high) => new <= high))
}

fn Model.renumbered(self, start: Int, step: Int, keep: [Int] = []) -> Map<Int, Int> {
  kept = @kept_families(keep)
  var news = Map<Int, Int>()
  for head in @heads().filter(head => not kept.any(family => family.has(head))) {
    var new = start
    while news.any((_, given) => given >= new) or kept.any(family => {
      lands_among(family, @family(head, new)) or lands_among(@family(head, new), family)
    }) {
      new += step
    }

    @number_family(head, new, edit news)
  }

  for family in kept {
    for number, _ in family { news[number] = number }
  }

  news
}

fn Model.unchanged(self) -> Map<Int, Int> { Map.of(@numbers, number => (number, number)) }

fn shown_as(number: Int, shown: Map<Int, Int>) -> Int {
  shown.get(number) else panic("it's a part")
}

// Returns the parts that a range means, if each is written as `shown` says.
fn Model.range(self, first: Int, last: Int, shown: Map<Int, Int>) -> List<Int> {
  within = @numbers.filter(
    number => shown_as(first, shown) <= shown_as(number, shown) <= shown_as(last, shown)
  )
  within
    .filter(number => not (@owners.get(number) is some(owner) and within.has(owner)))
    .sorted_by(number => shown_as(number, shown))
}

// The draft has every range that doesn't leave out its own end.
fn Model.written(self, shown: Map<Int, Int>) -> Text {
  var text = ""
  for number in @numbers {
    of = if @owners.get(number) is some(owner) { " of {shown_as(owner, shown)}" } else { "" }
    text += "A \{{"z".repeat(number)} lens {shown_as(number, shown)}{of}} is {number} mm thick.\n"
  }

  for first in @numbers {
    for last in @numbers.filter(number => number > first) {
      meant = @range(first, last, @unchanged())
      if not meant.has(last) { continue }

      labels = meant.map(number => "{shown_as(number, shown)}")
      link = if @range(first, last, shown) == meant {
        "{labels[0]}-"
      } else {
        labels[..labels.size - 1].join(", ") + " and "
      }

      text += "Lenses {link}{shown_as(last, shown)} are in FIGS. {first}-{last}.\n"
    }
  }

  text
}

test "renumbering families matches a model" (drawn: [Drawn; 9], start: Small, step: Small) {
  model = model_of(drawn)
  after = model.written(model.renumbered(start, step))
  expect renumbering.renumber(model.written(model.unchanged()), start, step).text == after
}

test "keeping some families matches a model, unless one is among another's numbers" (
  drawn: [Drawn; 9],
  picks: [Small; 4],
  start: Small,
) {
  model = model_of(drawn)
  before = model.written(model.unchanged())
  for count in 1..=picks.size {
    keep = picks[..count].map(pick => model.numbers[pick % model.numbers.size])
    kept = model.kept_families(keep)
    if kept.any(family => kept.any(other => other != family and lands_among(other, family))) {
      expect renumbering.renumber(before, start, 1, keep) fails :kept_among(_, _)
      continue
    }

    for step in [1, 2, 5] {
      expect renumbering.renumber(before, start, step, keep).text
        == model.written(model.renumbered(start, step, keep))
    }
  }
}

test "a range is reported just if it would leave out its own end" (
  drawn: [Drawn; 9],
  first: Small,
  last: Small,
) {
  model = model_of(drawn)
  if first >= last or not model.numbers.has(first) or not model.numbers.has(last) { return }

  found = draft.read(model.written(model.unchanged()) + "Lenses {first}-{last} tilt.")
  expected: List<Text> = if model.range(first, last, model.unchanged()).has(last) {
    []
  } else {
    ["can't tell which parts {first} to {last} are; list each of them"]
  }

  expect found.problems.filter_map(problem => problem.message("d").cut(' ').1.map(rest => "{rest}"))
    == expected
}

test "a member may only be said to be of a lens that it belongs to" (drawn: [Drawn; 9]) {
  model = model_of(drawn)
  var text = model.written(model.unchanged()), expected = List<Int>()
  for number in model.numbers {
    for whole in model.numbers {
      var family = Map<Int, Int>()
      model.number_family(whole, whole, edit family)
      text += "It is the lens {number} of the lens {whole}.\n"
      if model.owners.has(number) and (number == whole or not family.has(number)) {
        expected.push(text.count("\n"))
      }
    }
  }

  expect draft.read(text).problems.map(problem => problem.place.line) == expected
}
