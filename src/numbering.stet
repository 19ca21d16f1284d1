// Holds the parts' new numbers.
import ./families { NewNumbers, Roster, Steps, are_among, are_distinct, head_of, new_of }
import ./runs { Label }

pub type Numbering {
  pub readonly roster: Roster,
  pub readonly steps: Steps,
  news: NewNumbers,
  olds: Map<Size, Size>,  // The present number of the part that gets each new one.
  given: List<Size>,      // The new numbers, in rising order.
}
  claim are_distinct(@roster.order) and are_among(@roster.owners, @roster.order)
  claim every number: Size { @news.has(number) == @roster.order.has(number) }
  claim families.keeps_distances(@news, @roster)
  claim @roster.can_keep()
  claim families.has_heads_in_turn(@news, @roster, @steps)
  claim every number, new in @news {
    0 <= new <= Size.largest() and @olds.get(Size(new)) == number
  }
  claim every new, number in @olds { @news.get(number) == i128(new) }
  claim @given.is_sorted() and every new: Size { @given.has(new) == @olds.has(new) }

// Returns none if the new numbers would be too large to hold.
pub fn Numbering.new(take roster: Roster, steps: Steps) -> Numbering? {
  proved require are_distinct(roster.order) and roster.is_complete() and roster.can_keep()
  claim (result is none)
    == any _, new in families.new_numbers(roster, steps) { new > Size.largest() }
  claim if result is some(made) { identical(made.roster, roster) and made.steps == steps }

  news = families.new_numbers(roster, steps)
  if news.any((_, new) => new > Size.largest()) { return none }

  proof families.are_given_once(news, roster, steps)
  var olds = Map<Size, Size>()
  for number, new in news { olds[Size(new)] = number }

  given = olds.keys().sorted()
  Numbering { roster, steps, news, olds, given }
}

// What a part's number becomes.
pub spec fn Numbering.new_number(self, number: Size) -> Int { new_of(number, @news) }

// Returns none if no part has the label's number.
pub fn Numbering.renumbered(self, label: Label) -> Label? {
  claim (result is not none) == @roster.order.has(label.number)
  claim if result is some(new) {
    new.suffix == label.suffix and new.number == @new_number(label.number)
  }

  Label { number: Size(try @news.get(label.number)), suffix: label.suffix }
}

// A part's number is the same at each mention, a suffix follows its parent, and no two parts get
// the same number.
pub proof fn parts_stay_distinct(numbering: Numbering, a: Label, b: Label) {
  claim if numbering.renumbered(a) is some(new_a) and numbering.renumbered(b) is some(new_b) {
    (new_a.number == new_b.number) == (a.number == b.number) and (new_a == new_b) == (a == b)
  }
}

pub proof fn members_keep_their_distance(numbering: Numbering, member: Size) {
  claim if numbering.roster.owners.get(member) is some(owner) {
    numbering.new_number(member) - numbering.new_number(owner) == member - owner
  }
}

pub proof fn kept_parts_stay(numbering: Numbering, number: Size) {
  require numbering.roster.order.has(number) and numbering.roster.kept.has(number)
  claim numbering.new_number(number) == number

  families.has_a_head(number, numbering.roster.order, numbering.roster.owners)
}

// A part whose new number is between those of two parts of one family is of that family too.
pub proof fn families_stay_apart(numbering: Numbering, low: Size, other: Size, high: Size) {
  require numbering.roster.order.has(low)
    and numbering.roster.order.has(other)
    and numbering.roster.order.has(high)
  require head_of(low, numbering.roster.owners) == head_of(high, numbering.roster.owners)
  claim if numbering.new_number(low) <= numbering.new_number(other) <= numbering.new_number(high) {
    head_of(other, numbering.roster.owners) == head_of(low, numbering.roster.owners)
  }

  // Another family is wholly below `low`, or wholly above `high`.
  Numbering { news, roster, steps, .. } = numbering
  families.are_apart(news, roster, steps, low, other)
  families.are_apart(news, roster, steps, high, other)
}

// Returns true if some part will have this number.
pub fn Numbering.gives_out(self, number: Size) -> Bool { @olds.has(number) }

pub proof fn every_new_number_is_given_out(numbering: Numbering, label: Label) {
  claim if numbering.renumbered(label) is some(new) { numbering.gives_out(new.number) }
}

// Once the draft is renumbered, a range from `low` to `high` takes in the part that had `number`.
pub spec fn Numbering.takes_in(self, low: Int, high: Int, number: Size) -> Bool {
  low <= @new_number(number) <= high
    and not (@roster.owners.get(number) is some(owner) and low <= @new_number(owner) <= high)
}

// The parts' new numbers rise, and a range from the first to the last takes in just those parts.
pub spec fn Numbering.is_unbroken(self, numbers: [Size]) -> Bool {
  first = numbers.first() else return true
  (low, high) = (@new_number(first), @new_number(numbers[numbers.size - 1]))
  (every i in 1..numbers.size { @new_number(numbers[i - 1]) < @new_number(numbers[i]) })
    and every number in @roster.order { numbers.has(number) == @takes_in(low, high, number) }
}

fn Numbering.new_size(self, number: Size) -> Size {
  proved require @roster.order.has(number)
  claim result == @new_number(number)

  Size(@news.get(number) else panic("each part has a new number"))
}

fn Numbering.is_taken_in(self, low: Size, high: Size, number: Size) -> Bool {
  proved require @roster.order.has(number)
  claim result == @takes_in(low, high, number)

  low <= @new_size(number) <= high
    and not (@roster.owners.get(number) is some(owner) and low <= @new_size(owner) <= high)
}

// Returns true if the parts that have these numbers now can be written as a range afterward.
pub fn Numbering.keeps_range(self, numbers: [Size]) -> Bool {
  proved require numbers.size > 0 and every number in numbers { @roster.order.has(number) }
  claim result == @is_unbroken(numbers)

  (low, high) = (@new_size(numbers[0]), @new_size(numbers[numbers.size - 1]))
  for i in 1..numbers.size {
    if @new_size(numbers[i - 1]) >= @new_size(numbers[i]) { return false }
  }

  if not numbers.all(number => @is_taken_in(low, high, number)) { return false }

  meant = Set.of(numbers)
  start = @given.partition_point(new => new < low)
  end = @given.partition_point(new => new <= high)
  for at in start..end {
    invariant every new in @given[..at] {
      if @olds.get(new) is some(done) and @takes_in(low, high, done) { numbers.has(done) }
    }

    number = @olds.get(@given[at]) else panic("each new number is a part's")
    if not meant.has(number) and @is_taken_in(low, high, number) { return false }
  }

  prove every number in @roster.order {
    if @takes_in(low, high, number) { numbers.has(number) }
  } by {
    new = @new_size(number)
    prove @given.has(new) and @olds.get(new) == number
    prove if new <= high { @given[..end].has(new) }
  }

  true
}
