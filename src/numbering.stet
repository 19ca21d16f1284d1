// Chooses the parts' new numbers.
import ./references { Owners }
import ./runs { Label }

pub type Positive = Int where it >= 1

// The part that had the number `order[i]` gets `start + i * step`.
pub type Numbering {
  pub readonly start: Positive,
  pub readonly step: Positive,
  pub readonly order: List<Size>,
  pub readonly owners: Owners,
  ranks: Map<Size, Size>,
}
  claim every number, rank in @ranks { rank < @order.size and @order[rank] == number }
  claim every rank, number in @order { @ranks.get(number) == rank }
  claim @start + (@order.size - 1) * @step <= Size.largest()

// `order` has the present numbers. Returns none if the new ones would be too large to hold.
pub fn Numbering.new(order: [Size], owners: Owners, start: Positive, step: Positive) -> Numbering? {
  proved require every j in 0..order.size {
    every i in 0..j { order[i] != order[j] }
  }

  claim (result is none) == (start + (order.size - 1) * step > Size.largest())
  claim if result is some(made) {
    made.order == order
      and identical(made.owners, owners)
      and made.start == start
      and made.step == step
  }

  if i128(start) + i128(order.size - 1) * step > Size.largest() { return none }

  var ranks = Map<Size, Size>()
  for rank, number in order { ranks[number] = rank }

  Numbering { start, step, order: copy order, owners, ranks }
}

// What a part's number becomes.
pub spec fn Numbering.new_number(self, number: Size) -> Int {
  @start + (@ranks.get(number) else 0) * @step
}

// Returns none if no part has the label's number.
pub fn Numbering.renumbered(self, label: Label) -> Label? {
  claim (result is not none) == @order.has(label.number)
  claim if result is some(new) {
    new.suffix == label.suffix and new.number == @new_number(label.number)
  }

  claim if result is some(new) {
    any rank in 0..@order.size {
      @order[rank] == label.number and new.number == @start + rank * @step
    }
  }

  rank = try @ranks.get(label.number)
  Label { number: @start + rank * @step, suffix: label.suffix }
}

// A part's number is the same at each mention, a suffix follows its parent, and no two parts get
// the same number.
pub proof fn parts_stay_distinct(numbering: Numbering, a: Label, b: Label) {
  claim if numbering.renumbered(a) is some(new_a) and numbering.renumbered(b) is some(new_b) {
    (new_a.number == new_b.number) == (a.number == b.number) and (new_a == new_b) == (a == b)
  }
}

// Returns true if some part will have this number.
pub fn Numbering.gives_out(self, number: Size) -> Bool {
  number >= @start and (number - @start) % @step == 0 and (number - @start) / @step < @order.size
}

pub proof fn every_new_number_is_given_out(numbering: Numbering, label: Label) {
  claim if numbering.renumbered(label) is some(new) { numbering.gives_out(new.number) }
}

// Returns true if the new numbers rise without leaving out any part, so that they can be written
// as a range.
pub fn Numbering.is_consecutive(self, numbers: [Size]) -> Bool {
  claim result == every i in 1..numbers.size { numbers[i] == numbers[i - 1] + @step }

  for i in 1..numbers.size {
    if numbers[i] - numbers[i - 1] != @step { return false }
  }

  true
}

// A range that's kept takes in its own parts, in their order, and no other part.
pub proof fn kept_range_means_the_same(numbering: Numbering, numbers: [Size], other: Label) {
  require numbers.size > 0 and numbering.gives_out(numbers[0]) and numbering.is_consecutive(numbers)
  claim every i in 1..numbers.size { numbers[i - 1] < numbers[i] }
  claim every number in numbers { numbers[0] <= number <= numbers[numbers.size - 1] }
  claim if numbering.renumbered(other) is some(new) {
    if numbers[0] <= new.number <= numbers[numbers.size - 1] { numbers.has(new.number) }
  }

  // A new number within the range is a whole number of steps from its start, so it's a member.
  some(new) = numbering.renumbered(other) else return
  step = numbering.step
  first_rank = (numbers[0] - numbering.start) / step
  rank = (new.number - numbering.start) / step
  evenly_spaced(numbers, step, numbers.size - 1)
  if numbers[0] <= new.number <= numbers[numbers.size - 1] {
    evenly_spaced(numbers, step, rank - first_rank)
  }
}

// The new numbers rise, and no other part's falls among them.
pub spec fn Numbering.is_unbroken(self, numbers: [Int]) -> Bool {
  (every i in 1..numbers.size { numbers[i - 1] < numbers[i] }) and every number in @order {
    new = @new_number(number)
    if numbers.size > 0 and numbers[0] <= new <= numbers[numbers.size - 1] { numbers.has(new) }
  }
}

// So a range is written out only if it has to be.
pub proof fn consecutive_means_unbroken(numbering: Numbering, numbers: [Size]) {
  require numbers.size > 0
  require every new in numbers {
    any number in numbering.order { new == numbering.new_number(number) }
  }

  claim numbering.is_consecutive(numbers) == numbering.is_unbroken(numbers)

  if numbering.is_consecutive(numbers) {
    prove every number in numbering.order {
      new = numbering.new_number(number)
      if numbers[0] <= new <= numbers[numbers.size - 1] { numbers.has(new) }
    } by {
      kept_range_means_the_same(numbering, numbers, Label { number })
    }
  } else if numbering.is_unbroken(numbers) {
    prove every i in 1..numbers.size { numbers[i] == numbers[i - 1] + numbering.step } by {
      no_number_is_skipped(numbering, numbers, i)
    }
  }
}

// The part that's next after one member has to be a member too, and can only be the next one.
proof fn no_number_is_skipped(numbering: Numbering, numbers: [Size], i: Int) {
  require 0 < i < numbers.size and numbering.is_unbroken(numbers)
  require every new in numbers {
    any number in numbering.order { new == numbering.new_number(number) }
  }

  claim numbers[i] == numbers[i - 1] + numbering.step

  some(rank) =
    numbering.order.find_where(number => numbering.new_number(number) == numbers[i - 1]) else return
  some(next_rank) =
    numbering.order.find_where(number => numbering.new_number(number) == numbers[i]) else return
  prove every k in 0..numbers.size {
    every j in 0..k { numbers[j] < numbers[k] }
  }

  prove rank < next_rank
  prove numbering.new_number(numbering.order[rank + 1]) == numbers[i - 1] + numbering.step
}

proof fn evenly_spaced(numbers: [Size], step: Int, index: Int) {
  require 0 <= index < numbers.size
  require every i in 1..numbers.size { numbers[i] == numbers[i - 1] + step }
  claim numbers[index] == numbers[0] + index * step

  if index > 0 { evenly_spaced(numbers, step, index - 1) }
}
