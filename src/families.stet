// Works out new numbers, a family at a time. A family is a part with no owner, its head, together
// with its members at every depth.
import ./references { Owners }

pub type Positive = Int where it >= 1

// What each number becomes, which may be too large for a label.
pub type NewNumbers = Map<Size, i128>

// Each member and each owner has one of the numbers, and a member is above its owner.
pub spec fn are_among(owners: Owners, numbers: [Size]) -> Bool {
  every member, owner in owners {
    owner < member and numbers.has(member) and numbers.has(owner)
  }
}

pub spec fn are_distinct(numbers: [Size]) -> Bool {
  every j in 0..numbers.size {
    every i in 0..j { numbers[i] != numbers[j] }
  }
}

pub spec fn head_of(number: Size, owners: Owners) -> Size {
  decreases number
  claim result <= number

  if owners.get(number) is some(owner) and owner < number { head_of(owner, owners) } else { number }
}

pub spec fn new_of(number: Size, news: NewNumbers) -> Int { news.get(number) else 0 }

// Each part is as far above its head as it was.
pub spec fn keeps_distances(news: NewNumbers, order: [Size], owners: Owners) -> Bool {
  every number in order {
    head = head_of(number, owners)
    new_of(number, news) - new_of(head, news) == number - head
  }
}

// One of the `kept` parts is of this part's family, so none of the family moves.
pub spec fn stays(number: Size, owners: Owners, kept: [Size]) -> Bool {
  any other in kept { head_of(other, owners) == head_of(number, owners) }
}

// No family that stays has its head among the numbers of another.
pub spec fn can_keep(order: [Size], owners: Owners, kept: [Size]) -> Bool {
  every a in kept {
    every number in order {
      not (stays(number, owners, kept) and head_of(number, owners) < head_of(a, owners) <= number)
    }
  }
}

// If `head` became `first`, its family would be above those that move and whose heads come before
// `rank` in `order`, and would be wholly below or wholly above each one that stays.
spec fn has_room(
  first: Int,
  rank: Int,
  news: NewNumbers,
  order: [Size],
  owners: Owners,
  kept: [Size],
) -> Bool {
  require 0 <= rank < order.size

  head = order[rank]
  every other in order {
    if stays(other, owners, kept) {
      other < first or every number in order {
        if head_of(number, owners) == head { first + number - head < head_of(other, owners) }
      }
    } else {
      not order[..rank].has(head_of(other, owners)) or new_of(other, news) < first
    }
  }
}

// `number` is one of start, start + step and so on.
spec fn is_step(number: Int, start: Positive, step: Positive) -> Bool {
  number >= start and (number - start) % step == 0
}

// A head that stays has its old number. Each other has the lowest step at which there's room.
pub spec fn has_heads_in_turn(
  news: NewNumbers,
  order: [Size],
  owners: Owners,
  kept: [Size],
  start: Positive,
  step: Positive,
) -> Bool {
  every rank, head in order {
    new = new_of(head, news)
    owners.has(head)
      or if stays(head, owners, kept) {
        new == head
      } else {
        is_step(new, start, step)
          and has_room(new, rank, news, order, owners, kept)
          and every lower in start..new {
            not (is_step(lower, start, step) and has_room(lower, rank, news, order, owners, kept))
          }
      }
  }
}

// `order` has the present numbers, in the order of their marks.
pub fn new_numbers(
  order: [Size],
  owners: Owners,
  kept: [Size],
  start: Positive,
  step: Positive,
) -> NewNumbers {
  proved require are_distinct(order) and are_among(owners, order)
  proved require kept.all(number => order.has(number)) and can_keep(order, owners, kept)
  claim every number: Size { result.has(number) == order.has(number) }
  claim keeps_distances(result, order, owners)
  claim has_heads_in_turn(result, order, owners, kept, start, step)
  claim if owners.is_empty() and kept.is_empty() {
    every rank, number in order { new_of(number, result) == start + rank * step }
  }

  heads = heads_of(order, owners)
  var tops = tops_of(heads)
  fixed = spans_of(kept, heads, tops)
  for span in fixed { _ = tops.swap_remove(span.head) }

  firsts = number_heads(order, tops, fixed, start, step)
  var news = NewNumbers()
  for index, number in order {
    invariant every key: Size { news.has(key) == order[..index].has(key) }

    head = heads.get(number) else panic("each part has a head")
    news[number] = if tops.has(head) {
      (firsts.get(head) else panic("each head that moves is numbered")) + (number - head)
    } else {
      number
    }
  }

  news
}

// Returns the heads of two families that would stay, if the second is among the first's numbers.
pub fn first_overlap(order: [Size], owners: Owners, kept: [Size]) -> (Size, Size)? {
  proved require are_among(owners, order) and kept.all(number => order.has(number))
  claim (result is none) == can_keep(order, owners, kept)

  if kept.is_empty() { return none }

  heads = heads_of(order, owners)
  fixed = spans_of(kept, heads, tops_of(heads))
  for i in 1..fixed.size {
    if fixed[i].head <= fixed[i - 1].top { return (fixed[i - 1].head, fixed[i].head) }
  }

  none
}

// Returns the head of each number's family.
fn heads_of(numbers: [Size], owners: Owners) -> Map<Size, Size> {
  proved require are_among(owners, numbers)
  claim every number in numbers { result.has(number) }
  claim every number, head in result {
    numbers.has(number)
      and head == head_of(number, owners)
      and numbers.has(head)
      and not owners.has(head)
  }

  var heads = Map<Size, Size>()
  for number in numbers.sorted() {
    heads[number] = if owners.get(number) is some(owner) {
      heads.get(owner) else panic("an owner is below its member")
    } else {
      number
    }
  }

  heads
}

// Returns the highest number in each head's family.
fn tops_of(heads: Map<Size, Size>) -> Map<Size, Size> {
  claim every number, head in heads { result.get(head) is some(top) and number <= top }
  claim every head, top in result { heads.get(top) == head }

  var tops = Map<Size, Size>()
  for number, head in heads { tops[head] = max(tops.get(head) else number, number) }

  tops
}

// A family's lowest and highest numbers.
data Span { head: Size, top: Size }

// Returns a span for each family that has a kept part, with the lowest head first.
fn spans_of(kept: [Size], heads: Map<Size, Size>, tops: Map<Size, Size>) -> List<Span> {
  proved require every number in kept { heads.get(number) is some(head) and tops.has(head) }

  kept_heads = Set.of(kept.map(number => heads.get(number) else panic("each part has a head")))
  kept_heads.keys()
    .sorted()
    .map(head => Span { head, top: tops.get(head) else panic("each head has a top") })
}

// Returns the lowest of from + step, from + 2 × step and so on that's above `top`.
fn step_above(top: i128, from: i128, step: Positive) -> i128 {
  proved require 0 <= from <= top <= 1 << 122

  top - (top - from) % step + step
}

// Returns the lowest of from, from + step and so on at which a family can start and be clear of the
// `fixed` ones, if its top is `width` above its head.
fn first_clear(from: i128, width: Size, fixed: [Span], step: Positive) -> i128 {
  var first = from
  for span in fixed[fixed.partition_point(span => span.top < from)..] {
    if first + width < span.head { break }
    if first <= span.top { first = step_above(span.top, first, step) }
  }

  first
}

// Returns the new number of each head that moves, which is each number that has a top.
fn number_heads(
  order: [Size],
  tops: Map<Size, Size>,
  fixed: [Span],
  start: Positive,
  step: Positive,
) -> NewNumbers {
  proved require are_distinct(order) and every head, top in tops { head <= top }

  var firsts = NewNumbers(), next = i128(start)
  for head in order {
    width = (tops.get(head) else continue) - head
    first = first_clear(next, width, fixed, step)
    firsts[head] = first
    next = step_above(first + width, first, step)
  }

  firsts
}

pub proof fn has_a_head(number: Size, order: [Size], owners: Owners) {
  require are_among(owners, order) and order.has(number)
  decreases number
  claim order.has(head_of(number, owners)) and not owners.has(head_of(number, owners))

  if owners.get(number) is some(owner) { has_a_head(owner, order, owners) }
}

// If two parts are of different families, one is below the other's head.
pub proof fn are_apart(
  news: NewNumbers,
  order: [Size],
  owners: Owners,
  kept: [Size],
  start: Positive,
  step: Positive,
  a: Size,
  b: Size,
) {
  require are_among(owners, order) and order.has(a) and order.has(b)
  require keeps_distances(news, order, owners) and can_keep(order, owners, kept)
  require has_heads_in_turn(news, order, owners, kept, start, step)

  spec head_a = head_of(a, owners)
  spec head_b = head_of(b, owners)
  claim new_of(head_a, news) >= 0
  claim head_a == head_b
    or new_of(a, news) < new_of(head_b, news)
    or new_of(b, news) < new_of(head_a, news)

  has_a_head(a, order, owners)
  has_a_head(b, order, owners)
}

pub proof fn are_given_once(
  news: NewNumbers,
  order: [Size],
  owners: Owners,
  kept: [Size],
  start: Positive,
  step: Positive,
) {
  require are_among(owners, order) and keeps_distances(news, order, owners)
  require can_keep(order, owners, kept)
    and has_heads_in_turn(news, order, owners, kept, start, step)
  claim every a in order { new_of(a, news) >= 0 }

  claim every a in order {
    every b in order {
      if a != b { new_of(a, news) != new_of(b, news) }
    }
  } by {
    are_apart(news, order, owners, kept, start, step, a, b)
  }
}
