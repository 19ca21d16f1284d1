// Works out new numbers, a family at a time. A family is a part with no owner, its head, together
// with its members at every depth.
import ./references { Owners }

pub type Positive = Int where it >= 1

// What each number becomes, which may be too large for a label.
pub type NewNumbers = Map<Size, i128>

// Each member and each owner has one of the numbers, and a member is above its owner.
pub spec fn are_among(owners: Owners, numbers: [Size]) -> Bool {
  every member, owner in owners {
    owner < member and numbers.has(member) and numbers.has(owner)
  }
}

pub spec fn are_distinct(numbers: [Size]) -> Bool {
  every j in 0..numbers.size {
    every i in 0..j { numbers[i] != numbers[j] }
  }
}

pub spec fn head_of(number: Size, owners: Owners) -> Size {
  decreases number
  claim result <= number

  if owners.get(number) is some(owner) and owner < number { head_of(owner, owners) } else { number }
}

pub spec fn new_of(number: Size, news: NewNumbers) -> Int { news.get(number) else 0 }

// Each part is as far above its head as it was.
pub spec fn keeps_distances(news: NewNumbers, order: [Size], owners: Owners) -> Bool {
  every number in order {
    head = head_of(number, owners)
    new_of(number, news) - new_of(head, news) == number - head
  }
}

// One of the `kept` parts is of this part's family, so none of the family moves.
pub spec fn stays(number: Size, owners: Owners, kept: [Size]) -> Bool {
  any other in kept { head_of(other, owners) == head_of(number, owners) }
}

// No family that stays has its head among the numbers of another.
pub spec fn can_keep(order: [Size], owners: Owners, kept: [Size]) -> Bool {
  every a in kept {
    every number in order {
      not (stays(number, owners, kept) and head_of(number, owners) < head_of(a, owners) <= number)
    }
  }
}

// If `head` became `first`, its family would be above those that move and whose heads come before
// `rank` in `order`, and would be wholly below or wholly above each one that stays.
spec fn has_room(
  first: Int,
  rank: Int,
  news: NewNumbers,
  order: [Size],
  owners: Owners,
  kept: [Size],
) -> Bool {
  require 0 <= rank < order.size

  head = order[rank]
  every other in order {
    if stays(other, owners, kept) {
      other < first or every number in order {
        if head_of(number, owners) == head { first + number - head < head_of(other, owners) }
      }
    } else {
      not order[..rank].has(head_of(other, owners)) or new_of(other, news) < first
    }
  }
}

// `number` is one of start, start + step and so on.
spec fn is_step(number: Int, start: Positive, step: Positive) -> Bool {
  number >= start and (number - start) % step == 0
}

// The head at `rank` has the lowest step at which there's room.
spec fn is_in_turn(
  rank: Int,
  news: NewNumbers,
  order: [Size],
  owners: Owners,
  kept: [Size],
  start: Positive,
  step: Positive,
) -> Bool {
  require 0 <= rank < order.size

  new = new_of(order[rank], news)
  is_step(new, start, step)
    and has_room(new, rank, news, order, owners, kept)
    and every lower in start..new {
      not (is_step(lower, start, step) and has_room(lower, rank, news, order, owners, kept))
    }
}

// A head that stays has its old number, and the others are numbered in turn.
pub spec fn has_heads_in_turn(
  news: NewNumbers,
  order: [Size],
  owners: Owners,
  kept: [Size],
  start: Positive,
  step: Positive,
) -> Bool {
  every rank, head in order {
    owners.has(head)
      or if stays(head, owners, kept) {
        new_of(head, news) == head
      } else {
        is_in_turn(rank, news, order, owners, kept, start, step)
      }
  }
}

// `order` has the present numbers, in the order of their marks.
pub fn new_numbers(
  order: [Size],
  owners: Owners,
  kept: [Size],
  start: Positive,
  step: Positive,
) -> NewNumbers {
  proved require are_distinct(order) and are_among(owners, order)
  proved require kept.all(number => order.has(number)) and can_keep(order, owners, kept)
  claim every number: Size { result.has(number) == order.has(number) }
  claim keeps_distances(result, order, owners)
  claim has_heads_in_turn(result, order, owners, kept, start, step)
  claim if owners.is_empty() and kept.is_empty() {
    every rank, number in order { new_of(number, result) == start + rank * step }
  }

  heads = heads_of(order, owners)
  tops = tops_of(heads)
  fixed = spans_of(kept, heads, tops)
  proof spans_show_overlaps(order, owners, kept, tops, fixed)
  moving = without(tops, fixed)
  firsts = number_heads(order, moving, fixed, start, step)
  var news = NewNumbers()
  for index, number in order {
    invariant every key: Size { news.has(key) == order[..index].has(key) }
    invariant every key, new in news {
      head = head_of(key, owners)
      new == if moving.has(head) { new_of(head, firsts) + key - head } else { key }
    }

    head = heads.get(number) else panic("each part has a head")
    news[number] = if moving.has(head) {
      (firsts.get(head) else panic("each head that moves is numbered")) + (number - head)
    } else {
      number
    }
  }

  prove follows_heads(news, order, owners, kept, tops, moving, firsts)
  prove every rank, head in order {
    if moving.has(head) { is_in_turn(rank, news, order, owners, kept, start, step) }
  } by {
    placed_is_in_turn(rank, order, owners, kept, tops, moving, fixed, firsts, news, start, step)
  }

  prove every head in order {
    if not owners.has(head) { heads.get(head) == head and tops.has(head) }
  }

  prove if owners.is_empty() and kept.is_empty() { order.all(head => moving.get(head) == head) }
  news
}

// Returns the heads of two families that would stay, if the second is among the first's numbers.
pub fn first_overlap(order: [Size], owners: Owners, kept: [Size]) -> (Size, Size)? {
  proved require are_among(owners, order) and kept.all(number => order.has(number))
  claim (result is none) == can_keep(order, owners, kept)

  if kept.is_empty() { return none }

  heads = heads_of(order, owners)
  tops = tops_of(heads)
  fixed = spans_of(kept, heads, tops)
  proof spans_show_overlaps(order, owners, kept, tops, fixed)
  for i in 1..fixed.size {
    if fixed[i].head <= fixed[i - 1].top { return (fixed[i - 1].head, fixed[i].head) }
  }

  none
}

// Returns the head of each number's family.
fn heads_of(numbers: [Size], owners: Owners) -> Map<Size, Size> {
  proved require are_among(owners, numbers)
  claim every number in numbers { result.has(number) }
  claim every number, head in result {
    numbers.has(number)
      and head == head_of(number, owners)
      and numbers.has(head)
      and not owners.has(head)
  }

  var heads = Map<Size, Size>()
  for number in numbers.sorted() {
    heads[number] = if owners.get(number) is some(owner) {
      heads.get(owner) else panic("an owner is below its member")
    } else {
      number
    }
  }

  heads
}

// Returns the highest number in each head's family.
fn tops_of(heads: Map<Size, Size>) -> Map<Size, Size> {
  claim every number, head in heads { result.get(head) is some(top) and number <= top }
  claim every head, top in result { heads.get(top) == head }

  var tops = Map<Size, Size>()
  for number, head in heads { tops[head] = max(tops.get(head) else number, number) }

  tops
}

// A family's lowest and highest numbers.
data Span { head: Size, top: Size }

// Returns a span for each family that has a kept part, with the lowest head first.
fn spans_of(kept: [Size], heads: Map<Size, Size>, tops: Map<Size, Size>) -> List<Span> {
  proved require every number in kept { heads.get(number) is some(head) and tops.has(head) }
  claim every span in result {
    tops.get(span.head) == span.top and any number in kept { heads.get(number) == span.head }
  }

  claim every number in kept {
    any span in result { heads.get(number) == span.head }
  }

  claim every j in 0..result.size {
    every i in 0..j { result[i].head < result[j].head }
  }

  kept_heads = Set.of(kept.map(number => heads.get(number) else panic("each part has a head")))
  kept_heads.keys()
    .sorted()
    .map(head => Span { head, top: tops.get(head) else panic("each head has a top") })
}

// Returns the tops of the other families.
fn without(tops: Map<Size, Size>, fixed: [Span]) -> Map<Size, Size> {
  claim every head: Size {
    result.get(head) == if fixed.any(span => span.head == head) { none } else { tops.get(head) }
  }

  var rest = copy tops
  for span in fixed { _ = rest.swap_remove(span.head) }

  rest
}

// Each span is wholly below the later ones.
spec fn are_in_order(spans: [Span]) -> Bool {
  every j, span in spans {
    span.head <= span.top and every i in 0..j { spans[i].top < span.head }
  }
}

// Returns the lowest of start, start + step and so on that's above `top`.
fn step_above(top: i128, start: Positive, step: Positive) -> i128 {
  proved require start <= top <= 1 << 122
  claim top < result <= top + step and is_step(result, start, step)
  claim every lower in top + 1..result { not is_step(lower, start, step) }

  top - (top - start) % step + step
}

// None of the numbers from `first` to `first + width` is in one of the spans.
spec fn is_clear(first: Int, width: Int, spans: [Span]) -> Bool {
  every span in spans { span.top < first or first + width < span.head }
}

// Returns the lowest step, `from` or above, at which a family can start and be clear of the `fixed`
// ones, if its top is `width` above its head.
fn first_clear(from: i128, width: Size, fixed: [Span], start: Positive, step: Positive) -> i128 {
  proved require is_step(from, start, step) and from <= 1 << 121 and are_in_order(fixed)
  claim from <= result <= max(from, Size.largest() + step)
  claim is_step(result, start, step) and is_clear(result, width, fixed)
  claim every lower in from..result {
    not (is_step(lower, start, step) and is_clear(lower, width, fixed))
  }

  var first = from
  for at in fixed.partition_point(span => span.top < from)..fixed.size {
    invariant from <= first <= max(from, Size.largest() + step) and is_step(first, start, step)

    // It's past the spans so far, and each step that it has passed over was in the way of one.
    invariant every span in fixed[..at] { span.top < first }
    invariant every lower in from..first {
      not (is_step(lower, start, step) and is_clear(lower, width, fixed))
    }

    span = fixed[at]
    if first + width < span.head { break }
    if first <= span.top { first = step_above(span.top, start, step) }
  }

  first
}

// `first` is above the families of the heads among the first `count` numbers.
spec fn is_above(
  first: Int,
  count: Int,
  order: [Size],
  tops: Map<Size, Size>,
  firsts: NewNumbers,
) -> Bool {
  require 0 <= count <= order.size

  every head in order[..count] {
    if tops.get(head) is some(top) { new_of(head, firsts) + top - head < first }
  }
}

// The head at `rank` could become `first`. This is `has_room`, in terms of tops and spans.
spec fn fits(
  first: Int,
  rank: Int,
  order: [Size],
  tops: Map<Size, Size>,
  fixed: [Span],
  firsts: NewNumbers,
) -> Bool {
  require 0 <= rank < order.size

  tops.get(order[rank]) is some(top)
    and is_clear(first, top - order[rank], fixed)
    and is_above(first, rank, order, tops, firsts)
}

// The head at `rank` has the lowest step at which it fits.
spec fn is_placed(
  rank: Int,
  order: [Size],
  tops: Map<Size, Size>,
  fixed: [Span],
  firsts: NewNumbers,
  start: Positive,
  step: Positive,
) -> Bool {
  require 0 <= rank < order.size

  firsts.get(order[rank]) is some(first)
    and is_step(first, start, step)
    and fits(first, rank, order, tops, fixed, firsts)
    and every lower in start..first {
      not (is_step(lower, start, step) and fits(lower, rank, order, tops, fixed, firsts))
    }
}

// Returns the new number of each head that moves, which is each number that has a top.
fn number_heads(
  order: [Size],
  tops: Map<Size, Size>,
  fixed: [Span],
  start: Positive,
  step: Positive,
) -> NewNumbers {
  proved require are_distinct(order) and are_in_order(fixed)
  proved require every head, top in tops { head <= top }
  claim every rank, head in order {
    if tops.has(head) { is_placed(rank, order, tops, fixed, result, start, step) }
  }

  claim every _, first in result { first <= 1 << 121 }
  claim if fixed.is_empty() and order.all(head => tops.get(head) == head) {
    every rank, head in order { new_of(head, result) == start + rank * step }
  }

  var firsts = NewNumbers(), next = i128(start)
  for index, head in order {
    invariant next <= (index + 2) * (Size.largest() + Int.max_value())
    invariant every _, first in firsts { first <= next }
    invariant is_step(next, start, step) and is_above(next, index, order, tops, firsts)
    invariant every lower in start..next {
      not (is_step(lower, start, step) and is_above(lower, index, order, tops, firsts))
    }

    invariant every rank in 0..index {
      if tops.has(order[rank]) { is_placed(rank, order, tops, fixed, firsts, start, step) }
    }

    invariant if fixed.is_empty() and order.all(each => tops.get(each) == each) {
      next == start + index * step
        and every rank in 0..index { new_of(order[rank], firsts) == start + rank * step }
    }

    width = (tops.get(head) else continue) - head
    first = first_clear(next, width, fixed, start, step)
    firsts[head] = first
    next = step_above(first + width, start, step)
  }

  firsts
}

// `tops` has the highest number in each head's family.
spec fn are_tops(tops: Map<Size, Size>, order: [Size], owners: Owners) -> Bool {
  (every number in order {
    tops.get(head_of(number, owners)) is some(top) and number <= top
  })
    and every head, top in tops {
      order.has(top) and head_of(top, owners) == head and order.has(head) and not owners.has(head)
    }
}

// `fixed` has the span of each family that stays, with the lowest head first.
spec fn are_spans(fixed: [Span], tops: Map<Size, Size>, owners: Owners, kept: [Size]) -> Bool {
  (every span in fixed {
    tops.get(span.head) == span.top and any number in kept { head_of(number, owners) == span.head }
  })
    and (every number in kept {
      any span in fixed { head_of(number, owners) == span.head }
    })
    and every j in 0..fixed.size {
      every i in 0..j { fixed[i].head < fixed[j].head }
    }
}

proof fn spans_show_overlaps(
  order: [Size],
  owners: Owners,
  kept: [Size],
  tops: Map<Size, Size>,
  fixed: [Span],
) {
  require are_tops(tops, order, owners) and are_spans(fixed, tops, owners, kept)
  claim every span in fixed { span.head <= span.top }
  claim if can_keep(order, owners, kept) { are_in_order(fixed) }
  claim if are_in_order(fixed) { can_keep(order, owners, kept) }
}

// `moving` has the tops of the families that don't stay, and each of those starts at its first.
spec fn follows_heads(
  news: NewNumbers,
  order: [Size],
  owners: Owners,
  kept: [Size],
  tops: Map<Size, Size>,
  moving: Map<Size, Size>,
  firsts: NewNumbers,
) -> Bool {
  (every head, top in moving { tops.get(head) == top }) and every number in order {
    head = head_of(number, owners)
    moving.has(head) == not stays(number, owners, kept)
      and if moving.has(head) { new_of(number, news) == new_of(head, firsts) + number - head }
  }
}

proof fn fits_just_with_room(
  first: Int,
  rank: Int,
  order: [Size],
  owners: Owners,
  kept: [Size],
  tops: Map<Size, Size>,
  moving: Map<Size, Size>,
  fixed: [Span],
  firsts: NewNumbers,
  news: NewNumbers,
) {
  require 0 <= rank < order.size and moving.has(order[rank])
  require are_tops(tops, order, owners) and are_spans(fixed, tops, owners, kept)
  require follows_heads(news, order, owners, kept, tops, moving, firsts)

  claim if has_room(first, rank, news, order, owners, kept) {
    fits(first, rank, order, moving, fixed, firsts)
  }

  claim if fits(first, rank, order, moving, fixed, firsts) {
    has_room(first, rank, news, order, owners, kept)
  }
}

proof fn placed_is_in_turn(
  rank: Int,
  order: [Size],
  owners: Owners,
  kept: [Size],
  tops: Map<Size, Size>,
  moving: Map<Size, Size>,
  fixed: [Span],
  firsts: NewNumbers,
  news: NewNumbers,
  start: Positive,
  step: Positive,
) {
  require 0 <= rank < order.size and is_placed(rank, order, moving, fixed, firsts, start, step)
  require are_tops(tops, order, owners) and are_spans(fixed, tops, owners, kept)
  require follows_heads(news, order, owners, kept, tops, moving, firsts)
  claim is_in_turn(rank, news, order, owners, kept, start, step)

  prove every lower in start..new_of(order[rank], news) {
    not (is_step(lower, start, step) and has_room(lower, rank, news, order, owners, kept))
  } by {
    fits_just_with_room(lower, rank, order, owners, kept, tops, moving, fixed, firsts, news)
  }
}

pub proof fn has_a_head(number: Size, order: [Size], owners: Owners) {
  require are_among(owners, order) and order.has(number)
  decreases number
  claim order.has(head_of(number, owners)) and not owners.has(head_of(number, owners))

  if owners.get(number) is some(owner) { has_a_head(owner, order, owners) }
}

// If two parts are of different families, one is below the other's head.
pub proof fn are_apart(
  news: NewNumbers,
  order: [Size],
  owners: Owners,
  kept: [Size],
  start: Positive,
  step: Positive,
  a: Size,
  b: Size,
) {
  require are_among(owners, order) and order.has(a) and order.has(b)
  require keeps_distances(news, order, owners) and can_keep(order, owners, kept)
  require has_heads_in_turn(news, order, owners, kept, start, step)

  spec head_a = head_of(a, owners)
  spec head_b = head_of(b, owners)
  claim new_of(head_a, news) >= 0
  claim head_a == head_b
    or new_of(a, news) < new_of(head_b, news)
    or new_of(b, news) < new_of(head_a, news)

  has_a_head(a, order, owners)
  has_a_head(b, order, owners)
}

pub proof fn are_given_once(
  news: NewNumbers,
  order: [Size],
  owners: Owners,
  kept: [Size],
  start: Positive,
  step: Positive,
) {
  require are_among(owners, order) and keeps_distances(news, order, owners)
  require can_keep(order, owners, kept)
    and has_heads_in_turn(news, order, owners, kept, start, step)
  claim every a in order { new_of(a, news) >= 0 }

  claim every a in order {
    every b in order {
      if a != b { new_of(a, news) != new_of(b, news) }
    }
  } by {
    are_apart(news, order, owners, kept, start, step, a, b)
  }
}
