// Works out new numbers, a family at a time. A family is a part with no owner, its head, together
// with its members at every depth.
part families/rules, families/lemmas

import ./references { Owners }

pub type Positive = Int where it >= 1

// What each number becomes, which may be too large for a label.
pub type NewNumbers = Map<Size, i128>

// `order` has the present numbers, in the order of their marks.
pub fn new_numbers(
  order: [Size],
  owners: Owners,
  kept: [Size],
  start: Positive,
  step: Positive,
) -> NewNumbers {
  proved require are_distinct(order) and are_among(owners, order)
  proved require kept.all(number => order.has(number)) and can_keep(order, owners, kept)
  claim every number: Size { result.has(number) == order.has(number) }
  claim keeps_distances(result, order, owners)
  claim has_heads_in_turn(result, order, owners, kept, start, step)
  claim if owners.is_empty() and kept.is_empty() {
    every rank, number in order { new_of(number, result) == start + rank * step }
  }

  heads = heads_of(order, owners)
  tops = tops_of(heads)
  fixed = spans_of(kept, heads, tops)
  proof spans_show_overlaps(order, owners, kept, tops, fixed)
  moving = without(tops, fixed)
  firsts = number_heads(order, moving, fixed, start, step)
  var news = NewNumbers()
  for index, number in order {
    invariant every key: Size { news.has(key) == order[..index].has(key) }
    invariant every key, new in news {
      head = head_of(key, owners)
      new == if moving.has(head) { new_of(head, firsts) + key - head } else { key }
    }

    head = heads.get(number) else panic("each part has a head")
    news[number] = if moving.has(head) {
      (firsts.get(head) else panic("each head that moves is numbered")) + (number - head)
    } else {
      number
    }
  }

  prove follows_heads(news, order, owners, kept, tops, moving, firsts)
  prove every rank, head in order {
    if moving.has(head) { is_in_turn(rank, news, order, owners, kept, start, step) }
  } by {
    placed_is_in_turn(rank, order, owners, kept, tops, moving, fixed, firsts, news, start, step)
  }

  prove every head in order {
    if not owners.has(head) { heads.get(head) == head and tops.has(head) }
  }

  prove if owners.is_empty() and kept.is_empty() { order.all(head => moving.get(head) == head) }
  news
}

// Returns the heads of two families that would stay, if the second is among the first's numbers.
pub fn first_overlap(order: [Size], owners: Owners, kept: [Size]) -> (Size, Size)? {
  proved require are_among(owners, order) and kept.all(number => order.has(number))
  claim (result is none) == can_keep(order, owners, kept)

  if kept.is_empty() { return none }

  heads = heads_of(order, owners)
  tops = tops_of(heads)
  fixed = spans_of(kept, heads, tops)
  proof spans_show_overlaps(order, owners, kept, tops, fixed)
  for i in 1..fixed.size {
    if fixed[i].head <= fixed[i - 1].top { return (fixed[i - 1].head, fixed[i].head) }
  }

  none
}

// Returns the head of each number's family.
fn heads_of(numbers: [Size], owners: Owners) -> Map<Size, Size> {
  proved require are_among(owners, numbers)
  claim every number in numbers { result.has(number) }
  claim every number, head in result {
    numbers.has(number)
      and head == head_of(number, owners)
      and numbers.has(head)
      and not owners.has(head)
  }

  var heads = Map<Size, Size>()
  for number in numbers.sorted() {
    heads[number] = if owners.get(number) is some(owner) {
      heads.get(owner) else panic("an owner is below its member")
    } else {
      number
    }
  }

  heads
}

// Returns the highest number in each head's family.
fn tops_of(heads: Map<Size, Size>) -> Map<Size, Size> {
  claim every number, head in heads { result.get(head) is some(top) and number <= top }
  claim every head, top in result { heads.get(top) == head }

  var tops = Map<Size, Size>()
  for number, head in heads { tops[head] = max(tops.get(head) else number, number) }

  tops
}

// A family's lowest and highest numbers.
data Span { head: Size, top: Size }

// Returns a span for each family that has a kept part, with the lowest head first.
fn spans_of(kept: [Size], heads: Map<Size, Size>, tops: Map<Size, Size>) -> List<Span> {
  proved require every number in kept { heads.get(number) is some(head) and tops.has(head) }
  claim every span in result {
    tops.get(span.head) == span.top and any number in kept { heads.get(number) == span.head }
  }

  claim every number in kept {
    any span in result { heads.get(number) == span.head }
  }

  claim every j in 0..result.size {
    every i in 0..j { result[i].head < result[j].head }
  }

  kept_heads = Set.of(kept.map(number => heads.get(number) else panic("each part has a head")))
  kept_heads.keys()
    .sorted()
    .map(head => Span { head, top: tops.get(head) else panic("each head has a top") })
}

// Returns the tops of the other families.
fn without(tops: Map<Size, Size>, fixed: [Span]) -> Map<Size, Size> {
  claim every head: Size {
    result.get(head) == if fixed.any(span => span.head == head) { none } else { tops.get(head) }
  }

  var rest = copy tops
  for span in fixed { _ = rest.swap_remove(span.head) }

  rest
}

// Returns the lowest of start, start + step and so on that's above `top`.
fn step_above(top: i128, start: Positive, step: Positive) -> i128 {
  proved require start <= top <= 1 << 122
  claim top < result <= top + step and is_step(result, start, step)
  claim every lower in top + 1..result { not is_step(lower, start, step) }

  top - (top - start) % step + step
}

// Returns the lowest step, `from` or above, at which a family can start and be clear of the `fixed`
// ones, if its top is `width` above its head.
fn first_clear(from: i128, width: Size, fixed: [Span], start: Positive, step: Positive) -> i128 {
  proved require is_step(from, start, step) and from <= 1 << 121 and are_in_order(fixed)
  claim from <= result <= max(from, Size.largest() + step)
  claim is_step(result, start, step) and is_clear(result, width, fixed)
  claim every lower in from..result {
    not (is_step(lower, start, step) and is_clear(lower, width, fixed))
  }

  var first = from
  for at in fixed.partition_point(span => span.top < from)..fixed.size {
    invariant from <= first <= max(from, Size.largest() + step) and is_step(first, start, step)

    // It's past the spans so far, and each step that it has passed over was in the way of one.
    invariant every span in fixed[..at] { span.top < first }
    invariant every lower in from..first {
      not (is_step(lower, start, step) and is_clear(lower, width, fixed))
    }

    span = fixed[at]
    if first + width < span.head { break }
    if first <= span.top { first = step_above(span.top, start, step) }
  }

  first
}

// Returns the new number of each head that moves, which is each number that has a top.
fn number_heads(
  order: [Size],
  tops: Map<Size, Size>,
  fixed: [Span],
  start: Positive,
  step: Positive,
) -> NewNumbers {
  proved require are_distinct(order) and are_in_order(fixed)
  proved require every head, top in tops { head <= top }
  claim every rank, head in order {
    if tops.has(head) { is_placed(rank, order, tops, fixed, result, start, step) }
  }

  claim every _, first in result { first <= 1 << 121 }
  claim if fixed.is_empty() and order.all(head => tops.get(head) == head) {
    every rank, head in order { new_of(head, result) == start + rank * step }
  }

  var firsts = NewNumbers(), next = i128(start)
  for index, head in order {
    invariant next <= (index + 2) * (Size.largest() + Int.max_value())
    invariant every _, first in firsts { first <= next }
    invariant is_step(next, start, step) and is_above(next, index, order, tops, firsts)
    invariant every lower in start..next {
      not (is_step(lower, start, step) and is_above(lower, index, order, tops, firsts))
    }

    invariant every rank in 0..index {
      if tops.has(order[rank]) { is_placed(rank, order, tops, fixed, firsts, start, step) }
    }

    invariant if fixed.is_empty() and order.all(each => tops.get(each) == each) {
      next == start + index * step
        and every rank in 0..index { new_of(order[rank], firsts) == start + rank * step }
    }

    width = (tops.get(head) else continue) - head
    first = first_clear(next, width, fixed, start, step)
    firsts[head] = first
    next = step_above(first + width, start, step)
  }

  firsts
}
