// Works out new numbers, a family at a time. A family is a part with no owner, its head, together
// with its members at every depth.
part families/rules, families/lemmas

import ./references { Owners }

pub type Positive = Int where it >= 1

// The parts to number. `order` has their present numbers, in the order of their marks, and `kept`
// those that mustn't move.
pub data Roster { order: List<Size>, owners: Owners = Map(), kept: List<Size> = [] }

// A head that moves gets one of start, start + step and so on.
pub data Steps { start: Positive, step: Positive }

// What each number becomes, which may be too large for a label.
pub type NewNumbers = Map<Size, i128>

pub fn new_numbers(roster: Roster, steps: Steps) -> NewNumbers {
  proved require are_distinct(roster.order) and roster.is_complete() and roster.can_keep()
  claim every number: Size { result.has(number) == roster.order.has(number) }
  claim keeps_distances(result, roster)
  claim has_heads_in_turn(result, roster, steps)
  claim if roster.owners.is_empty() and roster.kept.is_empty() {
    every rank, number in roster.order { new_of(number, result) == steps.start + rank * steps.step }
  }

  Roster { order, owners, .. } = roster
  extents = extents_of(roster)
  moving = without(extents.tops, extents.fixed)
  firsts = number_heads(order, moving, extents.fixed, steps)
  var news = NewNumbers()
  for index, number in order {
    invariant every key: Size { news.has(key) == order[..index].has(key) }
    invariant every key, new in news {
      head = head_of(key, owners)
      new == if moving.has(head) { new_of(head, firsts) + key - head } else { key }
    }

    head = extents.heads.get(number) else panic("each part has a head")
    news[number] = if moving.has(head) {
      (firsts.get(head) else panic("each head that moves is numbered")) + (number - head)
    } else {
      number
    }
  }

  spec moves = Moves { tops: moving, firsts, news }
  prove moves.follow_heads(roster, extents)
  prove every rank, head in order {
    if moving.has(head) { is_in_turn(rank, news, roster, steps) }
  } by {
    placed_is_in_turn(rank, roster, steps, extents, moves)
  }

  prove every head in order {
    if not owners.has(head) { extents.heads.get(head) == head and extents.tops.has(head) }
  }

  prove if owners.is_empty() and roster.kept.is_empty() {
    order.all(head => moving.get(head) == head)
  }

  news
}

// Returns the heads of two families that would stay, if the second is among the first's numbers.
pub fn first_overlap(roster: Roster) -> (Size, Size)? {
  proved require roster.is_complete()
  claim (result is none) == roster.can_keep()

  if roster.kept.is_empty() { return none }

  fixed = extents_of(roster).fixed
  for i in 1..fixed.size {
    if fixed[i].head <= fixed[i - 1].top { return (fixed[i - 1].head, fixed[i].head) }
  }

  none
}

// Where the families are now: each number's head, each head's top, and the spans of those that
// stay.
data Extents { heads: Map<Size, Size>, tops: Map<Size, Size>, fixed: List<Span> }

fn extents_of(roster: Roster) -> Extents {
  proved require roster.is_complete()
  claim every number in roster.order { result.heads.get(number) == head_of(number, roster.owners) }
  claim result.are_of(roster)
  claim every span in result.fixed { span.head <= span.top }
  claim roster.can_keep() == are_in_order(result.fixed)

  heads = heads_of(roster.order, roster.owners)
  tops = tops_of(heads)
  fixed = spans_of(roster.kept, heads, tops)
  extents = Extents { heads, tops, fixed }
  proof spans_show_overlaps(roster, extents)
  extents
}

// Returns the head of each number's family.
fn heads_of(numbers: [Size], owners: Owners) -> Map<Size, Size> {
  proved require are_among(owners, numbers)
  claim every number in numbers { result.has(number) }
  claim every number, head in result {
    numbers.has(number)
      and head == head_of(number, owners)
      and numbers.has(head)
      and not owners.has(head)
  }

  var heads = Map<Size, Size>()
  for number in numbers.sorted() {
    heads[number] = if owners.get(number) is some(owner) {
      heads.get(owner) else panic("an owner is below its member")
    } else {
      number
    }
  }

  heads
}

// Returns the highest number in each head's family.
fn tops_of(heads: Map<Size, Size>) -> Map<Size, Size> {
  claim every number, head in heads { result.get(head) is some(top) and number <= top }
  claim every head, top in result { heads.get(top) == head }

  var tops = Map<Size, Size>()
  for number, head in heads { tops[head] = max(tops.get(head) else number, number) }

  tops
}

// A family's lowest and highest numbers.
data Span { head: Size, top: Size }

// Returns a span for each family that has a kept part, with the lowest head first.
fn spans_of(kept: [Size], heads: Map<Size, Size>, tops: Map<Size, Size>) -> List<Span> {
  proved require every number in kept { heads.get(number) is some(head) and tops.has(head) }
  claim every span in result {
    tops.get(span.head) == span.top and any number in kept { heads.get(number) == span.head }
  }

  claim every number in kept {
    any span in result { heads.get(number) == span.head }
  }

  claim every j in 0..result.size {
    every i in 0..j { result[i].head < result[j].head }
  }

  kept_heads = Set.of(kept.map(number => heads.get(number) else panic("each part has a head")))
  kept_heads.keys()
    .sorted()
    .map(head => Span { head, top: tops.get(head) else panic("each head has a top") })
}

// Returns the tops of the other families.
fn without(tops: Map<Size, Size>, fixed: [Span]) -> Map<Size, Size> {
  claim every head: Size {
    result.get(head) == if fixed.any(span => span.head == head) { none } else { tops.get(head) }
  }

  var rest = copy tops
  for span in fixed { _ = rest.swap_remove(span.head) }

  rest
}

// Returns the lowest step that's above `top`.
fn Steps.above(self, top: i128) -> i128 {
  proved require @start <= top <= 1 << 122
  claim top < result <= top + @step and @has(result)
  claim every lower in top + 1..result { not @has(lower) }

  top - (top - @start) % @step + @step
}

// Returns the lowest step, `from` or above, at which a family can start and be clear of the `fixed`
// ones, if its top is `width` above its head.
fn first_clear(from: i128, width: Size, fixed: [Span], steps: Steps) -> i128 {
  proved require steps.has(from) and from <= 1 << 121 and are_in_order(fixed)
  claim from <= result <= max(from, Size.largest() + steps.step)
  claim steps.has(result) and is_clear(result, width, fixed)
  claim every lower in from..result { not (steps.has(lower) and is_clear(lower, width, fixed)) }

  var first = from
  for at in fixed.partition_point(span => span.top < from)..fixed.size {
    invariant from <= first <= max(from, Size.largest() + steps.step) and steps.has(first)

    // It's past the spans so far, and each step that it has passed over was in the way of one.
    invariant every span in fixed[..at] { span.top < first }
    invariant every lower in from..first {
      not (steps.has(lower) and is_clear(lower, width, fixed))
    }

    span = fixed[at]
    if first + width < span.head { break }
    if first <= span.top { first = steps.above(span.top) }
  }

  first
}

// Returns the new number of each head that moves, which is each number that has a top.
fn number_heads(order: [Size], tops: Map<Size, Size>, fixed: [Span], steps: Steps) -> NewNumbers {
  proved require are_distinct(order) and are_in_order(fixed)
  proved require every head, top in tops { head <= top }
  claim every rank, head in order {
    if tops.has(head) { is_placed(rank, order, tops, fixed, result, steps) }
  }

  claim every _, first in result { first <= 1 << 121 }
  claim if fixed.is_empty() and order.all(head => tops.get(head) == head) {
    every rank, head in order { new_of(head, result) == steps.start + rank * steps.step }
  }

  var firsts = NewNumbers(), next = i128(steps.start)
  for index, head in order {
    invariant next <= (index + 2) * (Size.largest() + Int.max_value())
    invariant every _, first in firsts { first <= next }
    invariant steps.has(next) and is_above(next, index, order, tops, firsts)
    invariant every lower in steps.start..next {
      not (steps.has(lower) and is_above(lower, index, order, tops, firsts))
    }

    invariant every rank in 0..index {
      if tops.has(order[rank]) { is_placed(rank, order, tops, fixed, firsts, steps) }
    }

    invariant if fixed.is_empty() and order.all(each => tops.get(each) == each) {
      next == steps.start + index * steps.step and every rank in 0..index {
        new_of(order[rank], firsts) == steps.start + rank * steps.step
      }
    }

    width = (tops.get(head) else continue) - head
    first = first_clear(next, width, fixed, steps)
    firsts[head] = first
    next = steps.above(first + width)
  }

  firsts
}
