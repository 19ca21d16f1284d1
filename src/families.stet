// Works out new numbers, a family at a time. A family is a part with no owner, its head, together
// with its members at every depth.
import ./references { Owners }

pub type Positive = Int where it >= 1

// What each number becomes, which may be too large for a label.
pub type NewNumbers = Map<Size, i128>

// Each member and each owner has one of the numbers, and a member is above its owner.
pub spec fn are_among(owners: Owners, numbers: [Size]) -> Bool {
  every member, owner in owners {
    owner < member and numbers.has(member) and numbers.has(owner)
  }
}

pub spec fn are_distinct(numbers: [Size]) -> Bool {
  every j in 0..numbers.size {
    every i in 0..j { numbers[i] != numbers[j] }
  }
}

pub spec fn head_of(number: Size, owners: Owners) -> Size {
  decreases number
  claim result <= number

  if owners.get(number) is some(owner) and owner < number { head_of(owner, owners) } else { number }
}

pub spec fn new_of(number: Size, news: NewNumbers) -> Int { news.get(number) else 0 }

// Each part is as far above its head as it was.
pub spec fn keeps_distances(news: NewNumbers, order: [Size], owners: Owners) -> Bool {
  every number in order {
    head = head_of(number, owners)
    new_of(number, news) - new_of(head, news) == number - head
  }
}

// Each head has the lowest of start, start + step and so on that's above all the numbers of the
// families whose heads come before it in `order`.
pub spec fn has_heads_in_turn(
  news: NewNumbers,
  order: [Size],
  owners: Owners,
  start: Positive,
  step: Positive,
) -> Bool {
  every rank, head in order {
    new = new_of(head, news)
    owners.has(head)
      or (new >= start
        and (new - start) % step == 0
        and (every number in order {
          if order[..rank].has(head_of(number, owners)) { new_of(number, news) < new }
        })
        and (new == start or any number in order {
          order[..rank].has(head_of(number, owners)) and new_of(number, news) >= new - step
        }))
  }
}

// `order` has the present numbers, in the order of their marks.
pub fn new_numbers(order: [Size], owners: Owners, start: Positive, step: Positive) -> NewNumbers {
  proved require are_distinct(order) and are_among(owners, order)
  claim every number: Size { result.has(number) == order.has(number) }
  claim keeps_distances(result, order, owners)
  claim has_heads_in_turn(result, order, owners, start, step)
  claim if owners.is_empty() {
    every rank, number in order { new_of(number, result) == start + rank * step }
  }

  heads = heads_of(order, owners)
  tops = tops_of(heads)
  firsts = number_heads(order, tops, start, step)
  var news = NewNumbers()
  for index, number in order {
    invariant every key: Size { news.has(key) == order[..index].has(key) }
    invariant every key, new in news {
      new == new_of(head_of(key, owners), firsts) + key - head_of(key, owners)
    }

    head = heads.get(number) else panic("each part has a head")
    news[number] = (firsts.get(head) else panic("each head is numbered")) + (number - head)
  }

  prove every head, top in tops {
    order.has(top)
      and head_of(top, owners) == head
      and order.has(head)
      and not owners.has(head)
      and new_of(head, news) == new_of(head, firsts)
      and new_of(top, news) == new_of(head, firsts) + top - head
  }

  prove every head in order {
    if not owners.has(head) { heads.get(head) == head and tops.has(head) }
  }

  prove if owners.is_empty() { order.all(head => tops.get(head) == head) }
  news
}

// Returns the head of each number's family.
fn heads_of(numbers: [Size], owners: Owners) -> Map<Size, Size> {
  proved require are_among(owners, numbers)
  claim every number in numbers { result.has(number) }
  claim every number, head in result {
    numbers.has(number)
      and head == head_of(number, owners)
      and numbers.has(head)
      and not owners.has(head)
  }

  var heads = Map<Size, Size>()
  for number in numbers.sorted() {
    heads[number] = if owners.get(number) is some(owner) {
      heads.get(owner) else panic("an owner is below its member")
    } else {
      number
    }
  }

  heads
}

// Returns the highest number in each head's family.
fn tops_of(heads: Map<Size, Size>) -> Map<Size, Size> {
  claim every number, head in heads { result.get(head) is some(top) and number <= top }
  claim every head, top in result { heads.get(top) == head }

  var tops = Map<Size, Size>()
  for number, head in heads { tops[head] = max(tops.get(head) else number, number) }

  tops
}

// `new` is the lowest of start, start + step and so on that's above the families of the heads among
// the first `count` numbers.
spec fn is_next(
  new: Int,
  count: Int,
  order: [Size],
  tops: Map<Size, Size>,
  firsts: NewNumbers,
  start: Positive,
  step: Positive,
) -> Bool {
  require 0 <= count <= order.size

  new >= start
    and (new - start) % step == 0
    and (every head in order[..count] {
      if tops.get(head) is some(top) { new_of(head, firsts) + top - head < new }
    })
    and (new == start or any head in order[..count] {
      tops.get(head) is some(top) and new_of(head, firsts) + top - head >= new - step
    })
}

// Returns the new number of each head, which is each number that has a top.
fn number_heads(
  order: [Size],
  tops: Map<Size, Size>,
  start: Positive,
  step: Positive,
) -> NewNumbers {
  proved require are_distinct(order) and every head, top in tops { head <= top }
  claim every rank, head in order {
    if tops.has(head) {
      result.has(head) and is_next(new_of(head, result), rank, order, tops, result, start, step)
    }
  }

  claim every _, first in result { first <= 1 << 120 }
  claim if order.all(head => tops.get(head) == head) {
    every rank, head in order { new_of(head, result) == start + rank * step }
  }

  var firsts = NewNumbers(), next = i128(start)
  for index, head in order {
    invariant next <= start + index * (Size.largest() + Int.max_value())
    invariant every _, first in firsts { first <= next }
    invariant is_next(next, index, order, tops, firsts, start, step)
    invariant every rank in 0..index {
      if tops.has(order[rank]) {
        firsts.has(order[rank])
          and is_next(new_of(order[rank], firsts), rank, order, tops, firsts, start, step)
      }
    }

    invariant if order.all(each => tops.get(each) == each) {
      next == start + index * step
        and every rank in 0..index { new_of(order[rank], firsts) == start + rank * step }
    }

    span = (tops.get(head) else continue) - head
    firsts[head] = next
    next += i128(span - span % step) + step
  }

  firsts
}

pub proof fn has_a_head(number: Size, order: [Size], owners: Owners) {
  require are_among(owners, order) and order.has(number)
  decreases number
  claim order.has(head_of(number, owners)) and not owners.has(head_of(number, owners))

  if owners.get(number) is some(owner) { has_a_head(owner, order, owners) }
}

// If two parts are of different families, one is below the other's head.
pub proof fn are_apart(
  news: NewNumbers,
  order: [Size],
  owners: Owners,
  start: Positive,
  step: Positive,
  a: Size,
  b: Size,
) {
  require are_among(owners, order) and order.has(a) and order.has(b)
  require has_heads_in_turn(news, order, owners, start, step)

  spec head_a = head_of(a, owners)
  spec head_b = head_of(b, owners)
  claim new_of(head_a, news) >= start
  claim head_a == head_b
    or new_of(a, news) < new_of(head_b, news)
    or new_of(b, news) < new_of(head_a, news)

  has_a_head(a, order, owners)
  has_a_head(b, order, owners)
}

pub proof fn are_given_once(
  news: NewNumbers,
  order: [Size],
  owners: Owners,
  start: Positive,
  step: Positive,
) {
  require are_among(owners, order) and keeps_distances(news, order, owners)
  require has_heads_in_turn(news, order, owners, start, step)
  claim every a in order { new_of(a, news) >= start }

  claim every a in order {
    every b in order {
      if a != b { new_of(a, news) != new_of(b, news) }
    }
  } by {
    are_apart(news, order, owners, start, step, a, b)
  }
}
