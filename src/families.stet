// Works out new numbers, a family at a time. A family is a part with no owner, its head, together
// with its members at every depth.
import ./references { Owners }

pub type Positive = Int where it >= 1

// What each number becomes, which may be too large for a label.
pub type NewNumbers = Map<Size, i128>

// Each member and each owner has one of the numbers, and a member is above its owner.
pub spec fn are_among(owners: Owners, numbers: [Size]) -> Bool {
  every member, owner in owners {
    owner < member and numbers.has(member) and numbers.has(owner)
  }
}

pub spec fn are_distinct(numbers: [Size]) -> Bool {
  every j in 0..numbers.size {
    every i in 0..j { numbers[i] != numbers[j] }
  }
}

pub spec fn head_of(number: Size, owners: Owners) -> Size {
  claim result <= number

  if owners.get(number) is some(owner) and owner < number { head_of(owner, owners) } else { number }
}

pub spec fn new_of(number: Size, news: NewNumbers) -> Int { news.get(number) else 0 }

// Each part is as far above its head as it was.
pub spec fn keeps_distances(news: NewNumbers, order: [Size], owners: Owners) -> Bool {
  every number in order {
    head = head_of(number, owners)
    new_of(number, news) - new_of(head, news) == number - head
  }
}

// Each head has the lowest of start, start + step and so on that's above all the numbers of the
// families whose heads come before it in `order`.
pub spec fn has_heads_in_turn(
  news: NewNumbers,
  order: [Size],
  owners: Owners,
  start: Positive,
  step: Positive,
) -> Bool {
  every rank, head in order {
    new = new_of(head, news)
    owners.has(head)
      or (new >= start
        and (new - start) % step == 0
        and (every number in order {
          if order[..rank].has(head_of(number, owners)) { new_of(number, news) < new }
        })
        and (new == start or any number in order {
          order[..rank].has(head_of(number, owners)) and new_of(number, news) >= new - step
        }))
  }
}

// `order` has the present numbers, in the order of their marks.
pub fn new_numbers(order: [Size], owners: Owners, start: Positive, step: Positive) -> NewNumbers {
  proved require are_distinct(order) and are_among(owners, order)
  claim every number: Size { result.has(number) == order.has(number) }
  claim keeps_distances(result, order, owners)
  claim has_heads_in_turn(result, order, owners, start, step)
  claim if owners.is_empty() {
    every rank, number in order { new_of(number, result) == start + rank * step }
  }

  heads = heads_of(order, owners)
  firsts = number_heads(order, spans_of(heads), start, step)
  var news = NewNumbers()
  for number, head in heads {
    news[number] = (firsts.get(head) else panic("each head is numbered")) + (number - head)
  }

  news
}

// Returns the head of each number's family.
fn heads_of(numbers: [Size], owners: Owners) -> Map<Size, Size> {
  proved require are_among(owners, numbers)

  var heads = Map<Size, Size>()
  for number in numbers.sorted() {
    heads[number] = if owners.get(number) is some(owner) {
      heads.get(owner) else panic("an owner is below its member")
    } else {
      number
    }
  }

  heads
}

// Returns how far each head's family reaches above it.
fn spans_of(heads: Map<Size, Size>) -> Map<Size, Size> {
  proved require every number, head in heads { head <= number }

  var spans = Map<Size, Size>()
  for number, head in heads {
    edit span = spans.get_or_insert(head, 0)
    span = max(span, number - head)
  }

  spans
}

// Returns the new number of each head, which is each number that has a span.
fn number_heads(
  order: [Size],
  spans: Map<Size, Size>,
  start: Positive,
  step: Positive,
) -> NewNumbers {
  proved require are_distinct(order)

  var firsts = NewNumbers(), next = i128(start)
  for head in order {
    span = spans.get(head) else continue
    firsts[head] = next
    next += i128(span - span % step) + step
  }

  firsts
}
