// The rules that the new numbers are proved to follow. None of this runs.
part of families

// Each member and each owner has one of the numbers, and a member is above its owner.
pub spec fn are_among(owners: Owners, numbers: [Size]) -> Bool {
  every member, owner in owners {
    owner < member and numbers.has(member) and numbers.has(owner)
  }
}

pub spec fn are_distinct(numbers: [Size]) -> Bool {
  every j in 0..numbers.size {
    every i in 0..j { numbers[i] != numbers[j] }
  }
}

pub spec fn head_of(number: Size, owners: Owners) -> Size {
  decreases number
  claim result <= number

  if owners.get(number) is some(owner) and owner < number { head_of(owner, owners) } else { number }
}

pub spec fn new_of(number: Size, news: NewNumbers) -> Int { news.get(number) else 0 }

// Each part is as far above its head as it was.
pub spec fn keeps_distances(news: NewNumbers, order: [Size], owners: Owners) -> Bool {
  every number in order {
    head = head_of(number, owners)
    new_of(number, news) - new_of(head, news) == number - head
  }
}

// One of the `kept` parts is of this part's family, so none of the family moves.
pub spec fn stays(number: Size, owners: Owners, kept: [Size]) -> Bool {
  any other in kept { head_of(other, owners) == head_of(number, owners) }
}

// No family that stays has its head among the numbers of another.
pub spec fn can_keep(order: [Size], owners: Owners, kept: [Size]) -> Bool {
  every a in kept {
    every number in order {
      not (stays(number, owners, kept) and head_of(number, owners) < head_of(a, owners) <= number)
    }
  }
}

// If `head` became `first`, its family would be above those that move and whose heads come before
// `rank` in `order`, and would be wholly below or wholly above each one that stays.
spec fn has_room(
  first: Int,
  rank: Int,
  news: NewNumbers,
  order: [Size],
  owners: Owners,
  kept: [Size],
) -> Bool {
  require 0 <= rank < order.size

  head = order[rank]
  every other in order {
    if stays(other, owners, kept) {
      other < first or every number in order {
        if head_of(number, owners) == head { first + number - head < head_of(other, owners) }
      }
    } else {
      not order[..rank].has(head_of(other, owners)) or new_of(other, news) < first
    }
  }
}

// `number` is one of start, start + step and so on.
spec fn is_step(number: Int, start: Positive, step: Positive) -> Bool {
  number >= start and (number - start) % step == 0
}

// The head at `rank` has the lowest step at which there's room.
spec fn is_in_turn(
  rank: Int,
  news: NewNumbers,
  order: [Size],
  owners: Owners,
  kept: [Size],
  start: Positive,
  step: Positive,
) -> Bool {
  require 0 <= rank < order.size

  new = new_of(order[rank], news)
  is_step(new, start, step)
    and has_room(new, rank, news, order, owners, kept)
    and every lower in start..new {
      not (is_step(lower, start, step) and has_room(lower, rank, news, order, owners, kept))
    }
}

// A head that stays has its old number, and the others are numbered in turn.
pub spec fn has_heads_in_turn(
  news: NewNumbers,
  order: [Size],
  owners: Owners,
  kept: [Size],
  start: Positive,
  step: Positive,
) -> Bool {
  every rank, head in order {
    owners.has(head)
      or if stays(head, owners, kept) {
        new_of(head, news) == head
      } else {
        is_in_turn(rank, news, order, owners, kept, start, step)
      }
  }
}
