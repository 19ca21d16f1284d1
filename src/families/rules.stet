// The rules that the new numbers are proved to follow. None of this runs.
part of families

// Each member and each owner has one of the numbers, and a member is above its owner.
pub spec fn are_among(owners: Owners, numbers: [Size]) -> Bool {
  every member, owner in owners {
    owner < member and numbers.has(member) and numbers.has(owner)
  }
}

pub spec fn are_distinct(numbers: [Size]) -> Bool {
  every j in 0..numbers.size {
    every i in 0..j { numbers[i] != numbers[j] }
  }
}

// Each member, owner and kept part is in the order.
pub spec fn Roster.is_complete(self) -> Bool {
  are_among(@owners, @order) and every number in @kept { @order.has(number) }
}

pub spec fn head_of(number: Size, owners: Owners) -> Size {
  decreases number
  claim result <= number

  if owners.get(number) is some(owner) and owner < number { head_of(owner, owners) } else { number }
}

pub spec fn new_of(number: Size, news: NewNumbers) -> Int { news.get(number) else 0 }

// Each part is as far above its head as it was.
pub spec fn keeps_distances(news: NewNumbers, roster: Roster) -> Bool {
  every number in roster.order {
    head = head_of(number, roster.owners)
    new_of(number, news) - new_of(head, news) == number - head
  }
}

// One of the kept parts is of this part's family, so none of the family moves.
pub spec fn Roster.stays(self, number: Size) -> Bool {
  any other in @kept { head_of(other, @owners) == head_of(number, @owners) }
}

// No family that stays has its head among the numbers of another.
pub spec fn Roster.can_keep(self) -> Bool {
  every a in @kept {
    every number in @order {
      not (@stays(number) and head_of(number, @owners) < head_of(a, @owners) <= number)
    }
  }
}

// If the head at `rank` became `first`, its family would be above those that move and whose heads
// come before it in the order, and would be wholly below or wholly above each one that stays.
spec fn has_room(first: Int, rank: Int, news: NewNumbers, roster: Roster) -> Bool {
  require 0 <= rank < roster.order.size

  Roster { order, owners, .. } = roster
  head = order[rank]
  every other in order {
    if roster.stays(other) {
      other < first or every number in order {
        if head_of(number, owners) == head { first + number - head < head_of(other, owners) }
      }
    } else {
      not order[..rank].has(head_of(other, owners)) or new_of(other, news) < first
    }
  }
}

// `number` is one of start, start + step and so on.
spec fn Steps.has(self, number: Int) -> Bool { number >= @start and (number - @start) % @step == 0 }

// The head at `rank` has the lowest step at which there's room.
spec fn is_in_turn(rank: Int, news: NewNumbers, roster: Roster, steps: Steps) -> Bool {
  require 0 <= rank < roster.order.size

  new = new_of(roster.order[rank], news)
  steps.has(new) and has_room(new, rank, news, roster) and every lower in steps.start..new {
    not (steps.has(lower) and has_room(lower, rank, news, roster))
  }
}

// A head that stays has its old number, and the others are numbered in turn.
pub spec fn has_heads_in_turn(news: NewNumbers, roster: Roster, steps: Steps) -> Bool {
  every rank, head in roster.order {
    roster.owners.has(head)
      or if roster.stays(head) {
        new_of(head, news) == head
      } else {
        is_in_turn(rank, news, roster, steps)
      }
  }
}
