// Shows that the tops and spans that the code works with give what the rules ask for, and that the
// rules keep families apart. None of this runs.
part of families

// Each span is wholly below the later ones.
spec fn are_in_order(spans: [Span]) -> Bool {
  every j, span in spans {
    span.head <= span.top and every i in 0..j { spans[i].top < span.head }
  }
}

// None of the numbers from `first` to `first + width` is in one of the spans.
spec fn is_clear(first: Int, width: Int, spans: [Span]) -> Bool {
  every span in spans { span.top < first or first + width < span.head }
}

// `first` is above the families of the heads among the first `count` numbers.
spec fn is_above(
  first: Int,
  count: Int,
  order: [Size],
  tops: Map<Size, Size>,
  firsts: NewNumbers,
) -> Bool {
  require 0 <= count <= order.size

  every head in order[..count] {
    if tops.get(head) is some(top) { new_of(head, firsts) + top - head < first }
  }
}

// The head at `rank` could become `first`. This is `has_room`, in terms of tops and spans.
spec fn fits(
  first: Int,
  rank: Int,
  order: [Size],
  tops: Map<Size, Size>,
  fixed: [Span],
  firsts: NewNumbers,
) -> Bool {
  require 0 <= rank < order.size

  tops.get(order[rank]) is some(top)
    and is_clear(first, top - order[rank], fixed)
    and is_above(first, rank, order, tops, firsts)
}

// The head at `rank` has the lowest step at which it fits.
spec fn is_placed(
  rank: Int,
  order: [Size],
  tops: Map<Size, Size>,
  fixed: [Span],
  firsts: NewNumbers,
  steps: Steps,
) -> Bool {
  require 0 <= rank < order.size

  firsts.get(order[rank]) is some(first)
    and steps.has(first)
    and fits(first, rank, order, tops, fixed, firsts)
    and every lower in steps.start..first {
      not (steps.has(lower) and fits(lower, rank, order, tops, fixed, firsts))
    }
}

// `tops` has the highest number in each head's family.
spec fn are_tops(tops: Map<Size, Size>, order: [Size], owners: Owners) -> Bool {
  (every number in order {
    tops.get(head_of(number, owners)) is some(top) and number <= top
  })
    and every head, top in tops {
      order.has(top) and head_of(top, owners) == head and order.has(head) and not owners.has(head)
    }
}

// `fixed` has the span of each family that stays, with the lowest head first.
spec fn are_spans(fixed: [Span], tops: Map<Size, Size>, owners: Owners, kept: [Size]) -> Bool {
  (every span in fixed {
    tops.get(span.head) == span.top and any number in kept { head_of(number, owners) == span.head }
  })
    and (every number in kept {
      any span in fixed { head_of(number, owners) == span.head }
    })
    and every j in 0..fixed.size {
      every i in 0..j { fixed[i].head < fixed[j].head }
    }
}

spec fn Extents.are_of(self, roster: Roster) -> Bool {
  are_tops(@tops, roster.order, roster.owners)
    and are_spans(@fixed, @tops, roster.owners, roster.kept)
}

proof fn spans_show_overlaps(roster: Roster, extents: Extents) {
  require extents.are_of(roster)
  claim every span in extents.fixed { span.head <= span.top }
  claim if roster.can_keep() { are_in_order(extents.fixed) }
  claim if are_in_order(extents.fixed) { roster.can_keep() }
}

// The tops of the families that move, their heads' new numbers, and every part's.
data Moves { tops: Map<Size, Size>, firsts: NewNumbers, news: NewNumbers }

// The families that move are just those that don't stay, and each starts at its first.
spec fn Moves.follow_heads(self, roster: Roster, extents: Extents) -> Bool {
  (every head, top in @tops { extents.tops.get(head) == top }) and every number in roster.order {
    head = head_of(number, roster.owners)
    @tops.has(head) == not roster.stays(number)
      and if @tops.has(head) {
        new_of(number, @news) == new_of(head, @firsts) + number - head
      }
  }
}

proof fn fits_just_with_room(
  first: Int,
  rank: Int,
  roster: Roster,
  extents: Extents,
  moves: Moves,
) {
  require 0 <= rank < roster.order.size and moves.tops.has(roster.order[rank])
  require extents.are_of(roster) and moves.follow_heads(roster, extents)

  spec does_fit = fits(first, rank, roster.order, moves.tops, extents.fixed, moves.firsts)
  claim if has_room(first, rank, moves.news, roster) { does_fit }
  claim if does_fit { has_room(first, rank, moves.news, roster) }
}

proof fn placed_is_in_turn(
  rank: Int,
  roster: Roster,
  steps: Steps,
  extents: Extents,
  moves: Moves,
) {
  require 0 <= rank < roster.order.size
  require is_placed(rank, roster.order, moves.tops, extents.fixed, moves.firsts, steps)
  require extents.are_of(roster) and moves.follow_heads(roster, extents)
  claim is_in_turn(rank, moves.news, roster, steps)

  prove every lower in steps.start..new_of(roster.order[rank], moves.news) {
    not (steps.has(lower) and has_room(lower, rank, moves.news, roster))
  } by {
    fits_just_with_room(lower, rank, roster, extents, moves)
  }
}

pub proof fn has_a_head(number: Size, order: [Size], owners: Owners) {
  require are_among(owners, order) and order.has(number)
  decreases number
  claim order.has(head_of(number, owners)) and not owners.has(head_of(number, owners))

  if owners.get(number) is some(owner) { has_a_head(owner, order, owners) }
}

// If two parts are of different families, one is below the other's head.
pub proof fn are_apart(news: NewNumbers, roster: Roster, steps: Steps, a: Size, b: Size) {
  require are_among(roster.owners, roster.order) and roster.order.has(a) and roster.order.has(b)
  require keeps_distances(news, roster) and roster.can_keep()
  require has_heads_in_turn(news, roster, steps)

  spec head_a = head_of(a, roster.owners)
  spec head_b = head_of(b, roster.owners)
  claim new_of(head_a, news) >= 0
  claim head_a == head_b
    or new_of(a, news) < new_of(head_b, news)
    or new_of(b, news) < new_of(head_a, news)

  has_a_head(a, roster.order, roster.owners)
  has_a_head(b, roster.order, roster.owners)
}

pub proof fn are_given_once(news: NewNumbers, roster: Roster, steps: Steps) {
  require are_among(roster.owners, roster.order) and keeps_distances(news, roster)
  require roster.can_keep() and has_heads_in_turn(news, roster, steps)
  claim every a in roster.order { new_of(a, news) >= 0 }

  claim every a in roster.order {
    every b in roster.order {
      if a != b { new_of(a, news) != new_of(b, news) }
    }
  } by {
    are_apart(news, roster, steps, a, b)
  }
}
