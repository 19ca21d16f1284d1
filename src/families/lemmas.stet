// Shows that the tops and spans that the code works with give what the rules ask for, and that the
// rules keep families apart. None of this runs.
part of families

// Each span is wholly below the later ones.
spec fn are_in_order(spans: [Span]) -> Bool {
  every j, span in spans {
    span.head <= span.top and every i in 0..j { spans[i].top < span.head }
  }
}

// None of the numbers from `first` to `first + width` is in one of the spans.
spec fn is_clear(first: Int, width: Int, spans: [Span]) -> Bool {
  every span in spans { span.top < first or first + width < span.head }
}

// `first` is above the families of the heads among the first `count` numbers.
spec fn is_above(
  first: Int,
  count: Int,
  order: [Size],
  tops: Map<Size, Size>,
  firsts: NewNumbers,
) -> Bool {
  require 0 <= count <= order.size

  every head in order[..count] {
    if tops.get(head) is some(top) { new_of(head, firsts) + top - head < first }
  }
}

// The head at `rank` could become `first`. This is `has_room`, in terms of tops and spans.
spec fn fits(
  first: Int,
  rank: Int,
  order: [Size],
  tops: Map<Size, Size>,
  fixed: [Span],
  firsts: NewNumbers,
) -> Bool {
  require 0 <= rank < order.size

  tops.get(order[rank]) is some(top)
    and is_clear(first, top - order[rank], fixed)
    and is_above(first, rank, order, tops, firsts)
}

// The head at `rank` has the lowest step at which it fits.
spec fn is_placed(
  rank: Int,
  order: [Size],
  tops: Map<Size, Size>,
  fixed: [Span],
  firsts: NewNumbers,
  start: Positive,
  step: Positive,
) -> Bool {
  require 0 <= rank < order.size

  firsts.get(order[rank]) is some(first)
    and is_step(first, start, step)
    and fits(first, rank, order, tops, fixed, firsts)
    and every lower in start..first {
      not (is_step(lower, start, step) and fits(lower, rank, order, tops, fixed, firsts))
    }
}

// `tops` has the highest number in each head's family.
spec fn are_tops(tops: Map<Size, Size>, order: [Size], owners: Owners) -> Bool {
  (every number in order {
    tops.get(head_of(number, owners)) is some(top) and number <= top
  })
    and every head, top in tops {
      order.has(top) and head_of(top, owners) == head and order.has(head) and not owners.has(head)
    }
}

// `fixed` has the span of each family that stays, with the lowest head first.
spec fn are_spans(fixed: [Span], tops: Map<Size, Size>, owners: Owners, kept: [Size]) -> Bool {
  (every span in fixed {
    tops.get(span.head) == span.top and any number in kept { head_of(number, owners) == span.head }
  })
    and (every number in kept {
      any span in fixed { head_of(number, owners) == span.head }
    })
    and every j in 0..fixed.size {
      every i in 0..j { fixed[i].head < fixed[j].head }
    }
}

proof fn spans_show_overlaps(
  order: [Size],
  owners: Owners,
  kept: [Size],
  tops: Map<Size, Size>,
  fixed: [Span],
) {
  require are_tops(tops, order, owners) and are_spans(fixed, tops, owners, kept)
  claim every span in fixed { span.head <= span.top }
  claim if can_keep(order, owners, kept) { are_in_order(fixed) }
  claim if are_in_order(fixed) { can_keep(order, owners, kept) }
}

// `moving` has the tops of the families that don't stay, and each of those starts at its first.
spec fn follows_heads(
  news: NewNumbers,
  order: [Size],
  owners: Owners,
  kept: [Size],
  tops: Map<Size, Size>,
  moving: Map<Size, Size>,
  firsts: NewNumbers,
) -> Bool {
  (every head, top in moving { tops.get(head) == top }) and every number in order {
    head = head_of(number, owners)
    moving.has(head) == not stays(number, owners, kept)
      and if moving.has(head) { new_of(number, news) == new_of(head, firsts) + number - head }
  }
}

proof fn fits_just_with_room(
  first: Int,
  rank: Int,
  order: [Size],
  owners: Owners,
  kept: [Size],
  tops: Map<Size, Size>,
  moving: Map<Size, Size>,
  fixed: [Span],
  firsts: NewNumbers,
  news: NewNumbers,
) {
  require 0 <= rank < order.size and moving.has(order[rank])
  require are_tops(tops, order, owners) and are_spans(fixed, tops, owners, kept)
  require follows_heads(news, order, owners, kept, tops, moving, firsts)

  claim if has_room(first, rank, news, order, owners, kept) {
    fits(first, rank, order, moving, fixed, firsts)
  }

  claim if fits(first, rank, order, moving, fixed, firsts) {
    has_room(first, rank, news, order, owners, kept)
  }
}

proof fn placed_is_in_turn(
  rank: Int,
  order: [Size],
  owners: Owners,
  kept: [Size],
  tops: Map<Size, Size>,
  moving: Map<Size, Size>,
  fixed: [Span],
  firsts: NewNumbers,
  news: NewNumbers,
  start: Positive,
  step: Positive,
) {
  require 0 <= rank < order.size and is_placed(rank, order, moving, fixed, firsts, start, step)
  require are_tops(tops, order, owners) and are_spans(fixed, tops, owners, kept)
  require follows_heads(news, order, owners, kept, tops, moving, firsts)
  claim is_in_turn(rank, news, order, owners, kept, start, step)

  prove every lower in start..new_of(order[rank], news) {
    not (is_step(lower, start, step) and has_room(lower, rank, news, order, owners, kept))
  } by {
    fits_just_with_room(lower, rank, order, owners, kept, tops, moving, fixed, firsts, news)
  }
}

pub proof fn has_a_head(number: Size, order: [Size], owners: Owners) {
  require are_among(owners, order) and order.has(number)
  decreases number
  claim order.has(head_of(number, owners)) and not owners.has(head_of(number, owners))

  if owners.get(number) is some(owner) { has_a_head(owner, order, owners) }
}

// If two parts are of different families, one is below the other's head.
pub proof fn are_apart(
  news: NewNumbers,
  order: [Size],
  owners: Owners,
  kept: [Size],
  start: Positive,
  step: Positive,
  a: Size,
  b: Size,
) {
  require are_among(owners, order) and order.has(a) and order.has(b)
  require keeps_distances(news, order, owners) and can_keep(order, owners, kept)
  require has_heads_in_turn(news, order, owners, kept, start, step)

  spec head_a = head_of(a, owners)
  spec head_b = head_of(b, owners)
  claim new_of(head_a, news) >= 0
  claim head_a == head_b
    or new_of(a, news) < new_of(head_b, news)
    or new_of(b, news) < new_of(head_a, news)

  has_a_head(a, order, owners)
  has_a_head(b, order, owners)
}

pub proof fn are_given_once(
  news: NewNumbers,
  order: [Size],
  owners: Owners,
  kept: [Size],
  start: Positive,
  step: Positive,
) {
  require are_among(owners, order) and keeps_distances(news, order, owners)
  require can_keep(order, owners, kept)
    and has_heads_in_turn(news, order, owners, kept, start, step)
  claim every a in order { new_of(a, news) >= 0 }

  claim every a in order {
    every b in order {
      if a != b { new_of(a, news) != new_of(b, news) }
    }
  } by {
    are_apart(news, order, owners, kept, start, step, a, b)
  }
}
