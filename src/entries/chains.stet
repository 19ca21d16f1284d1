// Tells a list of parts such as "12-lens; 14-stop" or "12 = lens, 14 = stop" from counts and
// formulas. One entry reads just as "a 12-lens array" starts, so it takes what's around it to tell.
// So a name is read more loosely here than in names.stet: it may wrap, or be one that no mark has.
part of entries

// Returns the positions of the runs that have a hyphen or "=" before their names in such a list.
fn chained_entries(passages: [Passage], tokens: Tokens, catalog: Catalog) -> Set<Size> {
  proved require every passage in passages { passage.is_in(tokens) }

  var found = Set<Size>()
  if not passages.any(passage => passage is :run(run) and has_connector(tokens, run)) {
    return found
  }

  // Each chain is of items that follow straight on from each other.
  var chains = List<List<Item>>()
  for passage in passages {
    :run(run) = passage else continue
    item = item_of(tokens, run, catalog) else continue
    if edit chains.last() is some(chain) and chain.last()?.next == run.first {
      chain.push(item)
    } else {
      chains.push([item])
    }
  }

  for chain in chains {
    if is_list(chain) {
      found.extend(chain.filter(item => item.has_connector).map(item => item.first))
    }
  }

  found
}

// A connector is the hyphen of "12-lens" or the "=" of "12 = lens".
fn has_connector(tokens: Tokens, run: Run) -> Bool {
  proved require run.is_in(tokens)

  units.is_hyphen_before_word(tokens, run.after)
    or (tokens[run.after].text == "=" and tokens[run.after + 1].kind == :word)
}

// What comes before an item: a comma, a word that leads into it, or what sets it off from that, as
// a colon, a bullet or the start of a paragraph does.
type Setting = set_off | comma | word

// A run with what may be a name after it. A short name is a marked one or a single word, and a
// closed one has no noun to come that it may describe. `next` is the position of the next number.
data Item {
  first: Size,
  next: Size?,
  key: Text,
  setting: Setting,
  has_connector: Bool,
  has_part: Bool,
  is_marked: Bool,
  is_short: Bool,
  is_closed: Bool,
}

// These aren't lists: "a compact, 12-lens, 14-group design", "Output: 12-bit, 14-bit".
fn is_list(chain: [Item]) -> Bool {
  [first, ..] = chain else return false
  marked = chain.count(item => item.is_marked)
  if not chain.any(item => item.is_short) { return false }
  if marked == 0 and chain.all(item => item.key == first.key) { return false }

  if chain.any(item => item.setting == :set_off) {
    return chain.any(item => item.is_closed and (item.is_short or item.has_part))
  }

  chain.any(item => item.is_closed and item.is_short)
    and (marked > 1 or (first.setting == :comma and chain.size > 1))
}

fn item_of(tokens: Tokens, run: Run, catalog: Catalog) -> Item? {
  proved require run.is_in(tokens)

  is_connected = has_connector(tokens, run)
  var start = if is_connected { run.after + 1 } else { after_separators(tokens, run.after) }
  if tokens[start].gap == :new_line and not is_connected { return none }
  if tokens[start].text == "the" { start += 1 }

  end = after_item_words(tokens, start)
  if end == start { return none }

  marked_end = after_marked_name(tokens, start, end, catalog)
  is_marked = marked_end is not none
  name_end = marked_end else end
  words = tokens[start..name_end]
  setting = setting_of(tokens, run)
  if not is_marked and not may_be_name(tokens, start, end, setting) { return none }

  is_key = is_marked and tokens[run.after].text == "="
  Item {
    first: run.first,
    next: next_item(tokens, end),
    key: key_of(words),
    setting: if is_key { :set_off } else { setting },
    has_connector: is_connected,
    has_part: run.numerals[0].label is some(label) and catalog.nearest(label) is not none,
    is_marked,
    is_short: is_marked or words.size == 1,
    is_closed: is_key or not leaves_open(tokens[name_end]),
  }
}

const breaks = word_set(": ; . |")

fn setting_of(tokens: Tokens, run: Run) -> Setting {
  proved require run.is_in(tokens)

  at = citations.lead_of(tokens, run)
  lead = tokens[at]
  if lead.text == "," {
    // The entry before may have a remark, as "12-lens (glass)" has.
    return if tokens[at - 1].text == ")" { :set_off } else { :comma }
  }

  is_set_off = if tokens[at + 1].gap == :new_line {
    lead.kind != :word or is_content_word(lead)
  } else {
    lead.is_one_of(breaks) or (lead.kind == :symbol and lead.gap == :new_line)
  }

  if is_set_off { :set_off } else if lead.text == "and" { :comma } else { :word }
}

// The words stop at an "and" before a number, and at a capital that starts a later line.
fn after_item_words(tokens: Tokens, start: Size) -> Size {
  proved require start < tokens.size
  claim start <= result < tokens.size

  var at = start
  while tokens[at].kind == :word
      and not is_and_before_number(tokens, at)
      and not (at > start and tokens[at].gap == :new_line and tokens[at].is_capitalized()) {
    at += 1
  }

  at
}

// Returns the position after a marked name that the words from `start` up to `end` begin with,
// unless it may describe the next of them.
fn after_marked_name(tokens: Tokens, start: Size, end: Size, catalog: Catalog) -> Size? {
  proved require start < end < tokens.size
  claim if result is some(after) { start < after <= end }

  for after in reverse start + 1..min(start + catalog.most_words, end) + 1 {
    ends_here = after == end or not is_content_word(tokens[after])
    if ends_here and catalog.knows_ending(key_of(tokens[start..after])) { return after }
  }

  none
}

// Returns true if words that no mark has may be a wrong name, and not a unit or a sentence.
fn may_be_name(tokens: Tokens, start: Size, end: Size, setting: Setting) -> Bool {
  proved require start < end < tokens.size

  unit = units.unit_at(tokens, start)
  if not marks.is_noun(tokens[end - 1]) { return false }
  if end == start + 1 { return unit is none }

  setting != :word and unit is none | :possible and tokens[start..end - 1].all(phrases.may_describe)
}

// Returns true if the noun that a count describes may be still to come after `next`.
fn leaves_open(next: Token) -> Bool {
  next.text is "," | "/" | "-"
    or runs.is_conjunction(next)
    or runs.is_range_word(next)
    or (next.kind == :number and next.gap != :new_line)
}

// Returns the position of a number that has just signs, "and" or a remark between `from` and it.
fn next_item(tokens: Tokens, from: Size) -> Size? {
  proved require from < tokens.size

  var at = from
  if tokens[at].text == "(" {
    at += 1
    while tokens[at].kind == :word { at += 1 }
  }

  if tokens[at].text == "," { at += 1 }
  next_number(tokens, if is_and_before_number(tokens, at) { at + 1 } else { at })
}
