// Finds a member that's said to be of another part than its owner, as in "the surface 121 of the
// first lens 110".
import ./catalog { Catalog }
import ./citations
import ./english { word_set }
import ./marks { Part }
import ./passages { Passage }
import ./phrases
import ./problems { Problem }
import ./references { Reference }
import ./runs { Label, Run }
import ./tokens { Place, Token, Tokens }

// `mentions` are the draft's references, in order.
pub fn find(
  passages: [Passage],
  mentions: [Reference],
  tokens: Tokens,
  catalog: Catalog,
) -> List<Problem> {
  proved require every passage in passages { passage.is_in(tokens) }

  var found = List<Problem>()
  if catalog.owners.is_empty() { return found }

  reader = Reader { tokens, catalog, mentions }
  for index in 1..passages.size {
    of_at = marks.of_at(tokens, passages[index - 1].after()) else continue
    named = reader.named_label(of_at + 1, passages[index]) else continue
    whole = catalog.parts.get(named) else continue
    members = reader.labels_in(passages[index - 1])

    // "The surfaces 111 and 121 of the lens 110 and the lens 120" has more than one named part.
    // But 120a and 120b are only one owner.
    has_more_owners = passages.get(index + 1) is some(next)
      and reader.joined_label(passages[index], next) is some(other)
      and (other.number != named.number or other == named)
      and [named, other].all(
        owner => members.any(((label, _)) => belongs_to(label, owner, catalog))
      )
    if has_more_owners { continue }

    for (label, place) in members {
      if is_wrong_owner(label, whole, catalog) and catalog.ties.get(label) is some(tie) {
        found.push(Problem { place, trouble: :two_owners(label, whole.label, tie) })
      }
    }
  }

  found
}

// Returns true if `whole` is the member's owner, or that one's owner, and so on, or is a suffix of
// one of them.
fn belongs_to(member: Label, whole: Label, catalog: Catalog) -> Bool {
  var label = member
  while catalog.owner_of(label) is some(owner) {
    if owner == whole.number { return true }
    label = Label { number: owner }
  }

  false
}

fn last_word_of(part: Part) -> Str { part.key.cut_last(' ').1 else part.key }

// A lens's surface may be said to be of the barrel, but not of another lens.
fn is_wrong_owner(member: Label, whole: Part, catalog: Catalog) -> Bool {
  catalog.owner_of(member) is some(number)
    and catalog.parts.get(Label { number }) is some(owner)
    and last_word_of(owner) == last_word_of(whole)
    and not belongs_to(member, whole.label, catalog)
}

type Reader { tokens: read Tokens, catalog: read Catalog, mentions: [Reference] }

fn Reader.references_in(self, run: Run) -> [Reference] {
  rest = @mentions[@mentions.partition_point(reference => reference.first().at < run.first)..]
  rest[..rest.partition_point(reference => reference.first().at < run.after)]
}

// Returns the labels that a passage names, and their places. One within a range has its start's.
fn Reader.labels_in(self, passage: Passage) -> List<(Label, Place)> {
  match passage {
    :mark(mark) => mark.parts.map(part => (part.label, part.place))
    :run(run) => @references_in(run).flat_map(reference => {
      (first, last) = (reference.first(), reference.last())
      reference.labels()
        .map(label => (label, if label == last.label { last.place } else { first.place }))
    })
  }
}

// Returns the one label that the passage names, if the words from `from` are all about it.
fn Reader.named_label(self, from: Size, passage: Passage) -> Label? {
  proved require passage.is_in(@tokens)

  [(label, _)] = @labels_in(passage) else return none
  name_start = match passage {
    :mark(mark) => mark.open
    :run(run) => {
      phrase = try phrases.phrase_ending_at(@tokens, citations.lead_of(@tokens, run), @catalog)
      if phrase.is_plural and run.numerals.size > 1 { return none }
      phrase.start
    }
  }

  if @lead_to_name(try @tokens.slice(from, name_start)) { label } else { none }
}

// Returns the label that `next` names, if a word such as "and" joins it to the passage before.
fn Reader.joined_label(self, before: Passage, next: Passage) -> Label? {
  proved require before.is_in(@tokens) and next.is_in(@tokens)

  start = before.after()
  count = try @tokens[start..].find_where(token => not token.is_one_of(links))
  @named_label(start + count, next)
}

const links = word_set(") , and or and/or to through of")
const pointing_words = word_set("this that same other")
const prepositions = word_set("adjacent opposite nearest")

// Returns true if the words can start the name after them, as "the thin cemented" can. In "the
// doublet facing lens 110" and "the stop shades lens 110", they're about another part.
fn Reader.lead_to_name(self, words: [Token]) -> Bool {
  start = words.find_where(word => {
    not word.is_one_of(english.determiners) and not word.is_one_of(pointing_words)
  }) else words.size

  for at in start..words.size {
    word = words[at]
    is_noun = at < words.size - 1 and @catalog.knows_ending(marks.noun_of(word))
    takes_object = at > start and (word.spelling().ends_with("ing") or word.is_one_of(prepositions))
    if is_noun or takes_object or not phrases.may_describe(word) { return false }
  }

  true
}
