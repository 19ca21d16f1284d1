// Records the numbers that have been read. One with a name becomes a reference if that name agrees
// with the marks, and a problem if it doesn't.
import ./catalog { Borrowing, Catalog, Name, shows_both }
import ./english
import ./findings { Findings }
import ./marks { Mark, Part }
import ./phrases { Phrase }
import ./problems { Problem, Trouble }
import ./readings { Reading }
import ./references { Range, Site }
import ./runs { Label, Numeral, Run, are_labels }
import ./tokens { Place, Tokens }

pub type Recorder {
  pub readonly tokens: read Tokens,
  pub readonly catalog: read Catalog,
  pub readonly numbers: List<Size>,  // The parts' numbers, in rising order.
  pub readonly findings: Findings,
  borrowed: read Map<Label, Part>,
}
  claim every j in 0..@numbers.size {
    every i in 0..j { @numbers[i] < @numbers[j] }
  }
  claim every number: Size { @numbers.has(number) == @catalog.has_number(number) }
  claim every reference in @findings.references {
    reference.is_in(@tokens) and reference.is_to_parts(@numbers, @catalog.owners)
  }
  claim references.are_in_order(@findings.references)

// Every reference so far ends before the token at `at`.
pub spec fn Recorder.is_before(self, at: Int) -> Bool {
  every reference in @findings.references { reference.last().at < at }
}

spec fn Recorder.has_as_stray(self, numeral: Numeral) -> Bool {
  label = numeral.label else return true
  @tokens.get(numeral.at) is some(token) and any stray in @findings.strays {
    stray.at == numeral.at and stray.label == label and stray.place == token.unquoted_place()
  }
}

pub spec fn Recorder.has_compared(self, numerals: [Numeral], name: Name) -> Bool {
  @findings.has_compared_all(numerals, name, @tokens, @catalog)
}

// `borrowed` has the unmarked labels that are known to go by a relative's name.
pub fn Recorder.new(tokens: Tokens, catalog: Catalog, borrowed: Map<Label, Part>) -> Recorder {
  Recorder { tokens, catalog, numbers: catalog.numbers().sorted(), findings: Findings {}, borrowed }
}

pub fn Recorder.add_mark(edit self, mark: Mark) {
  proved require mark.is_in(@tokens)
  proved require every part in mark.parts { @catalog.parts.has(part.label) }
  proved require @is_before(mark.run.first)
  claim every numeral in mark.run.numerals { @findings.has_seen(numeral) }
  claim @findings.adds_to(old @findings, mark.run.first)
  claim @is_before(mark.run.after)

  for index, numeral in mark.run.numerals {
    invariant @findings.adds_to(old @findings, mark.run.first)
    invariant every done in mark.run.numerals[..index] { @findings.has_seen(done) }
    invariant @is_before(
      if index == 0 { mark.run.first } else { mark.run.numerals[index - 1].at + 1 }
    )

    // An owner that's never marked is reported with the mark.
    site = @label_site(numeral)
    if @catalog.nearest(site.label) is none {
      @findings.strays.push(site)
    } else {
      @findings.references.push(:single(site))
    }
  }
}

// `phrase` is the name just before the run.
pub fn Recorder.add_reading(edit self, run: Run, phrase: Phrase?, reading: Reading) {
  proved require run.is_in(@tokens) and reading.fits(run, phrase, @tokens) and @is_before(run.first)
  proved require if phrase is some(name) { name.is_in(@tokens) }
  claim @findings.adds_to(old @findings, run.first) and @is_before(run.after)
  claim every i in reading.named_count(run)..run.numerals.size { @is_before(run.numerals[i].at) }
  claim if reading.sees_first(run) { @findings.has_seen(run.numerals[0]) }
  claim if reading.sees_all(run)
      and phrase is some(name)
      and (run.numerals.size == 1 or phrases.joint_name(@tokens, name, @catalog) is none) {
    @has_compared(run.numerals, name.name)
  }

  match reading.naming {
    some(:entry(name)) => @add_list(run.numerals, name, is_several: true)
    some(:phrase(count)) => {
      name = phrase else panic("a reading only names numbers by a phrase that's there")
      if name.is_familiar {
        @add_mentions(run.numerals[..count], name)
      } else {
        @add_unfamiliar(run.numerals[..count], name)
      }
    }
    none => {}
  }

  @add_strays(reading.strays)
}

fn Recorder.add_strays(edit self, numerals: [Numeral]) {
  proved require every numeral in numerals { numeral.is_in(@tokens) }
  claim every numeral in numerals { @has_as_stray(numeral) }
  claim @findings.adds_to(old @findings, 0)
  claim @findings.references == (old self).findings.references

  for index, numeral in numerals {
    invariant @findings.adds_to(old @findings, 0)
      and @findings.references == old @findings.references
    invariant every done in numerals[..index] { @has_as_stray(done) }

    if @site(numeral) is some(site) { @findings.strays.push(site) }
  }
}

// Adds numbers that follow a familiar name: one, a range, or a list of either.
fn Recorder.add_mentions(edit self, numerals: [Numeral], phrase: Phrase) {
  proved require runs.are_numbers(numerals, @tokens) and are_labels(numerals)
  proved require phrase.is_in(@tokens)
  proved require numerals.size > 0 and @is_before(numerals[0].at)
  claim if numerals.size == 1 or phrases.joint_name(@tokens, phrase, @catalog) is none {
    @has_compared(numerals, phrase.name)
  }

  claim @findings.has_seen(numerals[0])
  claim @findings.adds_to(old @findings, numerals[0].at)
  claim @is_before(numerals[numerals.size - 1].at + 1)

  joint = if numerals.size > 1 { phrases.joint_name(@tokens, phrase, @catalog) } else { none }
  if joint is some(joined)
      and not joined.is_range
      and joined.names.size == numerals.size
      and numerals[1..].all(numeral => numeral.link.is_list) {
    for index, numeral in numerals {
      invariant @findings.adds_to(old @findings, numerals[0].at)
      invariant index == 0 or @findings.has_seen(numerals[0])
      invariant @is_before(if index == 0 { numerals[0].at } else { numerals[index - 1].at + 1 })

      site = @label_site(numeral)
      @add_mention(site, joined.names[index])
      @check_later_letters(site, runs.last_letter(@tokens, numeral), joined.names[index])
    }

    return
  }

  // In "the first to third lenses 12-16", 12 is the first and 16 is the third.
  if joint is some(joined)
      and joined.names is [first_name, .., last_name]
      and numerals is [first, last]
      and last.link is :dash | :to {
    (from, to) = (@label_site(first), @label_site(last))
    starts_well = @check_name(first_name, from.label, from.place)
    ends_well = @check_name(last_name, to.label, to.place)
    if not starts_well or not ends_well { return }
  }

  is_several = phrase.is_plural or @tokens[phrase.start - 1].spelling() is "each" | "every"
  @add_list(numerals, joint?.shared else phrase.name, is_several)
}

fn Recorder.add_list(edit self, numerals: [Numeral], name: Name, is_several: Bool) {
  proved require runs.are_numbers(numerals, @tokens) and are_labels(numerals)
  proved require numerals.size > 0 and @is_before(numerals[0].at)
  claim @has_compared(numerals, name)
  claim @findings.has_seen(numerals[0])
  claim @findings.adds_to(old @findings, numerals[0].at)
  claim @is_before(numerals[numerals.size - 1].at + 1)

  var index = 0
  while index < numerals.size {
    invariant 0 <= index <= numerals.size
    invariant @has_compared(numerals[..index], name)
    invariant index == 0 or @findings.has_seen(numerals[0])
    invariant @findings.adds_to(old @findings, numerals[0].at)
    invariant @is_before(if index == 0 { numerals[0].at } else { numerals[index - 1].at + 1 })

    if index > 0 and not @continues_list(numerals[index], name, is_several) {
      return @add_strays(numerals[index..])
    }

    // "Moves lens 12 to 16" isn't a range.
    if numerals.get(index + 1) is some(to)
        and (to.link == :dash or (to.link == :to and is_several)) {
      is_enclosed = @tokens[numerals[0].at - 1].text == "("
      @add_range(
        numerals[index],
        to,
        name,
        takes_and: index + 2 == numerals.size and not is_enclosed,
      )
      index += 2
    } else {
      site = @label_site(numerals[index])
      @add_mention(site, name)
      @check_later_letters(site, runs.last_letter(@tokens, numerals[index]), name)
      index += 1
    }
  }
}

// Checks the name of the 12b and 12c in "12a-c". They follow the 12 when it's renumbered.
fn Recorder.check_later_letters(edit self, site: Site, last_letter: Str?, name: Name) {
  claim @findings.adds_to(old @findings, 0) and @findings.references == old @findings.references

  suffix = last_letter else return
  members = references.members(
    site.label,
    Label { ..site.label, suffix },
    @numbers,
    @catalog.owners,
  ) else return
  for member in members[1..] { _ = @check_name(name, member, site.place) }
}

// Returns true if the name covers this later number too. It doesn't cover the 14 in "lenses 10 and
// 12, and 14 spacers", or in "the lens 12 and 14 blades".
fn Recorder.continues_list(self, numeral: Numeral, name: Name, is_several: Bool) -> Bool {
  proved require numeral.is_in(@tokens)

  if not numeral.link.is_list { return false }

  agrees = @catalog.agrees(name, numeral)
  is_count = english.reads_as_counted(@tokens, numeral.at + 1)
  if is_several { agrees or not is_count } else { agrees and not is_count }
}

fn Recorder.add_range(edit self, first: Numeral, last: Numeral, name: Name, takes_and: Bool) {
  proved require first.is_in(@tokens) and last.is_in(@tokens)
  proved require first.label is not none and last.label is not none
  proved require first.at < last.at and runs.links_range(@tokens, first.after, last.at)
  proved require @is_before(first.at)
  claim @findings.has_compared(first, name, @tokens, @catalog)
  claim @findings.has_compared(last, name, @tokens, @catalog)
  claim @findings.has_seen(first)
  claim @findings.adds_to(old @findings, first.at)
  claim @is_before(last.at + 1)

  from = @label_site(first)
  to = @label_site(last)
  members = references.members(from.label, to.label, @numbers, @catalog.owners)
    else return @report(from.place, :bad_range(from.label, to.label))

  // Writing out "12(a)-16(c)" would lose its letters.
  if [first, last].any(end => end.after != end.at + 1) and from.label.number != to.label.number {
    return @report(from.place, :bad_range(from.label, to.label))
  }

  var is_sound = true
  for index, member in members {
    invariant if is_sound {
      every done in members[..index] { @catalog.has_number(done.number) }
    }

    invariant @findings.references == (old self).findings.references
    invariant @findings.adds_to(old @findings, first.at)
    invariant index == 0 or @findings.has_compared(first, name, @tokens, @catalog)
    invariant index < members.size or @findings.has_compared(last, name, @tokens, @catalog)
    invariant is_sound or @findings.problems.size > 0

    place = if member == to.label { to.place } else { from.place }
    if not @check_name(name, member, place) { is_sound = false }
  }

  if is_sound {
    @findings.references.push(:range(Range { from, to, members, takes_and }))
  }
}

fn Recorder.add_mention(edit self, site: Site, name: Name) {
  proved require site.is_in(@tokens) and @is_before(site.at)
  claim if @catalog.parts.get(site.label) is some(marked) and name.differs_from(marked) {
    shows_both(@findings.problems, site.label, site.place, marked)
  }

  claim @findings.problems.size > 0 or @findings.references.last() == :single(site)
  claim @findings.adds_to(old @findings, site.at)
  claim @is_before(site.at + 1)

  if @check_name(name, site.label, site.place) { @findings.references.push(:single(site)) }
}

// Returns true if the name agrees with the label's marks, and reports it if it doesn't.
fn Recorder.check_name(edit self, name: Name, label: Label, place: Place) -> Bool {
  claim if @catalog.parts.get(label) is some(marked) and name.differs_from(marked) {
    not result and shows_both(@findings.problems, label, place, marked)
  }

  claim if result { @catalog.has_number(label.number) } else { @findings.problems.size > 0 }
  claim if result and not @catalog.parts.has(label) {
    @findings.borrowings.last() == Borrowing { label, name, place }
  }

  claim @findings.adds_to(old @findings, 0) and @findings.references == old @findings.references

  if @catalog.disagreement(name, label) is some(trouble) {
    first = if @catalog.parts.has(label) { none } else { @borrowed.get(label) }
    @report(place, if first is some(other) { :two_names(label, name.text, other) } else { trouble })
    return false
  }

  if not @catalog.parts.has(label) { @findings.borrowings.push(Borrowing { label, name, place }) }
  true
}

// Adds numbers that follow no marked name. They're reported under the name that they do follow, as
// long as that's likely to be one.
fn Recorder.add_unfamiliar(edit self, numerals: [Numeral], name: Phrase) {
  proved require runs.are_numbers(numerals, @tokens) and are_labels(numerals) and numerals.size > 0
  proved require name.is_in(@tokens)
  proved require @is_before(numerals[0].at)
  claim @has_compared(numerals, name.name)
  claim @findings.has_seen(numerals[0])
  claim @findings.adds_to(old @findings, numerals[0].at)
  claim @is_before(numerals[0].at + 1)

  site = @label_site(numerals[0])
  word = @tokens[name.last].text
  is_verb = (name.is_plural and numerals.size == 1) or word.ends_with("ed") or word.ends_with("ly")
  is_part = @catalog.parts.has(site.label)
    or @borrowed.has(site.label)
    or (name.is_determined and not english.reads_as_counted(@tokens, numerals[0].at + 1))
  if is_verb or not is_part { return @add_strays(numerals) }

  @add_mention(site, name.name)
  @add_strays(numerals[1..])
}

fn Recorder.report(edit self, place: Place, trouble: Trouble) {
  @findings.problems.push(Problem { place, trouble })
}

// Returns none for a number that can't be a label.
fn Recorder.site(self, numeral: Numeral) -> Site? {
  proved require numeral.is_in(@tokens)

  token = @tokens[numeral.at]
  Site {
    label: try numeral.label,
    at: numeral.at,
    start: token.start,
    end: token.end(),
    place: token.unquoted_place(),
    quotes: token.quotes(),
  }
}

fn Recorder.label_site(self, numeral: Numeral) -> Site {
  proved require numeral.is_in(@tokens) and numeral.label is not none

  @site(numeral) else panic("only a measurement has a number that isn't a label")
}
