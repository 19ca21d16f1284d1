# Notes

## Rules that must always hold

README.md's limits list the drafts on which the program is known to break these.

1. Nothing but part numbers changes. My measurements and figure numbers are never renumbered, wherever
   my lines happen to wrap, and no part's name changes. Nor is a surface's number renumbered in a row of a
   lens table with decimals, where a glass is never taken for its name.
2. Each of my parts keeps one number throughout, and two parts never end up with the same number. So a
   part's number is renumbered or shown to me if it has its own name after it in my list of parts. So is
   one that follows its own name, unless its own line shows that it's a measurement or a surface's.
3. A suffix follows its parent, or is shown to me: when 12 becomes 20, 12a becomes 20a.
4. A range means the same parts, in the same order, after renumbering as it did before.
5. A member always stays the same distance above its owner, and no other family's number lands among
   its family's.
6. A part that I ask to keep has its old number at every mention in the new draft.
7. If I use a number with two different part names, or mark a member with two owners, I'm shown both
   places, and nothing is renumbered until I settle it.
8. My draft is never left half renumbered or half written.
9. The commands that README.md shows succeed on the example drafts.

## Other rules

**Marks**
- A part's number is a whole number with no leading zero, and may have letters or primes after it. So a
  label such as L1 isn't a part.
- A table, a document or a page may be a part. "Table 2" and "page 2" cite, but "the page 2" doesn't.
- A mark can't hold a range, or a figure's or a claim's number. A formula's braces aren't marks,
  and nor is a brace that's joined to the word or the brace before it.
- A mark is reported if its name has a sign alone, a word in brackets or quotation marks, or a comma or a
  period after a word, though "I.R." and "1,064-nm" are words.
- Braces whose words have "+", "=" or "^" are a formula's unless they end with a noun of three letters
  or more and its number. "Times", "mod" and the like aren't nouns after a word with digits or signs.
- A part may be mentioned before its mark, and may be marked again by the same or a shortened name.
- Parts may share a name if one mark introduces them, or if they have letter suffixes. Where they may not,
  the later part is shown with the first that it can't share the name with.

**Members**
- `{front surface 111 of 110}` is a mention of both parts. Either number may be in parentheses or quotation
  marks. The member's other marks, earlier or later, need no "of".
- A mark that gives an unfit owner is reported, but still names its part. If another mark gives a different
  owner, that's reported too, even if one owner belongs to the other.
- In a sentence that gives a member's owner, either may be a mark. A member inside a range is shown at the
  range's first number. A number that's called by the wrong name is only reported as that.
- Only words such as "the" and ones that describe the part may come between "of" and its name. So "the
  surface 121 of the doublet facing lens 110" isn't checked.
- In "the front surface 121 and the rear surface 122 of the lens 110", only 122 is checked. "The surfaces
  111 and 121 of the lens 110 and the lens 120" isn't checked, since each lens owns one of them. Nor is it
  with 120a for 120, marked or not. With "the lens 120a and the lens 120b", 111 is checked.
- In the order of families, a mark of 110a counts as one of 110.

**Kept numbers**
- The table of old and new numbers lists a kept part too, with its number in both columns.
- A step that a family passes over isn't given to a later, smaller family.
- `--keep 12` keeps 12a and 12b even if 12 itself has no mark.
- N is read as `--start`'s is, so 012 is 12. A negative one, or one too large for 64 bits, is refused before
  the draft is read. Of several numbers that no part has, the first is shown.
- What's wrong with `--keep` is shown after the problems that `check` would report, and before those that
  only renumbering finds.

**Names**
- Case, hyphens and plurals don't matter, and a name is shortened by leaving words off its front.
- A shortened name mustn't add a word. After `{front element 12}`, "the cemented element 12" doesn't agree.
  Further from the noun, as in "the rear glass element 12", only words such as "rear" and "second" count,
  and those that make another part's name.
- A word with digits or signs is compared as any other, and its digits aren't a part's number. It's
  only read as a word before the noun of a mark that has one. There it has to be a word of such a mark,
  or to follow a word such as "the" or "second". So the 14a of "the rim 14a facing plate 12" is a part's.
- If such a word may as well be a part's number, as in "the lens 3D facing sensor 16", it's reported.
- In "the first to third lenses 12-16", the range's ends must be the first lens and the third.
  Joined names are compared one by one, whatever describes them all, as in "the first and second
  cemented lenses 12 and 14". They aren't if a range of names has a list of numbers.
- "Faces 12a-c" has to agree with each of its letters, but the list counts it as a mention of 12a.
- "Numeral 12" and "reference number 12" agree with any name, in any case. So do "part 12" and
  "component 12" in lower case. "Part 12" is reported, since it may cite a regulation.
- But a marked noun straight before "part" or "component" has to be in the part's own name. With
  `{mirror 14}`, "the mirror part 12" isn't a lens 12, though "the optical component 12" is. A plural
  with no word such as "the" before it is taken for a verb, as in "it faces part 12", unless a mark
  has that plural.
- An unmarked 12a may go by the name of 12 or of another suffix of 12, and the list shows it as
  "(see 12)". With a name of its own, it needs a mark. Going by two relatives' names is a conflict.
  If it goes by a relative's name anywhere, each name that no relative has is a conflict with the
  first such place. "Part 12c" isn't such a place.

**Lists of parts**
- In a list, "12-lens" is read as "12–lens" is. It's a count, and stays, if it has a noun to describe, as
  in "12-lens array", or if a sentence leads into it and it isn't one of several entries. A list needs
  a marked name or two different ones, so "Output: 12-bit, 14-bit" isn't one.
- "12 = lens" is an entry after "where", "and" and the like too. After other words it's reported.
- At the start of a line, "·" is a bullet, and so are "+" and a joined dash if what may be a name follows
  the number. But "-12 lens" or "+ 12 lens" is reported if it's alone and a sentence leads into it.
- After a line that ends with a citing word other than "drawings" or "figures", an entry isn't reported if
  a number follows its name. An entry on the same line as a citing word is reported if another follows.
- An entry whose name starts like a unit, as in "12 C mount", is reported.

**Numbers that aren't parts**
- A unit on the same line wins over a name, so "the front element 12 mm from the stop" has a
  measurement. But a part's own number is reported before a unit that may be something else: a single
  letter ("F number"), "in" ("in wide angle"), an everyday word ("meters the light"), a unit in
  brackets, or one after a tab or several spaces. "From" or a word such as "away" after it settles that.
- Straight after a part's own name, what starts with its whole number and has no unit is reported, as in
  "lens 12.1", "lens 12_1", "lenses 12:14", "lens 12,35.2", "lens 12th" and "lens １２". So is one whose
  unit is on the next line or may be something else, unless it has "±" or "×". "Part" and "numeral"
  count as its name, and so does the name of one of its suffixes. Full-width digits are reported later
  in a list too, as in "lenses 12 and １４".
- A list or a range is reported between its name and "±" or "+/-", as one part's number is, whatever
  follows. The second 12 passes in "the lens 12 is 12 ±0.1 mm" and "the lens 12, 12 ±0.1 mm".
- Before a symbol's definition, a number or a range is read as it would be at the end of a paragraph.
- A measurement that's wrapped before its unit isn't reported unless a part's name may cover it. The
  name doesn't cover the 14 in "moves the lens 12 by 14", or in "the front lens 12, 14" unless 14 is a
  front lens too.
- A number is reported if a line break may have split its measurement, as in "a stop 18" before a line
  "1/2 inches" or "- 24 mm", or in "12 lens" after a line that ends with "f/". So is that 12 after a
  line that ends with a word such as "Table", unless the word ends an entry in a list of parts.
  After any other capitalized word, such as "Type", it's reported unless another number comes next,
  which after "12 and 14 lenses" has to have a marked name.
- A number that starts an item of a numbered list is reported if the line above ends with a part's
  name. It takes two items in a row, such as "11." and "12.", to make a list.
- A number is also reported if it's after its part's name but may share a later unit, as in "a stop 18
  to less than 24 mm", "18...24 mm" or "18 (+0.1, -0.2) mm", or may have an oddly written one, as in
  "(18) mm", "18 sq. mm", "18 in (457 mm)" or "18 arc seconds", or has one after markup.
- "～" and "∼" are dashes, as "~" is. "*" is a times sign between two numbers, with a space on both sides
  or on neither.
- Before "by 3 mm" or "up to 3 mm", a number after its name is the part's, as in "moves the spacer 20 by
  3 mm". But it's reported after "a spacer", or alone after a plural with no word such as "the". So is
  the 20 of "20 by 36 mm in size", and the second 20 of "the spacer 20, 20 by 36 mm".
- A blank line ends a paragraph, but a draft may be double-spaced. So a part's number is reported if its
  unit may be past a blank line, and so is a lone entry such as "18 stop." after "FIG." and one.
- The numbers of claims, paragraphs, formulas and list items aren't parts', and nor are dates, counts, and
  values such as "f/12" or "an Abbe number of 20".
- A list of figures may run into a part's number. So its last numbers count as having no name if
  "denotes" or "designates" follows, or any verb does after "In", as in "In FIGS. 1-3, 12 is the lens".
- In a row of a table with decimals, a number is left alone unless a part's name is beside it. If that name
  ends the line above, the number is reported where the two read as one sentence.
- A lens table's row starts with a surface's number, a radius and a thickness. These are left alone
  whatever ends the line above, unless that's the part's own name after a word such as "the". The row
  may have units, asterisks, "|" and remarks such as "(stop)", and a thickness may be "D14", "Variable",
  "BF" or a dash. With "Infinity", "Inf", "∞" or "Plano", one such row will do, and needs no thickness.
  Otherwise it takes two together, with a decimal in one of them.
- The 14 of a row "Stop 14 Infinity 2.0" is reported if there's a tab or several spaces after the name.
- A line that's just a section number, words and a part's number, such as "3.2 Mirror 12", has its name
  checked as in a sentence. So has a row of just that shape, or a line in a table of contents. A
  row that starts with a whole number, such as "14 Infinity 2.0", hasn't that shape.
- A suffix that may be a unit (12m, 12s, 12g, 12x, 12D, 12K, 12V, 12W, 12′) needs a mark of its own,
  unless it follows a sibling, as in "12A-12D" and "lens (12; 12')".
- Unmarked, a part's number with primes, or with a letter and then digits or primes, is reported wherever
  12a would be, even in "a tilt of 12'". The minutes of "1°12'" pass, even if 12' is marked. So do 12'6",
  and "x" or "e" before digits, as in "12x12" and "12e3".
- In parentheses that hold only numbers, ";" joins a list as "," does.
- A part's own number is reported if signs, markup, a blank line, "is" or "No." come between it and
  its name, as in "stop [18]" and "the stop is 18", or if nothing does, as in "stop18". So is one that
  starts a line, before its own name and then something else, and so is the 14 in "elements 12+14".
- "The number 18" and "Reference No. 18" count as numbers with no name.
- Any other number with no name is reported if a part has it. If renumbering would give it to a part,
  renumber reports it and stops, though check has nothing to say about it.
- It also stops if the new draft would have a problem, as "the stop is 10" would if the stop became 10.

**Quotation marks**
- A number that stands alone between a pair, straight or curly, single or double, is a mention after a
  marked name or words such as "reference numeral". So is a list or a range of such numbers, and each
  keeps its marks if the range is written out. A mark may have them too, as in `{stop "14"}`.
- Anywhere else it's reported if a part has it, even after "FIG.", before a unit or in a list of parts.
- A list or a range inside one pair, as in `elements "12-16"`, is reported and isn't renumbered.
- With no opening mark, `12"` may be inches and `12'` has a prime.

**Ranges**
- One of the parts in "elements 12-16" that isn't an element is reported. A number that's only in the
  drawings isn't in the range. "Rims 110a-130a" leaves out the same numbers as "lenses 110-130".
- "To" and "through" only make a range after a plural, "each" or "every".
- A range is reported if it falls, or changes both number and suffix, as "12a-16b" does.
