# partkeeper

partkeeper keeps track of the numbered parts in a lens patent draft. It finds names and numbers that
disagree, prints a parts list, and renumbers the parts while leaving measurements and figure numbers alone.

You put braces around each part's first mention, and write the later ones as usual. This draft is
examples/short.txt:

    A {front element 12} faces a {stop 20} and a {rear element 14}.
    Elements 12-14 are 12 mm across, as FIG. 12 shows.
    The stop 20 is round.

This command renumbers it:

    partkeeper renumber examples/short.txt

It prints the new draft, and then the old and new numbers, which you need for relabeling the drawings:

    A {front element 10} faces a {stop 12} and a {rear element 14}.
    Elements 10 and 14 are 12 mm across, as FIG. 12 shows.
    The stop 12 is round.
    Old  New  Part
    12   10   front element
    20   12   stop
    14   14   rear element

The range was written out, because "10-14" would now take in the stop. The draft goes to standard output
and the table to standard error, and the file itself isn't changed.

To get the program, run `stet build`, and copy tmp/main onto your PATH as `partkeeper`.

## Commands

You can try each of these on the longer example:

    partkeeper check examples/triplet.txt
    partkeeper list examples/triplet.txt
    partkeeper renumber examples/triplet.txt
    partkeeper renumber examples/triplet.txt --keep 20 --keep 14
    partkeeper renumber examples/triplet.txt --start 100 --step 10 --out new.txt
    partkeeper renumber new.txt --in-place

**check** reports a number with two names, a name with two numbers, a member with the wrong owner, a part
that's never marked, and a number that it can't place. A conflict comes with both places, as file, line
and column:

    draft.txt:2:12: 12 is "mirror" here, but "front element" at draft.txt:1:18

**list** prints each part's number and name, how often it's mentioned, and the line where it first is.

**renumber** numbers the parts 10, 12, 14 and so on, in the order of their marks. `--start` and `--step`
choose other numbers. It prints the new draft, marks and all, unless you save it with `--out` or
`--in-place`. It writes nothing while the draft has a problem.

`--keep N` lets the part that's now N keep its number, as when its drawing is finished. Give it once for
each such part. A kept part doesn't use up a turn, so if a front element, a barrel 200 and a stop are marked
in that order, `--keep 200` gives 10, 200 and 12. The parts that move pass over each kept number, so with a
kept 12 they become 10, 14, 16 and so on. N has to be a whole number that a marked part has, and so can't
be `12a`, but a kept part's suffixes stay with it.

The exit code is 0 if all is well, 1 if the draft has problems, and 2 for a bad command line or a file
that can't be read or written.

## Marking a draft

A draft is plain text in UTF-8. Any other file is refused, and so is one with a zero byte, as UTF-16 has.

| Write | For |
|-|-|
| `{front element 12}` | a part |
| `{convex face 12a}` | a part whose number follows its parent's |
| `{spacers 20 and 22}` | several parts with one name |
| `{front surface 111 of 110}` | a member of the part 110, which is its owner |
| `{surfaces 111 and 112 of 110}` | several members with one name |
| `{=12}` or `{=a whole table}` | text that has no part numbers, however it looks |

Any word of a name but the last may hold digits and signs, as in `{λ/4 plate 12}`, `{45° mirror 14}` or
`{Nd:YAG laser 18}`. A bare number, as in `{50 mm lens 12}`, is reported, and so is a word in parentheses.
Write `{50-mm lens 12}` or `50 mm {lens 12}`.

Later mentions need no marks. They may be shortened, plural, or in parentheses or quotation marks, as in
"the element 12", "elements 12-16", "front and rear elements (12, 18)" and `reference numeral "12"`.

A list of parts needs none either. It may be on one line or several, with or without bullets, as in "12:
lens", "12-lens; 14-stop" or "where 12 = lens, 14 = stop". It may start straight under a heading that ends
with "drawings" or "figures".

Nor does a lens table need marks. The 14 of a row "14  Infinity  2.0" is a surface's, and is left alone.
The 14 of "Stop 14 Infinity 2.0" is the part's, and is renumbered.

### When the program asks

If the program can't tell whether a number is a part's, it reports it. Settle that with a mark if the number
is a part's, or with `{=12}` if it isn't. These are the usual cases:
- The number may be a measurement, as in "moves the element 12 to 14 mm" and "tilt the element 12 ±2°".
- It has no name, as in `is designated "14"` and "shown at 12'".
- It only starts with the part's number, and has no unit, as in "element 12.1" and "elements 12:14".
- It starts a list of parts, but the line above ends with "FIG.", "claim" or the like.
- It ends a line, and the next starts with what can be a unit, such as "mm from the stop" or "D is the
  diameter". A symbol's definition, such as "D: diameter" or "K = -1.2", isn't taken for a unit.

## Parts that belong to another part

    A {first lens 110} has a {front surface 111 of 110}. A {second lens 120} has a
    {front surface 121 of 120}. Lenses 110-120 are glass, and the surface 121 is coated.

A member's number is greater than its owner's, and neither has a suffix. The owner needs a mark of its
own, anywhere in the draft, and may be a member too. Members of different owners may have the same name,
and the parts list shows each as "front surface (of 110)".

A range leaves out each part whose owner lies within it. So "lenses 110-120" is just the two lenses, and
"surfaces 111-121" is reported, since it would leave out its own end.

A part with no owner and all of its members, at any depth, are a family, and move together. Families are
numbered in the order of those parts' marks, each from the first step that's above every number so far.
So 110-112 and 120-122 become 10-12 and 14-16, or with `--start 100 --step 10`, 100-102 and 110-112.

Keeping a part keeps its whole family, so `--keep 111` keeps the lens 110. A family that moves goes wholly
below or wholly above a kept one. Two families can't both be kept if one lies among the other's numbers, as
a stop 120 does if 150 belongs to 110. That's a bad command line, though either may be kept alone.

Two marks that give a member different owners are reported. So is "the surface 121 of the first lens
110", since 121 belongs to another lens:

    draft.txt:3:13: 121 belongs to 110 here, but to 120 at draft.txt:2:16

That's checked where a member, or a list or a range of them, is followed by "of" and one named part, with
or without a claim's parentheses. It's a conflict if that part's marked name ends in the same word as the
owner's, unless it's the owner, the owner's owner and so on, or a suffix of one of them. So "the surface 121
of the barrel 200" passes, and so does "the surface 121 of the crown lens 120a".

## How far to trust it

The program has two jobs. First it reads the draft to find the *mentions*, which are the numbers and ranges
that stand for parts. Then it renumbers them. The renumbering is proved. The reading is a matter of English,
so it's proved for the plain cases and only tested for the rest, and it can be wrong (see Limits).

### What is proved of renumbering

These hold for every draft.
- **Only mentions change.** Each gets its part's new number, and the rest of the draft stays byte for
  byte. A range that's written out also loses what was between its ends. Nothing in a `{=…}` changes.
- **Each part keeps one number** at all of its mentions. Two numbers never become one, and a suffix stays
  with its parent.
- **A range means the same parts.** "12-16" is every marked number from 12 to 16 whose owner isn't within
  it, and "12a-12c" is every letter. It stays a range if its ends' new numbers still mean those parts in
  their old order. Otherwise they're all written out, in that order.
- **A family stays together.** A member stays as far above its marked owner as it was, and no other
  family's number lands among its family's. Each family that moves starts at the lowest step that's above
  those that moved before it, and that leaves it clear of the kept ones.
- **A kept part keeps its number** at each of its mentions, and so does the rest of its family.

It's also proved that no draft can crash the program, short of running out of memory, and that `check` and
`list` can't change a file.

### What is proved of reading

- **Plain measurements and figure numbers stay.** Outside a mark, a number isn't renumbered if it has a
  listed unit such as "mm", or shares one as in "12 to 14 mm". Nor is one in a list straight after "FIG.",
  "claim" or another listed word.
- **A part's number isn't left behind in a mark, or straight after its name.** It's renumbered, or else the
  draft is refused. That holds even before a tolerance, as in "Stop 18 ±0.1 mm".
- **Two names for one number are reported with both places,** if two marks give them, or a mark and a plain
  sentence do. The sentence may have one marked number, or a list or a range of them on one line. A range
  that makes no sense is reported as that instead.
- **Two owners for one member are reported with both places,** if two marks give them.

These proofs rest on helpers that are only tested. The helpers split the text into words and numbers, group
numbers into lists and ranges, look up units and words such as "FIG.", and find the name before a number.
They also recognize marks, names such as "λ/4 plate", rows, entries and quantities, and count lines and
columns. src/evidence.stet has the exact conditions.

### What is checked on every run

A draft with a reported problem isn't renumbered. The new draft is read again before it's written, and it
must have no problems and mention the same parts in the same order. The same code reads both, so this can't
catch a number that's misread both times.

### What is only tested

The proofs of reading leave out these cases, and the program isn't always right in them.
- **Other measurements.** A unit may have one letter, follow a fraction, or be shared across a comma or "by",
  as in "24 by 36 mm". A line break is covered, unless the next line starts with a dash, "+" or the like of
  "mm:", or is an entry in a list of parts under "drawings" or "figures".
- **Other places for a part's number.** It may come later in a list or a range, be set apart as in "the stop
  is 18", or come before its name as in a list of parts. It may start a row of data, or be in a surface's
  row. Or its own line may make it look cited or measured, as in "the stop 18 F number" and "the stop 18.1".
- **Other places for a wrong name.** It may be in a table, a formula, a list of parts or a heading, or beside
  a quantity, a citation or what may be a unit. It may be a joined name such as "front and rear elements",
  the "mirror" of "the mirror part 12", or the name of an unmarked suffix or of a later letter in "12a-c".

All other reading is only tested too. That includes telling a range from two separate numbers, finding a
name with two numbers or the wrong owner in a sentence, and leaving alone a lens table and the digits in a
name. So are accepting a sound draft and a sound `--keep`, numbering the parts in the order of their marks,
reading the command line, refusing a file that isn't text, and what's printed.

The tests use examples, separate models, jumbled text, and generated lens tables and families. They also use
sentences that say what each of their numbers is, which are wrapped and run together in many ways. They run
the commands on this page. Saving is tested against simulated crashes, power cuts and two runs at once.

## Limits

The program tells numbers apart by English wording, and by lists of units and of words such as "FIG.". It
is known to misread the drafts below, and it reports none of them. So compare the old and new drafts
before you file. Unless an example says otherwise, 12 is a lens and 14 is a stop.

**These numbers are renumbered, though they aren't a part's.** Write `{=14}` to keep one as it is.
- A count or a measurement in an unlisted unit changes if it follows the name of the part that has its
  number, as in "rotates the stop 14 turns", "the stop 14 focal lengths away" and "the stop 14 mmφ". So does
  the 600 of "a grating 600 lines/mm in pitch", if the grating is 600.
- Another value after that name changes too, as in "f stop 14", or in a row "Stop  14" under the titles
  "Part  Diameter (mm)". So does a formula's number, in a line that ends with "for the stop (14)".
- A lone "Dynamic range: 14-stop" is taken for an entry in a list of parts.
- A measurement changes if it wraps just before a unit and then ":" or "=", as "the stop 14" does before a
  line "mm: too far", since that line reads as a symbol's definition.
- A surface's number changes in some lens tables whose rows don't start with it, a radius and a thickness.
  That happens in a row `| 14 | Stop | Infinity | 2.0 mm |`, and in a row "14  Stop" with no radius. It also
  happens in "14,Infinity,2.0" or "14 r = 35.2" after a line that ends with "stop".

**These numbers are a part's, but keep their old values.** Mark one, as in `{stop 14}`, or reword it.
- A range loses its second half if the line breaks before its dash. In "the lenses 12" before a line "-16
  are glass", only the 12 changes.
- Numbers after joined names stay if they may have a unit or are set apart, as in "the first to third
  lenses 12-16 in wide angle use" and "the first and second lenses are 12 and 14".
- A later number can be missed in a sentence, as the 14 is in "the lens 12 in FIG. 1 and 14 in FIG. 2", "the
  lenses 12 and preferably 14" and "the lenses 12 -> 14". So can the 12 of "the lens L1" before a line "(12)".
- A number stays before a typed dash or a colon and then a length, as in "the lens 12--3 mm thick--is glass"
  and "thickness of lens 12:3.5 mm".
- It stays before a word that's also a unit, as in "the lens 12 HR coating" and "the stop 14 min. diameter".
- It stays where it looks like a value, as in "the power 14", "the contrast of 14", "the doublet (12+14)",
  "the interface 12/14" and "in the order 12, 16, 14".
- It stays where it looks cited, as in "the embodiment 12", "In the figure, 12 and 14 denote lenses" and
  "Referring to FIGS. 1-3, 12 is the lens".
- It stays before a hyphen that reads as a count, as in "the design is 12-lens", or in a lone "Key:
  12-mirror" if no mark has that noun.
- It stays in a row of decimals if it has no name, as in "12  35.2" under "Lens  Focal length". It also stays
  before its own name if something else starts that row, as in "L1  12  lens  4.1".
- An unmarked suffix stays if it's away from any name and is like a unit or has several letters, as in
  "shown at 12m", "12e3" and "12ab".
- A decimal, a ratio or a number in full-width digits stays if it's away from the part's own name, as the
  14.1 does in "lenses {=12.1} and 14.1".

**These conflicts aren't noticed.**
- A wrong name passes, and its number stays, in an item "(12) mirror", a row "Prism 12  35.2  4.1" or "the
  mirror 14 in high vacuum", if no mark has that noun.
- A wrong word passes in the middle of a name. After `{first collimating lens 12}`, "the first focusing lens
  12" passes, though "the focusing lens 12" doesn't.
- Any word may come before a whole name or a plural. So "the crown lens 12 faces the flint lens 12" passes
  after `{lens 12}`, and so does "the focusing optics 14" after `{relay optics 14}`.
- A word that no mark has is only checked after a word such as "the". So "λ/8 plate 12" passes for a
  `{λ/4 plate 12}`, though "the λ/8 plate 12" doesn't.
- A mark's joined names are only told apart if they're two single words, as in `{first and second lenses 12
  and 14}`. After `{first to third lenses 12, 14 and 16}`, "the third lens 12" passes.
- `{a first and a second lens 12 and 14}` calls 12 "first second lens", so "the second lens 12" passes.
- A wrong owner passes in other wordings than "of", such as "the first lens 110 has a surface 121". It also
  passes for a member with a suffix, as in "the edge 121a of the first lens 110", and for an owner with an
  unmarked suffix, as in "the surface 121 of the lens 110a".

**There are two other limits.**
- "Lens 12 through lens 16" is read as two mentions and not as a range, so it may take in other parts once
  they're renumbered. Write "lenses 12 through 16".
- The parts list respells the name in a mark that has several numbers. `{IR filters 12 and 14}` gives "ir
  filter", and `{niches 16 and 18}` gives "nich".

## Working on the program

NOTES.md has the finer rules. `stet prove` proves the claims, and `stet test --scripts` runs the tests.

src/draft.stet reads a draft, and src/renumbering.stet rewrites it with the numbers that src/families.stet
works out. src/readings.stet decides what each run of numbers stands for, and src/entries.stet whether it's
an entry in a list of parts. Each subject has its own file of tests, and their helpers are in src/testing.
