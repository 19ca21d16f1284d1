# partkeeper

A command that tracks numbered parts through a lens patent draft, finds names and numbers that
disagree, and renumbers the parts without touching measurements or figure numbers.

`stet build` writes the program to tmp/main. Copy it onto your PATH as `partkeeper`.

## Marking a draft

A draft is plain text in UTF-8. Any other file is refused, and so is one with a zero byte, as UTF-16 has.
Put braces around each part's first mention, and write the later ones as usual:

    A {front element 12} faces a {stop 14}. The element 12 is 12 mm across (see FIG. 12).

| Write | For |
|-|-|
| `{front element 12}` | a part |
| `{convex face 12a}` | a part whose number follows its parent's |
| `{spacers 20 and 22}` | several parts with one name |
| `{front surface 111 of 110}` | a member of the part 110, which is its owner |
| `{surfaces 111 and 112 of 110}` | several members with one name |
| `{=12}` or `{=a whole table}` | text that has no part numbers, however it looks |

Any word of a name but the last may hold digits and signs, as in `{λ/4 plate 12}`, `{45° mirror 14}` or
`{Nd:YAG laser 18}`. A bare number, as in `{50 mm lens 12}`, is reported, and so is a word in parentheses.
Write `{50-mm lens 12}` or `50 mm {lens 12}`.

Later mentions may be shortened, plural, or in parentheses or quotation marks: "the element 12",
"elements 12-16", "front and rear elements (12, 18)", `reference numeral "12"`, or "12: front element"
in a list of parts. If the program can't tell whether a number is a part's, as in "moves the element 12
to 14 mm" or `is designated "14"`, it says so. So it does for "element 12.1" or "elements 12:14", which
start with the part's number and have no unit, for "tilt the element 12 ±2°", and for a 12' or a 12a1 that
has no name. Settle it with a mark or with `{=12}`.

A list of parts may be on one line or several, with or without bullets, as in "12 lens", "12-lens; 14-stop"
or "where 12 = lens, 14 = stop". It may start straight under a heading that ends with "drawings" or
"figures". After a line that ends with "FIG.", "claim" or the like, the first entry is reported.

A line may end with a part's number before a symbol's definition, such as "D: diameter" or "K = -1.2".
But if the next line starts in any other way with what can be a unit, the program can't tell. "The front
element 12" is reported before a line "D is the diameter", and also before a line "mm from the stop".
Settle it in the same way, or keep the number and its unit on one line.

A lens table needs no marks. The 14 of a row "14  Infinity  2.0" is a surface's, and is left alone.
The 14 of "Stop 14 Infinity 2.0" is the part's, and is renumbered.

## Parts that belong to another part

    A {first lens 110} has a {front surface 111 of 110}. A {second lens 120} has a
    {front surface 121 of 120}. Lenses 110-120 are glass, and the surface 121 is coated.

A member's number is greater than its owner's, and neither has a suffix. The owner needs a mark of its
own, anywhere in the draft, and may be a member too. Members of different owners may have the same name.

A range leaves out each part whose owner lies within it. So "lenses 110-120" is just the two lenses, and
"surfaces 111-121" is reported, since it would leave out its own end.

Two marks that give a member different owners are reported. So is "the surface 121 of the first lens
110", since 121 belongs to another lens:

    draft.txt:3:13: 121 belongs to 110 here, but to 120 at draft.txt:2:16

That's checked where a member, or a list or a range of them, is followed by "of" and one named part, with
or without a claim's parentheses. It's a conflict if that part's marked name ends in the same word as the
owner's, unless it's the owner, the owner's owner and so on, or a suffix of one of them. So "the surface 121
of the barrel 200" passes, and so does "the surface 121 of the crown lens 120a". A member with a suffix, as
in "the edge 121a of the first lens 110", isn't checked. Nor are other wordings, such as "the first lens 110
has a surface 121".

## Commands

    partkeeper check examples/triplet.txt
    partkeeper list examples/triplet.txt
    partkeeper renumber examples/triplet.txt
    partkeeper renumber examples/triplet.txt --keep 20 --keep 14
    partkeeper renumber examples/triplet.txt --start 100 --step 10 --out new.txt
    partkeeper renumber new.txt --in-place

**check** reports a number with two names, a name with two numbers, a member with the wrong owner, a part
that's never marked, and a number that it can't place. A conflict comes with both places, as file, line
and column:

    draft.txt:2:12: 12 is "mirror" here, but "front element" at draft.txt:1:18

**list** prints each part's number and name, how often it's mentioned, and the line where it first is.
A member is shown as "front surface (of 110)".

**renumber** numbers the parts 10, 12, 14 and so on, in the order of their marks, and prints the new
draft unless you give `--out` or `--in-place`. A range that's no longer consecutive is written out: in
the example, "Elements 16-18" becomes "Elements 16 and 20". The old and new numbers go to standard
error, for relabeling the drawings. It writes nothing while the draft has a problem.

A part with no owner and all of its members, at any depth, are a family, and move together. Families are
numbered in the order of those parts' marks, each from the first step that's above every number so far.
So 110-112 and 120-122 become 10-12 and 14-16, or with `--start 100 --step 10`, 100-102 and 110-112.

`--keep N` lets the part that's now N keep its number, as when its drawing is finished. Give it once for
each such part. A kept part doesn't use up a turn, so if a front element, a barrel 200 and a stop are marked
in that order, `--keep 200` gives 10, 200 and 12. The table shows the barrel with 200 in both columns.
- The part's suffixes and its whole family stay with it. So keeping the surface 111 keeps its lens 110.
- The parts that move pass over each kept number, and over a kept family from its lowest number to its
  highest. With a kept 12, they become 10, 14, 16 and so on.
- N is a whole number that a marked part has. Anything else, such as `12a`, is a bad command line. So is
  keeping two families if one lies among the other's numbers, as a stop 120 does if 150 belongs to 110.

The exit code is 0 if all is well, 1 if the draft has problems, and 2 for a bad command line or a file
that can't be read or written. NOTES.md has the finer rules.

## How far to trust it

**Proved** for every draft, of the functions that read it and renumber it. A *mention* here is a number
or a range that the program takes for a part's. Outside the cases below, it may miss one, or take a
measurement for one.
- **Only mentions change.** Each gets its part's new number, and the rest of the draft stays byte for
  byte. A range that's written out also loses what was between its ends. Nothing in a `{=…}` changes.
- **Plain measurements and figure numbers stay.** Outside a mark, a number isn't renumbered if it has a
  listed unit such as "mm", shares one as in "12 to 14 mm", or is in a list straight after "FIG.",
  "claim" or another listed word. That holds across a line break, unless the next line starts with a
  dash or "+", or like "mm:", or is an entry in a list of parts under "drawings" or "figures". It
  isn't proved of a unit that's shared across a comma or "by", as in "24 by 36 mm", or of one-letter
  units, fractions and other forms.
- **A part's number isn't left behind in a mark, or straight after its name.** It's renumbered, or else
  the draft is refused. That includes a marked number between its own name and "±" or "+/-", as in
  "Stop 18 ±0.1 mm". It isn't proved of a number that:
  - otherwise seems by its own line to be a measurement, a figure's or a claim's, even in "the stop 18 F
    number" or "the stop 18.1";
  - starts a row of data, or is a surface's number, radius or thickness in a lens table;
  - comes later in a list or a range;
  - is set apart from its name, as in "the stop is 18", or comes before it, as in a list of parts.
- **Each part keeps one number** at all of its mentions. Two numbers never become one, and a suffix stays
  with its parent.
- **A family stays together.** A member stays as far above its marked owner as it was, and no other
  family's number lands among its family's. Each family that moves starts at the lowest step that's above
  those that moved before it, and that leaves it clear of the kept ones.
- **A kept part keeps its number** at each of its mentions, and so does the rest of its family.
- **A range means the same parts.** "12-16" is every marked number from 12 to 16 whose owner isn't within
  it, and "12a-12c" every letter. It stays a range if its ends' new numbers still mean those parts in
  their old order. Otherwise they're all written out, in that order. Telling a range from two separate
  numbers is only tested.
- **Two owners are reported with both places,** if two marks give them, and nothing is renumbered. Finding
  the wrong owner in a sentence is only tested.
- **Two names are reported with both places,** if two marks give them, or a mark and a plain sentence do.
  The sentence may have one marked number, or a list or a range of them on one line. A range that makes
  no sense is reported as that instead. These are only tested, and a wrong name isn't always noticed:
  - names in tables, formulas, lists of parts and headings such as "3.2 Mirror 12";
  - names beside a quantity, a citation or what may be a unit, as in "the mirror 12 in high vacuum";
  - joined names such as "front and rear elements", in a sentence or a mark;
  - the later letters of "12a-c", the "mirror" of "the mirror part 12", and finding the names that an
    unmarked suffix goes by.
- **No draft can crash it,** short of running out of memory. `check` and `list` can't change a file.

These proofs rest on helpers that are only tested. They split the text into words and numbers, group
numbers into lists and ranges, tell a name's "λ/4" or "3D" from a number or a unit, look up units and words
such as "FIG.", find the name before a number, recognize marks, rows and quantities, and count lines and
columns. src/evidence.stet has the exact conditions for measurements and names. Reading the command line,
including `--keep`, is only tested too.

**Checked on every run:** a draft with a reported problem isn't renumbered, and the new draft is read
again before it's written. It must have no problems, and must mention the same parts in the same
order. The same code reads both, so this can't catch a number that's misread both times.

**Only tested:** all other reading of English, that a sound draft and a sound `--keep` are accepted,
that parts and families are numbered in the order of their marks, a name with two numbers, which members
may share a name, that no entry in a list of parts or suffix with no name is left behind, that a number
which may start a measurement is reported, that the digits in a name never change, that a lens table is
left alone, refusing a file that isn't text, and what's printed. The tests use examples, separate
models, jumbled text, drawn lens tables and families, and sentences that say what each of their numbers
is, which are wrapped and run together in many ways. They also run the commands above on the example
draft. Saving is tested against simulated crashes, power cuts and two runs at once.

## Limits

The program tells numbers apart by English wording, and by lists of units and of words such as "FIG.". It
is known to misread the drafts below, and it reports none of them. So compare the old and new drafts
before you file. Unless an example says otherwise, 12 is a lens and 14 is a stop.

**These numbers are renumbered, though they aren't a part's.** Write `{=14}` to keep one as it is.
- A count or a measurement in an unlisted unit changes if it follows the name of the part that has its
  number, as in "rotates the stop 14 turns", "the stop 14 focal lengths away" and "the stop 14 mmφ". So does
  the 600 of "a grating 600 lines/mm in pitch", if the grating is 600.
- Another value after that name changes too, as in "f stop 14", or in a row "Stop  14" under the titles
  "Part  Diameter (mm)". So does a formula's number, in a line that ends with "for the stop (14)".
- A lone "Dynamic range: 14-stop" is taken for an entry in a list of parts.
- A measurement changes if it wraps just before a unit and then ":" or "=", as "the stop 14" does before a
  line "mm: too far", since that line reads as a symbol's definition.
- A surface's number changes in some lens tables whose rows don't start with it, a radius and a thickness.
  That happens in a row `| 14 | Stop | Infinity | 2.0 mm |`, and in a row "14  Stop" with no radius. It also
  happens in "14,Infinity,2.0" or "14 r = 35.2" after a line that ends with "stop".

**These numbers are a part's, but keep their old values.** Mark one, as in `{stop 14}`, or reword it.
- A range loses its second half if the line breaks before its dash. In "the lenses 12" before a line "-16
  are glass", only the 12 changes.
- Numbers after joined names stay if they may have a unit or are set apart, as in "the first to third
  lenses 12-16 in wide angle use" and "the first and second lenses are 12 and 14".
- A later number can be missed in a sentence, as the 14 is in "the lens 12 in FIG. 1 and 14 in FIG. 2", "the
  lenses 12 and preferably 14" and "the lenses 12 -> 14". So can the 12 of "the lens L1" before a line "(12)".
- A number stays before a typed dash or a colon and then a length, as in "the lens 12--3 mm thick--is glass"
  and "thickness of lens 12:3.5 mm".
- It stays before a word that's also a unit, as in "the lens 12 HR coating" and "the stop 14 min. diameter".
- It stays where it looks like a value, as in "the power 14", "the contrast of 14", "the doublet (12+14)",
  "the interface 12/14" and "in the order 12, 16, 14".
- It stays where it looks cited, as in "the embodiment 12", "In the figure, 12 and 14 denote lenses" and
  "Referring to FIGS. 1-3, 12 is the lens".
- It stays before a hyphen that reads as a count, as in "the design is 12-lens", or in a lone "Key:
  12-mirror" if no mark has that noun.
- It stays in a row of decimals if it has no name, as in "12  35.2" under "Lens  Focal length". It also stays
  before its own name if something else starts that row, as in "L1  12  lens  4.1".
- An unmarked suffix stays if it's away from any name and is like a unit or has several letters, as in
  "shown at 12m", "12e3" and "12ab".
- A decimal, a ratio or a number in full-width digits stays if it's away from the part's own name, as the
  14.1 does in "lenses {=12.1} and 14.1".

**These conflicts aren't noticed.**
- A wrong name passes, and its number stays, in an item "(12) mirror", a row "Prism 12  35.2  4.1" or "the
  mirror 14 in high vacuum", if no mark has that noun.
- A wrong word passes in the middle of a name. After `{first collimating lens 12}`, "the first focusing lens
  12" passes, though "the focusing lens 12" doesn't.
- Any word may come before a whole name or a plural. So "the crown lens 12 faces the flint lens 12" passes
  after `{lens 12}`, and so does "the focusing optics 14" after `{relay optics 14}`.
- A word that no mark has is only checked after a word such as "the". So "λ/8 plate 12" passes for a
  `{λ/4 plate 12}`, though "the λ/8 plate 12" doesn't.
- A mark's joined names are only told apart if they're two single words, as in `{first and second lenses 12
  and 14}`. After `{first to third lenses 12, 14 and 16}`, "the third lens 12" passes.
- `{a first and a second lens 12 and 14}` calls 12 "first second lens", so "the second lens 12" passes.
- A wrong owner passes in other wordings than "of", such as "the first lens 110 has a surface 121". It also
  passes for a member with a suffix, as in "the edge 121a of the first lens 110", and for an owner with an
  unmarked suffix, as in "the surface 121 of the lens 110a".

**There are two other limits.**
- "Lens 12 through lens 16" is read as two mentions and not as a range, so it may take in other parts once
  they're renumbered. Write "lenses 12 through 16".
- The parts list respells the name in a mark that has several numbers. `{IR filters 12 and 14}` gives "ir
  filter", and `{niches 16 and 18}` gives "nich".
