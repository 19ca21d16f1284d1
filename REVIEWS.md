# Reviews

## 2027-01-07, of bfbb557

I tried about 120 sentences, tables and lists of parts in the built program, and the gaps that README.md
and NOTES.md name. I also tried odd values of `--keep`, owners' suffixes, links, pipes, a full disk, CR LF
with a byte-order mark, and drafts of up to 4.5 MB (1.4 s). On 2,500 random drafts with families, ranges
and `--keep`, renumber agreed with a model that I wrote from the rules. I found no fault in numbering,
`--keep`, saving or speed. The bugs are all in reading the draft.

### Bugs, worst first

In each, `check` finds 0 problems and `renumber` exits with 0. The options are the defaults unless they're
given, and the rules are those of NOTES.md.

**1. A measurement is renumbered.**

    A {stop 14} faces a {sensor 24}.
    The sensor 24, 24 by 36 mm, is flat.

It should give "The sensor 12, 24 by 36 mm", or report the second 24, since SPEC.md says that measurements
are never renumbered. It gave "The sensor 12, **12** by 36 mm". "The spacers 30 and 32, 30 by 40 mm each"
loses its size in the same way. "24 x 36 mm" is left alone, as it should be.

**2. The first entry in a list of parts keeps its old number, under a heading that ends with "drawings" or
"figures".**

    A {lens 12} faces a {stop 14}.

    REFERENCE NUMERALS IN THE DRAWINGS
    12 lens
    14 stop

The entries should become "10 lens" and "12 stop", or the 12 should be reported, since each part keeps one
number throughout. They became "**12** lens" and "12 stop", so the list gives two parts one number. "12: lens"
under "Reference signs in the figures" is missed too. With a blank line after the heading, it's right.

**3. An entry in a list of parts keeps its old number, if its name starts like a unit.**

    A {C mount 12} holds a {lens 14}.

    12 C mount
    14 lens

The entries should become "10 C mount" and "12 lens", or the 12 should be reported, since the line is just a
part's number and its whole marked name. They became "**12** C mount" and "12 lens". It's the same with a tab
after the number, and for an `{X stage 22}`, an `{HR coating 26}` and a `{foot 28}`. "12: C mount" is right.

**4. Numbers after joined names are left behind, where they'd be reported after a plain name.**

    A {first lens 12}, a {second lens 14} and a {third lens 16} follow.
    Making the first to third lenses 12-16 in high index glass helps.

The range should become 10-14 or be reported, as it is in "the lenses 12-16 in wide angle use". NOTES.md
says that a part's own number is reported before such an "in". It stayed **12-16**, though the lenses are
now 10, 12 and 14. These second lines are left as they are too, with `--start 100`:
- "The first to third lenses 12-16 in wide angle use are close."
- "The first and second lenses are 12 and 14."
- "The first and second lenses [12, 14] are glass."

**5. A table of tolerances keeps its old part numbers.** There's a tab between the cells.

    A {lens 12} faces a {stop 14}.

    Part	Decenter
    Lens 12	±0.02 mm
    Stop 14	±0.1 mm

The rows should become "Lens 10" and "Stop 12", or be reported, since each number follows its own part's
name and the tolerance is in another cell. They stayed "Lens **12**" and "Stop **14**", and 12 is now the
stop. NOTES.md lets "12 ± 1" pass as a measurement, but no owner would read this table so. With "+/-0.02 mm"
after several spaces, the number is reported.

**6. Half of a range is renumbered, if the line breaks before its dash.**

    A {first lens 12}, a {second lens 14} and a {third lens 16} follow.
    The lenses 12
    -16 are glass.

It should give 10 and -14 or a report, by rule 4. On one line, "lenses 12 -16" is renumbered as a range. It
gave "The lenses 10" and "**-16** are glass". An en dash does the same.

**7. A mark with "a first and a second" gets the wrong names, and hides a conflict.**

    There are {a first and a second lens 12 and 14}.
    The second lens 12 is flat.

Line 2 should be reported with the mark, as it is after `{first and second lenses 12 and 14}`, or else the
mark should be refused. Nothing was reported, and `list` calls 12 "**first second lens**" and 14 "a second
lens".

### For the owner to decide

README.md or NOTES.md allows each of these, and I saw each happen. All but the last pass with no report.

- **A measurement or a count changes** if it follows a part's name and has its number: "the stop 18 focal
  lengths away", "the stop 18 turns", or an unlisted unit such as "18 mmφ". So does a formula's number in
  "x = 2 for the stop (18)", a surface's in "18 r = 35.2" after a line that ends with "stop", and the 18
  before a line "mm: too far".
- **A table with part numbers in a column keeps the old ones,** if its rows have decimals and no names, as
  "12  35.2" has under "Lens  Focal length". They may then point to other parts. README.md's limits
  only mention a row with another name. Should a row that starts with a part's number be reported, if
  it isn't a lens table's?
- **A part's number stays before a word that's also a unit:** "the lens 12 HR coating", "the stop 18 min.
  diameter" and "the stop 18 degree of opening".
- **A part's number stays where it looks like a value or a citation:** "the doublet (12+14)", "the interface
  12/14", "more power than 14", "the contrast of 18", and "In the drawings 12 denotes the lens".
- **A wrong name isn't reported, and its number stays,** in "the mirror 14 in high vacuum" if 14 is a stop,
  and in "(12) mirror" or a row "Prism 12  35.2  4.1" if no mark has that noun. A wrong "λ/8 plate 12" is
  renumbered.
- **"Lens 12 through lens 14" isn't a range,** so it can lose a part. With lenses marked in the order 12, 14
  and 13, it becomes "lens 10 through lens 12", and the old 13 is now 14.
- **A wrong owner isn't reported** in "the second lens 120 has a surface 111", "the edge 111a of the second
  lens 120", or "the surface 111 of the lens 120b" if 120b has no mark.
- **Two kept families are refused if one lies among the other's numbers,** though the ticket lets any marked
  part be kept. That's the open question in NOTES.md.
